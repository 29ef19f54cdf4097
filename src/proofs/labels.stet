// Why labels change no shortlist. The rules for a pick ignore them, and allow only one pick.
part of pick_rules

// They're the same campaigns, apart from their labels.
pub spec fn have_same_contents(a: [Snapshot], b: [Snapshot]) -> Bool {
  a.size == b.size and every at, campaign in a { campaign.has_contents_of(b[at]) }
}

pub proof fn picks_agree(a: [Snapshot], b: [Snapshot], picks: [Pick], others: [Pick], count: Int) {
  require have_same_contents(a, b), 0 <= count <= min(picks.size, others.size)
  require every n, pick in picks {
    is_best(a, picks[..n], pick.campaign) and has_right_figures(a, picks[..n], pick)
  }

  require every n, pick in others {
    is_best(b, others[..n], pick.campaign) and has_right_figures(b, others[..n], pick)
  }

  claim identical(picks[..count], others[..count])

  if count > 0 {
    last = count - 1
    picks_agree(a, b, picks, others, last)
    pick_ignores_labels(a, b, picks[..last], picks[last])
    only_one_pick_is_right(b, picks[..last], picks[last], others[last])
  }
}

pub proof fn pick_ignores_labels(a: [Snapshot], b: [Snapshot], earlier: [Pick], pick: Pick) {
  require have_same_contents(a, b)
  require is_best(a, earlier, pick.campaign), has_right_figures(a, earlier, pick)
  claim is_best(b, earlier, pick.campaign) and can_be_picked(b, earlier, pick.campaign)
  claim has_right_figures(b, earlier, pick)

  reach_ignores_labels(a, b, earlier)
  reach_ignores_labels(a, b, earlier + [pick])
  hash_lists.same_sets_have_one_size(
    sampled_in(a, earlier + [pick]),
    sampled_in(b, earlier + [pick]),
  )
  prove every at in 0..a.size {
    new_samples(a, earlier, a[at]) == new_samples(b, earlier, b[at])
      and identical(gain_after(a, earlier, a[at]), gain_after(b, earlier, b[at]))
  }
}

proof fn reach_ignores_labels(a: [Snapshot], b: [Snapshot], picks: [Pick]) {
  require have_same_contents(a, b)
  claim cutoff_of(a, picks) == cutoff_of(b, picks)
  claim identical(hashes_in(a, picks), hashes_in(b, picks))
  claim total_ceiling(a, picks) == total_ceiling(b, picks)

  if picks.size > 0 { reach_ignores_labels(a, b, picks[..picks.size - 1]) }
}

proof fn only_one_pick_is_right(campaigns: [Snapshot], earlier: [Pick], one: Pick, two: Pick) {
  require is_best(campaigns, earlier, one.campaign), has_right_figures(campaigns, earlier, one)
  require is_best(campaigns, earlier, two.campaign), has_right_figures(campaigns, earlier, two)
  claim identical(one, two)

  prove one.campaign == two.campaign

  (with_one, with_two) = (earlier + [one], earlier + [two])
  prove cutoff_of(campaigns, with_one) == cutoff_of(campaigns, with_two)
  hash_lists.same_sets_have_one_size(
    sampled_in(campaigns, with_one),
    sampled_in(campaigns, with_two),
  )
}
