// A label is kept as it was given, and changes no answer.
part of proved

// A label comes back from saving and loading just as it was given.
pub fn label_after_loading(snapshot: Snapshot, label: Str) -> Text {
  claim if label.size <= 200 { succeeds and result.bytes == label.bytes }

  labelled = snapshot.labelled(label)
  Snapshot.load(labelled.save()).label
}

// A label never changes an estimate.
pub proof fn label_changes_no_estimate(a: Snapshot, b: Snapshot) {
  require a.has_contents_of(b)
  claim identical(a.estimate(), b.estimate())
}

// Nor does it change what's made from its snapshot.
pub proof fn labels_change_no_combination(a: Snapshot, b: Snapshot, c: Snapshot, d: Snapshot) {
  require a.has_contents_of(c), b.has_contents_of(d)
  claim a.union(b) == c.union(d)
  claim a.intersection(b) == c.intersection(d)
  claim a.difference(b) == c.difference(d)
}

// They're the same campaigns, apart from their labels.
pub spec fn have_same_contents(a: [Snapshot], b: [Snapshot]) -> Bool {
  a.size == b.size and every at, campaign in a { campaign.has_contents_of(b[at]) }
}

pub proof fn labels_change_no_union_of_many(a: [Snapshot], b: [Snapshot]) {
  require have_same_contents(a, b)
  claim Snapshot.union_of(a) == Snapshot.union_of(b)

  hash_lists.ascending_order_is_unique(Snapshot.union_of(a).hashes, Snapshot.union_of(b).hashes)
}

pub proof fn label_changes_no_trimming(a: Snapshot, b: Snapshot, max_hashes: Int) {
  require a.has_contents_of(b), max_hashes >= 1
  claim a.trimmed(max_hashes).has_contents_of(b.trimmed(max_hashes))

  (one, two) = (a.trimmed(max_hashes), b.trimmed(max_hashes))
  snapshots.is_all_below_its_cutoff(one, b)
  snapshots.is_all_below_its_cutoff(two, a)
}

pub fn label_changes_no_roll_up(sketch: Sketch, a: Snapshot, b: Snapshot) -> ProofOnly<Bool> {
  claim if a.has_contents_of(b) { result }

  only_who_visited_matters(with_snapshot(sketch, a), with_snapshot(sketch, b))
}

// Labels change nothing on a shortlist: not its picks, their order or any figure.
pub proof fn labels_change_no_shortlist(a: [Snapshot], b: [Snapshot], count: Size) {
  require have_same_contents(a, b)
  claim identical(shortlist(a, count), shortlist(b, count))

  (picks, others) = (shortlist(a, count), shortlist(b, count))
  n = min(picks.size, others.size)
  picks_agree(a, b, picks, others, n)
  if n < picks.size { pick_ignores_labels(a, b, picks[..n], picks[n]) }
  if n < others.size { pick_ignores_labels(b, a, others[..n], others[n]) }
}

// The lemmas from here on show that the rules for a pick ignore labels, and allow only one pick.

proof fn picks_agree(a: [Snapshot], b: [Snapshot], picks: [Pick], others: [Pick], count: Int) {
  require have_same_contents(a, b), 0 <= count <= min(picks.size, others.size)
  require every n, pick in picks {
    is_best(a, picks[..n], pick.campaign) and has_right_figures(a, picks[..n], pick)
  }

  require every n, pick in others {
    is_best(b, others[..n], pick.campaign) and has_right_figures(b, others[..n], pick)
  }

  claim identical(picks[..count], others[..count])

  if count > 0 {
    last = count - 1
    picks_agree(a, b, picks, others, last)
    pick_ignores_labels(a, b, picks[..last], picks[last])
    only_one_pick_is_right(b, picks[..last], picks[last], others[last])
  }
}

proof fn pick_ignores_labels(a: [Snapshot], b: [Snapshot], earlier: [Pick], pick: Pick) {
  require have_same_contents(a, b)
  require is_best(a, earlier, pick.campaign), has_right_figures(a, earlier, pick)
  claim is_best(b, earlier, pick.campaign) and can_be_picked(b, earlier, pick.campaign)
  claim has_right_figures(b, earlier, pick)

  reach_ignores_labels(a, b, earlier)
  reach_ignores_labels(a, b, earlier + [pick])
  hash_lists.same_sets_have_one_size(
    sampled_in(a, earlier + [pick]),
    sampled_in(b, earlier + [pick]),
  )
  prove every at in 0..a.size {
    new_samples(a, earlier, a[at]) == new_samples(b, earlier, b[at])
      and identical(gain_after(a, earlier, a[at]), gain_after(b, earlier, b[at]))
  }
}

proof fn reach_ignores_labels(a: [Snapshot], b: [Snapshot], picks: [Pick]) {
  require have_same_contents(a, b)
  claim cutoff_of(a, picks) == cutoff_of(b, picks)
  claim identical(hashes_in(a, picks), hashes_in(b, picks))
  claim total_ceiling(a, picks) == total_ceiling(b, picks)

  if picks.size > 0 { reach_ignores_labels(a, b, picks[..picks.size - 1]) }
}

proof fn only_one_pick_is_right(campaigns: [Snapshot], earlier: [Pick], one: Pick, two: Pick) {
  require is_best(campaigns, earlier, one.campaign), has_right_figures(campaigns, earlier, one)
  require is_best(campaigns, earlier, two.campaign), has_right_figures(campaigns, earlier, two)
  claim identical(one, two)

  prove one.campaign == two.campaign

  (with_one, with_two) = (earlier + [one], earlier + [two])
  prove cutoff_of(campaigns, with_one) == cutoff_of(campaigns, with_two)
  hash_lists.same_sets_have_one_size(
    sampled_in(campaigns, with_one),
    sampled_in(campaigns, with_two),
  )
}
