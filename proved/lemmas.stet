// Facts about hashes and true counts, which the other parts' proofs use. None is a rule in itself.
part of proved

proof fn hash_stands_for_visitor(people: [u64], visitor: u64) {
  claim hashes_of(people).has(hash_of(visitor)) == people.has(visitor)

  prove every person in people { person == visitor or hash_of(person) != hash_of(visitor) } by {
    sampling.no_two_share_a_hash(person, visitor)
  }
}

proof fn hashing_keeps_overlap(a: [u64], b: [u64]) {
  spec (both, only_a) = (a.filter(person => b.has(person)), a.filter(person => not b.has(person)))
  claim every hash: u64 {
    hashes_of(both).has(hash) == (hashes_of(a).has(hash) and hashes_of(b).has(hash))
  }

  claim every hash: u64 {
    hashes_of(only_a).has(hash) == (hashes_of(a).has(hash) and not hashes_of(b).has(hash))
  }

  prove every person in a { hashes_of(b).has(hash_of(person)) == b.has(person) } by {
    hash_stands_for_visitor(b, person)
  }
}

proof fn hashing_keeps_union(people: [List<u64>]) {
  claim every hash: u64 {
    hashes_of(people.flat_map(each => each)).has(hash)
      == any each in people { hashes_of(each).has(hash) }
  }

  if people.size > 0 { hashing_keeps_union(people[..people.size - 1]) }
}

proof fn exact_ceiling_is_true(snapshot: Snapshot, people: [u64]) {
  require is_sample(snapshot, people)
  claim if snapshot.cutoff == keep_all { allows(snapshot.ceiling, true_count(people)) }

  samples.is_exact_while_all_fit(people, 0)
  hash_lists.list_has_sets_size(snapshot.hashes, sample_of(people, snapshot.cutoff))
}

proof fn total_is_true(parts: [ceilings.Ceiling?], people: [List<u64>]) {
  require people.size == parts.size
  require every at, part in parts { allows(part, true_count(people[at])) }
  claim allows(ceilings.total(parts), true_count(people.flat_map(each => each)))

  if parts.size > 0 {
    last = parts.size - 1
    total_is_true(parts[..last], people[..last])
    samples.count_together_is_at_most_sum(people[..last].flat_map(each => each), people[last])
  }
}

proof fn passed_over_adds_nobody(
  campaigns: [Snapshot],
  people: [List<u64>],
  picks: [Pick],
  at: Int,
) {
  require all_stand_for(campaigns, people), 0 <= at < campaigns.size
  require not can_be_picked(campaigns, picks, at)
  claim every person in people[at] { reached_by(picks, people).has(person) }

  if not pick_rules.is_picked(picks, at) {
    gain_has_a_true_ceiling(campaigns, people, picks, at)
    added = people[at].filter(person => not reached_by(picks, people).has(person))
    samples.only_nobody_counts_zero(added)
  }
}

proof fn picks_sample_the_truth(campaigns: [Snapshot], people: [List<u64>], picks: [Pick]) {
  require all_stand_for(campaigns, people)
  claim every hash: u64 {
    if hash < cutoff_of(campaigns, picks) {
      hashes_in(campaigns, picks).has(hash) == hashes_of(reached_by(picks, people)).has(hash)
    }
  }

  if picks.last() is some(last) {
    earlier = picks[..picks.size - 1]
    picks_sample_the_truth(campaigns, people, earlier)
    (before, added) = (reached_by(earlier, people), people.get(last.campaign) else [])
    prove hashes_of(reached_by(picks, people)) == hashes_of(before) + hashes_of(added)
    if last.campaign < campaigns.size { prove is_sample(campaigns[last.campaign], added) }
  }
}
