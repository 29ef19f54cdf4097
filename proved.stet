// The rules that take several calls to state, from visits all the way to answers.
import ./audience { Capacity, Pick, Sketch, Snapshot, shortlist }
import ./src/ceilings { allows }
import ./src/hash_lists { same_members }
import ./src/pick_rules {
  can_be_picked, cutoff_of, gain_after, gain_ceiling, has_right_figures, hashes_in, is_best,
  new_samples, reach_ceiling, sampled_in, total_ceiling,
}
import ./src/samples { agree_below, cutoff_from, hashes_of, sample_of, true_count, visitors_with }
import ./src/sampling { hash_of, keep_all }
import ./src/snapshots { checksum_shows_change, snapshot_has_one_form }

part proved/sketches
part proved/saving
part proved/roll_ups
part proved/labels

// Compares two sketches' estimates and snapshots.
fn answers_are_identical(a: Sketch, b: Sketch) -> ProofOnly<Bool> {
  spec hold_the_same = a.cutoff == b.cutoff and agree_below(a.visits, b.visits, a.cutoff)
  claim if hold_the_same { result }

  one = (a.estimate(), a.snapshot())
  two = (b.estimate(), b.snapshot())
  proof if hold_the_same {
    hash_lists.ascending_order_is_unique(one.1.hashes, two.1.hashes)
  }

  proof_only(identical(one, two))
}

// Below its cutoff, the snapshot has the hash of each of these people, and no others.
pub spec fn is_sample(snapshot: Snapshot, people: [u64]) -> Bool {
  every hash: u64 {
    snapshot.hashes.has(hash) == (hash < snapshot.cutoff and hashes_of(people).has(hash))
  }
}

// Combining samples of two audiences gives a sample of the true combination, so this also covers
// results that are combined again.
pub proof fn combinations_sample_the_truth(a: Snapshot, in_a: [u64], b: Snapshot, in_b: [u64]) {
  require is_sample(a, in_a), is_sample(b, in_b)
  claim if a.union(b) returns either { is_sample(either, in_a + in_b) }
  claim if a.intersection(b) returns both {
    is_sample(both, in_a.filter(person => in_b.has(person)))
  }

  claim if a.difference(b) returns only_a {
    is_sample(only_a, in_a.filter(person => not in_b.has(person)))
  }

  hashing_keeps_overlap(in_a, in_b)
}

pub proof fn union_of_samples_the_truth(snapshots: [Snapshot], people: [List<u64>]) {
  require people.size == snapshots.size
  require every at, snapshot in snapshots { is_sample(snapshot, people[at]) }
  claim if Snapshot.union_of(snapshots) returns all {
    is_sample(all, people.flat_map(each => each))
  }

  hashing_keeps_union(people)
}

// A count that's called exact is the true one.
pub proof fn exact_count_is_true(snapshot: Snapshot, people: [u64]) {
  require is_sample(snapshot, people)

  spec estimate = snapshot.estimate()
  claim if estimate.quality is :exact {
    estimate.samples == true_count(people) and identical(estimate.visitors, F64(estimate.samples))
  }

  samples.is_exact_while_all_fit(people, 0)
  hash_lists.list_has_sets_size(snapshot.hashes, sample_of(people, snapshot.cutoff))
}

// No part of an audience that was counted exactly is said to be larger than all of it.
pub proof fn part_is_no_larger_than_whole(whole: Snapshot, other: Snapshot) {
  require whole.estimate().quality is :exact

  spec count = whole.estimate().samples
  claim whole.intersection(other).estimate().is_within(count)
  claim other.intersection(whole).estimate().is_within(count)
  claim whole.difference(other).estimate().is_within(count)
}

// The snapshot is a sample of these people, and its ceiling isn't below their true count.
pub spec fn stands_for(snapshot: Snapshot, people: [u64]) -> Bool {
  is_sample(snapshot, people) and allows(snapshot.ceiling, true_count(people))
}

pub spec fn all_stand_for(snapshots: [Snapshot], people: [List<u64>]) -> Bool {
  people.size == snapshots.size and every at, each in snapshots { stands_for(each, people[at]) }
}

pub proof fn snapshot_has_a_true_ceiling(sketch: Sketch) {
  claim if sketch.snapshot() returns snapshot { stands_for(snapshot, sketch.visits) }

  samples.is_exact_while_all_fit(sketch.visits, 0)
}

pub proof fn combinations_have_true_ceilings(a: Snapshot, in_a: [u64], b: Snapshot, in_b: [u64]) {
  require stands_for(a, in_a), stands_for(b, in_b)

  spec in_both = in_a.filter(person => in_b.has(person))
  spec only_in_a = in_a.filter(person => not in_b.has(person))
  claim stands_for(a.union(b), in_a + in_b)
  claim stands_for(a.intersection(b), in_both)
  claim stands_for(a.difference(b), only_in_a)

  combinations_sample_the_truth(a, in_a, b, in_b)

  // An exact result has its own count. Any other gets its ceiling from its inputs.
  exact_ceiling_is_true(a.union(b), in_a + in_b)
  samples.count_together_is_at_most_sum(in_a, in_b)
  samples.count_of_part_is_no_larger(in_both, in_a)
  samples.count_of_part_is_no_larger(in_both, in_b)
  samples.count_of_part_is_no_larger(only_in_a, in_a)
}

pub proof fn union_of_has_a_true_ceiling(snapshots: [Snapshot], people: [List<u64>]) {
  require all_stand_for(snapshots, people)
  claim stands_for(Snapshot.union_of(snapshots), people.flat_map(each => each))

  union_of_samples_the_truth(snapshots, people)
  exact_ceiling_is_true(Snapshot.union_of(snapshots), people.flat_map(each => each))
  total_is_true(snapshots.map(snapshot => snapshot.ceiling), people)
}

// Everyone who saw a campaign that was picked.
pub spec fn reached_by(picks: [Pick], people: [List<u64>]) -> [u64] {
  picks.map(pick => people.get(pick.campaign) else []).flat_map(each => each)
}

pub proof fn gain_has_a_true_ceiling(
  campaigns: [Snapshot],
  people: [List<u64>],
  picks: [Pick],
  at: Int,
) {
  require all_stand_for(campaigns, people), 0 <= at < campaigns.size

  spec added = people[at].filter(person => not reached_by(picks, people).has(person))
  claim allows(gain_ceiling(campaigns, picks, campaigns[at]), true_count(added))

  samples.count_of_part_is_no_larger(added, people[at])
  if cutoff_of(campaigns, picks) == keep_all and campaigns[at].cutoff == keep_all {
    picks_sample_the_truth(campaigns, people, picks)
    hashing_keeps_overlap(people[at], reached_by(picks, people))
    hashes = campaigns[at].hashes.filter(hash => not hashes_in(campaigns, picks).has(hash))

    // These keep the search short.
    prove hash_lists.has_no_repeats(hashes) and is_sample(campaigns[at], people[at])
    prove every hash: u64 { hashes.has(hash) == hashes_of(added).has(hash) }
    hash_lists.list_has_sets_size(hashes, sample_of(added, keep_all))
    samples.is_exact_while_all_fit(added, 0)
    prove hashes.size == new_samples(campaigns, picks, campaigns[at])
  }
}

pub proof fn reach_has_a_true_ceiling(campaigns: [Snapshot], people: [List<u64>], picks: [Pick]) {
  require all_stand_for(campaigns, people)

  spec reached = reached_by(picks, people)
  claim allows(reach_ceiling(campaigns, picks), true_count(reached))

  if cutoff_of(campaigns, picks) == keep_all {
    picks_sample_the_truth(campaigns, people, picks)
    hash_lists.same_sets_have_one_size(sampled_in(campaigns, picks), sample_of(reached, keep_all))
    samples.is_exact_while_all_fit(reached, 0)
  } else {
    picked = picks.map(pick => people.get(pick.campaign) else [])
    total_is_true(picks.map(pick => campaigns.get(pick.campaign)?.ceiling), picked)
  }
}

// If a shortlist stops early, no campaign that it left out has a single new visitor.
pub proof fn stopping_early_misses_nobody(campaigns: [Snapshot], people: [List<u64>], count: Size) {
  require all_stand_for(campaigns, people)

  spec picks = shortlist(campaigns, count)
  claim if picks.size < count {
    every visitors in people {
      every visitor in visitors { reached_by(picks, people).has(visitor) }
    }
  }

  if picks.size < count {
    prove every at in 0..people.size {
      every visitor in people[at] { reached_by(picks, people).has(visitor) }
    } by {
      passed_over_adds_nobody(campaigns, people, picks, at)
    }
  }
}

// Nobody is said to have missed a campaign that they saw.
pub fn is_said_to_miss(seen: Sketch, missed: Sketch, visitor: u64) -> Bool {
  claim if result { seen.visits.has(visitor) and not missed.visits.has(visitor) }

  proof hash_stands_for_visitor(seen.visits, visitor)
  seen.snapshot().difference(missed.snapshot()).hashes.has(hash_of(visitor))
}

pub proof fn trimming_keeps_the_truth(snapshot: Snapshot, people: [u64], max_hashes: Int) {
  require stands_for(snapshot, people), max_hashes >= 1
  claim stands_for(snapshot.trimmed(max_hashes), people)
}

proof fn passed_over_adds_nobody(
  campaigns: [Snapshot],
  people: [List<u64>],
  picks: [Pick],
  at: Int,
) {
  require all_stand_for(campaigns, people), 0 <= at < campaigns.size
  require not can_be_picked(campaigns, picks, at)
  claim every person in people[at] { reached_by(picks, people).has(person) }

  if not pick_rules.is_picked(picks, at) {
    gain_has_a_true_ceiling(campaigns, people, picks, at)
    added = people[at].filter(person => not reached_by(picks, people).has(person))
    samples.only_nobody_counts_zero(added)
  }
}

proof fn picks_sample_the_truth(campaigns: [Snapshot], people: [List<u64>], picks: [Pick]) {
  require all_stand_for(campaigns, people)
  claim every hash: u64 {
    if hash < cutoff_of(campaigns, picks) {
      hashes_in(campaigns, picks).has(hash) == hashes_of(reached_by(picks, people)).has(hash)
    }
  }

  if picks.last() is some(last) {
    earlier = picks[..picks.size - 1]
    picks_sample_the_truth(campaigns, people, earlier)
    (before, added) = (reached_by(earlier, people), people.get(last.campaign) else [])
    prove hashes_of(reached_by(picks, people)) == hashes_of(before) + hashes_of(added)
    if last.campaign < campaigns.size { prove is_sample(campaigns[last.campaign], added) }
  }
}

proof fn exact_ceiling_is_true(snapshot: Snapshot, people: [u64]) {
  require is_sample(snapshot, people)
  claim if snapshot.cutoff == keep_all { allows(snapshot.ceiling, true_count(people)) }

  samples.is_exact_while_all_fit(people, 0)
  hash_lists.list_has_sets_size(snapshot.hashes, sample_of(people, snapshot.cutoff))
}

proof fn total_is_true(parts: [ceilings.Ceiling?], people: [List<u64>]) {
  require people.size == parts.size
  require every at, part in parts { allows(part, true_count(people[at])) }
  claim allows(ceilings.total(parts), true_count(people.flat_map(each => each)))

  if parts.size > 0 {
    last = parts.size - 1
    total_is_true(parts[..last], people[..last])
    samples.count_together_is_at_most_sum(people[..last].flat_map(each => each), people[last])
  }
}

proof fn hash_stands_for_visitor(people: [u64], visitor: u64) {
  claim hashes_of(people).has(hash_of(visitor)) == people.has(visitor)

  prove every person in people { person == visitor or hash_of(person) != hash_of(visitor) } by {
    sampling.no_two_share_a_hash(person, visitor)
  }
}

proof fn hashing_keeps_overlap(a: [u64], b: [u64]) {
  spec (both, only_a) = (a.filter(person => b.has(person)), a.filter(person => not b.has(person)))
  claim every hash: u64 {
    hashes_of(both).has(hash) == (hashes_of(a).has(hash) and hashes_of(b).has(hash))
  }

  claim every hash: u64 {
    hashes_of(only_a).has(hash) == (hashes_of(a).has(hash) and not hashes_of(b).has(hash))
  }

  prove every person in a { hashes_of(b).has(hash_of(person)) == b.has(person) } by {
    hash_stands_for_visitor(b, person)
  }
}

proof fn hashing_keeps_union(people: [List<u64>]) {
  claim every hash: u64 {
    hashes_of(people.flat_map(each => each)).has(hash)
      == any each in people { hashes_of(each).has(hash) }
  }

  if people.size > 0 { hashing_keeps_union(people[..people.size - 1]) }
}
