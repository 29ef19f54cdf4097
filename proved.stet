// The rules that take several calls to state, from visits all the way to answers.
import ./audience { Capacity, Pick, Sketch, Snapshot, shortlist }
import ./src/ceilings { allows }
import ./src/hash_lists { same_members }
import ./src/pick_rules {
  can_be_picked, cutoff_of, gain_after, gain_ceiling, has_right_figures, hashes_in, is_best,
  new_samples, reach_ceiling, sampled_in, total_ceiling,
}
import ./src/samples { agree_below, cutoff_from, hashes_of, sample_of, true_count, visitors_with }
import ./src/sampling { hash_of, keep_all }
import ./src/snapshots { checksum_shows_change, snapshot_has_one_form }

part proved/labels

// A sketch's answers depend on who visited and on the lowest cutoff that it took in, and not on the
// visits' order, their repeats or how they were added.
pub fn only_who_visited_matters(a: Sketch, b: Sketch) -> ProofOnly<Bool> {
  spec saw_the_same = a.capacity() == b.capacity()
    and a.max_cutoff == b.max_cutoff
    and same_members(a.visits, b.visits)
  claim if saw_the_same { result }

  proof if saw_the_same {
    samples.same_visitors_have_one_cutoff(a.visits, b.visits, a.capacity(), a.max_cutoff)
    samples.same_visitors_have_one_sample(a.visits, b.visits, a.cutoff)
  }

  answers_are_identical(a, b)
}

// Compares two sketches' estimates and snapshots.
fn answers_are_identical(a: Sketch, b: Sketch) -> ProofOnly<Bool> {
  spec hold_the_same = a.cutoff == b.cutoff and agree_below(a.visits, b.visits, a.cutoff)
  claim if hold_the_same { result }

  one = (a.estimate(), a.snapshot())
  two = (b.estimate(), b.snapshot())
  proof if hold_the_same {
    hash_lists.ascending_order_is_unique(one.1.hashes, two.1.hashes)
  }

  proof_only(identical(one, two))
}

// Seeing a visitor again changes no answer.
pub fn repeat_changes_nothing(sketch: Sketch, visitor: u64) -> ProofOnly<Bool> {
  claim if sketch.visits.has(visitor) { result }

  var again = copy sketch
  again.add(visitor)
  only_who_visited_matters(sketch, again)
}

// `add_all` has the same effect as calling `add` on each visitor.
pub fn batch_is_like_single_visits(sketch: Sketch, visitors: [u64]) -> ProofOnly<Bool> {
  claim result

  var batched = copy sketch, single = copy sketch
  batched.add_all(visitors)
  for _done, visitor in visitors {
    invariant single.visits == sketch.visits + visitors[.._done]

    single.add(visitor)
  }

  only_who_visited_matters(batched, single)
}

// Below its cutoff, the snapshot has the hash of each of these people, and no others.
pub spec fn is_sample(snapshot: Snapshot, people: [u64]) -> Bool {
  every hash: u64 {
    snapshot.hashes.has(hash) == (hash < snapshot.cutoff and hashes_of(people).has(hash))
  }
}

// Combining samples of two audiences gives a sample of the true combination, so this also covers
// results that are combined again.
pub proof fn combinations_sample_the_truth(a: Snapshot, in_a: [u64], b: Snapshot, in_b: [u64]) {
  require is_sample(a, in_a), is_sample(b, in_b)
  claim if a.union(b) returns either { is_sample(either, in_a + in_b) }
  claim if a.intersection(b) returns both {
    is_sample(both, in_a.filter(person => in_b.has(person)))
  }

  claim if a.difference(b) returns only_a {
    is_sample(only_a, in_a.filter(person => not in_b.has(person)))
  }

  hashing_keeps_overlap(in_a, in_b)
}

pub proof fn union_of_samples_the_truth(snapshots: [Snapshot], people: [List<u64>]) {
  require people.size == snapshots.size
  require every at, snapshot in snapshots { is_sample(snapshot, people[at]) }
  claim if Snapshot.union_of(snapshots) returns all {
    is_sample(all, people.flat_map(each => each))
  }

  hashing_keeps_union(people)
}

// A count that's called exact is the true one.
pub proof fn exact_count_is_true(snapshot: Snapshot, people: [u64]) {
  require is_sample(snapshot, people)

  spec estimate = snapshot.estimate()
  claim if estimate.quality is :exact {
    estimate.samples == true_count(people) and identical(estimate.visitors, F64(estimate.samples))
  }

  samples.is_exact_while_all_fit(people, 0)
  hash_lists.list_has_sets_size(snapshot.hashes, sample_of(people, snapshot.cutoff))
}

// No part of an audience that was counted exactly is said to be larger than all of it.
pub proof fn part_is_no_larger_than_whole(whole: Snapshot, other: Snapshot) {
  require whole.estimate().quality is :exact

  spec count = whole.estimate().samples
  claim whole.intersection(other).estimate().is_within(count)
  claim other.intersection(whole).estimate().is_within(count)
  claim whole.difference(other).estimate().is_within(count)
}

// The snapshot is a sample of these people, and its ceiling isn't below their true count.
pub spec fn stands_for(snapshot: Snapshot, people: [u64]) -> Bool {
  is_sample(snapshot, people) and allows(snapshot.ceiling, true_count(people))
}

pub spec fn all_stand_for(snapshots: [Snapshot], people: [List<u64>]) -> Bool {
  people.size == snapshots.size and every at, each in snapshots { stands_for(each, people[at]) }
}

pub proof fn snapshot_has_a_true_ceiling(sketch: Sketch) {
  claim if sketch.snapshot() returns snapshot { stands_for(snapshot, sketch.visits) }

  samples.is_exact_while_all_fit(sketch.visits, 0)
}

pub proof fn combinations_have_true_ceilings(a: Snapshot, in_a: [u64], b: Snapshot, in_b: [u64]) {
  require stands_for(a, in_a), stands_for(b, in_b)

  spec in_both = in_a.filter(person => in_b.has(person))
  spec only_in_a = in_a.filter(person => not in_b.has(person))
  claim stands_for(a.union(b), in_a + in_b)
  claim stands_for(a.intersection(b), in_both)
  claim stands_for(a.difference(b), only_in_a)

  combinations_sample_the_truth(a, in_a, b, in_b)

  // An exact result has its own count. Any other gets its ceiling from its inputs.
  exact_ceiling_is_true(a.union(b), in_a + in_b)
  samples.count_together_is_at_most_sum(in_a, in_b)
  samples.count_of_part_is_no_larger(in_both, in_a)
  samples.count_of_part_is_no_larger(in_both, in_b)
  samples.count_of_part_is_no_larger(only_in_a, in_a)
}

pub proof fn union_of_has_a_true_ceiling(snapshots: [Snapshot], people: [List<u64>]) {
  require all_stand_for(snapshots, people)
  claim stands_for(Snapshot.union_of(snapshots), people.flat_map(each => each))

  union_of_samples_the_truth(snapshots, people)
  exact_ceiling_is_true(Snapshot.union_of(snapshots), people.flat_map(each => each))
  total_is_true(snapshots.map(snapshot => snapshot.ceiling), people)
}

// Everyone who saw a campaign that was picked.
pub spec fn reached_by(picks: [Pick], people: [List<u64>]) -> [u64] {
  picks.map(pick => people.get(pick.campaign) else []).flat_map(each => each)
}

pub proof fn gain_has_a_true_ceiling(
  campaigns: [Snapshot],
  people: [List<u64>],
  picks: [Pick],
  at: Int,
) {
  require all_stand_for(campaigns, people), 0 <= at < campaigns.size

  spec added = people[at].filter(person => not reached_by(picks, people).has(person))
  claim allows(gain_ceiling(campaigns, picks, campaigns[at]), true_count(added))

  samples.count_of_part_is_no_larger(added, people[at])
  if cutoff_of(campaigns, picks) == keep_all and campaigns[at].cutoff == keep_all {
    picks_sample_the_truth(campaigns, people, picks)
    hashing_keeps_overlap(people[at], reached_by(picks, people))
    hashes = campaigns[at].hashes.filter(hash => not hashes_in(campaigns, picks).has(hash))

    // These keep the search short.
    prove hash_lists.has_no_repeats(hashes) and is_sample(campaigns[at], people[at])
    prove every hash: u64 { hashes.has(hash) == hashes_of(added).has(hash) }
    hash_lists.list_has_sets_size(hashes, sample_of(added, keep_all))
    samples.is_exact_while_all_fit(added, 0)
    prove hashes.size == new_samples(campaigns, picks, campaigns[at])
  }
}

pub proof fn reach_has_a_true_ceiling(campaigns: [Snapshot], people: [List<u64>], picks: [Pick]) {
  require all_stand_for(campaigns, people)

  spec reached = reached_by(picks, people)
  claim allows(reach_ceiling(campaigns, picks), true_count(reached))

  if cutoff_of(campaigns, picks) == keep_all {
    picks_sample_the_truth(campaigns, people, picks)
    hash_lists.same_sets_have_one_size(sampled_in(campaigns, picks), sample_of(reached, keep_all))
    samples.is_exact_while_all_fit(reached, 0)
  } else {
    picked = picks.map(pick => people.get(pick.campaign) else [])
    total_is_true(picks.map(pick => campaigns.get(pick.campaign)?.ceiling), picked)
  }
}

// If a shortlist stops early, no campaign that it left out has a single new visitor.
pub proof fn stopping_early_misses_nobody(campaigns: [Snapshot], people: [List<u64>], count: Size) {
  require all_stand_for(campaigns, people)

  spec picks = shortlist(campaigns, count)
  claim if picks.size < count {
    every visitors in people {
      every visitor in visitors { reached_by(picks, people).has(visitor) }
    }
  }

  if picks.size < count {
    prove every at in 0..people.size {
      every visitor in people[at] { reached_by(picks, people).has(visitor) }
    } by {
      passed_over_adds_nobody(campaigns, people, picks, at)
    }
  }
}

// Nobody is said to have missed a campaign that they saw.
pub fn is_said_to_miss(seen: Sketch, missed: Sketch, visitor: u64) -> Bool {
  claim if result { seen.visits.has(visitor) and not missed.visits.has(visitor) }

  proof hash_stands_for_visitor(seen.visits, visitor)
  seen.snapshot().difference(missed.snapshot()).hashes.has(hash_of(visitor))
}

// What's saved loads as an equal snapshot.
pub proof fn loading_undoes_saving(snapshot: Snapshot) {
  claim if snapshot.save() returns bytes { Snapshot.load(bytes) == snapshot }
}

// Any bytes that load are just what saving that snapshot gives.
pub proof fn saving_undoes_loading(bytes: [u8]) {
  claim if Snapshot.load(bytes) returns loaded { loaded.save() == bytes }

  if Snapshot.load(bytes) returns loaded and loaded.save() returns again {
    snapshot_has_one_form(loaded, bytes, again)
  }
}

pub proof fn changed_byte_is_refused(bytes: [u8], changed: [u8], at: Int, byte: u8) {
  require 0 <= at < bytes.size, byte != bytes[at], changed == bytes.with_item_at(at, byte)
  claim if Snapshot.load(bytes) succeeds { Snapshot.load(changed) fails }

  if Snapshot.load(bytes) succeeds and Snapshot.load(changed) succeeds {
    checksum_shows_change(bytes, changed, at, byte)
  }
}

pub proof fn trimming_keeps_the_truth(snapshot: Snapshot, people: [u64], max_hashes: Int) {
  require stands_for(snapshot, people), max_hashes >= 1
  claim stands_for(snapshot.trimmed(max_hashes), people)
}

// These are the sketch's visitors, along with those of the snapshots that it took in. Unlike its
// `visits`, they include everyone whom those snapshots had discarded.
pub spec fn has_counted(sketch: Sketch, people: [u64]) -> Bool {
  agree_below(sketch.visits, people, sketch.max_cutoff)
}

pub fn with_snapshot(sketch: Sketch, snapshot: Snapshot) -> Sketch {
  // It has the hashes of both, at the first cutoff that fits from the lower of theirs.
  spec lower = min(sketch.cutoff, snapshot.cutoff)
  claim result.cutoff == cutoff_from(lower, result.visits, sketch.capacity())
  claim every hash: u64 {
    result.sampled().has(hash)
      == (hash < result.cutoff and (sketch.sampled().has(hash) or snapshot.hashes.has(hash)))
  }

  var both = copy sketch
  both.take_in(snapshot)
  proof samples.hashes_join(sketch.visits, visitors_with(snapshot.hashes))
  proof samples.lower_start_is_a_limit(
    sketch.visits,
    sketch.capacity(),
    keep_all,
    sketch.max_cutoff,
  )
  proof samples.lower_start_is_a_limit(sketch.visits, sketch.capacity(), keep_all, both.max_cutoff)
  both
}

pub fn with_visitor(sketch: Sketch, visitor: u64) -> Sketch {
  var both = copy sketch
  both.add(visitor)
  both
}

// A snapshot's visitors count as the sketch's own, and it can go on adding more.
pub proof fn taking_in_counts_everyone(
  sketch: Sketch,
  own: [u64],
  snapshot: Snapshot,
  others: [u64],
  visitor: u64,
) {
  require has_counted(sketch, own), is_sample(snapshot, others)
  claim has_counted(with_snapshot(sketch, snapshot), own + others)
  claim has_counted(with_visitor(sketch, visitor), own + [visitor])

  lower = min(sketch.max_cutoff, snapshot.cutoff)
  samples.agreements_join(sketch.visits, own, visitors_with(snapshot.hashes), others, lower)
  samples.agreements_join(sketch.visits, own, [visitor], [visitor], sketch.max_cutoff)
}

// So the rules above hold of a sketch that has taken snapshots in, and of its own snapshot.
pub proof fn roll_up_keeps_the_truth(sketch: Sketch, people: [u64]) {
  require has_counted(sketch, people)
  claim if sketch.snapshot() returns snapshot { stands_for(snapshot, people) }
  claim (sketch.estimate().quality is :exact)
    == (sketch.max_cutoff == keep_all and true_count(people) <= sketch.capacity())

  samples.unsampled_visitors_change_nothing(
    sketch.visits,
    people,
    sketch.capacity(),
    sketch.max_cutoff,
  )
  samples.is_exact_while_all_fit(people, sketch.capacity())
  if sketch.snapshot() returns snapshot { exact_ceiling_is_true(snapshot, people) }
}

// Seeing a snapshot's visitor again changes no answer, even if the snapshot had discarded them.
pub fn taken_visitor_changes_nothing(
  sketch: Sketch,
  people: [u64],
  visitor: u64,
) -> ProofOnly<Bool> {
  claim if has_counted(sketch, people) and people.has(visitor) { result }

  proof hash_stands_for_visitor(sketch.visits, visitor)
  answers_are_identical(sketch, with_visitor(sketch, visitor))
}

// Taking in a snapshot again changes no answer, whatever the sketch has seen since.
pub fn retry_changes_nothing(sketch: Sketch, snapshot: Snapshot) -> ProofOnly<Bool> {
  // `take_in` makes this true, and no call makes it false.
  spec was_taken_in = sketch.max_cutoff <= snapshot.cutoff
    and every visitor in visitors_with(snapshot.hashes) { sketch.visits.has(visitor) }
  claim if was_taken_in { result }

  only_who_visited_matters(sketch, with_snapshot(sketch, snapshot))
}

pub fn order_changes_nothing(
  sketch: Sketch,
  a: Snapshot,
  b: Snapshot,
  visitors: [u64],
) -> ProofOnly<Bool> {
  claim result

  var forward = copy sketch, backward = copy sketch
  forward.take_in(a)
  forward.add_all(visitors)
  forward.take_in(b)
  backward.take_in(b)
  backward.add_all(visitors)
  backward.take_in(a)
  only_who_visited_matters(forward, backward)
}

// However the visits of `whole` are split among sketches that are no smaller, saving those, loading
// them and taking them in gives its answers.
pub fn roll_up_is_like_one_sketch(
  parts: [Sketch],
  whole: Sketch,
  capacity: Capacity,
) -> ProofOnly<Bool> {
  proved require whole.max_cutoff == keep_all and whole.capacity() == capacity
  proved require every part in parts { part.max_cutoff == keep_all and part.capacity() >= capacity }
  proved require same_members(whole.visits, visits_of(parts))
  claim succeeds and result

  var total = Sketch.new(capacity)
  for _done, part in parts {
    invariant has_counted(total, visits_of(parts[.._done]))
    invariant whole.cutoff <= total.max_cutoff and total.capacity() == capacity

    snapshot = part.snapshot()
    proof loading_undoes_saving(snapshot)
    proof samples.part_has_no_lower_cutoff(
      part.visits,
      part.capacity(),
      whole.visits,
      capacity,
      keep_all,
    )
    proof samples.agreements_join(
      total.visits,
      visits_of(parts[.._done]),
      visitors_with(snapshot.hashes),
      part.visits,
      min(total.max_cutoff, part.cutoff),
    )
    total.take_in(Snapshot.load(snapshot.save()))
  }

  proof samples.same_visitors_have_one_sample(whole.visits, visits_of(parts), keep_all)
  proof samples.unsampled_visitors_change_nothing(
    total.visits, whole.visits, capacity, total.max_cutoff,
  )
  proof samples.lower_start_is_a_limit(whole.visits, capacity, keep_all, total.max_cutoff)
  answers_are_identical(total, whole)
}

pub spec fn visits_of(sketches: [Sketch]) -> [u64] { sketches.flat_map(sketch => sketch.visits) }

proof fn passed_over_adds_nobody(
  campaigns: [Snapshot],
  people: [List<u64>],
  picks: [Pick],
  at: Int,
) {
  require all_stand_for(campaigns, people), 0 <= at < campaigns.size
  require not can_be_picked(campaigns, picks, at)
  claim every person in people[at] { reached_by(picks, people).has(person) }

  if not pick_rules.is_picked(picks, at) {
    gain_has_a_true_ceiling(campaigns, people, picks, at)
    added = people[at].filter(person => not reached_by(picks, people).has(person))
    samples.only_nobody_counts_zero(added)
  }
}

proof fn picks_sample_the_truth(campaigns: [Snapshot], people: [List<u64>], picks: [Pick]) {
  require all_stand_for(campaigns, people)
  claim every hash: u64 {
    if hash < cutoff_of(campaigns, picks) {
      hashes_in(campaigns, picks).has(hash) == hashes_of(reached_by(picks, people)).has(hash)
    }
  }

  if picks.last() is some(last) {
    earlier = picks[..picks.size - 1]
    picks_sample_the_truth(campaigns, people, earlier)
    (before, added) = (reached_by(earlier, people), people.get(last.campaign) else [])
    prove hashes_of(reached_by(picks, people)) == hashes_of(before) + hashes_of(added)
    if last.campaign < campaigns.size { prove is_sample(campaigns[last.campaign], added) }
  }
}

proof fn exact_ceiling_is_true(snapshot: Snapshot, people: [u64]) {
  require is_sample(snapshot, people)
  claim if snapshot.cutoff == keep_all { allows(snapshot.ceiling, true_count(people)) }

  samples.is_exact_while_all_fit(people, 0)
  hash_lists.list_has_sets_size(snapshot.hashes, sample_of(people, snapshot.cutoff))
}

proof fn total_is_true(parts: [ceilings.Ceiling?], people: [List<u64>]) {
  require people.size == parts.size
  require every at, part in parts { allows(part, true_count(people[at])) }
  claim allows(ceilings.total(parts), true_count(people.flat_map(each => each)))

  if parts.size > 0 {
    last = parts.size - 1
    total_is_true(parts[..last], people[..last])
    samples.count_together_is_at_most_sum(people[..last].flat_map(each => each), people[last])
  }
}

proof fn hash_stands_for_visitor(people: [u64], visitor: u64) {
  claim hashes_of(people).has(hash_of(visitor)) == people.has(visitor)

  prove every person in people { person == visitor or hash_of(person) != hash_of(visitor) } by {
    sampling.no_two_share_a_hash(person, visitor)
  }
}

proof fn hashing_keeps_overlap(a: [u64], b: [u64]) {
  spec (both, only_a) = (a.filter(person => b.has(person)), a.filter(person => not b.has(person)))
  claim every hash: u64 {
    hashes_of(both).has(hash) == (hashes_of(a).has(hash) and hashes_of(b).has(hash))
  }

  claim every hash: u64 {
    hashes_of(only_a).has(hash) == (hashes_of(a).has(hash) and not hashes_of(b).has(hash))
  }

  prove every person in a { hashes_of(b).has(hash_of(person)) == b.has(person) } by {
    hash_stands_for_visitor(b, person)
  }
}

proof fn hashing_keeps_union(people: [List<u64>]) {
  claim every hash: u64 {
    hashes_of(people.flat_map(each => each)).has(hash)
      == any each in people { hashes_of(each).has(hash) }
  }

  if people.size > 0 { hashing_keeps_union(people[..people.size - 1]) }
}
