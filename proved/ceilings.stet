// However a snapshot was made, its ceiling isn't below the true count.
part of proved

pub proof fn snapshot_has_a_true_ceiling(sketch: Sketch) {
  claim if sketch.snapshot() returns snapshot { stands_for(snapshot, sketch.visits) }

  samples.is_exact_while_all_fit(sketch.visits, 0)
}

pub proof fn combinations_have_true_ceilings(a: Snapshot, in_a: [u64], b: Snapshot, in_b: [u64]) {
  require stands_for(a, in_a), stands_for(b, in_b)

  spec in_both = in_a.filter(person => in_b.has(person))
  spec only_in_a = in_a.filter(person => not in_b.has(person))
  claim stands_for(a.union(b), in_a + in_b)
  claim stands_for(a.intersection(b), in_both)
  claim stands_for(a.difference(b), only_in_a)

  combinations_sample_the_truth(a, in_a, b, in_b)

  // An exact result has its own count. Any other gets its ceiling from its inputs.
  exact_ceiling_is_true(a.union(b), in_a + in_b)
  samples.count_together_is_at_most_sum(in_a, in_b)
  samples.count_of_part_is_no_larger(in_both, in_a)
  samples.count_of_part_is_no_larger(in_both, in_b)
  samples.count_of_part_is_no_larger(only_in_a, in_a)
}

pub proof fn union_of_has_a_true_ceiling(snapshots: [Snapshot], people: [List<u64>]) {
  require all_stand_for(snapshots, people)
  claim stands_for(Snapshot.union_of(snapshots), people.flat_map(each => each))

  union_of_samples_the_truth(snapshots, people)
  exact_ceiling_is_true(Snapshot.union_of(snapshots), people.flat_map(each => each))
  total_is_true(snapshots.map(snapshot => snapshot.ceiling), people)
}

pub proof fn trimming_keeps_the_truth(snapshot: Snapshot, people: [u64], max_hashes: Int) {
  require stands_for(snapshot, people), max_hashes >= 1
  claim stands_for(snapshot.trimmed(max_hashes), people)
}

// No part of an audience that was counted exactly is said to be larger than all of it.
pub proof fn part_is_no_larger_than_whole(whole: Snapshot, other: Snapshot) {
  require whole.estimate().quality is :exact

  spec count = whole.estimate().samples
  claim whole.intersection(other).estimate().is_within(count)
  claim other.intersection(whole).estimate().is_within(count)
  claim whole.difference(other).estimate().is_within(count)
}
