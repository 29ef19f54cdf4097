// A union, an intersection or a difference samples just the right visitors.
part of proved

// Combining samples of two audiences gives a sample of the true combination, so this also covers
// results that are combined again.
pub proof fn combinations_sample_the_truth(a: Snapshot, in_a: [u64], b: Snapshot, in_b: [u64]) {
  require is_sample(a, in_a), is_sample(b, in_b)
  claim if a.union(b) returns either { is_sample(either, in_a + in_b) }
  claim if a.intersection(b) returns both {
    is_sample(both, in_a.filter(person => in_b.has(person)))
  }

  claim if a.difference(b) returns only_a {
    is_sample(only_a, in_a.filter(person => not in_b.has(person)))
  }

  hashing_keeps_overlap(in_a, in_b)
}

pub proof fn union_of_samples_the_truth(snapshots: [Snapshot], people: [List<u64>]) {
  require people.size == snapshots.size
  require every at, snapshot in snapshots { is_sample(snapshot, people[at]) }
  claim if Snapshot.union_of(snapshots) returns all {
    is_sample(all, people.flat_map(each => each))
  }

  hashing_keeps_union(people)
}

// A count that's called exact is the true one.
pub proof fn exact_count_is_true(snapshot: Snapshot, people: [u64]) {
  require is_sample(snapshot, people)

  spec estimate = snapshot.estimate()
  claim if estimate.quality is :exact {
    estimate.samples == true_count(people) and identical(estimate.visitors, F64(estimate.samples))
  }

  samples.is_exact_while_all_fit(people, 0)
  hash_lists.list_has_sets_size(snapshot.hashes, sample_of(people, snapshot.cutoff))
}

// Nobody is said to have missed a campaign that they saw.
pub fn is_said_to_miss(seen: Sketch, missed: Sketch, visitor: u64) -> Bool {
  claim if result { seen.visits.has(visitor) and not missed.visits.has(visitor) }

  proof hash_stands_for_visitor(seen.visits, visitor)
  seen.snapshot().difference(missed.snapshot()).hashes.has(hash_of(visitor))
}
