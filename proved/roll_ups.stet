// A sketch that takes in snapshots counts their visitors as its own.
part of proved

// These are the sketch's visitors, along with those of the snapshots that it took in. Unlike its
// `visits`, they include everyone whom those snapshots had discarded.
pub spec fn has_counted(sketch: Sketch, people: [u64]) -> Bool {
  agree_below(sketch.visits, people, sketch.max_cutoff)
}

pub spec fn visits_of(sketches: [Sketch]) -> [u64] { sketches.flat_map(sketch => sketch.visits) }

pub fn with_visitor(sketch: Sketch, visitor: u64) -> Sketch {
  var both = copy sketch
  both.add(visitor)
  both
}

pub fn with_snapshot(sketch: Sketch, snapshot: Snapshot) -> Sketch {
  // It has the hashes of both, at the first cutoff that fits from the lower of theirs.
  spec lower = min(sketch.cutoff, snapshot.cutoff)
  claim result.cutoff == cutoff_from(lower, result.visits, sketch.capacity())
  claim every hash: u64 {
    result.sampled().has(hash)
      == (hash < result.cutoff and (sketch.sampled().has(hash) or snapshot.hashes.has(hash)))
  }

  var both = copy sketch
  both.take_in(snapshot)
  proof samples.hashes_join(sketch.visits, visitors_with(snapshot.hashes))
  proof samples.lower_start_is_a_limit(
    sketch.visits,
    sketch.capacity(),
    keep_all,
    sketch.max_cutoff,
  )
  proof samples.lower_start_is_a_limit(sketch.visits, sketch.capacity(), keep_all, both.max_cutoff)
  both
}

// A snapshot's visitors count as the sketch's own, and it can go on adding more.
pub proof fn taking_in_counts_everyone(
  sketch: Sketch,
  own: [u64],
  snapshot: Snapshot,
  others: [u64],
  visitor: u64,
) {
  require has_counted(sketch, own), is_sample(snapshot, others)
  claim has_counted(with_snapshot(sketch, snapshot), own + others)
  claim has_counted(with_visitor(sketch, visitor), own + [visitor])

  lower = min(sketch.max_cutoff, snapshot.cutoff)
  samples.agreements_join(sketch.visits, own, visitors_with(snapshot.hashes), others, lower)
  samples.agreements_join(sketch.visits, own, [visitor], [visitor], sketch.max_cutoff)
}

// So the other rules hold of a sketch that has taken snapshots in, and of its own snapshot.
pub proof fn roll_up_keeps_the_truth(sketch: Sketch, people: [u64]) {
  require has_counted(sketch, people)
  claim if sketch.snapshot() returns snapshot { stands_for(snapshot, people) }
  claim (sketch.estimate().quality is :exact)
    == (sketch.max_cutoff == keep_all and true_count(people) <= sketch.capacity())

  samples.unsampled_visitors_change_nothing(
    sketch.visits,
    people,
    sketch.capacity(),
    sketch.max_cutoff,
  )
  samples.is_exact_while_all_fit(people, sketch.capacity())
  if sketch.snapshot() returns snapshot { exact_ceiling_is_true(snapshot, people) }
}

// Seeing a snapshot's visitor again changes no answer, even if the snapshot had discarded them.
pub fn taken_visitor_changes_nothing(
  sketch: Sketch,
  people: [u64],
  visitor: u64,
) -> ProofOnly<Bool> {
  claim if has_counted(sketch, people) and people.has(visitor) { result }

  proof hash_stands_for_visitor(sketch.visits, visitor)
  answers_are_identical(sketch, with_visitor(sketch, visitor))
}

// Taking in a snapshot again changes no answer, whatever the sketch has seen since.
pub fn retry_changes_nothing(sketch: Sketch, snapshot: Snapshot) -> ProofOnly<Bool> {
  // `take_in` makes this true, and no call makes it false.
  spec was_taken_in = sketch.max_cutoff <= snapshot.cutoff
    and every visitor in visitors_with(snapshot.hashes) { sketch.visits.has(visitor) }
  claim if was_taken_in { result }

  only_who_visited_matters(sketch, with_snapshot(sketch, snapshot))
}

pub fn order_changes_nothing(
  sketch: Sketch,
  a: Snapshot,
  b: Snapshot,
  visitors: [u64],
) -> ProofOnly<Bool> {
  claim result

  var forward = copy sketch, backward = copy sketch
  forward.take_in(a)
  forward.add_all(visitors)
  forward.take_in(b)
  backward.take_in(b)
  backward.add_all(visitors)
  backward.take_in(a)
  only_who_visited_matters(forward, backward)
}

// However the visits of `whole` are split among sketches that are no smaller, saving those, loading
// them and taking them in gives its answers.
pub fn roll_up_is_like_one_sketch(
  parts: [Sketch],
  whole: Sketch,
  capacity: Capacity,
) -> ProofOnly<Bool> {
  proved require whole.max_cutoff == keep_all and whole.capacity() == capacity
  proved require every part in parts { part.max_cutoff == keep_all and part.capacity() >= capacity }
  proved require same_members(whole.visits, visits_of(parts))
  claim succeeds and result

  var total = Sketch.new(capacity)
  for _done, part in parts {
    invariant has_counted(total, visits_of(parts[.._done]))
    invariant whole.cutoff <= total.max_cutoff and total.capacity() == capacity

    snapshot = part.snapshot()
    proof loading_undoes_saving(snapshot)
    proof samples.part_has_no_lower_cutoff(
      part.visits,
      part.capacity(),
      whole.visits,
      capacity,
      keep_all,
    )
    proof samples.agreements_join(
      total.visits,
      visits_of(parts[.._done]),
      visitors_with(snapshot.hashes),
      part.visits,
      min(total.max_cutoff, part.cutoff),
    )
    total.take_in(Snapshot.load(snapshot.save()))
  }

  proof samples.same_visitors_have_one_sample(whole.visits, visits_of(parts), keep_all)
  proof samples.unsampled_visitors_change_nothing(
    total.visits, whole.visits, capacity, total.max_cutoff,
  )
  proof samples.lower_start_is_a_limit(whole.visits, capacity, keep_all, total.max_cutoff)
  answers_are_identical(total, whole)
}
