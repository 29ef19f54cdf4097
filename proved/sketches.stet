// A sketch's answers don't depend on how its visits arrived.
part of proved

// A sketch's answers depend on who visited and on the lowest cutoff that it took in, and not on the
// visits' order, their repeats or how they were added.
pub fn only_who_visited_matters(a: Sketch, b: Sketch) -> ProofOnly<Bool> {
  spec saw_the_same = a.capacity() == b.capacity()
    and a.max_cutoff == b.max_cutoff
    and same_members(a.visits, b.visits)
  claim if saw_the_same { result }

  proof if saw_the_same {
    samples.same_visitors_have_one_cutoff(a.visits, b.visits, a.capacity(), a.max_cutoff)
    samples.same_visitors_have_one_sample(a.visits, b.visits, a.cutoff)
  }

  answers_are_identical(a, b)
}

// Seeing a visitor again changes no answer.
pub fn repeat_changes_nothing(sketch: Sketch, visitor: u64) -> ProofOnly<Bool> {
  claim if sketch.visits.has(visitor) { result }

  var again = copy sketch
  again.add(visitor)
  only_who_visited_matters(sketch, again)
}

// `add_all` has the same effect as calling `add` on each visitor.
pub fn batch_is_like_single_visits(sketch: Sketch, visitors: [u64]) -> ProofOnly<Bool> {
  claim result

  var batched = copy sketch, single = copy sketch
  batched.add_all(visitors)
  for _done, visitor in visitors {
    invariant single.visits == sketch.visits + visitors[.._done]

    single.add(visitor)
  }

  only_who_visited_matters(batched, single)
}
