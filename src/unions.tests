import ./plain_sets
import /tests/helpers/chosen_hashes { overlapping_lists }

test "a union agrees with the plain one" (seed: Int) {
  (a, b) = overlapping_lists(seed)
  expect union(a, b) == plain_sets.union(a, b)
  expect union(b, a) == plain_sets.union(a, b)
}

test "it agrees at lengths around a step's, with or without the hash that's used as padding" {
  sizes = [0, 1, step - 1, step, step + 1, 2 * step, 3 * step + 1]
  a = List.filled_by(each(sizes), i => u64(i * 3)) + [padding][..each(0, 1)]
  b = List.filled_by(each(sizes), i => u64(i * 2)) + [padding][..each(0, 1)]
  expect union(a, b) == plain_sets.union(a, b)
}
