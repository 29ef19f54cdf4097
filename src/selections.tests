import ./plain_sets
import /tests/helpers/chosen_hashes { overlapping_lists }

fn expect_plain_answers(a: [u64], b: [u64]) {
  expect intersection(a, b) == plain_sets.intersection(a, b)
  expect difference(a, b) == plain_sets.difference(a, b)
  expect difference(b, a) == plain_sets.difference(b, a)
}

test "intersections and differences agree with the plain ones" (seed: Int) {
  (a, b) = overlapping_lists(seed)
  expect_plain_answers(a, b)
}

test "they agree at every length around a block's and a window's" {
  for size in 0..70 {
    for other_size in 0..70 {
      a = List.filled_by(size, i => u64(i * 3) << 50)
      expect_plain_answers(a, List.filled_by(other_size, i => u64(i * 2) << 50))
    }
  }
}

test "hashes that differ only in their low half, or only in their high half, aren't confused" {
  shift = each(0, 32)
  multiples = List.filled_by(100, i => u64(i * 3) << shift) + [u64.max_value()]
  expect_plain_answers(multiples, List.filled_by(100, i => u64(i * 2) << shift))
}
