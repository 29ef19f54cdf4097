// Why each step of a merge appends the next hashes of the union.
part of unions

spec fn is_unpadded(hashes: [u64]) -> Bool { is_ascending(hashes) and not hashes.has(padding) }

spec fn is_padded(hashes: [u64], long: [u64]) -> Bool {
  hashes.size <= long.size and every i in 0..long.size {
    long[i] == if i < hashes.size { hashes[i] } else { padding }
  }
}

proof fn padding_keeps_order(hashes: [u64], long: [u64], out: [u64]) {
  require is_ascending(hashes), is_padded(hashes, long), none_above(out, hashes)
  claim is_in_order(long) and none_above(out, long)
}

// `out` is `start` with the hashes before `i` and `j`, and those that remain can go after it.
spec fn has_merged(start: [u64], out: [u64], left: [u64], right: [u64], i: Int, j: Int) -> Bool {
  0 <= i <= left.size
    and 0 <= j <= right.size
    and is_ascending(out)
    and none_above(out, left[i..])
    and none_above(out, right[j..])
    and every hash: u64 {
      out.has(hash) == (start.has(hash) or left[..i].has(hash) or right[..j].has(hash))
    }
}

// The left has the lesser hash in the first `from_left` pairs, and the right in the others.
spec fn are_lesser_of_pairs(left: [u64], right: [u64], taken: [u64], from_left: Int) -> Bool {
  left.size >= step
    and right.size >= step
    and taken.size == step
    and 0 <= from_left <= step
    and every p in 0..step {
      (p < from_left) == (left[p] <= right[step - 1 - p])
        and taken[p] == min(left[p], right[step - 1 - p])
    }
}

// A step's hashes come from the starts of the lists, and none is above one that's left.
spec fn are_lowest(left: [u64], right: [u64], taken: [u64], from_left: Int) -> Bool {
  left.size >= step
    and right.size >= step
    and 0 <= from_left <= step
    and is_union(taken, left[..from_left], right[..step - from_left])
    and none_above(taken, left[from_left..])
    and none_above(taken, right[step - from_left..])
    and taken.has(min(left[0], right[0]))
}

proof fn takes_lowest(left: [u64], right: [u64], taken: [u64], from_left: Int) {
  require is_in_order(left), is_in_order(right), are_lesser_of_pairs(left, right, taken, from_left)
  claim are_lowest(left, right, taken, from_left)
  claim is_bitonic(taken)
}

// `last` is the end of `out`, and none of the hashes is below it. If `out` is empty, it's any
// number that won't be mistaken for a repeat of the least.
spec fn can_follow(out: [u64], last: u64, hashes: [u64]) -> Bool {
  is_least = every hash in hashes { last <= hash }
  is_ascending(out)
    and if out.is_empty() {
      not (is_least and hashes.has(last))
    } else {
      is_least and out.last() == last
    }
}

proof fn can_follow_merged(
  start: [u64],
  out: [u64],
  left: [u64],
  right: [u64],
  i: Int,
  j: Int,
  taken: [u64],
  from_left: Int,
) {
  require is_in_order(left), is_in_order(right), has_merged(start, out, left, right, i, j)
  require are_lowest(left[i..], right[j..], taken, from_left)
  claim can_follow(out, out.last() else ~min(left[0], right[0]), taken)

  prove i == 0 or out.has(left[0])
}

proof fn merges_step(
  start: [u64],
  before: [u64],
  out: [u64],
  left: [u64],
  right: [u64],
  i: Int,
  j: Int,
  taken: [u64],
  from_left: Int,
) {
  require has_merged(start, before, left, right, i, j),
    are_lowest(left[i..], right[j..], taken, from_left)
  require is_ascending(out), is_union(out, before, taken)
  claim has_merged(start, out, left, right, i + from_left, j + step - from_left)
}

// Leaving out each hash that equals the one before it keeps `out` ascending, and loses none.
proof fn drops_repeats(out: [u64], hashes: [u64], previous: u64, is_new: u8) {
  require is_ascending(out), is_in_order(hashes), hashes.size > 0
  require if out.last() is some(last) {
    last == previous and last <= hashes[0]
  } else {
    previous != hashes[0]
  }

  require every k in 0..hashes.size {
    has_bit(is_new, k) == (hashes[k] != if k == 0 { previous } else { hashes[k - 1] })
  }

  decreases hashes.size

  spec longer = out + rows.chosen_from(hashes, is_new)
  claim is_ascending(longer) and is_union(longer, out, hashes) and longer.last() == hashes.last()

  if hashes.size > 1 {
    drops_repeats(out, hashes[..hashes.size - 1], previous, is_new)
  }
}
