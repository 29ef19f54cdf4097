// The union of two lists of hashes that are ascending and have no repeats. It merges them 64 hashes
// at a step.
//
// Lay the next 64 of one list against the next 64 of the other, reversed. The lesser of each pair
// are the lowest 64 of them all, and they rise and then fall, which a bitonic network can sort.
import ./hash_lists { is_ascending, is_in_order, is_union, none_above, same_members }
import ./rows { Row, lanes_where, width }

part proofs/bitonic, proofs/unions

const step_rows = 8
const step = step_rows * width

// How many hashes ahead each list is fetched from memory.
const read_ahead = 3 * step

// Makes a list's end long enough for a step. It's also one visitor's hash, which is added apart.
const padding: u64 = 0xffff_ffff_ffff_ffff

internal fn union(left: [u64], right: [u64]) -> List<u64> {
  proved require is_ascending(left) and is_ascending(right)
  claim is_ascending(result)
  claim every hash: u64 { result.has(hash) == (left.has(hash) or right.has(hash)) }

  var out = List<u64>()
  out.reserve_exact(left.size + right.size + 1 + width)
  var a = without_padding(left), b = without_padding(right)
  while not a.is_empty() or not b.is_empty() {
    invariant is_unpadded(a) and is_unpadded(b)
    invariant is_ascending(out) and none_above(out, a) and none_above(out, b)
    invariant every hash: u64 {
      hash == padding
        or (out.has(hash) or a.has(hash) or b.has(hash)) == (left.has(hash) or right.has(hash))
    }

    decreases a.size + b.size

    (a_end, b_end) = (padded_end(a), padded_end(b))
    long_a = if a.size < step { a_end[..] } else { a }
    long_b = if b.size < step { b_end[..] } else { b }

    // No hash is above the padding, so it can't put either list out of order.
    proof padding_keeps_order(a, long_a, out)
    proof padding_keeps_order(b, long_b, out)
    (from_a, from_b) = merge(long_a, long_b, a.size + b.size, edit out)
    prove (from_a == 0 or out.has(long_a[0])) and (from_b == 0 or out.has(long_b[0]))
    a = a[min(from_a, a.size)..]
    b = b[min(from_b, b.size)..]
  }

  if out.last() == padding { out.pop() }
  if left.last() == padding or right.last() == padding { out.push(padding) }
  out
}

fn without_padding(hashes: [u64]) -> [u64] {
  proved require is_ascending(hashes)
  claim is_unpadded(result)
  claim every hash: u64 { hash == padding or result.has(hash) == hashes.has(hash) }

  hashes[..hashes.size - Int(hashes.last() == padding)]
}

// If the list is shorter than a step, it's followed by a step of padding or more.
inline fn padded_end(hashes: [u64]) -> [u64; 2 * step] {
  claim if hashes.size < step { is_padded(hashes, result) }

  var end = [padding; 2 * step]
  if hashes.size < step { end[..hashes.size].copy_from(hashes) }
  end
}

// Takes steps until either list is too short, or `wanted` hashes have been taken. Appends each hash
// once, and returns how many it took from each list.
simd fn merge(left: [u64], right: [u64], wanted: Size, edit merged: List<u64>) -> (Size, Size) {
  require left.size >= step, right.size >= step
  proved require is_in_order(left) and is_in_order(right)
  proved require is_ascending(merged) and none_above(merged, left) and none_above(merged, right)
  claim has_merged(old merged, merged, left, right, result.0, result.1)
  claim if wanted > 0 { result.0 + result.1 > 0 }

  var out = merged.take(), i: Size = 0, j: Size = 0

  // Before the first hash of all, any other number will do.
  var previous = [out.last() else ~min(left[0], right[0]); width]
  while i + step <= left.size and j + step <= right.size and i + j < wanted {
    // The output is the union of the parts that have been read, and isn't above any that remain.
    invariant has_merged(old merged, out, left, right, i, j)
    invariant previous[width - 1] == (out.last() else ~min(left[0], right[0]))

    var lowest = [[u64(0); width]; step_rows]
    from_left = take_lowest(left, i, right, j, edit lowest)
    spec before = out
    spec taken = flat(lowest)
    proof takes_lowest(left[i..], right[j..], taken, from_left)
    proof can_follow_merged(old merged, out, left, right, i, j, taken, from_left)
    push_sorted(edit out, edit lowest, edit previous)
    proof merges_step(old merged, before, out, left, right, i, j, taken, from_left)
    i += from_left
    j += step - from_left
  }

  merged = out
  (i, j)
}

// Finds the lowest 64 hashes from `i` and `j` on, and returns how many of them are the left's.
inline fn take_lowest(
  left: [u64],
  i: Size,
  right: [u64],
  j: Size,
  edit lowest: [Row; step_rows],
) -> Int {
  proved require i + step <= left.size and j + step <= right.size
  proved require is_in_order(left) and is_in_order(right)
  claim are_lesser_of_pairs(left[i..], right[j..], flat(lowest), result)

  var from_left = 0
  for r in 0..step_rows {
    invariant 0 <= from_left <= r * width
    invariant every p in 0..r * width {
      (p < from_left) == (left[i + p] <= right[j + step - 1 - p])
    }

    invariant every p in 0..r * width {
      lowest[p / width][p % width] == min(left[i + p], right[j + step - 1 - p])
    }

    left.prefetch(i + read_ahead + r * width)
    right.prefetch(j + read_ahead + r * width)
    a = rows.load(left[i..i + step], r * width)
    b = reversed(rows.load(right[j..j + step], step - width - r * width))

    from_left += count_lesser(a, b)
    lowest[r] = lesser(a, b)
  }

  from_left
}

// In how many lanes a rising row is no higher than a falling one. Those lanes come first.
inline fn count_lesser(rising: Row, falling: Row) -> Int {
  proved require every k in 1..width { rising[k - 1] <= rising[k] and falling[k - 1] >= falling[k] }
  claim 0 <= result <= width
  claim every k in 0..width { (k < result) == (rising[k] <= falling[k]) }

  lanes_where(k => rising[k] <= falling[k]).count_ones()
}

// Sorts a step's hashes, and appends each once. `previous` is the last row that was sorted.
inline fn push_sorted(edit out: List<u64>, edit hashes: [Row; step_rows], edit previous: Row) {
  proved require is_bitonic(flat(hashes)) and can_follow(out, previous[width - 1], flat(hashes))
  claim is_ascending(out) and is_union(out, old out, flat(old hashes))
  claim out.last() == previous[width - 1]

  order_rows(edit hashes, 4)
  spec halved = hashes
  order_rows(edit hashes, 2)
  proof splits_in_four(old hashes, halved, hashes)
  spec all = flat(hashes)
  for pair in 0..step_rows / 2 {
    invariant can_follow(out, previous[width - 1], all[pair * 2 * width..])
    invariant is_union(out, old out, all[..pair * 2 * width])

    proof takes_pair(hashes, pair)
    push_pair(edit out, hashes[2 * pair], hashes[2 * pair + 1], edit previous)
  }
}

inline fn push_pair(edit out: List<u64>, a: Row, b: Row, edit previous: Row) {
  proved require is_bitonic(a + b) and can_follow(out, previous[width - 1], a + b)
  claim is_ascending(out) and is_union(out, old out, a + b)
  claim out.last() == previous[width - 1] and (a + b).has(previous[width - 1])

  (first, second) = sorted_pair(a, b)
  prove is_union(a + b, first, second) and is_in_order(first) and is_in_order(second)
  push_unrepeated(edit out, first, previous)
  push_unrepeated(edit out, second, first)
  previous = second
}

inline fn row_of(hash_in: fn(Int) -> u64) -> Row {
  claim every k in 0..width { result[k] == hash_in(k) }

  var row = [u64(0); width]
  for k in 0..width { row[k] = hash_in(k) }
  row
}

inline fn reversed(row: Row) -> Row { row_of(k => row[width - 1 - k]) }

inline fn lesser(a: Row, b: Row) -> Row { row_of(k => min(a[k], b[k])) }

inline fn greater(a: Row, b: Row) -> Row { row_of(k => max(a[k], b[k])) }

inline fn joined(a: Row, b: Row) -> [u64; 2 * width] {
  claim result == a + b

  var both = [u64(0); 2 * width]
  for k in 0..width { both[k] = a[k] }
  for k in 0..width { both[width + k] = b[k] }
  both
}

// One level of the network, for hashes that are `gap` rows apart.
inline fn order_rows(edit hashes: [Row; step_rows], gap: Int) {
  proved require gap == 2 or gap == 4
  claim is_level(old hashes, hashes, gap)

  for pair in 0..step_rows / 2 {
    r = pair / gap * 2 * gap + pair % gap
    (hashes[r], hashes[r + gap]) =
      (lesser(hashes[r], hashes[r + gap]), greater(hashes[r], hashes[r + gap]))
  }
}

// The network's last four levels. Each interleaves the two rows, which brings the next level's
// pairs into line, and the fourth leaves them in order.
inline fn sorted_pair(first: Row, second: Row) -> (Row, Row) {
  proved require is_bitonic(first + second)
  claim is_in_order(result.0 + result.1) and same_members(result.0 + result.1, first + second)

  var a = first, b = second
  for _level in 0..4 {
    // Each level splits every bitonic group in two, until each hash is a group of its own.
    invariant is_in_groups(a + b, 1 << _level) and same_members(a + b, first + second)

    spec before = a + b
    (a, b) = interleaved(a, b)
    proof splits_groups(before, a + b, 1 << _level)
  }

  proof ends_in_order(a + b)
  (a, b)
}

inline fn interleaved(a: Row, b: Row) -> (Row, Row) {
  claim is_interleaved(a + b, result.0 + result.1)

  both = joined(lesser(a, b), greater(a, b))
  (row_of(k => both[k / 2 + k % 2 * width]), row_of(k => both[width / 2 + k / 2 + k % 2 * width]))
}

// Appends the hashes that differ from the one before them.
inline fn push_unrepeated(edit out: List<u64>, row: Row, previous: Row) {
  proved require is_ascending(out) and is_in_order(row)
  proved require if out.last() is some(last) {
    last == previous[width - 1] and last <= row[0]
  } else {
    previous[width - 1] != row[0]
  }

  claim is_ascending(out) and is_union(out, old out, row) and out.last() == row[width - 1]

  both = joined(previous, row)
  before = row_of(k => both[width - 1 + k])
  is_new = lanes_where(k => row[k] != before[k])
  proof drops_repeats(out, row, previous[width - 1], is_new)
  rows.push(edit out, row, is_new)
}
