// Merges two lists of hashes that are in ascending order and have no repeats, 64 hashes at a step.
//
// Lay the next 64 of one list against the next 64 of the other, reversed. The lesser of each pair
// are the lowest 64 of them all, and they rise and then fall, which a bitonic network can sort.
import ./hash_lists { is_ascending, is_in_order, is_union, none_above, same_members }
import ./rows { Row, lanes_where, width }

part proofs/bitonic

const step_rows = 8
const step = step_rows * width

// How many hashes ahead each list is fetched from memory.
const read_ahead = 3 * step

// Makes a list's end long enough for a step. It's also one visitor's hash, which is added apart.
const padding: u64 = 0xffff_ffff_ffff_ffff

pub fn union(left: [u64], right: [u64]) -> List<u64> {
  var out = List<u64>()
  out.reserve_exact(left.size + right.size + 1 + width)
  var a = without_padding(left), b = without_padding(right)
  while not a.is_empty() or not b.is_empty() {
    (a_end, b_end) = (padded_end(a), padded_end(b))
    (from_a, from_b) = merge(
      if a.size < step { a_end[..] } else { a },
      if b.size < step { b_end[..] } else { b },
      a.size + b.size,
      edit out,
    )

    a = a[min(from_a, a.size)..]
    b = b[min(from_b, b.size)..]
  }

  if out.last() == padding { out.pop() }
  if left.last() == padding or right.last() == padding { out.push(padding) }
  out
}

fn without_padding(hashes: [u64]) -> [u64] { hashes[..hashes.size - Int(hashes.last() == padding)] }

// If the list is shorter than a step, it's followed by a step of padding or more.
inline fn padded_end(hashes: [u64]) -> [u64; 2 * step] {
  var end = [padding; 2 * step]
  if hashes.size < step { end[..hashes.size].copy_from(hashes) }
  end
}

// Takes steps until either list is too short, or `wanted` hashes have been taken. Appends each hash
// once, and returns how many it took from each list.
simd fn merge(left: [u64], right: [u64], wanted: Size, edit merged: List<u64>) -> (Size, Size) {
  require left.size >= step, right.size >= step

  var out = merged.take(), i: Size = 0, j: Size = 0

  // Before the first hash of all, any other number will do.
  var previous = [out.last() else ~min(left[0], right[0]); width]
  while i + step <= left.size and j + step <= right.size and i + j < wanted {
    var lowest = [[u64(0); width]; step_rows], from_left = 0
    for r in 0..step_rows {
      left.prefetch(i + read_ahead + r * width)
      right.prefetch(j + read_ahead + r * width)
      a = rows.load(left[i..i + step], r * width)
      b = reversed(rows.load(right[j..j + step], step - width - r * width))
      from_left += lanes_where(k => a[k] <= b[k]).count_ones()
      lowest[r] = lesser(a, b)
    }

    i += from_left
    j += step - from_left
    order_rows(edit lowest, 4)
    order_rows(edit lowest, 2)
    for pair in 0..step_rows / 2 {
      (first, second) = sorted_pair(lowest[2 * pair], lowest[2 * pair + 1])
      push_unrepeated(edit out, first, previous)
      push_unrepeated(edit out, second, first)
      previous = second
    }
  }

  merged = out
  (i, j)
}

inline fn row_of(hash_in: fn(Int) -> u64) -> Row {
  claim every k in 0..width { result[k] == hash_in(k) }

  var row = [u64(0); width]
  for k in 0..width { row[k] = hash_in(k) }
  row
}

inline fn reversed(row: Row) -> Row { row_of(k => row[width - 1 - k]) }

inline fn lesser(a: Row, b: Row) -> Row { row_of(k => min(a[k], b[k])) }

inline fn greater(a: Row, b: Row) -> Row { row_of(k => max(a[k], b[k])) }

inline fn joined(a: Row, b: Row) -> [u64; 2 * width] {
  claim result == a + b

  var both = [u64(0); 2 * width]
  for k in 0..width { both[k] = a[k] }
  for k in 0..width { both[width + k] = b[k] }
  both
}

// One level of the network, for hashes that are `gap` rows apart.
inline fn order_rows(edit hashes: [Row; step_rows], gap: Int) {
  proved require gap == 2 or gap == 4
  claim is_level(old hashes, hashes, gap)

  for pair in 0..step_rows / 2 {
    r = pair / gap * 2 * gap + pair % gap
    (hashes[r], hashes[r + gap]) =
      (lesser(hashes[r], hashes[r + gap]), greater(hashes[r], hashes[r + gap]))
  }
}

// The network's last four levels. Each interleaves the two rows, which brings the next level's
// pairs into line, and the fourth leaves them in order.
inline fn sorted_pair(first: Row, second: Row) -> (Row, Row) {
  proved require is_bitonic(first + second)
  claim is_in_order(result.0 + result.1) and same_members(result.0 + result.1, first + second)

  var a = first, b = second
  proof starts_as_one_group(a + b)
  for _level in 0..4 {
    invariant is_in_groups(a + b, 1 << _level) and same_members(a + b, first + second)

    spec before = a + b
    (a, b) = interleaved(a, b)
    proof splits_groups(before, a + b, 1 << _level)
  }

  proof ends_in_order(a + b)
  (a, b)
}

inline fn interleaved(a: Row, b: Row) -> (Row, Row) {
  claim is_interleaved(a + b, result.0 + result.1)

  both = joined(lesser(a, b), greater(a, b))
  (row_of(k => both[k / 2 + k % 2 * width]), row_of(k => both[width / 2 + k / 2 + k % 2 * width]))
}

// Appends the hashes that differ from the one before them.
inline fn push_unrepeated(edit out: List<u64>, row: Row, previous: Row) {
  both = joined(previous, row)
  before = row_of(k => both[width - 1 + k])
  rows.push(edit out, row, lanes_where(k => row[k] != before[k]))
}
