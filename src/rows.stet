// Works on eight hashes at once. In a `simd fn`, each loop here becomes a vector instruction.
//
// Throughout src/, a shared function with a `proved require` is `internal`. If it were `pub`, each
// program that imports the package would have to prove its calls again.

part proofs/rows

pub const width = 8

pub type Row = [u64; width]
pub type Lane = Int where 0 <= it < width

// A set of a row's lanes, with a bit for each.
pub type Mask = u8

pub inline fn lanes_where(is_chosen: fn(Lane) -> Bool) -> Mask {
  claim every k in 0..width { has_bit(result, k) == is_chosen(k) }

  var mask: Mask = 0
  for k in 0..width {
    mask |= if is_chosen(k) { u8(1) << k } else { 0 }
  }

  mask
}

internal inline fn load(hashes: [u64], at: Int) -> Row {
  proved require 0 <= at <= hashes.size - width
  claim result == hashes[at..at + width]

  from = hashes[at..at + width]
  var row = [u64(0); width]
  for k in 0..width { row[k] = from[k] }
  row
}

inline fn store(edit hashes: [u64], at: Int, row: Row) {
  proved require 0 <= at <= hashes.size - width
  claim hashes[..at] == (old hashes)[..at] and hashes[at..at + width] == row

  edit to = hashes[at..at + width]
  for k in 0..width { to[k] = row[k] }
}

// For each mask, its lanes in order.
const lanes_of: [[u8; width]; 256] = list_lanes()

fn list_lanes() -> [[u8; width]; 256] {
  var lanes = [[u8(0); width]; 256]
  for mask in 0..256 {
    var count = 0
    for k in 0..width {
      lanes[mask][count] = u8(k)
      count += (mask >> k) & 1
    }
  }

  lanes
}

// The hashes whose bits are set in the mask, in order.
pub spec fn chosen_from(hashes: [u64], chosen: Mask) -> [u64] {
  claim result.size <= hashes.size

  last = hashes.last() else return []
  before = chosen_from(hashes[..hashes.size - 1], chosen)
  if has_bit(chosen, hashes.size - 1) { before + [last] } else { before }
}

// The chosen lanes, side by side at the start of a row. The rest of that row means nothing.
inline fn packed(row: Row, chosen: Mask) -> Row {
  claim result[..chosen.count_ones()] == chosen_from(row, chosen)

  // Each lane is already below `width`, but the compiler can't tell that from the table. Masking it
  // saves a bounds check for each lane, so that the loop can be one vector instruction.
  lanes = lanes_of[chosen]
  var front = [u64(0); width]
  for k in 0..width { front[k] = row[Int(lanes[k] & (width - 1))] }
  proof packs_first_lanes(row, chosen, front, width)
  front
}

// Stores the chosen lanes side by side from `at`, and returns where they end. It stores a whole
// row, so there has to be room for one, and what follows them is overwritten.
internal inline fn pack(edit hashes: [u64], at: Int, row: Row, chosen: Mask) -> Int {
  proved require 0 <= at <= hashes.size - width
  claim 0 <= at <= result <= at + width <= hashes.size
  claim hashes[..result] == (old hashes)[..at] + chosen_from(row, chosen)

  store(edit hashes, at, packed(row, chosen))
  at + chosen.count_ones()
}

// Appends the chosen lanes. The list grows unless it has space for a whole row.
pub inline fn push(edit hashes: List<u64>, row: Row, chosen: Mask) {
  claim hashes == old hashes + chosen_from(row, chosen)

  size = hashes.size + chosen.count_ones()
  hashes.extend(packed(row, chosen))
  hashes.truncate(size)
}
