// Why packing a row keeps just the chosen lanes.
part of rows

// How many of the lanes before `end` are chosen.
fn rank(chosen: Mask, end: Int) -> Int {
  require 0 <= end <= width

  (u64(chosen) & ((u64(1) << end) - 1)).count_ones()
}

// The build works this out, for the whole table.
const are_lanes_listed: Bool = every mask in 0..256 {
  every k in 0..width {
    (mask >> k) & 1 == 0 or lanes_of[mask][rank(u8(mask), k)] == k
  }
}

proof fn packs_first_lanes(row: Row, chosen: Mask, front: Row, end: Int) {
  require 0 <= end <= width
  require every k in 0..width { front[k] == row[Int(lanes_of[chosen][k] & (width - 1))] }
  claim front[..rank(chosen, end)] == chosen_from(row[..end], chosen)

  if end > 0 {
    packs_first_lanes(row, chosen, front, end - 1)
    lane_is_listed(chosen, end - 1)
  }
}

proof fn lane_is_listed(chosen: Mask, k: Lane) {
  claim rank(chosen, k) <= k by bits
  claim rank(chosen, k + 1) == rank(chosen, k) + Int(has_bit(chosen, k)) by bits
  claim if has_bit(chosen, k) { lanes_of[chosen][rank(chosen, k)] == k }

  prove are_lanes_listed  // The last claim follows from this.
}

// A mask that comes from a test of each hash chooses what a filter would.
pub proof fn chosen_by_test(hashes: [u64], chosen: Mask, passes: fn(u64) -> Bool) {
  require every k in 0..hashes.size { has_bit(chosen, k) == passes(hashes[k]) }
  claim chosen_from(hashes, chosen) == hashes.filter(passes)

  if hashes.size > 0 { chosen_by_test(hashes[..hashes.size - 1], chosen, passes) }
}

pub proof fn counts_chosen(row: Row, chosen: Mask) {
  claim chosen_from(row, chosen).size == chosen.count_ones()
}
