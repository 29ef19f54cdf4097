// Why a block's mask chooses just the wanted hashes.
part of selections

proof fn flips_bit(mask: u16, k: Int) {
  require 0 <= k < block_size
  claim has_bit(u16(~mask), k) != has_bit(mask, k) by bits
}

proof fn selects_block(block: [u64], mask: u16, others: [u64], wanted: Wanted) {
  require block.size == block_size
  require every k in 0..block_size { has_bit(mask, k) == is_wanted(block[k], others, wanted) }

  spec (low, high) = (u8.wrap(mask), u8.wrap(mask >> width))
  claim rows.chosen_from(block[..width], low) + rows.chosen_from(block[width..], high)
    == selected(block, others, wanted)

  rows.chosen_by_test(block[..width], low, hash => is_wanted(hash, others, wanted))
  rows.chosen_by_test(block[width..], high, hash => is_wanted(hash, others, wanted))
}
