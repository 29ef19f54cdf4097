// Why no two visitors share a hash. Each multiplier is odd, and so has an inverse.
part of sampling

// SplitMix64's two multipliers.
const first_multiplier: u64 = 0xbf58_476d_1ce4_e5b9
const second_multiplier: u64 = 0x94d0_49bb_1331_11eb

proof fn inverse_undoes(n: u64, multiplier: u64, inverse: u64) {
  require multiplier *% inverse == 1
  claim n *% multiplier *% inverse == n

  (carry, wraps) = (n * multiplier / (1 << 64), multiplier * inverse / (1 << 64))
  prove n *% multiplier == n * multiplier - carry * (1 << 64)
  prove (n *% multiplier) * inverse == n + (n * wraps - carry * inverse) * (1 << 64)
}

spec fn shifted_in(n: u64, shift: Int) -> u64 {
  require 0 <= shift < 64

  n ^ (n >> shift)
}

proof fn shifts_can_be_undone(n: u64) {
  claim shifted_in(shifted_in(shifted_in(n, 30), 30), 60) == n by bits
  claim shifted_in(shifted_in(shifted_in(n, 27), 27), 54) == n by bits
  claim shifted_in(shifted_in(shifted_in(n, 31), 31), 62) == n by bits
}

spec fn visitor_of(hash: u64) -> u64 {
  second = shifted_in(shifted_in(hash, 31), 62) *% 0x3196_42b2_d24d_8ec3
  first = shifted_in(shifted_in(second, 27), 54) *% 0x96de_1b17_3f11_9089
  (shifted_in(shifted_in(first, 30), 60) -% offset) *% 0xf1de_83e1_9937_733d
}

proof fn hash_can_be_undone(visitor: u64) {
  claim visitor_of(hash_of(visitor)) == visitor

  spread = visitor *% splitmix.increment +% offset
  first = shifted_in(spread, 30) *% first_multiplier
  second = shifted_in(first, 27) *% second_multiplier
  prove spread -% offset == visitor *% splitmix.increment
  inverse_undoes(visitor, splitmix.increment, 0xf1de_83e1_9937_733d)
  shifts_can_be_undone(spread)
  inverse_undoes(shifted_in(spread, 30), first_multiplier, 0x96de_1b17_3f11_9089)
  shifts_can_be_undone(first)
  shifts_can_be_undone(second)
}

proof fn undone_shifts_can_be_redone(n: u64) {
  claim shifted_in(shifted_in(shifted_in(n, 30), 60), 30) == n by bits
  claim shifted_in(shifted_in(shifted_in(n, 27), 54), 27) == n by bits
  claim shifted_in(shifted_in(shifted_in(n, 31), 62), 31) == n by bits
}

proof fn every_hash_has_a_visitor(hash: u64) {
  claim hash_of(visitor_of(hash)) == hash

  third = shifted_in(shifted_in(hash, 31), 62)
  second = third *% 0x3196_42b2_d24d_8ec3
  first = shifted_in(shifted_in(second, 27), 54) *% 0x96de_1b17_3f11_9089
  spread = shifted_in(shifted_in(first, 30), 60)
  inverse_undoes(spread -% offset, 0xf1de_83e1_9937_733d, splitmix.increment)
  prove visitor_of(hash) *% splitmix.increment +% offset == spread
  undone_shifts_can_be_redone(first)
  inverse_undoes(shifted_in(shifted_in(second, 27), 54), 0x96de_1b17_3f11_9089, first_multiplier)
  undone_shifts_can_be_redone(second)
  inverse_undoes(third, 0x3196_42b2_d24d_8ec3, second_multiplier)
}
