import /tests/helpers/chosen_hashes { visitor_with_hash }

test "a hash can be undone, so no two visitors share one" (visitor: u64) {
  expect visitor_with_hash(hash_of(visitor)) == visitor
}

test "visitor numbers that follow a pattern are sampled at the cutoff's rate" {
  stride: u64 = each(1, 2, 1000, 1 << 22, 1 << 32, 1 << 48)
  sampled = List.filled_by(16_000, i => hash_of(u64(i) * stride)).count(hash => hash < 1 << 60)

  // One in 16 is 1,000, with a standard deviation of 31.
  expect 900 <= sampled <= 1100
}

test lowered {
  keep_all => 0xc000_0000_0000_0000
  100      => 75
  2        => 1
}
