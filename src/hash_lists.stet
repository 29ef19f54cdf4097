// Terms and lemmas for claims about lists of hashes. Nothing here is compiled.

// Each hash is higher than those before it, so none is there twice.
pub spec fn is_ascending(hashes: [u64]) -> Bool {
  every j in 0..hashes.size {
    every i in 0..j { hashes[i] < hashes[j] }
  }
}

// No hash is lower than one before it.
pub spec fn is_in_order(hashes: [u64]) -> Bool {
  every j in 0..hashes.size {
    every i in 0..j { hashes[i] <= hashes[j] }
  }
}

pub spec fn none_above(lows: [u64], highs: [u64]) -> Bool {
  every low in lows {
    every high in highs { low <= high }
  }
}

pub spec fn same_members(a: [u64], b: [u64]) -> Bool {
  every hash: u64 { a.has(hash) == b.has(hash) }
}

pub spec fn is_union(both: [u64], a: [u64], b: [u64]) -> Bool {
  every hash: u64 { both.has(hash) == (a.has(hash) or b.has(hash)) }
}
