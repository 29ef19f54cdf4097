// Terms and lemmas for claims about lists of hashes. Nothing here is compiled.

// Each hash is higher than those before it, so none is there twice.
pub spec fn is_ascending(hashes: [u64]) -> Bool {
  every j in 0..hashes.size {
    every i in 0..j { hashes[i] < hashes[j] }
  }
}
