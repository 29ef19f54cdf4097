// Terms and lemmas for claims about lists of hashes. Nothing here is compiled.

// Each hash is higher than those before it, so none is there twice.
pub spec fn is_ascending(hashes: [u64]) -> Bool {
  every j in 0..hashes.size {
    every i in 0..j { hashes[i] < hashes[j] }
  }
}

// No hash is lower than one before it.
pub spec fn is_in_order(hashes: [u64]) -> Bool {
  every j in 0..hashes.size {
    every i in 0..j { hashes[i] <= hashes[j] }
  }
}

pub spec fn none_above(lows: [u64], highs: [u64]) -> Bool {
  every low in lows {
    every high in highs { low <= high }
  }
}

pub spec fn same_members(a: [u64], b: [u64]) -> Bool {
  every hash: u64 { a.has(hash) == b.has(hash) }
}

pub spec fn is_union(both: [u64], a: [u64], b: [u64]) -> Bool {
  every hash: u64 { both.has(hash) == (a.has(hash) or b.has(hash)) }
}

pub spec fn has_no_repeats(hashes: [u64]) -> Bool {
  every j in 0..hashes.size {
    every i in 0..j { hashes[i] != hashes[j] }
  }
}

// The list has each of the set's hashes once, and nothing else.
pub spec fn lists_once(hashes: [u64], set: SpecSet<u64>) -> Bool {
  has_no_repeats(hashes) and every hash: u64 { hashes.has(hash) == set.has(hash) }
}

pub proof fn list_has_sets_size(hashes: [u64], set: SpecSet<u64>) {
  require lists_once(hashes, set)
  claim hashes.size == set.size()

  pigeonhole(hashes, hash => hash, set.keys())
  pigeonhole(set.keys(), hash => hash, hashes)
}

pub proof fn subset_is_no_larger(part: SpecSet<u64>, whole: SpecSet<u64>) {
  require every hash: u64 {
    if part.has(hash) { whole.has(hash) }
  }

  claim part.size() <= whole.size()
}

pub proof fn same_sets_have_one_size(a: SpecSet<u64>, b: SpecSet<u64>) {
  require every hash: u64 { a.has(hash) == b.has(hash) }
  claim a.size() == b.size()
}

pub proof fn grows_by_at_most(before: SpecSet<u64>, added: [u64], after: SpecSet<u64>) {
  require every hash: u64 {
    if after.has(hash) { before.has(hash) or added.has(hash) }
  }

  claim after.size() <= before.size() + added.size

  pigeonhole(after.keys(), hash => hash, before.keys() + added)
}

pub proof fn ascending_order_is_unique(a: [u64], b: [u64]) {
  require is_ascending(a), is_ascending(b), same_members(a, b)
  claim a == b
}
