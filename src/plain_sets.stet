// Slow, plain versions of the set operations in unions.stet and selections.stet, which take one
// hash at a time. They're proved, and only tests call them.
import ./hash_lists { is_ascending }

spec fn all_before(first: [u64], second: [u64]) -> Bool {
  every a in first {
    every b in second { a < b }
  }
}

pub fn union(left: [u64], right: [u64]) -> List<u64> {
  proved require is_ascending(left) and is_ascending(right)
  claim is_ascending(result)
  claim every hash: u64 { result.has(hash) == (left.has(hash) or right.has(hash)) }

  var out = List.filled(left.size + right.size, u64(0)), size = 0, i = 0, j = 0
  while i < left.size and j < right.size {
    // The output is the union of the parts that have been read, and is below all that remains.
    invariant 0 <= i <= left.size and 0 <= j <= right.size
    invariant 0 <= size <= i + j
    invariant all_before(left[..i], right[j..]) and all_before(right[..j], left[i..])
    invariant all_before(out[..size], left[i..]) and all_before(out[..size], right[j..])
    invariant is_ascending(out[..size])
    invariant every hash: u64 {
      out[..size].has(hash) == (left[..i].has(hash) or right[..j].has(hash))
    }

    (a, b) = (left[i], right[j])
    out[size] = min(a, b)
    size += 1
    i += Int(a <= b)
    j += Int(b <= a)
  }

  out.truncate(size)
  out.extend(left[i..])
  out.extend(right[j..])
  out
}

pub fn intersection(left: [u64], right: [u64]) -> List<u64> {
  proved require is_ascending(left) and is_ascending(right)
  claim is_ascending(result)
  claim every hash: u64 { result.has(hash) == (left.has(hash) and right.has(hash)) }

  var out = List.filled(min(left.size, right.size), u64(0)), size = 0, i = 0, j = 0
  while i < left.size and j < right.size {
    invariant all_before(out[..size], left[i..]) and all_before(out[..size], right[j..])

    (a, b) = (left[i], right[j])
    out[size] = a
    size += Int(a == b)
    i += Int(a <= b)
    j += Int(b <= a)
  }

  out.truncate(size)
  out
}

pub fn difference(left: [u64], right: [u64]) -> List<u64> {
  proved require is_ascending(left) and is_ascending(right)
  claim is_ascending(result)
  claim every hash: u64 { result.has(hash) == (left.has(hash) and not right.has(hash)) }

  var out = List.filled(left.size, u64(0)), size = 0, i = 0, j = 0
  while i < left.size and j < right.size {
    invariant all_before(left[..i], right[j..]) and all_before(right[..j], left[i..])

    (a, b) = (left[i], right[j])
    out[size] = a
    size += Int(a < b)
    i += Int(a <= b)
    j += Int(b <= a)
  }

  out.truncate(size)
  out.extend(left[i..])
  out
}
