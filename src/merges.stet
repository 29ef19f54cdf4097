// Set operations on lists of hashes that are in ascending order and have no repeats.
//
// Which list has the next hash is a coin toss, so the loops don't branch on it. Each pass stores a
// hash, and then moves on by the results of its comparisons.

pub fn union(left: [u64], right: [u64]) -> List<u64> {
  var out = List.filled(left.size + right.size, u64(0)), size = 0, i = 0, j = 0
  while i < left.size and j < right.size {
    (a, b) = (left[i], right[j])
    out[size] = min(a, b)
    size += 1
    i += Int(a <= b)
    j += Int(b <= a)
  }

  out.truncate(size)
  out.extend(left[i..])
  out.extend(right[j..])
  out
}

pub fn intersection(left: [u64], right: [u64]) -> List<u64> {
  var out = List.filled(min(left.size, right.size), u64(0)), size = 0, i = 0, j = 0
  while i < left.size and j < right.size {
    (a, b) = (left[i], right[j])
    out[size] = a
    size += Int(a == b)
    i += Int(a <= b)
    j += Int(b <= a)
  }

  out.truncate(size)
  out
}

pub fn difference(left: [u64], right: [u64]) -> List<u64> {
  var out = List.filled(left.size, u64(0)), size = 0, i = 0, j = 0
  while i < left.size and j < right.size {
    (a, b) = (left[i], right[j])
    out[size] = a
    size += Int(a < b)
    i += Int(a <= b)
    j += Int(b <= a)
  }

  out.truncate(size)
  out.extend(left[i..])
  out
}
