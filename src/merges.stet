// Set operations on lists of hashes that are in ascending order and have no repeats.
import ./matching { block_size }
import ./rows { width }

pub fn intersection(left: [u64], right: [u64]) -> List<u64> {
  if left.size <= right.size { select(left, right, :shared) } else { select(right, left, :shared) }
}

pub fn difference(left: [u64], right: [u64]) -> List<u64> { select(left, right, :unshared) }

type Wanted = shared | unshared

// Those of `hashes` that `others` has too, or those that it hasn't.
simd fn select(hashes: [u64], others: [u64], wanted: Wanted) -> List<u64> {
  var chosen = matching.shared_masks(hashes, others)
  if wanted is :unshared {
    for edit mask in chosen { mask = ~mask }
  }

  var out = List<u64>()
  out.reserve_exact(chosen.sum(mask => mask.count_ones()) + width)
  whole = hashes.size / block_size
  for at, mask in chosen[..whole] {
    block = hashes[at * block_size..][..block_size]
    rows.push(edit out, rows.load(block, 0), u8.wrap(mask))
    rows.push(edit out, rows.load(block, width), u8.wrap(mask >> width))
  }

  for k, hash in hashes[whole * block_size..] {
    size = out.size + Int((chosen[whole] >> k) & 1)
    out.push(hash)
    out.truncate(size)
  }

  out
}
