// The intersection and difference of two lists of hashes that are ascending and have no repeats.
// Each selects some of one list's hashes. The union is in unions.stet.
import ./hash_lists { is_ascending }
import ./matching { block_size }
import ./rows { width }

part proofs/selections

internal fn intersection(left: [u64], right: [u64]) -> List<u64> {
  proved require is_ascending(left) and is_ascending(right)
  claim is_ascending(result)
  claim every hash: u64 { result.has(hash) == (left.has(hash) and right.has(hash)) }

  if left.size <= right.size { select(left, right, :shared) } else { select(right, left, :shared) }
}

internal fn difference(left: [u64], right: [u64]) -> List<u64> {
  proved require is_ascending(left) and is_ascending(right)
  claim is_ascending(result)
  claim every hash: u64 { result.has(hash) == (left.has(hash) and not right.has(hash)) }

  select(left, right, :unshared)
}

type Wanted = shared | unshared

spec fn is_wanted(hash: u64, others: [u64], wanted: Wanted) -> Bool {
  others.has(hash) == (wanted is :shared)
}

spec fn selected(hashes: [u64], others: [u64], wanted: Wanted) -> [u64] {
  hashes.filter(hash => is_wanted(hash, others, wanted))
}

// Those of `hashes` that `others` has too, or those that it hasn't.
simd fn select(hashes: [u64], others: [u64], wanted: Wanted) -> List<u64> {
  proved require is_ascending(hashes) and is_ascending(others)
  claim result == selected(hashes, others, wanted)

  var chosen = matching.shared_masks(hashes, others)
  spec shared = chosen
  if wanted is :unshared {
    for edit mask in chosen { mask = ~mask }
    prove every at in 0..chosen.size { chosen[at] == ~shared[at] }
  }

  prove every at in 0..hashes.size {
    matching.is_marked(chosen, at) == is_wanted(hashes[at], others, wanted)
  } by {
    flips_bit(shared[at / block_size], at % block_size)
  }

  var out = List<u64>()
  out.reserve_exact(chosen.sum(mask => mask.count_ones()) + width)
  whole = hashes.size / block_size
  for at, mask in chosen[..whole] {
    invariant out == selected(hashes[..at * block_size], others, wanted)

    block = hashes[at * block_size..][..block_size]
    prove every k in 0..block_size { has_bit(mask, k) == is_wanted(block[k], others, wanted) } by {
      prove matching.is_marked(chosen, at * block_size + k) == has_bit(mask, k)
    }

    proof selects_block(block, mask, others, wanted)
    prove hashes[..(at + 1) * block_size] == hashes[..at * block_size] + block
    rows.push(edit out, rows.load(block, 0), u8.wrap(mask))
    rows.push(edit out, rows.load(block, width), u8.wrap(mask >> width))
  }

  for k, hash in hashes[whole * block_size..] {
    invariant out == selected(hashes[..whole * block_size + k], others, wanted)

    prove matching.is_marked(chosen, whole * block_size + k) == has_bit(chosen[whole], k)

    // Whether a hash is wanted can't be predicted. So each is pushed, and an unwanted one is then
    // cut off, with no branch.
    size = out.size + Int((chosen[whole] >> k) & 1)
    out.push(hash)
    out.truncate(size)
  }

  out
}
