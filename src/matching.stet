// Finds hashes in lists that are ascending and have no repeats.
import masks
import ./hash_lists { is_ascending }

part proofs/matching

// How many of the hashes are no higher than `highest`. It has no branch that depends on them.
internal inline fn count_up_to(hashes: [u64], highest: u64) -> Size {
  proved require is_ascending(hashes)
  claim result <= hashes.size
  claim every i, hash in hashes { (i < result) == (hash <= highest) }

  if hashes.is_empty() { return 0 }
  var base = 0, span = hashes.size
  while span > 1 {
    invariant 0 <= base and 1 <= span and base + span <= hashes.size
    invariant every i in 0..base { hashes[i] <= highest }
    invariant every i in base + span..hashes.size { hashes[i] > highest }

    half = span / 2
    base += half & -Int(hashes[base + half - 1] <= highest)
    span -= half
  }

  base + Int(hashes[base] <= highest)
}

// A block of one list is looked for in a window of the other. A block's mask is a u16, with a bit
// for each of its hashes.
pub const block_size = 16

// Each level of a search halves the part of the window that's left.
const search_levels = 5
const window_size = 1 << search_levels

// A place is always inside its window. Masking it shows the compiler that, so that a whole block's
// lookups can be vector instructions, with no bounds checks.
const place_mask = u32(window_size - 1)

// One search has to wait for each of its levels, so this many take turns.
const together = 2

// Whether the masks have a bit set for the hash at this position.
pub spec fn is_marked(found: [u16], at: Int) -> Bool {
  0 <= at < found.size * block_size and has_bit(found[at / block_size], at % block_size)
}

// Returns a mask for each block of `hashes`, with a bit set for each hash that `others` has too.
internal fn shared_masks(hashes: [u64], others: [u64]) -> List<u16> {
  proved require is_ascending(hashes) and is_ascending(others)
  claim result.size == hashes.size.ceil_div(block_size)
  claim every at, hash in hashes { is_marked(result, at) == others.has(hash) }

  count = hashes.size.ceil_div(block_size)
  var found = List.filled(count + together, u16(0))
  if hashes.size >= block_size and others.size >= window_size {
    walk(hashes, others, edit found)
  } else if not hashes.is_empty() and not others.is_empty() {
    shorter = if hashes.size < others.size { hashes } else { others }
    for _done, hash in shorter {
      invariant every p in 0..hashes.size {
        is_marked(found, p) == (others.has(hashes[p]) and shorter[.._done].has(hashes[p]))
      }

      spec before = found
      at = max(count_up_to(hashes, hash) - 1, 0)
      other = others[max(count_up_to(others, hash) - 1, 0)]
      found[at / block_size] |= u16(hashes[at] == other) << (at % block_size)
      proof marks_one(before, found, at, hashes[at] == other)
    }
  }

  found.truncate(count)
  found
}

// A list's last block or window overlaps the one before it, so that it's whole.
inline fn part_at(hashes: [u64], at: Size, size: Size) -> [u64] {
  hashes[min(at, hashes.size - size)..][..size]
}

// Goes through both lists as a merge would, but by a block of one or a window of the other.
// `found` needs spare masks, since the last searches may start past the end. Those add no bits.
simd fn walk(hashes: [u64], others: [u64], edit found: [u16]) {
  require hashes.size >= block_size, others.size >= window_size
  proved require is_ascending(hashes) and is_ascending(others)
  proved require every mask in found { mask == 0 }
  claim every at, hash in hashes { is_marked(found, at) == others.has(hash) }

  shift: Shift = max(max(hashes[hashes.size - 1], others[others.size - 1]).bit_width() - 32, 0)
  proof keys_fit(hashes, others, shift)
  var i: Size = 0, j: Size = 0
  while i < hashes.size and j < others.size {
    invariant i % block_size == 0
    invariant has_walked(hashes, others, found, i, j)

    var block_starts = [Size(0); together], window_starts = [Size(0); together]
    var keys = [[u32(0); block_size]; together], window_keys = [[u32(0); window_size]; together]
    for n in 0..together {
      block_starts[n] = i
      window_starts[n] = j
      (block, window) = (part_at(hashes, i, block_size), part_at(others, j, window_size))
      is_block_done = block[block_size - 1] <= window[window_size - 1]
      i += block_size * Int(is_block_done)
      j += window_size * Int(not is_block_done)
      keys[n] = keys_of<block_size>(block, shift)
      window_keys[n] = keys_of<window_size>(window, shift)
    }

    spec (all_i, all_j) = (block_starts + [i], window_starts + [j])
    prove every n in 0..together {
      (all_i[n + 1], all_j[n + 1]) == next_starts(hashes, others, block_starts[n], window_starts[n])
    }

    places = search(keys, window_keys)
    for n in 0..together {
      invariant has_walked(hashes, others, found, all_i[n], all_j[n])

      block = part_at(hashes, block_starts[n], block_size)
      window = part_at(others, window_starts[n], window_size)
      shared = shared_in(block, window, keys[n], window_keys[n], places[n], proof_only(shift))
      spec before = found
      mark(edit found, block_starts[n], hashes.size, shared)
      proof walks_on(hashes, others, before, found, block_starts[n], window_starts[n], shared)
    }
  }
}

// The 32 bits above `shift` of each hash.
inline fn keys_of<size>(hashes: [u64], shift: Shift) -> [u32; size] {
  proved require hashes.size == size
  claim are_keys(result, hashes, shift)

  var keys = [u32(0); size]
  for k in 0..size { keys[k] = u32.wrap(hashes[k] >> shift) }
  keys
}

// Which of the block's hashes are in the window, given where the search for their keys ended.
inline fn shared_in(
  block: [u64],
  window: [u64],
  keys: Lanes,
  window_keys: Window,
  places: Lanes,
  shift: ProofOnly<Shift>,
) -> u16 {
  proved require is_ascending(window) and all_fit(block, shift) and all_fit(window, shift)
  proved require are_keys(keys, block, shift) and are_keys(window_keys, window, shift)
  proved require every k in 0..block_size {
    places[k] == place_after(keys[k], window_keys, search_levels)
  }

  claim every k in 0..block_size { has_bit(result, k) == window.has(block[k]) }

  prove every k in 0..block_size {
    if window.has(block[k]) { window_keys[Int(places[k] & place_mask)] == keys[k] }
  } by {
    finds_key(block[k], window, window_keys, shift)
  }

  same_key = matches_at(keys, window_keys, places)
  same_low = matches_at(keys_of<block_size>(block, 0), keys_of<window_size>(window, 0), places)

  // About one hash in a million has the key of a different one, which may hide its true match.
  if same_key & ~same_low != 0 { compare_all(block, window) } else { same_key }
}

// Adds the bits of the block at `start`, apart from any that overlap the block before it.
inline fn mark(edit found: [u16], start: Size, size: Size, shared: u16) {
  proved require start % block_size == 0 and block_size <= size and start < size + block_size
  claim adds_marks(old found, found, start, size, shared)

  spec before = found
  overlap = max(start + block_size - size, 0)
  found[start / block_size] |= u16.wrap(u64(shared) >> overlap)
  proof shifts_marks(before[start / block_size], shared, overlap)
}

// A hash's key is its 32 bits above this many. Twice as many keys as hashes fit in a vector.
type Shift = Int where 0 <= it <= 32
type Lanes = [u32; block_size]
type Window = [u32; window_size]

// For each key, finds the last one in its window that isn't higher, or else the first.
inline fn search(keys: [Lanes; together], windows: [Window; together]) -> [Lanes; together] {
  claim every n in 0..together {
    every k in 0..block_size {
      result[n][k] == place_after(keys[n][k], windows[n], search_levels)
    }
  }

  var places = [[u32(0); block_size]; together], probe = [u32(0); block_size]
  for level in 0..search_levels {
    invariant every n in 0..together {
      every k in 0..block_size { places[n][k] == place_after(keys[n][k], windows[n], level) }
    }

    jump = u32(window_size / 2) >> level
    for n in 0..together {
      for k in 0..block_size {
        probe[k] = windows[n][Int((places[n][k] | jump) & place_mask)]
      }

      for k in 0..block_size {
        places[n][k] = if probe[k] <= keys[n][k] { places[n][k] | jump } else { places[n][k] }
      }
    }
  }

  places
}

inline fn matches_at(lanes: Lanes, window: Window, places: Lanes) -> u16 {
  claim every k in 0..block_size {
    has_bit(result, k) == (window[Int(places[k] & place_mask)] == lanes[k])
  }

  var there = [u32(0); block_size]
  for k in 0..block_size { there[k] = window[Int(places[k] & place_mask)] }
  masks.bitmask_x16(k => there[k] == lanes[k])
}

inline fn compare_all(block: [u64], window: [u64]) -> u16 {
  proved require block.size == block_size
  claim every k in 0..block_size { has_bit(result, k) == window.has(block[k]) }

  var shared: u16 = 0
  for other in window { shared |= masks.bitmask_x16(k => block[k] == other) }

  shared
}
