// Why the walk marks just the hashes that both lists have.
part of matching

spec fn key_of(hash: u64, shift: Shift) -> u32 { u32.wrap(hash >> shift) }

spec fn are_keys(keys: [u32], hashes: [u64], shift: Shift) -> Bool {
  keys.size == hashes.size and every k in 0..keys.size { keys[k] == key_of(hashes[k], shift) }
}

// The hash has no bits above its key.
spec fn fits(hash: u64, shift: Shift) -> Bool { hash >> shift <= 0xffff_ffff }

spec fn all_fit(hashes: [u64], shift: Shift) -> Bool {
  every hash in hashes { fits(hash, shift) }
}

proof fn keys_fit(hashes: [u64], others: [u64], shift: Shift) {
  require is_ascending(hashes), is_ascending(others), hashes.size > 0, others.size > 0
  require shift == max(max(hashes[hashes.size - 1], others[others.size - 1]).bit_width() - 32, 0)
  claim all_fit(hashes, shift) and all_fit(others, shift)

  highest = max(hashes[hashes.size - 1], others[others.size - 1])
  prove every hash: u64 {
    if hash <= highest { fits(hash, shift) }
  }
}

// Where one lane's search has got to after this many levels.
spec fn place_after(key: u32, window: Window, levels: Int) -> u32 {
  if levels <= 0 or levels > search_levels { return 0 }
  place = place_after(key, window, levels - 1)
  further = place | (u32(window_size / 2) >> (levels - 1))
  if window[Int(further & place_mask)] <= key { further } else { place }
}

// Each level halves the part of the window that has the last key that isn't too high.
proof fn search_narrows(key: u32, window: Window, levels: Int) {
  require 0 <= levels <= search_levels

  spec place = place_after(key, window, levels)
  spec span = u32(window_size) >> levels
  claim place & (span - 1) == 0 and place + span <= window_size
  claim place == 0 or window[place] <= key
  claim place + span == window_size or key < window[place + span]

  if levels > 0 {
    search_narrows(key, window, levels - 1)
    jump_adds(place_after(key, window, levels - 1), levels)
  }
}

proof fn jump_adds(place: u32, levels: Int) {
  require 1 <= levels <= search_levels

  spec span = u32(window_size) >> (levels - 1)
  spec jump = u32(window_size / 2) >> (levels - 1)

  require place & (span - 1) == 0, place < window_size

  claim jump == u32(window_size) >> levels and span == 2 * jump and jump >= 1 by bits
  claim place | jump == place + jump and (place | jump) & place_mask == place + jump by bits
  claim place & (jump - 1) == 0 and (place | jump) & (jump - 1) == 0 by bits
}

proof fn finds_key(hash: u64, window: [u64], keys: Window, shift: Shift) {
  require is_ascending(window), all_fit(window, shift), are_keys(keys, window, shift)

  spec key = key_of(hash, shift)
  claim if window.has(hash) {
    keys[Int(place_after(key, keys, search_levels) & place_mask)] == key
  }

  search_narrows(key, keys, search_levels)
}

proof fn marks_one(before: [u16], after: [u16], at: Int, is_shared: Bool) {
  require 0 <= at < before.size * block_size
  require after == before.with_item_at(
    at / block_size,
    before[at / block_size] | u16(u16(is_shared) << (at % block_size)),
  )
  claim every p in 0..before.size * block_size {
    is_marked(after, p) == (is_marked(before, p) or (p == at and is_shared))
  }
}

proof fn shifts_marks(mask: u16, shared: u16, overlap: Int) {
  require 0 <= overlap < 2 * block_size
  claim every k in 0..block_size {
    has_bit(mask | u16.wrap(u64(shared) >> overlap), k)
      == (has_bit(mask, k) or (k + overlap < block_size and has_bit(shared, k + overlap)))
  } by bits
}

spec fn adds_marks(before: [u16], after: [u16], start: Int, size: Int, shared: u16) -> Bool {
  every p in 0..size {
    is_new = start <= p < start + block_size and has_bit(shared, p - min(start, size - block_size))
    is_marked(after, p) == (is_marked(before, p) or is_new)
  }
}

// Only shared hashes are marked, and so is each one that's before `i` or `j` in its list.
spec fn has_walked(hashes: [u64], others: [u64], found: [u16], i: Int, j: Int) -> Bool {
  opaque
  (every p in 0..hashes.size {
    if is_marked(found, p) { others.has(hashes[p]) }
  })
    and every p in 0..hashes.size {
      every q in 0..others.size {
        if hashes[p] == others[q] and (p < i or q < j) { is_marked(found, p) }
      }
    }
}

spec fn next_starts(hashes: [u64], others: [u64], i: Int, j: Int) -> (Int, Int) {
  require hashes.size > 0, others.size > 0, i >= 0, j >= 0

  block_end = hashes[min(i + block_size, hashes.size) - 1]
  window_end = others[min(j + window_size, others.size) - 1]
  if block_end <= window_end { (i + block_size, j) } else { (i, j + window_size) }
}

// Whichever of the block and the window ends lower can't match anything after the other.
proof fn walks_on(
  hashes: [u64],
  others: [u64],
  before: [u16],
  after: [u16],
  i: Int,
  j: Int,
  shared: u16,
) {
  require hashes.size >= block_size, others.size >= window_size, i >= 0, j >= 0

  spec block = hashes[min(i, hashes.size - block_size)..][..block_size]
  spec window = others[min(j, others.size - window_size)..][..window_size]

  require is_ascending(hashes), is_ascending(others), has_walked(hashes, others, before, i, j)
  require every k in 0..block_size { has_bit(shared, k) == window.has(block[k]) }
  require adds_marks(before, after, i, hashes.size, shared)

  spec next = next_starts(hashes, others, i, j)
  claim has_walked(hashes, others, after, next.0, next.1)
}
