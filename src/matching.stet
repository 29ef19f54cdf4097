// Finds hashes in lists that are ascending and have no repeats.
import masks

// How many of the hashes are no higher than `highest`. It has no branch that depends on them.
pub inline fn count_up_to(hashes: [u64], highest: u64) -> Size {
  if hashes.is_empty() { return 0 }
  var base = 0, span = hashes.size
  while span > 1 {
    half = span / 2
    base += half & -Int(hashes[base + half - 1] <= highest)
    span -= half
  }

  base + Int(hashes[base] <= highest)
}

pub const block_size = 16
const window_size = 32

// One search has to wait for each of its levels, so this many take turns.
const together = 2

// Returns a mask for each block of `hashes`, with a bit set for each hash that `others` has too.
pub fn shared_masks(hashes: [u64], others: [u64]) -> List<u16> {
  count = hashes.size.ceil_div(block_size)
  var found = List.filled(count + together, u16(0))
  if hashes.size >= block_size and others.size >= window_size {
    walk(hashes, others, edit found)
  } else if not hashes.is_empty() and not others.is_empty() {
    for hash in if hashes.size < others.size { hashes } else { others } {
      at = max(count_up_to(hashes, hash) - 1, 0)
      other = others[max(count_up_to(others, hash) - 1, 0)]
      found[at / block_size] |= u16(hashes[at] == other) << (at % block_size)
    }
  }

  found.truncate(count)
  found
}

// A list's last block or window overlaps the one before it, so that it's whole.
inline fn part_at(hashes: [u64], at: Size, size: Size) -> [u64] {
  hashes[min(at, hashes.size - size)..][..size]
}

// Goes through both lists as a merge would, but by a block of one or a window of the other.
// `found` needs spare masks, since the last searches may start past the end. Those add no bits.
simd fn walk(hashes: [u64], others: [u64], edit found: [u16]) {
  require hashes.size >= block_size, others.size >= window_size

  shift: Shift = max(max(hashes[hashes.size - 1], others[others.size - 1]).bit_width() - 32, 0)
  var i: Size = 0, j: Size = 0
  while i < hashes.size and j < others.size {
    var block_starts = [Size(0); together], window_starts = [Size(0); together]
    var keys = [[u32(0); block_size]; together], window_keys = [[u32(0); window_size]; together]
    for n in 0..together {
      block_starts[n] = i
      window_starts[n] = j
      (block, window) = (part_at(hashes, i, block_size), part_at(others, j, window_size))
      is_block_done = block[block_size - 1] <= window[window_size - 1]
      i += block_size * Int(is_block_done)
      j += window_size * Int(not is_block_done)
      for k in 0..block_size { keys[n][k] = u32.wrap(block[k] >> shift) }
      for k in 0..window_size { window_keys[n][k] = u32.wrap(window[k] >> shift) }
    }

    places = search(keys, window_keys)
    for n in 0..together {
      block = part_at(hashes, block_starts[n], block_size)
      window = part_at(others, window_starts[n], window_size)
      same_key = matches_at(keys[n], window_keys[n], places[n])
      var lows = [u32(0); block_size], window_lows = [u32(0); window_size]
      for k in 0..block_size { lows[k] = u32.wrap(block[k]) }
      for k in 0..window_size { window_lows[k] = u32.wrap(window[k]) }

      // About one hash in a million has the key of a different one, which may hide its true match.
      var shared = same_key
      if same_key & ~matches_at(lows, window_lows, places[n]) != 0 {
        shared = compare_all(block, window)
      }

      overlap = max(block_starts[n] + block_size - hashes.size, 0)
      found[block_starts[n] >> 4] |= u16.wrap(u64(shared) >> (overlap & 63))
    }
  }
}

// A hash's key is its 32 bits above this many. Twice as many keys as hashes fit in a vector.
type Shift = Int where 0 <= it <= 32
type Lanes = [u32; block_size]
type Window = [u32; window_size]

// For each key, finds the last one in its window that isn't higher, or else the first.
inline fn search(keys: [Lanes; together], windows: [Window; together]) -> [Lanes; together] {
  var places = [[u32(0); block_size]; together], probe = [u32(0); block_size]
  for level in 0..5 {
    jump = u32(window_size / 2) >> level
    for n in 0..together {
      for k in 0..block_size { probe[k] = windows[n][Int((places[n][k] | jump) & 31)] }
      for k in 0..block_size {
        places[n][k] = if probe[k] <= keys[n][k] { places[n][k] | jump } else { places[n][k] }
      }
    }
  }

  places
}

inline fn matches_at(lanes: Lanes, window: Window, places: Lanes) -> u16 {
  var there = [u32(0); block_size]
  for k in 0..block_size { there[k] = window[Int(places[k] & 31)] }
  masks.bitmask_x16(k => there[k] == lanes[k])
}

inline fn compare_all(block: [u64], window: [u64]) -> u16 {
  var shared: u16 = 0
  for other in window { shared |= masks.bitmask_x16(k => block[k] == other) }
  shared
}
