// A set of hashes in one flat list, with linear probing. It allocates only when it's made.
import ./sampling { Cutoff, keep_all }

// Marks an empty slot. It's also one visitor's hash, which is kept in `has_marker` instead.
const empty: u64 = 0xffff_ffff_ffff_ffff

// At least half of the slots are always empty, so probes are short, and always end.
pub type HashTable {
  slots: List<u64>,
  has_marker: Bool = false,
  pub readonly capacity: Size,
  pub readonly size: Size = 0,
} where slots.size >= 2

pub fn HashTable.new(capacity: Size) -> HashTable {
  var slot_count = 2
  while slot_count < 2 * capacity { slot_count *= 2 }
  HashTable { slots: List.filled(slot_count, empty), capacity }
}

// Returns the slot that has this hash, or else the empty one where it belongs. The low bits choose
// where to start, since a cutoff makes the high ones zero.
inline fn probe(slots: [u64], hash: u64) -> Int {
  require slots.size >= 2

  mask = slots.size - 1
  var at = Int(hash & u64(mask))
  while slots[at] != hash and slots[at] != empty { at = (at + 1) & mask }
  at
}

pub fn HashTable.has(self, hash: u64) -> Bool {
  if hash == empty { @has_marker } else { @slots[probe(@slots, hash)] == hash }
}

// Returns false, and changes nothing, if the hash is new and there's no room for it.
pub fn HashTable.try_add(edit self, hash: u64) -> Bool {
  at = probe(@slots, hash)
  is_held = if hash == empty { @has_marker } else { @slots[at] == hash }
  if is_held { return true }
  if @size >= @capacity { return false }

  if hash == empty { @has_marker = true } else { @slots[at] = hash }
  @size += 1
  true
}

// Discards the hashes that aren't below the cutoff, and closes the gaps in place.
pub fn HashTable.keep_below(edit self, cutoff: Cutoff) {
  if cutoff == keep_all { return }
  @has_marker = false

  // No probe crosses an empty slot. So if we start from one, and put the hashes back in order, each
  // lands at or before its old slot, having passed only hashes that are already settled.
  start = @slots.find(empty) else panic("half of the slots are empty")
  end = @slots.size
  kept = resettle(edit @slots, start, end, u64(cutoff))
  @size = kept + resettle(edit @slots, 0, start, u64(cutoff))
}

// Empties a range of slots, puts back the hashes that are below the cutoff, and counts those.
fn resettle(edit slots: [u64], from: Size, to: Size, cutoff: u64) -> Size {
  require slots.size >= 2, to <= slots.size

  var kept = 0
  for at in from..to {
    hash = replace(edit slots[at], empty)
    if hash < cutoff {
      slots[probe(slots, hash)] = hash
      kept += 1
    }
  }

  kept
}

// The hashes in ascending order.
pub fn HashTable.sorted(self) -> List<u64> {
  var hashes = @slots.filter(hash => hash != empty)
  hashes.sort()
  if @has_marker { hashes.push(empty) }
  hashes
}
