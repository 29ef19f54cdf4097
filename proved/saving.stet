// Saving and loading undo each other, and damage is noticed.
part of proved

// What's saved loads as an equal snapshot.
pub proof fn loading_undoes_saving(snapshot: Snapshot) {
  claim if snapshot.save() returns bytes { Snapshot.load(bytes) == snapshot }
}

// Any bytes that load are just what saving that snapshot gives.
pub proof fn saving_undoes_loading(bytes: [u8]) {
  claim if Snapshot.load(bytes) returns loaded { loaded.save() == bytes }

  if Snapshot.load(bytes) returns loaded and loaded.save() returns again {
    snapshot_has_one_form(loaded, bytes, again)
  }
}

pub proof fn changed_byte_is_refused(bytes: [u8], changed: [u8], at: Int, byte: u8) {
  require 0 <= at < bytes.size, byte != bytes[at], changed == bytes.with_item_at(at, byte)
  claim if Snapshot.load(bytes) succeeds { Snapshot.load(changed) fails }

  if Snapshot.load(bytes) succeeds and Snapshot.load(changed) succeeds {
    checksum_shows_change(bytes, changed, at, byte)
  }
}
