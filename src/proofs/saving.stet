// Why a snapshot has just one saved form, and a changed byte is noticed.
part of snapshots

pub proof fn snapshot_has_one_form(snapshot: Snapshot, a: [u8], b: [u8]) {
  require snapshot.is_saved_as(a), snapshot.is_saved_as(b)
  claim a == b

  end = a.size - 4
  prove every at in 8..end { a[at] == b[at] } by { loads_same(a, 8 * (at / 8), b, 8 * (at / 8)) }
}

spec fn has_good_checksum(bytes: [u8]) -> Bool {
  end = bytes.size - 4
  end >= 0 and bytes.load_le32(end) == crc.crc32_of(0, bytes[..end])
}

pub proof fn checksum_shows_change(bytes: [u8], changed: [u8], at: Int, byte: u8) {
  require 0 <= at < bytes.size, changed == bytes.with_item_at(at, byte)
  require has_good_checksum(bytes), has_good_checksum(changed)
  claim byte == bytes[at]

  end = bytes.size - 4
  if at < end { crc.crc32_shows_change(0, bytes[..end], at, byte) }
}
