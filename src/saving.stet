// Saves a snapshot as bytes, and loads it. README.md gives the layout.
part of snapshots

import crc

const mark = "AUDSNAP"
const version: u8 = 1

// Where each field starts. The checksum follows the hashes.
const version_at = 7
const count_at = 8
const highest_at = 16  // One less than the cutoff, which may not fit in a u64.
const ceiling_at = 24
const hashes_at = 32

const checksum_size = 4
const no_ceiling: u64 = 0xffff_ffff_ffff_ffff

// Why some bytes can't be loaded.
pub type LoadError = not_an_audience | unknown_version | damaged

pub LoadError is Shown {
  fn text(self) -> LogLine {
    match self {
      :not_an_audience => "not a saved audience"
      :unknown_version => "a saved audience of an unknown version"
      :damaged => "a damaged saved audience"
    }
  }
}

// The layout in README.md. It shares nothing with the code, so that a change to that is caught.
pub spec fn Snapshot.is_saved_as(self, bytes: [u8]) -> Bool {
  end = 32 + 8 * @hashes.size
  bytes.size == end + 4
    and bytes.starts_with("AUDSNAP")
    and bytes[7] == 1
    and bytes.load_le64(8) == @hashes.size
    and bytes.load_le64(16) == @cutoff - 1
    and bytes.load_le64(24) == (if @ceiling is some(most) { Int(most) } else { (1 << 64) - 1 })
    and (every i, hash in @hashes { bytes.load_le64(32 + 8 * i) == hash })
    and bytes.load_le32(end) == crc.crc32_of(0, bytes[..end])
}

// Bytes that `Snapshot.load` turns back into an equal snapshot: 8 for each hash, and 36 more.
pub fn Snapshot.save(self) -> List<u8> {
  claim never panics
  claim terminates
  claim result.size == 8 * @hashes.size + 36
  claim @is_saved_as(result)

  var bytes = List<u8>()
  bytes.reserve_exact(hashes_at + 8 * @hashes.size + checksum_size)
  bytes.extend(mark)
  bytes.push(version)
  bytes.put_le64(u64(@hashes.size))
  bytes.put_le64(u64(@cutoff - 1))
  bytes.put_le64(ceiling_field(@ceiling))
  bytes.put_le64s(@hashes, hash => hash)
  bytes.put_le32(crc.crc32(0, bytes))
  bytes
}

// The snapshot that was saved as these bytes.
pub fn Snapshot.load(bytes: [u8]) -> Snapshot fails LoadError {
  claim never panics
  claim terminates
  claim if succeeds { result.is_saved_as(bytes) }
  claim every saved: Snapshot {
    if saved.is_saved_as(bytes) { succeeds }
  }

  claim (fails :not_an_audience) == not bytes.starts_with("AUDSNAP")
  claim (fails :unknown_version)
    == (bytes.starts_with("AUDSNAP") and bytes.size > 7 and bytes[7] != 1)

  if not bytes.starts_with(mark) { fail :not_an_audience }
  if bytes.size > version_at and bytes[version_at] != version { fail :unknown_version }
  if not is_intact(bytes) { fail :damaged }

  hashes = bytes[hashes_at..bytes.size - checksum_size].load_le64s(hash => hash)
  cutoff = Cutoff(i128(bytes.load_le64(highest_at)) + 1)
  field = bytes.load_le64(ceiling_at)
  ceiling = Ceiling.of(field)
  if field != ceiling_field(ceiling) or not is_possible(hashes, cutoff, ceiling) { fail :damaged }
  Snapshot { hashes, cutoff, ceiling, label: "" }
}

fn ceiling_field(ceiling: Ceiling?) -> u64 { u64(ceiling else return no_ceiling) }

// The bytes are as long as their count of hashes says, and end with their checksum.
fn is_intact(bytes: [u8]) -> Bool {
  end = bytes.size - checksum_size
  end >= hashes_at
    and end - hashes_at == 8 * i128(bytes.load_le64(count_at))
    and bytes.load_le32(end) == crc.crc32(0, bytes[..end])
}

fn is_possible(hashes: [u64], cutoff: Cutoff, ceiling: Ceiling?) -> Bool {
  for i in 1..hashes.size {
    if hashes[i - 1] >= hashes[i] { return false }
  }

  if hashes.last() is some(last) and last >= cutoff { return false }
  if ceiling is some(most) and most < hashes.size { return false }
  if cutoff == keep_all { ceiling == hashes.size } else { sampling.can_reach(cutoff) }
}
