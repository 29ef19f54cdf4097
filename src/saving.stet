// Saves a snapshot as bytes, and loads it. README.md gives the layout.
part of snapshots

import crc

const mark = "AUDSNAP"

// A snapshot without a label is still saved as version 1, so that each has just one saved form.
const unlabelled_version: u8 = 1
const labelled_version: u8 = 2

// Where each field starts. Any label follows the hashes, and the checksum comes last.
const version_at = 7
const count_at = 8
const highest_at = 16  // One less than the cutoff, which may not fit in a u64.
const ceiling_at = 24
const hashes_at = 32

const checksum_size = 4
const no_ceiling: u64 = 0xffff_ffff_ffff_ffff

// Why some bytes can't be loaded.
pub type LoadError = not_an_audience | unknown_version | damaged

pub LoadError is Shown {
  fn text(self) -> LogLine {
    match self {
      :not_an_audience => "not a saved audience"
      :unknown_version => "a saved audience of an unknown version"
      :damaged => "a damaged saved audience"
    }
  }
}

// The layout in README.md. It shares nothing with the code, so that a change to that is caught.
pub spec fn Snapshot.is_saved_as(self, bytes: [u8]) -> Bool {
  hashes_end = 32 + 8 * @hashes.size
  end = if @label.size == 0 { hashes_end } else { hashes_end + 1 + @label.size }
  bytes.size == end + 4
    and bytes.starts_with("AUDSNAP")
    and bytes[7] == (if @label.size == 0 { 1 } else { 2 })
    and bytes.load_le64(8) == @hashes.size
    and bytes.load_le64(16) == @cutoff - 1
    and bytes.load_le64(24) == (if @ceiling is some(most) { Int(most) } else { (1 << 64) - 1 })
    and (every i, hash in @hashes { bytes.load_le64(32 + 8 * i) == hash })
    and (@label.size == 0
      or (bytes[hashes_end] == @label.size and bytes[hashes_end + 1..end] == @label.bytes))
    and bytes.load_le32(end) == crc.crc32_of(0, bytes[..end])
}

// Bytes that `Snapshot.load` turns back into an equal snapshot: 8 for each hash, and 36 more. A
// label that isn't empty adds its length, and 1 more.
pub fn Snapshot.save(self) -> List<u8> {
  claim never panics
  claim terminates
  claim result.size == 8 * @hashes.size + 36 + (if @label.size == 0 { 0 } else { @label.size + 1 })
  claim @is_saved_as(result)

  label_field_size = if @label.is_empty() { 0 } else { 1 + @label.size }
  var bytes = List<u8>()
  bytes.reserve_exact(hashes_at + 8 * @hashes.size + label_field_size + checksum_size)
  bytes.extend(mark)
  bytes.push(version_for(@label))
  bytes.put_le64(u64(@hashes.size))
  bytes.put_le64(u64(@cutoff - 1))
  bytes.put_le64(ceiling_field(@ceiling))
  bytes.put_le64s(@hashes, hash => hash)
  if not @label.is_empty() {
    bytes.push(u8(@label.size))
    bytes.extend(@label)
  }

  bytes.put_le32(crc.crc32(0, bytes))
  bytes
}

// The snapshot that was saved as these bytes.
pub fn Snapshot.load(bytes: [u8]) -> Snapshot fails LoadError {
  claim never panics
  claim terminates
  claim if succeeds { result.is_saved_as(bytes) }
  claim every saved: Snapshot {
    if saved.is_saved_as(bytes) { succeeds }
  }

  claim (fails :not_an_audience) == not bytes.starts_with("AUDSNAP")
  claim (fails :unknown_version)
    == (bytes.starts_with("AUDSNAP") and bytes.size > 7 and bytes[7] != 1 and bytes[7] != 2)

  if not bytes.starts_with(mark) { fail :not_an_audience }
  if bytes.size > version_at and not is_known(bytes[version_at]) { fail :unknown_version }
  if not is_intact(bytes) { fail :damaged }

  label_at = hashes_at + 8 * Int(bytes.load_le64(count_at))
  label = label_in(bytes[label_at..bytes.size - checksum_size]) else fail :damaged
  if bytes[version_at] != version_for(label) { fail :damaged }

  hashes = bytes[hashes_at..label_at].load_le64s(hash => hash)
  cutoff = Cutoff(i128(bytes.load_le64(highest_at)) + 1)
  field = bytes.load_le64(ceiling_at)
  ceiling = Ceiling.of(field)
  if field != ceiling_field(ceiling) or not is_possible(hashes, cutoff, ceiling) { fail :damaged }
  Snapshot { hashes, cutoff, ceiling, label }
}

fn is_known(version: u8) -> Bool { version == unlabelled_version or version == labelled_version }

fn version_for(label: Str) -> u8 {
  if label.is_empty() { unlabelled_version } else { labelled_version }
}

// The field is the label's length and then its text, or nothing at all for an empty label.
fn label_in(field: [u8]) -> Str? {
  size = field.first() else return ""
  if 1 <= size <= labels.max_size and size == field.size - 1 { field[1..].utf8() } else { none }
}

fn ceiling_field(ceiling: Ceiling?) -> u64 { u64(ceiling else return no_ceiling) }

// The bytes have room for as many hashes as their count says, and end with their checksum.
fn is_intact(bytes: [u8]) -> Bool {
  end = bytes.size - checksum_size
  end >= hashes_at
    and end - hashes_at >= 8 * i128(bytes.load_le64(count_at))
    and bytes.load_le32(end) == crc.crc32(0, bytes[..end])
}

fn is_possible(hashes: [u64], cutoff: Cutoff, ceiling: Ceiling?) -> Bool {
  for i in 1..hashes.size {
    if hashes[i - 1] >= hashes[i] { return false }
  }

  if hashes.last() is some(last) and last >= cutoff { return false }
  if ceiling is some(most) and most < hashes.size { return false }
  if cutoff == keep_all { ceiling == hashes.size } else { sampling.can_reach(cutoff) }
}
