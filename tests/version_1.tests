// Callers keep bytes like these, so they must always load. If a test here fails, mend the code.
// Another tool wrote them, from the layout in README.md.
import audience { Snapshot }
import crc
import ./helpers/campaigns { seen_by }
import ./helpers/hex { from_hex }

const empty = "415544534e415001 0000000000000000 ffffffffffffffff 0000000000000000 ee87b600"

const exact = """
  415544534e415001 0300000000000000 ffffffffffffffff 0300000000000000
  21a2be4a9ff6b02c 8989142347031794 36afad3b3e03e0e9 d9ad5f0c
  """

const sampled = """
  415544534e415001 0400000000000000 bf64df50d09a0f00 ffffffffffffffff
  d4186b534b2d0200 305f5409bb8c0300 39865c6e4d840800 d4de774c2e9d0e00 3b0ca497
  """

const trimmed = """
  415544534e415001 0200000000000000 ffffbfac14df9b00 e803000000000000
  4936e3339ed71d00 1675c37c62f15600 a191c3d9
  """

// This also catches a change of hash, after which old and new visits wouldn't match.
test "bytes of version 1 load as the same visitors would be counted today" {
  for (hex, snapshot) in [
    (empty, seen_by(0, 0)),
    (exact, seen_by(0, 3)),
    (sampled, seen_by(0, 20_000, 4)),
    (trimmed, seen_by(0, 1000).trimmed(2)),
  ] {
    expect Snapshot.load(from_hex(hex)) == snapshot
    expect snapshot.save() == from_hex(hex)
  }
}

test "every cutoff that version 1 can have still loads" {
  var bytes = from_hex(empty), cutoff: i128 = 1 << 64
  while cutoff >= 1 {
    bytes.store_le64(16, u64(cutoff - 1))
    bytes.store_le32(32, crc.crc32(0, bytes[..32]))
    expect Snapshot.load(bytes).cutoff == cutoff
    cutoff = cutoff * 3 / 4
  }
}
