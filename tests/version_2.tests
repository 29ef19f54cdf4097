// Callers keep bytes like these, so they must always load. If a test here fails, mend the code.
// Another tool wrote them, from the layout in README.md.
import audience { Snapshot }
import ./helpers/campaigns { seen_by }
import ./helpers/hex { from_hex }

const empty = """
  415544534e415002 0000000000000000 ffffffffffffffff 0000000000000000
  01 61 e497c262
  """

const exact = """
  415544534e415002 0300000000000000 ffffffffffffffff 0300000000000000
  21a2be4a9ff6b02c 8989142347031794 36afad3b3e03e0e9
  06 737072696e67 f3c8b369
  """

const sampled = """
  415544534e415002 0400000000000000 bf64df50d09a0f00 ffffffffffffffff
  d4186b534b2d0200 305f5409bb8c0300 39865c6e4d840800 d4de774c2e9d0e00
  10 20566964c3a96f2c206a6f7572203820 43c963be
  """

test "bytes of version 2 load with their visitors and their label" {
  for (hex, snapshot) in [
    (empty, seen_by(0, 0).labelled("a")),
    (exact, seen_by(0, 3).labelled("spring")),
    (sampled, seen_by(0, 20_000, 4).labelled(" Vidéo, jour 8 ")),
  ] {
    expect Snapshot.load(from_hex(hex)) == snapshot
    expect snapshot.save() == from_hex(hex)
  }
}
