import audience { LoadError, Snapshot }
import crc
import sim
import ./helpers/audience_model { Step, made_from }
import ./helpers/campaigns { Campaign, newsletter, seen_by, video }

// Writes any fields under a good checksum, as another tool would from README.md.
data Fields {
  hashes: List<u64>,
  cutoff: i128,
  ceiling: Int?,
  label: Text,
  false_count: u64? = none,
}

fn fields_of(snapshot: Snapshot) -> Fields {
  Snapshot { hashes, cutoff, ceiling, label } = snapshot
  Fields { hashes, cutoff, ceiling, label }
}

fn Fields.bytes(self) -> List<u8> {
  count = @false_count else u64(@hashes.size)
  version: u8 = if @label == "" { 1 } else { 2 }
  var bytes = concat(["AUDSNAP", [version]])
  for word in [count, u64(@cutoff - 1), u64.wrap(@ceiling else -1)] {
    bytes.extend(word.le_bytes())
  }

  for hash in @hashes { bytes.extend(hash.le_bytes()) }
  if version == 2 { bytes.extend(concat([[u8(@label.size)], @label])) }
  with_checksum(bytes)
}

fn with_checksum(bytes: [u8]) -> List<u8> { concat([bytes, crc.crc32(0, bytes).le_bytes()]) }

test "a campaign or a combination loads with the same answers" {
  empty = seen_by(0, 0)
  cases: List<(Snapshot, Str, Int?)> = [
    (newsletter(), "exactly 1000", 1000),
    (video(), "about 19755 (19169 to 20360)", none),
    (newsletter().intersection(video()), "about 1000 (930 to 1000)", 1000),
    (empty, "exactly 0", 0),
    (empty.intersection(video()), "about 0 (0 to 0, unreliable)", 0),
  ]

  for (snapshot, expected, ceiling) in cases {
    loaded = Snapshot.load(snapshot.save())
    expect loaded == snapshot
    expect "{loaded.estimate()}" == expected and loaded.ceiling == ceiling
  }

  expect newsletter().save().size == 8036
  expect Snapshot.load(newsletter().intersection(video()).save()).estimate().samples == 189
}

test "any audience is saved in the layout, and loads as it was" (all: [Campaign], steps: [Step]) {
  for made in made_from(all, steps) {
    expect made.snapshot.save() == fields_of(made.snapshot).bytes()
    expect Snapshot.load(made.snapshot.save()) == made.snapshot
  }
}

test "each refusal has its own words" {
  expect LoadError.all.map(reason => "{reason}") == [
    "not a saved audience",
    "a saved audience of an unknown version",
    "a damaged saved audience",
  ]
}

test "bytes are refused for the first reason that applies" {
  expect Snapshot.load(each("", "visitor,campaign")) fails :not_an_audience

  saved = newsletter().save()
  var newer = copy saved, flipped = copy saved
  newer[7] = 3
  flipped[4000] ^= 1
  expect Snapshot.load(newer) fails :unknown_version
  expect Snapshot.load(newer[..8]) fails :unknown_version
  expect Snapshot.load(saved[..saved.size - 1]) fails :damaged
  expect Snapshot.load(saved + [0]) fails :damaged
  expect Snapshot.load(flipped) fails :damaged
}

fn refusal(bytes: [u8]) -> LoadError? {
  _ = Snapshot.load(bytes) catch reason { return reason }
  none
}

test "any change to one byte is refused, and so is any cut" {
  saved = seen_by(0, each(0, 3, 50), 4).labelled(each("", "a", "Vidéo 8")).save()
  for at in 0..saved.size {
    expected: LoadError = if at < 7 {
      :not_an_audience
    } else if at == 7 {
      :unknown_version
    } else {
      :damaged
    }

    var changed = copy saved
    for _ in 0..255 {
      changed[at] +%= 1
      is_other_version = at == 7 and changed[at] is 1 | 2
      expect refusal(changed) == if is_other_version { :damaged } else { expected }
    }

    expect refusal(saved[..at]) == if at < 7 { :not_an_audience } else { :damaged }
  }
}

test "impossible contents are damaged, though their checksum is good" {
  (exact, sampled) = (fields_of(newsletter()), fields_of(video()))
  both = fields_of(newsletter().intersection(video()))
  var swapped = copy exact, repeated = copy exact
  swapped.hashes.swap(0, 1)
  repeated.hashes[999] = repeated.hashes[998]
  forgeries = [
    swapped,
    repeated,
    Fields { ..sampled, hashes: sampled.hashes + [u64(sampled.cutoff)] },
    Fields { ..sampled, cutoff: sampled.cutoff + 1 },
    Fields { ..sampled, cutoff: sampled.cutoff - 1 },
    Fields { ..sampled, ceiling: -2 },
    Fields { ..sampled, ceiling: Int.min_value() },
    Fields { ..both, ceiling: 188 },
    Fields { ..exact, ceiling: 1001 },
    Fields { ..exact, ceiling: 999 },
    Fields { ..exact, ceiling: none },
  ]

  for forgery in forgeries { expect Snapshot.load(forgery.bytes()) fails :damaged }

  // These are only just possible.
  for fields in [
    Fields { ..sampled, hashes: sampled.hashes + [u64(sampled.cutoff - 1)] },
    Fields { ..sampled, ceiling: Int.max_value() },
    Fields { ..both, ceiling: 189 },
  ] {
    expect fields_of(Snapshot.load(fields.bytes())) == fields
  }
}

// Three visitors, with anything in the label's place, under a good checksum.
fn with_label_field(version: u8, field: [u8]) -> List<u8> {
  var saved = seen_by(0, 3).save()
  saved[7] = version
  with_checksum(saved[..saved.size - 4] + field)
}

test "an impossible label is damaged, though its checksum is good" {
  expect Snapshot.load(with_label_field(2, [1, 'a'])).label == "a"
  expect Snapshot.load(with_label_field(1, [1, 'a'])) fails :damaged

  // An empty label is only ever saved as version 1, with no length.
  expect Snapshot.load(with_label_field(2, [])) fails :damaged
  expect Snapshot.load(with_label_field(each(1, 2), [0])) fails :damaged

  fields: List<List<u8>> = [
    concat([[201], "a".repeat(201)]),
    concat([[1], "a".repeat(257)]),  // A length that wrapped around
    [1, 0xff],
    [2, 'a', 0xc3],               // Half of a character
    [2, 0xc0, 0x80],              // An overlong form
    [3, 0xed, 0xa0, 0x80],        // A surrogate
    [4, 0xf4, 0x90, 0x80, 0x80],  // Past U+10FFFF
  ]

  for field in fields {
    expect Snapshot.load(with_label_field(2, field)) fails :damaged
  }
}

test "bytes of the wrong length are damaged, though their checksum is good" {
  saved = seen_by(0, 50, 4).labelled(each("", "spring")).save()
  longer = saved[..saved.size - 4] + List.filled(16, u8(0))
  for size in 8..=longer.size {
    bytes = with_checksum(longer[..size])
    expect refusal(bytes) == if bytes.size == saved.size { none } else { :damaged }
  }
}

test "loading takes no more memory than its bytes, whatever count they give" {
  // Eight times the third would wrap around to the true size.
  count: u64 = each(1000, 1001, (1 << 61) + 1000, 1 << 32, u64.max_value(), 999, 0)
  label = each("", "spring", "newsletter 2027-01-08")
  bytes = Fields { ..fields_of(newsletter()), label, false_count: count }.bytes()
  var reason: LoadError? = none
  expect sim.bytes_allocated(() => { reason = refusal(bytes) }) <= bytes.size
  expect reason == if count == 1000 { none } else { :damaged }
}

test "loading takes no more memory than its bytes, however few they are" {
  bytes = seen_by(0, each(0..70)).labelled("a".repeat(each(0, 1, 33, 129, 200))).save()
  expect sim.bytes_allocated(() => { _ = refusal(bytes) }) <= bytes.size
}
