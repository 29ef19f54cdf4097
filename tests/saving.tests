import audience { LoadError, Snapshot }
import crc
import sim
import ./campaigns { Campaign, seen_by }
import ./known { Step, made_from }

// Writes any fields under a good checksum, as another tool would from README.md.
data Fields { hashes: List<u64>, cutoff: i128, ceiling: Int?, false_count: u64? = none }

fn fields_of(snapshot: Snapshot) -> Fields {
  Fields { hashes: snapshot.hashes, cutoff: snapshot.cutoff, ceiling: snapshot.ceiling }
}

fn Fields.bytes(self) -> List<u8> {
  count = @false_count else u64(@hashes.size)
  var bytes = concat(["AUDSNAP", [1]])
  for word in [count, u64(@cutoff - 1), u64.wrap(@ceiling else -1)] {
    bytes.extend(word.le_bytes())
  }

  for hash in @hashes { bytes.extend(hash.le_bytes()) }
  with_checksum(bytes)
}

fn with_checksum(bytes: [u8]) -> List<u8> { concat([bytes, crc.crc32(0, bytes).le_bytes()]) }

test "a campaign or a combination loads with the same answers" {
  (empty, newsletter, video) = (seen_by(0, 0), seen_by(0, 1000), seen_by(0, 20_000))
  cases: List<(Snapshot, Str, Int?)> = [
    (newsletter, "exactly 1000", 1000),
    (video, "about 19755 (19169 to 20360)", none),
    (newsletter.intersection(video), "about 1000 (930 to 1000)", 1000),
    (empty, "exactly 0", 0),
    (empty.intersection(video), "about 0 (0 to 0, unreliable)", 0),
  ]

  for (snapshot, expected, ceiling) in cases {
    loaded = Snapshot.load(snapshot.save())
    expect loaded == snapshot
    expect "{loaded.estimate()}" == expected and loaded.ceiling == ceiling
  }

  expect newsletter.save().size == 8036
  expect Snapshot.load(newsletter.intersection(video).save()).estimate().samples == 189
}

test "any audience is saved in the layout, and loads as it was" (all: [Campaign], steps: [Step]) {
  for made in made_from(all, steps) {
    expect made.snapshot.save() == fields_of(made.snapshot).bytes()
    expect Snapshot.load(made.snapshot.save()) == made.snapshot
  }
}

test "each refusal has its own words" {
  expect LoadError.all.map(reason => "{reason}") == [
    "not a saved audience",
    "a saved audience of an unknown version",
    "a damaged saved audience",
  ]
}

test "bytes are refused for the first reason that applies" {
  expect Snapshot.load(each("", "visitor,campaign")) fails :not_an_audience

  saved = seen_by(0, 1000).save()
  var newer = copy saved, flipped = copy saved
  newer[7] += 1
  flipped[4000] ^= 1
  expect Snapshot.load(newer) fails :unknown_version
  expect Snapshot.load(newer[..8]) fails :unknown_version
  expect Snapshot.load(saved[..saved.size - 1]) fails :damaged
  expect Snapshot.load(saved + [0]) fails :damaged
  expect Snapshot.load(flipped) fails :damaged
}

fn refusal(bytes: [u8]) -> LoadError? {
  _ = Snapshot.load(bytes) catch reason { return reason }
  none
}

test "any change to one byte is refused, and so is any cut" {
  saved = seen_by(0, each(0, 3, 50), 4).save()
  for at in 0..saved.size {
    expected: LoadError = if at < 7 {
      :not_an_audience
    } else if at == 7 {
      :unknown_version
    } else {
      :damaged
    }

    var changed = copy saved
    for _ in 0..255 {
      changed[at] +%= 1
      expect refusal(changed) == expected
    }

    expect refusal(saved[..at]) == if at < 7 { :not_an_audience } else { :damaged }
  }
}

test "impossible contents are damaged, though their checksum is good" {
  (exact, sampled) = (seen_by(0, 1000), seen_by(0, 20_000))
  (newsletter, video) = (fields_of(exact), fields_of(sampled))
  both = fields_of(exact.intersection(sampled))
  var swapped = copy newsletter, repeated = copy newsletter
  swapped.hashes.swap(0, 1)
  repeated.hashes[999] = repeated.hashes[998]
  forgeries = [
    swapped,
    repeated,
    Fields { ..video, hashes: video.hashes + [u64(video.cutoff)] },
    Fields { ..video, cutoff: video.cutoff + 1 },
    Fields { ..video, cutoff: video.cutoff - 1 },
    Fields { ..video, ceiling: -2 },
    Fields { ..video, ceiling: Int.min_value() },
    Fields { ..both, ceiling: 188 },
    Fields { ..newsletter, ceiling: 1001 },
    Fields { ..newsletter, ceiling: 999 },
    Fields { ..newsletter, ceiling: none },
  ]

  for forgery in forgeries { expect Snapshot.load(forgery.bytes()) fails :damaged }

  // These are only just possible.
  for fields in [
    Fields { ..video, hashes: video.hashes + [u64(video.cutoff - 1)] },
    Fields { ..video, ceiling: Int.max_value() },
    Fields { ..both, ceiling: 189 },
  ] {
    expect fields_of(Snapshot.load(fields.bytes())) == fields
  }
}

test "bytes of the wrong length are damaged, though their checksum is good" {
  saved = seen_by(0, 50, 4).save()
  longer = saved[..saved.size - 4] + List.filled(16, u8(0))
  for size in 8..=longer.size {
    bytes = with_checksum(longer[..size])
    expect refusal(bytes) == if bytes.size == saved.size { none } else { :damaged }
  }
}

test "loading takes no more memory than its bytes, whatever count they give" {
  // Eight times the third would wrap around to the true size.
  count: u64 = each(1000, 1001, (1 << 61) + 1000, 1 << 32, u64.max_value())
  bytes = Fields { ..fields_of(seen_by(0, 1000)), false_count: count }.bytes()
  var reason: LoadError? = none
  expect sim.bytes_allocated(() => { reason = refusal(bytes) }) <= bytes.size
  expect reason == if count == 1000 { none } else { :damaged }
}

test "loading takes no more memory than its bytes, however few they are" {
  bytes = seen_by(0, each(0..70)).save()
  expect sim.bytes_allocated(() => { _ = refusal(bytes) }) <= bytes.size
}
