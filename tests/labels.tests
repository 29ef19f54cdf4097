import audience { Label, LabelTooLong, Sketch, Snapshot, shortlist }
import ./helpers/audience_model { Step, made_from }
import ./helpers/campaigns { Campaign, newsletter, seen_by, video }

test "a new label replaces the old, and nothing else" (campaign: Campaign, a: Label, b: Label) {
  bare = campaign.snapshot()
  first = bare.labelled(a)
  second = first.labelled(b)
  expect bare.label == "" and first.label == a and second.label == b
  expect (second.hashes, second.cutoff, second.ceiling) == (bare.hashes, bare.cutoff, bare.ceiling)
  expect second.estimate() == bare.estimate()
  expect (first == second) == (a == b)
  expect second.labelled("") == bare
}

test "a label comes back from saving and loading" {
  original = newsletter()
  bytes = original.labelled("newsletter 2027-01-08").save()
  loaded = Snapshot.load(bytes)
  expect bytes.size == 8058
  expect loaded.label == "newsletter 2027-01-08" and "{loaded.estimate()}" == "exactly 1000"
  expect original.label == ""
}

test "two copies each load with their own label, spaces included" {
  seventh = video().labelled("video day 7")
  eighth = seventh.labelled(" Vidéo, jour 8 ")
  (a, b) = (Snapshot.load(seventh.save()), Snapshot.load(eighth.save()))
  expect a.label == "video day 7" and b.label == " Vidéo, jour 8 "
  for loaded in [a, b] {
    expect "{loaded.estimate()}" == "about 19755 (19169 to 20360)"
  }

  expect a != b
}

test "a label of 200 bytes is accepted, and comes back" {
  label = each("a".repeat(200), "é".repeat(100), "\u{10ffff}".repeat(50))
  expect newsletter().labelled(label).label == label
  expect Snapshot.load(newsletter().labelled(label).save()).label == label
}

test "odd text comes back byte for byte" {
  label = each(" ", "\u{0}", "a\u{0}b", "a\r\n", "\u{feff}a", "e\u{301}", "\u{fffd}", "AUDSNAP")
  expect Snapshot.load(seen_by(0, each(0, 3)).labelled(label).save()).label.bytes == label.bytes
}

test "labels that only look alike are different" {
  expect newsletter().labelled("\u{e9}") != newsletter().labelled("e\u{301}")
}

test "a longer label is refused, with a reason to print" {
  (label, size) = each(
    ("a".repeat(201), 201),
    ("é".repeat(101), 202),
    ("a".repeat(199) + "é", 201),
    ("a".repeat(200) + " ", 201),
    ("a".repeat(256), 256),
  )

  expect newsletter().labelled(label) fails LabelTooLong { .. }
  _ = newsletter().labelled(label) catch reason {
    expect "{reason}" == "a label of {size} bytes is over the limit of 200"
  }
}

test "a trimmed copy keeps its label" {
  spring = newsletter().labelled("spring")
  trimmed = spring.trimmed(100)
  expect trimmed.label == "spring"
  expect "{trimmed.estimate()}" == "about 1000 (845 to 1000, unreliable)"
  expect spring.trimmed(1000) == spring
}

test "a combination has no label, even if its inputs share one" {
  (a, b) = (newsletter().labelled("spring"), video().labelled("spring"))
  expect "{a.intersection(b).estimate()}" == "about 1000 (930 to 1000)"
  all = [a.intersection(b), a.union(b), a.difference(b), b.difference(a), Snapshot.union_of([b])]
  for combination in all { expect combination.label == "" }
}

test "a sketch doesn't take in a label" {
  var sketch = Sketch.new()
  sketch.take_in(video().labelled("spring"))
  for visitor in 10_000..30_000 { sketch.add(u64(visitor)) }
  expect "{sketch.estimate()}" == "about 29180 (28335 to 30049)"
  expect sketch.snapshot().label == ""
}

test "however an audience was made, it has the model's label" (all: [Campaign], steps: [Step]) {
  for made in made_from(all, steps) { expect made.snapshot.label == made.label }
}

test "labels don't change a shortlist" (all: [(Campaign, Label)], count: u8) {
  bare = all.map(((campaign, _)) => campaign.snapshot())
  labelled = all.map(((campaign, label)) => campaign.snapshot().labelled(label))
  expect shortlist(labelled, count) == shortlist(bare, count)
}
