// No figure is above the most visitors that its audience can have.
import audience { Snapshot }
import ./helpers/audience_model { Step, made_from, plain_estimate }
import ./helpers/campaigns { Campaign, flyer, newsletter, seen_by, video, wide }

test "no more of a newsletter's readers saw the video than it has" {
  for both in [newsletter().intersection(video()), video().intersection(newsletter())] {
    expect "{both.estimate()}" == "about 1000 (930 to 1000)"
    expect both.estimate().samples == 189
  }

  expect "{video().difference(newsletter()).estimate()}" == "about 18693 (18123 to 19281)"
  expect "{video().union(newsletter()).estimate()}" == "about 19755 (19169 to 20360)"
}

test "no part of an empty campaign has anyone" {
  empty = seen_by(0, 0)
  expect "{empty.intersection(video()).estimate()}" == "about 0 (0 to 0, unreliable)"
  expect "{empty.difference(video()).estimate()}" == "about 0 (0 to 0, unreliable)"
}

test "a low is cut too, and the samples and quality stay" {
  missed = flyer().difference(wide()).estimate()
  expect "{missed}" == "about 100 (100 to 100, unreliable)" and missed.samples == 2
  expect "{flyer().intersection(wide()).estimate()}" == "about 0 (0 to 100, unreliable)"
}

test "a union is cut to the sum of its inputs' ceilings, even if they share visitors" {
  (a, b) = (flyer().difference(wide()), seen_by(21_300, 21_400).difference(wide()))
  for either in [a.union(b), Snapshot.union_of([a, b])] {
    expect "{either.estimate()}" == "about 200 (200 to 200, unreliable)"
    expect either.estimate().samples == 4
  }

  expect "{a.union(a).estimate()}" == "about 200 (109 to 200, unreliable)"
}

test "a ceiling that outgrows an Int is dropped" {
  var doubled = flyer().difference(wide())
  for _ in 0..56 { doubled = doubled.union(doubled) }
  expect doubled.ceiling == 100 << 56
  for again in [doubled.union(doubled), Snapshot.union_of([doubled, doubled, flyer()])] {
    expect again.ceiling is none
    expect "{again.estimate()}" == "about 631 (109 to 2540, unreliable)"
  }
}

test "however an audience was made, it's cut to its ceiling" (all: [Campaign], steps: [Step]) {
  for made in made_from(all, steps) {
    expect made.snapshot.ceiling == made.ceiling
    expect made.snapshot.estimate() == plain_estimate(made.snapshot, made.ceiling)
    if made.ceiling is some(most) { expect made.everyone.size <= most }
  }
}

test "a ceiling can narrow a range to one wrong number, which stays unreliable" {
  viewers = seen_by(0, 50_000)
  readers = seen_by(43_000, 43_950).union(seen_by(50_000, 50_050))
  (both, missed) =
    (viewers.intersection(readers).estimate(), readers.difference(viewers).estimate())
  expect "{both}" == "about 1000 (1000 to 1000, unreliable)" and both.samples == 93
  expect "{missed}" == "about 40 (10 to 123, unreliable)" and missed.samples == 3
}
