// No figure is above the most visitors that its audience can have.
import ./campaigns { Campaign, seen_by }
import ./known { Step, made_from, plain_estimate }

test "no more of a newsletter's readers saw the video than it has" {
  (newsletter, video) = (seen_by(0, 1000), seen_by(0, 20_000))
  for both in [newsletter.intersection(video), video.intersection(newsletter)] {
    expect "{both.estimate()}" == "about 1000 (930 to 1000)"
    expect both.estimate().samples == 189
  }

  expect "{video.difference(newsletter).estimate()}" == "about 18693 (18123 to 19281)"
  expect "{video.union(newsletter).estimate()}" == "about 19755 (19169 to 20360)"
}

test "however an audience was made, it's cut to its ceiling" (all: [Campaign], steps: [Step]) {
  for made in made_from(all, steps) {
    expect made.snapshot.estimate() == plain_estimate(made.snapshot, made.ceiling)
    if made.ceiling is some(most) { expect made.everyone.size <= most }
  }
}
