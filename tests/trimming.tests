import ./helpers/audience_model { Step, made_from }
import ./helpers/campaigns { Campaign, newsletter }
import ./helpers/sample_model { Sample, SmallCapacity, expect_snapshot_holds }

test "a trimmed newsletter keeps its ceiling, and is exact until its cutoff falls" {
  (max_hashes, expected, samples) = each(
    (Int.max_value(), "exactly 1000", 1000),
    (1000, "exactly 1000", 1000),
    (999, "about 1000 (998 to 1000)", 776),
    (100, "about 1000 (845 to 1000, unreliable)", 79),
  )

  trimmed = newsletter().trimmed(max_hashes)
  expect "{trimmed.estimate()}" == expected
  expect trimmed.estimate().samples == samples and trimmed.ceiling == 1000
}

test "trimming agrees with the model" (all: [Campaign], steps: [Step], max_hashes: SmallCapacity) {
  for made in made_from(all, steps) {
    (whole, trimmed) = (made.snapshot, made.snapshot.trimmed(max_hashes))
    expected = Sample.that_fits(whole.hashes, max_hashes, start: whole.cutoff)
    expect_snapshot_holds(trimmed, expected)
    expect trimmed.ceiling == whole.ceiling
    expect (trimmed == whole) == (whole.hashes.size <= max_hashes)
  }
}

test "trimming the smallest hashes of all takes the cutoff down to 1, and no further" {
  campaign = Campaign { visits: [:least(0), :least(1), :least(2)], capacity: 3 }
  trimmed = campaign.snapshot().trimmed(1)
  expect_snapshot_holds(trimmed, Sample { hashes: [0], cutoff: 1 })
  expect "{trimmed.estimate()}" == "about 3 (3 to 3, unreliable)"
}
