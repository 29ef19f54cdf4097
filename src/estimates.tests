fn shown(samples: Size, one_in: Int) -> Text { "{from_samples(samples, keep_all / one_in)}" }

// The ranges were worked out separately, by bisection.
test shown {
  0, 1       => "exactly 0"
  7, 1       => "exactly 7"
  0, 1024    => "about 0 (0 to 4901, unreliable)"
  1, 2       => "about 2 (1 to 9, unreliable)"
  99, 16     => "about 1584 (1302 to 1926, unreliable)"
  100, 16    => "about 1600 (1316 to 1943)"
  4096, 1024 => "about 4194304 (4067361 to 4325192)"
}

fn shown_with_luck(samples: Size, one_in: Int, best_of: F64, worst_of: F64) -> Text {
  "{from_samples(samples, keep_all / one_in, Luck { good: best_of.ln(), bad: worst_of.ln() })}"
}

// So were these.
test shown_with_luck {
  7, 1, 1000.0, 1000.0    => "exactly 7"
  3000, 16, 20.0, 20.0    => "about 48000 (45388 to 50761)"
  3000, 16, 15504.0, 1.0  => "about 48000 (44031 to 49701)"
  4, 1024, 1000.0, 1000.0 => "about 4096 (73 to 30399, unreliable)"
  2, 1024, 1000.0, 1000.0 => "about 2048 (2 to 27004, unreliable)"
}

test "an estimate is inside its range, and no less than its samples" (count: u32, highest: u64) {
  cutoff = i128(highest) + 1
  estimate = from_samples(count, cutoff)
  expect F64(count) <= estimate.low <= estimate.visitors <= estimate.high
  expect estimate.high.is_finite()
}

test "luck only widens a range" (count: u32, highest: u64, good: u16, bad: u16) {
  cutoff = i128(highest) + 1
  plain = from_samples(count, cutoff)
  wide = from_samples(count, cutoff, Luck { good: F64(good) / 4.0, bad: F64(bad) / 4.0 })
  expect F64(count) <= wide.low <= plain.low
  expect plain.high <= wide.high and wide.high.is_finite()
}

test "converting a cutoff in halves loses nothing" (cutoff: u64) {
  for n in [cutoff, ~cutoff, sampling.hash_of(cutoff)] {
    if n > 0 { expect rate_at(n) == F64(n) / F64(keep_all) }
  }
}

// The binomial chance that an audience leaves just this many samples.
fn chance_of(samples: Int, audience: Int, rate: F64) -> F64 {
  (n, k) = (F64(audience), F64(samples))
  ways = (n + 1.0).ln_gamma() - (k + 1.0).ln_gamma() - (n - k + 1.0).ln_gamma()
  (ways + k * rate.ln() + (n - k) * (-rate).log1p()).exp()
}

test "a range has the true count 95% of the time, even with very few samples" {
  per_million = each(750_000, 500_000, 100_000, 10_000, 1_000, 10)
  cutoff = keep_all * per_million / 1_000_000
  rate = F64(per_million) / 1e6
  var audience = 1
  while F64(audience) * rate < 1000.0 {
    var coverage = 0.0
    for samples in 0..=min(audience, 1200) {
      estimate = from_samples(samples, cutoff)
      if estimate.low <= F64(audience) <= estimate.high {
        coverage += chance_of(samples, audience, rate)
      }
    }

    expect (coverage * 100.0).round() >= 95.0
    if F64(audience) * rate > 200.0 { expect coverage < 0.98 }  // Nor is it needlessly wide.
    audience += audience / 16 + 1
  }
}
