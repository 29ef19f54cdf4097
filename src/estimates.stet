// Turns a count of the hashes below a cutoff into a number of visitors, with an error range.
import ./ceilings { Ceiling }
import ./sampling { Cutoff, keep_all }

// With fewer samples than this, the error range can be wider than about 20% either way.
const min_reliable_samples = 100

// 95% of a normal distribution is within this many standard deviations of its mean.
const deviations = 1.96

// How many values half of a hash can have.
const half_range = F64(1 << 32)

pub type Quality = exact | reliable | unreliable

// The true count is from `low` to `high` about 95% of the time, or 93% at the worst sizes. Those
// and `visitors` are whole numbers. They're floats because an estimate can reach 2^64, which no Int
// or u64 holds.
pub data Estimate { visitors: F64, low: F64, high: F64, samples: Size, quality: Quality }

pub Estimate is Shown {
  fn text(self) -> Text {
    match @quality {
      :exact => "exactly {@visitors}"
      :reliable => "about {@visitors} ({@low} to {@high})"
      :unreliable => "about {@visitors} ({@low} to {@high}, unreliable)"
    }
  }
}

// An audience that was chosen by its samples may just be the luckiest of many, or the unluckiest.
// These are the logarithms of how many. `good` lowers its `low`, and `bad` raises its `high`.
pub data Luck { good: F64 = 0.0, bad: F64 = 0.0 }

pub fn from_samples(samples: Size, cutoff: Cutoff, luck: Luck = Luck {}) -> Estimate {
  claim result.samples == samples
  claim identical(result.visitors, visitors_for(samples, cutoff))
  claim (result.quality is :exact) == (cutoff == keep_all)
  claim (result.quality is :unreliable) == (cutoff < keep_all and samples < 100)
  claim if result.quality is :exact {
    identical(
      (result.visitors, result.low, result.high),
      (F64(samples), F64(samples), F64(samples)),
    )
  }

  // An estimate is inside its range. Near 2^52 visitors, rounding can put it just outside.
  claim if luck == Luck {} and samples <= 1 << 40 and result.visitors <= 1e12 {
    F64(samples) <= result.low <= result.visitors <= result.high
  }

  seen = F64(samples)
  if cutoff == keep_all {
    return Estimate { visitors: seen, low: seen, high: seen, samples, quality: :exact }
  }

  // Each visitor is sampled with this chance, so the number of samples is binomial.
  rate = rate_at(u64(cutoff))
  (down, up) = (margin_for(luck.good), margin_for(luck.bad))
  fewest = if seen <= down.slack { 0.0 } else { audience_at(seen - down.slack, -down.score, rate) }
  most = audience_at(seen + up.slack, up.score, rate)
  proof if luck == Luck {} and samples <= 1 << 40 {
    prove 0.0 <= down.score <= 2.0 and down.slack == 0.5
    prove 0.0 <= up.score <= 2.0 and up.slack == 0.5
    rounding_keeps_order(samples, rate, fewest, most)
  }

  Estimate {
    visitors: (seen / rate).round(),
    low: max(fewest.floor(), seen),  // Each sample is a real visitor.
    high: most.ceil(),
    samples,
    quality: if samples < min_reliable_samples { :unreliable } else { :reliable },
  }
}

// The same estimate, with no figure above the ceiling.
internal fn Estimate.cut_to(self, ceiling: Ceiling?) -> Estimate {
  Estimate {
    ..self,
    visitors: cut(@visitors, ceiling),
    low: cut(@low, ceiling),
    high: cut(@high, ceiling),
  }
}

pub fn cut(figure: F64, ceiling: Ceiling?) -> F64 {
  if ceiling is some(most) and figure > F64(most) { F64(most) } else { figure }
}

pub proof fn cut_keeps_order(fewer: F64, lower: Ceiling?, more: F64, higher: Ceiling?) {
  require fewer <= more
  require if higher is some(high) { lower is some(low) and low <= high }
  claim cut(fewer, lower) <= cut(more, higher)
}

pub spec fn Estimate.is_within(self, ceiling: Ceiling?) -> Bool {
  most = ceiling else return true
  not (@visitors > F64(most) or @low > F64(most) or @high > F64(most))
}

// How far a count of samples may be from its mean: `score` standard deviations and `slack` samples.
type Margin { score: F64, slack: F64 }

// Half a sample of slack keeps a range honest when there are only a few. The terms in `luck` divide
// the chance of a miss by the number of choices, the first for a normal tail and the second for a
// binomial's skew, as in Bernstein's inequality.
fn margin_for(luck: F64) -> Margin {
  Margin { score: (deviations * deviations + 2.0 * luck).sqrt(), slack: 0.5 + luck / 3.0 }
}

// The share of all hashes that are below the cutoff. It's converted in halves, since the prover
// knows nothing of a float that's made from a whole u64. Only the sum rounds, so it's the same.
fn rate_at(cutoff: u64) -> F64 {
  require cutoff >= 1
  claim 1e-20 <= result <= 1.0

  // The claims on estimates share this function with the code, so it needs one of its own.
  spec hashes_below = 2.0 * F64(Int(cutoff / 2)) + F64(Int(cutoff % 2))
  claim (result * 18_446_744_073_709_551_616.0 - hashes_below).abs() <= hashes_below * 1e-12

  proof halves_add_up(u32(cutoff >> 32), u32.wrap(cutoff), Int(cutoff / 2), Int(cutoff % 2))
  (F64(u32(cutoff >> 32)) + F64(u32.wrap(cutoff)) / half_range) / half_range
}

// The audience whose expected number of samples is `score` standard deviations above `seen`. It
// solves n * rate - seen = score * sqrt(n * rate * (1 - rate)) for n. Unlike a margin around the
// estimate, this doesn't shrink to nothing when there are no samples.
fn audience_at(seen: F64, score: F64, rate: F64) -> F64 {
  spec is_moderate = 0.0 <= seen <= 2e12 and 1e-20 <= rate <= 1.0 and -2.0 <= score <= 2.0
  claim if is_moderate and score <= 0.0 { 0.0 <= result <= (seen + 0.25) / rate }
  claim if is_moderate and score >= 0.0 { (seen - 0.25) / rate <= result <= 1e40 }

  shift = score * (1.0 - rate).sqrt() / 2.0
  root = shift + (shift * shift + seen).sqrt()
  root * root / rate
}

// The audience that this many samples stand for: their number, over the share of all hashes that
// are below the cutoff.
pub spec fn visitors_for(samples: Size, cutoff: Cutoff) -> F64 {
  opaque
  if cutoff == keep_all { return F64(samples) }
  (F64(samples) / rate_at(u64(cutoff))).round()
}

// More samples never give a smaller estimate, however it rounds, and only none give 0.
pub proof fn grows_with_samples(fewer: Size, more: Size, cutoff: Cutoff) {
  require fewer <= more
  claim 0.0 <= visitors_for(fewer, cutoff) <= visitors_for(more, cutoff)
  claim (visitors_for(fewer, cutoff) == 0.0) == (fewer == 0)

  if cutoff < keep_all {
    scaling_keeps_counts_in_order(fewer, more, rate_at(u64(cutoff)))
  }
}

proof fn scaling_keeps_counts_in_order(fewer: Size, more: Size, rate: F64) {
  require fewer <= more, 1e-20 <= rate <= 1.1
  claim 0.0 <= (F64(fewer) / rate).round() <= (F64(more) / rate).round()
  claim ((F64(fewer) / rate).round() == 0.0) == (fewer == 0)
}

proof fn halves_add_up(high: u32, low: u32, pairs: Int, odd: Int) {
  require 0 <= pairs < 1 << 63, 0 <= odd <= 1
  require 2 * pairs + odd == Int(high) * (1 << 32) + Int(low)

  spec whole = 2.0 * F64(pairs) + F64(odd)
  claim (F64(high) * half_range + F64(low) - whole).abs() <= whole * 1e-14
}

proof fn rounding_keeps_order(samples: Size, rate: F64, fewest: F64, most: F64) {
  spec seen = F64(samples)
  spec middle = seen / rate

  require samples <= 1 << 40, 1e-20 <= rate <= 1.0
  require 0.0 <= fewest <= middle <= most <= 1e40

  claim if middle.round() <= 1e12 {
    seen <= max(fewest.floor(), seen) <= middle.round() <= most.ceil()
  }

  if middle.round() <= 1e12 {
    prove seen <= middle.round()
    rounds_between(fewest, middle, most)
  }
}

proof fn rounds_between(low: F64, middle: F64, high: F64) {
  require 0.0 <= low <= middle <= high <= 1e40, middle <= 2e12
  claim low.floor() <= middle.round() <= high.ceil()
}
