// Draws markets whose campaigns are alike in many ways, and checks that ranking all of them takes
// time in proportion to counting their visits. test/alike.sh runs it.
import audience { Sketch, Snapshot }
import random
import splitmix

const market_count = 24
const visits_in_a_market = 8_000_000

// How many times as long as the counting a shortlist may take.
const max_ratio = 25.0

data Market {
  campaigns: Size,
  visits: Size,  // In each campaign.
  pool: Int,     // How many people there are.
  common: Size,  // How many of those visits are the same in every campaign.
  twins: Int,    // How many campaigns in a row are just the same.
  crowd: Int,    // How many people always visit together.
  capacity: Size,
  rougher: Size,  // How many campaigns have smaller sketches, and lower the cutoff if picked.
}

// Campaigns that differ only by chance are the hardest to rank, so each other trait is rare.
fn Market.new(edit rng: random.Rng) -> Market {
  campaigns = 1000 << rng.below(2)
  visits = visits_in_a_market / campaigns
  Market {
    campaigns,
    visits,
    pool: visits << rng.between(3, 12),
    common: if rng.chance(0.2) { rng.below(visits) } else { 0 },
    twins: if rng.chance(0.2) { 2 << rng.below(10) } else { 1 },
    crowd: if rng.chance(0.2) { 10 } else { 1 },
    capacity: if rng.chance(0.3) { visits - (1 << rng.below(12)) } else { visits },
    rougher: if rng.chance(0.2) { rng.below(20) } else { 0 },
  }
}

fn Market.count_visits(self, campaign: Int) -> Snapshot {
  var sketch = Sketch.new(@capacity * 10 / (10 + max(@rougher - campaign, 0)))
  for visit in 0..@visits {
    source = if visit < @common { 0 } else { 1 + campaign / @twins }
    crowd = splitmix.mix(u64(source * @visits + visit / @crowd)) % u64(@pool / @crowd)
    sketch.add(u64(Int(crowd) * @crowd + visit % @crowd))
  }

  sketch.snapshot()
}

// How many times as long as the counting the shortlist takes.
fn Market.time_ratio(self) -> F64 {
  start = Clock.monotonic()
  offered = List.filled_by(@campaigns, at => @count_visits(at))
  counted = Clock.monotonic()
  picks = audience.shortlist(offered, @campaigns)
  ratio = (Clock.monotonic() - counted).float_seconds() / (counted - start).float_seconds()
  Console.print("{ratio.to_fixed(1)} times as long, for {picks.size} picks from {self}")
  ratio
}

fn main() -> u8 {
  var rng = random.new(1)
  markets = List.filled_by(market_count, _ => Market.new(edit rng))

  // A busy machine may stall one run, so a slow one is timed again.
  slow =
    markets.count(market => market.time_ratio() > max_ratio and market.time_ratio() > max_ratio)
  Console.print("{slow} of {market_count} markets were too slow")
  u8(slow > 0)
}
