// Times a large shortlist of equal campaigns, and prints its first picks and its last. The argument
// is the name of a market.
import audience { Capacity, Sketch, Snapshot }
import ../src/sampling { hash_of }

// Each campaign's visits are by people who are drawn at random from the pool.
table Market | campaigns: Size | visits: Size | capacity: Capacity | picks: Size | pool: u64 {
  exact      | 1000            | 60_000       | 65_536             | 1000        | 50_000_000
  huge       | 1000            | 250_000      | 262_144            | 50          | 50_000_000
  sampled    | 1000            | 100_000      | 65_536             | 1000        | 50_000_000
  many       | 30_000          | 4000         | 4096               | 30_000      | 3_000_000
  mixed      | 1000            | 65_580       | 65_536             | 50          | 50_000_000
  led        | 1000            | 250_000      | 262_144            | 50          | 50_000_000
}

fn count_visits(market: Market, campaign: Int) -> Snapshot {
  // These win clearly, so the others only turn out to be equal when few picks are left.
  is_leader = market is :led and campaign < 20

  var sketch = Sketch.new(market.capacity)
  for visit in 0..market.visits {
    person = hash_of(u64(1_000_000 * campaign + visit))
    sketch.add(if is_leader { person } else { person % market.pool })
  }

  sketch.snapshot()
}

fn main() {
  market = Market.from_name(Env.args().first() else "") else panic("name a market")
  campaigns = List.filled_by(market.campaigns, at => count_visits(market, at))

  start = Clock.monotonic()
  picks = audience.shortlist(campaigns, market.picks)
  Log.line("the shortlist took {(Clock.monotonic() - start).ms()} ms")

  for n, pick in picks {
    if n < 3 or n == 49 or n == picks.size - 1 {
      Console.print("{market.name} {n + 1}: {pick.campaign} adds {pick.gain}, for {pick.reach}")
    }
  }
}
