// Compares the error ranges of shortlists, trimmed snapshots and roll-ups with the true counts.
import audience { Capacity, Estimate, Sketch, Snapshot, shortlist }
import random
import ./helpers/campaigns { seen_by }

fn is_inside(truth: Int, estimate: Estimate) -> Bool { estimate.low <= F64(truth) <= estimate.high }

test "the reach of the best five of 40 equal campaigns is usually inside its range" {
  var hits = 0
  for trial in 0..20 {
    first = trial * 40_000
    offered = List.filled_by(40, at => seen_by(first + at * 1000, first + (at + 1) * 1000, 128))
    reach = shortlist(offered, 5)[4].reach
    expect reach.quality is :reliable
    hits += Int(is_inside(5000, reach))
  }

  expect hits >= 18
}

// Each rival is seen by 300 people of a pool, so luck decides between them. The leader has other
// visitors, and if they're many, its cutoff leaves each rival hardly any samples.
table Market    | rivals: Size | pool: Int | leader: Int | capacity: Capacity {
  alone         | 1            | 1_000_000 | 0           | 64
  two_rivals    | 2            | 1_000_000 | 0           | 64
  apart         | 30           | 1_000_000 | 0           | 64
  barely_cut    | 30           | 1_000_000 | 0           | 280
  overlapping   | 30           | 1500      | 0           | 64
  tiny_sketches | 30           | 1500      | 0           | 8
  overshadowed  | 30           | 1_000_000 | 10_000      | 16
  exact_rivals  | 30           | 1_000_000 | 30_000      | 300
}

test "at every place on a shortlist, the gain and the reach are usually inside their ranges" {
  market = each(Market.all)
  places = market.rivals + 1
  var rng = random.new(1)
  var gain_misses = List.filled(places, 0), reach_misses = List.filled(places, 0)
  for _ in 0..40 {
    audiences = draw_audiences(market, edit rng)
    var reached = Set<u64>()
    for n, pick in shortlist(audiences.map(people => sampled(people, market.capacity)), places) {
      before = reached.size
      reached.extend(audiences[pick.campaign])
      gain_misses[n] += Int(not is_inside(reached.size - before, pick.gain))
      reach_misses[n] += Int(not is_inside(reached.size, pick.reach))
    }
  }

  // One in 20 is 2 misses. The limit allows about three standard deviations for chance.
  for misses in gain_misses + reach_misses { expect misses <= 6 }
}

test "trimmed days, and a roll-up of them with room to spare, are usually inside their ranges" {
  max_hashes = each(1, 10, 100, 299)
  var trimmed_hits = 0, total_hits = 0
  for trial in 0..400 {
    days = List.filled_by(3, day => {
      first = trial * 700 + day * 200
      seen_by(first, first + 300, 300).trimmed(max_hashes)
    })

    var total = Sketch.new(700)
    for day in days { total.take_in(day) }
    trimmed_hits += Int(is_inside(300, days[0].estimate()))
    total_hits += Int(is_inside(700, total.estimate()))
  }

  // 95% is 380 hits. The limit allows about three standard deviations for chance.
  expect trimmed_hits >= 367 and total_hits >= 367
}

fn draw_audiences(market: Market, edit rng: random.Rng) -> List<List<u64>> {
  first = rng.below(1 << 60)
  var audiences = List.filled_by(market.rivals, _ => {
    List.filled_by(300, _ => u64(first + rng.below(market.pool)))
  })

  if market.leader > 0 {
    audiences.push(List.filled_by(market.leader, n => u64(first + market.pool + n)))
  }

  audiences
}

fn sampled(people: [u64], capacity: Capacity) -> Snapshot {
  var sketch = Sketch.new(capacity)
  sketch.add_all(people)
  sketch.snapshot()
}
