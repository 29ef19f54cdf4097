import audience { Estimate, Pick, Sketch, Snapshot, shortlist }
import random
import ../src/estimates { Luck }
import ./helpers/audience_model { Modelled, Step, made_from, plain_estimate }
import ./helpers/campaigns { Campaign, flyer, seen_by, thirty_days, wide }

// Measures every campaign in every round, by the public set operations.
fn plain_shortlist(offered: [Snapshot], count: Int) -> List<Pick> {
  var reached = seen_by(0, 0), picks = List<Pick>()
  for _ in 0..count {
    added = offered.map(campaign => campaign.difference(reached))
    gains = added.map(each => each.estimate().visitors)
    left = List
      .filled_by(offered.size, at => at)
      .filter(at => added[at].ceiling != 0 and picks.all(pick => pick.campaign != at))
    best = left.first_where(at => left.all(other => gains[at] >= gains[other])) else break
    any_one = F64(offered.size).ln()
    gain = allowing_for(offered[best].difference(reached), Luck { good: any_one, bad: any_one })
    reached = Snapshot.union_of(picks.map(pick => offered[pick.campaign]) + [offered[best]])
    reach = allowing_for(reached, Luck { good: ln_ways(picks.size + 1, offered.size) })
    picks.push(Pick { campaign: best, gain, reach })
  }

  picks
}

fn allowing_for(snapshot: Snapshot, luck: Luck) -> Estimate {
  plain_estimate(snapshot, snapshot.ceiling, luck)
}

fn ln_ways(picked: Int, offered: Int) -> F64 {
  ln_factorial(offered) - ln_factorial(picked) - ln_factorial(offered - picked)
}

fn ln_factorial(n: Int) -> F64 { F64(n + 1).ln_gamma() }

fn described(picks: [Pick]) -> List<Text> {
  picks.map(pick => "{pick.campaign} adds {pick.gain}, for {pick.reach}")
}

test "a small campaign with new visitors beats a large one without them" {
  offered = [seen_by(100, 1050), seen_by(0, 1000), seen_by(5000, 5200), seen_by(10, 900)]
  expect described(shortlist(offered, 9)) == [
    "1 adds exactly 1000, for exactly 1000",
    "2 adds exactly 200, for exactly 1200",
    "0 adds exactly 50, for exactly 1250",
  ]

  expect shortlist(offered, 2) == shortlist(offered, 1 << 50)[..2]
}

test "a tie goes to the earlier campaign" {
  offered = [seen_by(100, 110), seen_by(0, 50), seen_by(0, 50), seen_by(30, 60)]
  expect shortlist(offered, 4).map(pick => pick.campaign) == [1, 0, 3]
}

test "picking one at a time can miss the best set" {
  offered = [seen_by(0, 100), seen_by(100, 200), seen_by(45, 155)]
  expect described(shortlist(offered, 2))
    == ["2 adds exactly 110, for exactly 110", "0 adds exactly 45, for exactly 155"]

  expect "{offered[0].union(offered[1]).estimate()}" == "exactly 200"
}

test "empty campaigns change no pick, but widen the ranges" {
  (empty_count, gain, reach) = each(
    (0, "about 19486 (18007 to 21085)", "about 98638 (95738 to 101626)"),
    (8, "about 19486 (17619 to 21548)", "about 98638 (93663 to 101626)"),
  )

  empties = List.filled(empty_count, seen_by(0, 0))
  picks = shortlist([seen_by(0, 80_000), seen_by(50_000, 100_000)] + empties, 10)
  expect picks.map(pick => pick.campaign) == [0, 1]
  expect "{picks[1].gain}" == gain and "{picks[1].reach}" == reach
}

test "there may be nothing to pick" {
  expect shortlist([], 3).is_empty()
  expect shortlist([seen_by(0, 0)], 3).is_empty()
  expect shortlist([seen_by(0, 10)], 0).is_empty()
}

test "a gain that grows when the cutoff falls is noticed" {
  // Two visitors with the least hashes outweigh five with middling ones, once the cutoff is low.
  // Each sketch discards its greatest hash, so that no ceiling holds its gain down.
  two = Campaign { visits: [:least(0), :least(1), :greatest(0)], capacity: 2 }
  var six = Campaign { visits: [:least(9), :greatest(0)], capacity: 6 }
  for n in 0..5 { six.visits.push(:anywhere(u64((1 << 62) + n))) }
  offered = [seen_by(0, 1000, 10), six.snapshot(), two.snapshot()]
  expect shortlist(offered, 2).map(pick => pick.campaign) == [0, 2]
}

test "a gain doesn't grow past its ceiling when the cutoff falls" {
  two = Campaign { visits: [:least(0), :least(1)], capacity: 9 }
  five = Campaign { visits: List.filled_by(5, n => :greatest(u8(n))), capacity: 9 }
  offered = [seen_by(0, 1000, 10), five.snapshot().union(one_visitor()), two.snapshot()]
  expect shortlist(offered, 2).map(pick => pick.campaign) == [0, 1]
}

fn one_visitor() -> Snapshot { Campaign { visits: [:least(9)], capacity: 1 }.snapshot() }

test "a pick's gain is unreliable if few of its samples are new" {
  picks = shortlist([seen_by(0, 100_000), seen_by(50_000, 101_000)], 2)
  expect picks.map(pick => pick.gain.quality) == [:reliable, :unreliable]
  expect picks.all(pick => pick.reach.quality is :reliable)
}

test "campaigns are compared by their gains after the cut" {
  picks = shortlist([wide(), flyer(), seen_by(34_000, 35_000)], 3)
  expect picks.map(pick => pick.campaign) == [0, 2, 1]
  expect "{picks[1].gain}" == "about 315 (1 to 1000, unreliable)"
  expect "{picks[2].gain}" == "about 100 (49 to 100, unreliable)"
  expect picks.map(pick => pick.reach.visitors) == [20_182.0, 20_497.0, 21_128.0]
}

test "a reach that isn't exact is cut to the sum of all its picks' ceilings" {
  picks = shortlist([seen_by(0, 300), seen_by(150, 450), flyer().difference(wide())], 3)
  expect picks.map(pick => pick.reach.high) == [300.0, 450.0, 700.0]
}

test "a campaign that has no sample left is listed, with an unreliable gain of 0" {
  picks = shortlist([seen_by(0, 5_000_000), seen_by(5_000_000, 5_001_000)], 2)
  expect picks.map(pick => pick.campaign) == [0, 1]
  expect "{picks[1].gain}" == "about 0 (0 to 1000, unreliable)"
}

test "an empty campaign is passed over, though it ties at 0 and comes first" {
  picks = shortlist([wide(), seen_by(0, 0), seen_by(20_100, 20_200)], 3)
  expect picks.map(pick => pick.campaign) == [0, 2]
  expect "{picks[1].gain}" == "about 0 (0 to 100, unreliable)"
  for pick in picks {
    expect "{pick.reach}" == "about 20182 (14637 to 25936, unreliable)"
  }
}

test "a tie at 0 goes to the earliest campaign that hasn't been picked" {
  picks = shortlist([seen_by(20_100, 20_200), wide(), wide()], 5)
  expect picks.map(pick => pick.campaign) == [1, 0, 2]
  expect "{picks[2].gain}" == "about 0 (0 to 2414, unreliable)"
}

test "a campaign that's certain to add nobody is passed over" {
  picks = shortlist([seen_by(0, 1000), seen_by(0, 500), seen_by(0, 0)], 3)
  expect described(picks) == ["0 adds exactly 1000, for exactly 1000"]
}

test "a pick with a gain of 0 lowers the cutoff, and then a covered campaign isn't certain" {
  picks = shortlist([seen_by(0, 1000), seen_by(0, 500), seen_by(0, 0), seen_by(0, 900, 64)], 4)
  expect picks.map(pick => pick.campaign) == [0, 3, 1]
  expect picks.map(pick => pick.gain.visitors) == [1000.0, 0.0, 0.0]
  expect picks.map(pick => pick.reach.quality) == [:exact, :unreliable, :unreliable]
}

test "a pick with a reliable gain can lower the cutoff, and so the reach" {
  offered = [Snapshot.union_of(thirty_days()), seen_by(100_000, 315_000)]
  picks = shortlist(offered, 2)
  expect picks.map(pick => pick.campaign) == [0, 1] and offered[1].cutoff < offered[0].cutoff
  expect "{picks[0].reach}" == "about 303504 (301251 to 305449)"
  expect "{picks[1].gain}" == "about 8811 (7318 to 10601)"
  expect "{picks[1].reach}" == "about 301774 (293857 to 309904)"
}

test "at one cutoff, the reach never falls, and the gains add up to it unless one is cut" (
  all: [Campaign],
  steps: [Step],
) {
  campaigns = made_from(all, steps).last_items(8).map(made => made.snapshot)
  roughest = campaigns.min_by(campaign => campaign.cutoff) else return
  nobody = roughest.difference(roughest)
  offered = campaigns.map(campaign => campaign.difference(nobody))
  expect offered.map(campaign => campaign.ceiling) == campaigns.map(campaign => campaign.ceiling)

  var reach = 0.0, gains = 0.0, may_be_cut = false
  for n, pick in shortlist(offered, 8) {
    expect pick.reach.visitors >= reach
    reach = pick.reach.visitors
    gains += pick.gain.visitors
    ceiling = offered[pick.campaign].ceiling
    may_be_cut = may_be_cut or (ceiling is some(most) and pick.gain.visitors == F64(most))

    // Each figure is rounded to a whole number, and to a float.
    if not may_be_cut {
      expect (gains - reach).abs() <= F64(n + 2) / 2.0 + reach * 1e-14
    }
  }
}

test "a shortlist that stops early has reached everyone" (all: [Campaign], steps: [Step]) {
  offered = made_from(all, steps).last_items(8)
  picks = shortlist(offered.map(made => made.snapshot), 9)
  reached = Modelled.union_of(picks.map(pick => offered[pick.campaign]))
  for campaign in offered { expect reached.everyone.has_all(campaign.everyone) }
}

test "a shortlist agrees with the plain one" (all: [Campaign], count: u8) {
  offered = all.map(campaign => campaign.snapshot())
  picks = shortlist(offered, count)
  expect picks == plain_shortlist(offered, count)
  expect Set.of(picks.map(pick => pick.campaign)).size == picks.size
}

test "it agrees on campaigns that are combinations" (all: [Campaign], steps: [Step], count: u8) {
  offered = made_from(all, steps).last_items(8).map(made => made.snapshot)
  expect shortlist(offered, count) == plain_shortlist(offered, count)
}

test "it agrees on many overlapping campaigns with different cutoffs" (seed: Int) {
  var rng = random.new(seed), offered = List<Snapshot>()
  for _ in 0..20 {
    first = rng.below(1000)
    offered.push(seen_by(first, first + rng.below(300), rng.below(150) + 1))
  }

  expect shortlist(offered, 20) == plain_shortlist(offered, 20)
}

// Equal campaigns make a shortlist change from its table to an index, after a few picks. A smaller
// sketch that's picked after that lowers the cutoff.
test "it agrees on equal campaigns, with twins, ties and late falls of the cutoff" (seed: Int) {
  var rng = random.new(seed), offered = List<Snapshot>()
  (pool, capacity) = (100 << rng.below(4), [60, 60, 40][rng.below(3)])
  for _ in 0..24 {
    is_small = rng.chance(0.2)
    var sketch = Sketch.new(if is_small { rng.between(1, 30) } else { capacity })
    for _ in 0..if is_small { 30 } else { 60 } { sketch.add(u64(rng.below(pool))) }
    offered.grow_by(rng.between(1, 2), sketch.snapshot())
  }

  count = rng.between(15, 50)
  expect shortlist(offered, count) == plain_shortlist(offered, count)
}
