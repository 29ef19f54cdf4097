import audience { Sketch, Snapshot }
import random
import ../src/sampling { hash_of }
import ./helpers/audience_model { Step, made_from }
import ./helpers/campaigns { Campaign, newsletter, seen_by, sketch_of, thirty_days, video, wide }
import ./helpers/chosen_hashes { Visit, visitor_with_hash }
import ./helpers/sample_model { Sample, SmallCapacity, expect_sketch_holds }

test "30 saved days roll up to the same bytes as one sketch of the month, or their trimmed union" {
  days = thirty_days().map(day => Snapshot.load(day.save()))
  var month = Sketch.new()
  for day, snapshot in reverse days {
    month.take_in(snapshot)
    if day == 7 { month.take_in(snapshot) }
  }

  expect "{month.estimate()}" == "about 295507 (286456 to 304844)"
  expect month.estimate().samples == 3949
  expect month.snapshot().save() == seen_by(0, 305_000).save()

  union = Snapshot.union_of(days)
  expect "{union.estimate()}" == "about 303504 (301572 to 305449)" and union.hashes.size == 72_023
  expect union.trimmed(4096).save() == month.snapshot().save()
}

test "a roll-up is rougher than one sketch if it takes in trimmed days, or a roll-up of them" {
  var month = Sketch.new(), relayed = Sketch.new()
  for day in thirty_days() { month.take_in(Snapshot.load(day.trimmed(100).save())) }

  expect "{month.estimate()}" == "about 297461 (283512 to 312092)"
  expect "{seen_by(0, 305_000).estimate()}" == "about 295507 (286456 to 304844)"

  relayed.take_in(Snapshot.load(month.snapshot().save()))
  expect relayed.estimate() == month.estimate()
}

test "a sketch goes on counting after it takes in a snapshot" {
  var sketch = Sketch.new()
  sketch.take_in(video())
  for visitor in 10_000..30_000 { sketch.add(u64(visitor)) }
  expect "{sketch.estimate()}" == "about 29180 (28335 to 30049)"
}

test "a small sketch lowers its cutoff until a snapshot fits" {
  var sketch = Sketch.new(64)
  sketch.take_in(video())
  expect sketch.snapshot() == wide()
  expect "{sketch.estimate()}" == "about 20182 (15673 to 25936, unreliable)"
}

test "a sketch stays exact while the different visitors of both fit" {
  var sketch = sketch_of(0, 3000)
  sketch.take_in(seen_by(2000, 4096))
  expect "{sketch.estimate()}" == "exactly 4096"
  sketch.add(4095)
  expect sketch.snapshot() == seen_by(0, 4096)
  sketch.add(4096)
  expect "{sketch.estimate()}" == "about 4192 (4118 to 4267)"
}

test "a sketch takes a lower cutoff, however much room it has" {
  var sketch = sketch_of(20_900, 21_000)
  sketch.take_in(wide())
  expect "{sketch.estimate()}" == "about 20812 (16227 to 26642, unreliable)"
  expect sketch.estimate().samples == 66
}

test "a sketch takes the cutoff of a snapshot that's certain to be empty" {
  nobody = seen_by(0, 0).intersection(wide())
  expect "{nobody.estimate()}" == "about 0 (0 to 0, unreliable)"

  var sketch = sketch_of(0, 1000)
  expect "{sketch.estimate()}" == "exactly 1000"
  sketch.take_in(nobody)
  expect "{sketch.estimate()}" == "about 1577 (581 to 3907, unreliable)"
  expect sketch.estimate().samples == 5
}

test "a sketch that isn't exact has no ceiling, even if the snapshot had one" {
  var sketch = Sketch.new()
  sketch.take_in(newsletter().intersection(video()))
  expect "{sketch.estimate()}" == "about 1062 (930 to 1212)"
  expect sketch.snapshot().ceiling is none
}

type Event = visit(Visit) | snapshot(u8)

test "a sketch agrees with the model, in any order and with any repeats" (
  all: [Campaign],
  steps: [Step],
  events: [Event],
  capacity: SmallCapacity,
  seed: Int,
) {
  made = made_from(all, steps)
  var rng = random.new(seed), retried = events + events
  rng.shuffle(edit retried)
  var ends = List<Snapshot>()
  for order in [events, retried] {
    var sketch = Sketch.new(capacity), model = Sample.that_fits([], capacity)
    for event in order {
      match event {
        :visit(visit) => {
          sketch.add(visitor_with_hash(visit.hash()))
          model = Sample.that_fits(model.hashes + [visit.hash()], capacity, model.cutoff)
        }
        :snapshot(at) => {
          taken = made[at % made.size].snapshot
          sketch.take_in(taken)
          lower = min(model.cutoff, taken.cutoff)
          model = Sample.that_fits(model.hashes + taken.hashes, capacity, lower)
        }
      }

      expect_sketch_holds(sketch, model)
    }

    ends.push(sketch.snapshot())
  }

  expect ends[0] == ends[1]
}

// These capacities are on both sides of the queue's, and visits wait in it as snapshots come in.
test "however visits are split, their roll-up is a sketch of them all" (seed: Int) {
  var rng = random.new(seed), seen = List<u64>()
  capacity = rng.between(1, 200)
  people = rng.between(1, 6 * capacity)
  var total = Sketch.new(capacity)
  for _ in 0..8 {
    visitors = List.filled_by(rng.below(1 << rng.below(10)), _ => u64(rng.below(people)))
    if rng.chance(0.3) {
      total.add_all(visitors)
    } else {
      var server = Sketch.new(capacity + rng.below(2) * rng.below(200))
      server.add_all(visitors)
      total.take_in(Snapshot.load(server.snapshot().save()))
    }

    seen.extend(visitors.map(visitor => hash_of(visitor)))
    expect_sketch_holds(total, Sample.that_fits(seen, capacity))
  }
}
