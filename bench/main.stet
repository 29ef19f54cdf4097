// Times each of the package's operations.
import audience { Sketch, Snapshot }
import random
import extra/timing

fn one_at_a_time(visitors: [u64]) -> Sketch {
  var sketch = Sketch.new()
  for visitor in visitors { sketch.add(visitor) }
  sketch
}

fn all_at_once(visitors: [u64]) -> Sketch {
  var sketch = Sketch.new()
  sketch.add_all(visitors)
  sketch
}

// Visits by people who are drawn at random from `first..first + people`.
fn visits(edit rng: random.Rng, count: Size, first: Int, people: Int) -> List<u64> {
  List.filled_by(count, _ => u64(first + rng.below(people)))
}

fn main() {
  var rng = random.new(1)
  streams = [
    ("4,000 visitors", 64, 4_000, 1 << 40),
    ("100,000 visitors", 16, 100_000, 1 << 40),
    ("10M visitors", 1, 10_000_000, 1 << 40),
    ("1M visits by 3,000", 1, 1_000_000, 3_000),
  ].map(((name, copies, count, people)) => {
    lists = List.filled_by(copies, _ => visits(edit rng, count, 0, people))
    (name, timing.inputs_with_size(lists, "visits", list => list.size))
  })

  campaigns = List.filled_by(1000, _ => {
    (count, first) = (rng.between(10_000, 500_000), rng.below(20_000_000))
    one_at_a_time(visits(edit rng, count, first, 2_000_000)).snapshot()
  })

  sketches =
    timing.inputs(List.filled_by(64, _ => one_at_a_time(visits(edit rng, 9000, 0, 1 << 40))))
  pairs = timing.inputs(List.filled_by(64, at => (campaigns[at], campaigns[at + 1])))
  everything = timing.inputs([campaigns])
  report = timing.run(timing.Options { rounds: 10 }, (edit bench) => {
    for (name, stream) in streams {
      bench.time("add, {name}", stream, visitors => one_at_a_time(visitors).estimate())
      bench.time("add_all, {name}", stream, visitors => all_at_once(visitors).estimate())
    }

    bench.time("snapshot", sketches, sketch => sketch.snapshot().hashes)
    bench.time("union", pairs, ((a, b)) => a.union(b).hashes)
    bench.time("intersection", pairs, ((a, b)) => a.intersection(b).hashes)
    bench.time("difference", pairs, ((a, b)) => a.difference(b).hashes)
    bench.time("union of 1,000", everything, all => Snapshot.union_of(all).hashes)
    bench.time("shortlist, 50 of 1,000", everything, all => audience.shortlist(all, 50))
    bench.time("shortlist, all 1,000", everything, all => audience.shortlist(all, 1000))
  })

  Console.print(report.text())
}
