// Times tiny and unusual inputs, which tuning for the report could make slower.
import audience { Sketch, Snapshot }
import extra/timing

fn sketch_of(from: Int, to: Int, capacity: Int = 4096) -> Sketch {
  var sketch = Sketch.new(capacity)
  for visitor in from..to { sketch.add(u64(visitor)) }
  sketch
}

fn estimate_after_each_visit(first: Int) -> F64 {
  var sketch = Sketch.new(), total = 0.0
  for visitor in first..first + 100_000 {
    sketch.add(u64(visitor))
    total += sketch.estimate().visitors
  }

  total
}

// The queue can't be used when the table has no room.
fn repeats_in_a_full_table(first: Int) -> F64 {
  var sketch = Sketch.new()
  for visit in 0..100_000 { sketch.add(u64(first + visit % 4096)) }
  sketch.estimate().visitors
}

fn pairs_of(make: fn(Int) -> (Sketch, Sketch)) -> timing.Inputs<(Snapshot, Snapshot)> {
  timing.inputs(List.filled_by(16, n => {
    (a, b) = make(n * 10_000_000)
    (a.snapshot(), b.snapshot())
  }))
}

fn main() {
  firsts = timing.inputs(List.filled_by(16, n => n * 10_000_000))
  shapes = [
    ("5 and 5", pairs_of(n => (sketch_of(n, n + 5), sketch_of(n + 3, n + 8)))),
    ("5 and 4,000", pairs_of(n => (sketch_of(n, n + 5), sketch_of(n + 3, n + 4003)))),
    ("the same 4,000", pairs_of(n => (sketch_of(n, n + 4000), sketch_of(n, n + 4000)))),
    (
      "200,000 each",
      pairs_of(n => (sketch_of(n, n + 200_000, 1 << 18), sketch_of(n + 9, n + 200_009, 1 << 18))),
    ),
  ]

  report = timing.run(timing.Options { rounds: 10, time_per_case: 200ms }, (edit bench) => {
    bench.time("20 visitors, capacity 8", firsts, n => sketch_of(n, n + 20, 8).snapshot().hashes)
    bench.time("estimate after each visit", firsts, n => estimate_after_each_visit(n))
    bench.time("repeats in a full table", firsts, n => repeats_in_a_full_table(n))
    for (name, pairs) in shapes {
      bench.time("union, {name}", pairs, ((a, b)) => a.union(b).hashes)
      bench.time("intersection, {name}", pairs, ((a, b)) => a.intersection(b).hashes)
      bench.time("difference, {name}", pairs, ((a, b)) => b.difference(a).hashes)
    }
  })

  Console.print(report.text())
}
