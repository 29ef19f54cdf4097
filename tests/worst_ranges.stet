// Prints how often a sketch's range holds at its worst, as a whole percentage that's rounded down.
// test/ranges.sh runs it.
import audience { Capacity, Sketch }

const trials = 40_000

// Each trial has new consecutive visitors.
fn ranges_that_hold(capacity: Capacity, visitors: Size) -> Size {
  var held = 0, batch = List.filled(visitors, u64(0))
  for trial in 0..trials {
    for at, edit visitor in batch { visitor = u64(trial * visitors + at) }
    var sketch = Sketch.new(capacity)
    sketch.add_all(batch)
    estimate = sketch.estimate()
    held += Int(estimate.low <= F64(visitors) <= estimate.high)
  }

  Log.line("{held} of {trials} held, with {visitors} visitors at capacity {capacity}")
  held
}

fn main() {
  fewest = ranges_that_hold(16_384, 22_015)
  Console.print("{100 * fewest / trials}")
}
