// Prints how often a sketch's range holds at its worst, as a whole percentage that's rounded down.
// test/ranges.sh runs it.
import audience { Capacity, Sketch }

const trials = 40_000

// Each trial has new consecutive visitors.
fn ranges_that_hold(capacity: Capacity, visitors: Size) -> Size {
  var held = 0, batch = List.filled(visitors, u64(0))
  for trial in 0..trials {
    for at, edit visitor in batch { visitor = u64(trial * visitors + at) }
    var sketch = Sketch.new(capacity)
    sketch.add_all(batch)
    estimate = sketch.estimate()
    held += Int(estimate.low <= F64(visitors) <= estimate.high)
  }

  Log.line("{held} of {trials} held, with {visitors} visitors at capacity {capacity}")
  held
}

fn main() {
  var fewest = ranges_that_hold(16_384, 22_015)

  // Ranges do worst where the samples nearly always overflow the table, and the cutoff falls again.
  for capacity in [4, 64, 1024, 4096] {
    for rate in [0.75, 0.75 * 0.75] {
      for deviations in [0.0, 1.0, 2.0] {
        samples = F64(capacity) + deviations * (F64(capacity) * (1.0 - rate)).sqrt()
        visitors = (samples / rate).to_int() else panic("it is a small number")
        fewest = min(fewest, ranges_that_hold(capacity, visitors))
      }
    }
  }

  Console.print("{100 * fewest / trials}")
}
