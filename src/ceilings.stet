// Works out what's known for certain of an audience's size, whatever its samples suggest.
import ./sampling { Cutoff, keep_all }

// The most visitors that an audience can have. Not every audience has one.
pub type Ceiling = Int where it >= 0

pub spec fn allows(ceiling: Ceiling?, visitors: Int) -> Bool {
  most = ceiling else return true
  visitors <= most
}

// An exact audience's ceiling is its count. Any other has the one that its inputs give it.
pub fn of_audience(samples: Size, cutoff: Cutoff, from_inputs: Ceiling?) -> Ceiling? {
  if cutoff == keep_all { samples } else { from_inputs }
}

pub fn lowest(a: Ceiling?, b: Ceiling?) -> Ceiling? {
  if a is some(one) and b is some(two) { min(one, two) } else { a else b }
}

// A union of an audience with itself doubles its ceiling, so a chain of them can outgrow any
// integer. It then has none, which only matters to a figure of over 9 quintillion.
pub fn sum(a: Ceiling?, b: Ceiling?) -> Ceiling? { Ceiling(try (try a).checked_add(try b)) }

// The sum of the parts, or none if any of them is none or the sum isn't an Int.
pub spec fn total(parts: [Ceiling?]) -> Ceiling? {
  whole = parts.sum(part => part else 0)
  if parts.all(part => part is not none) and 0 <= whole <= Int.max_value() { whole } else { none }
}
