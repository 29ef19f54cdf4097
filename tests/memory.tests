import audience { Sketch, Snapshot, shortlist }
import random
import tasks
import ./helpers/campaigns { seen_by, sketch_of }

test "unions of a month's overlapping days can be kept in little memory" {
  days = List.filled_by(30, day => seen_by(day, day + 1000))

  // Each union has 8 KB of hashes.
  sizes = tasks.isolated(limits: tasks.Limits { memory: 2 << 20 }, () => {
    List.filled_by(40, _ => Snapshot.union_of(days)).map(month => month.hashes.size)
  })

  expect sizes == List.filled(40, 1029)
}

// They have 2.4 MB of hashes.
fn equal_campaigns() -> List<Snapshot> {
  var rng = random.new(1)
  List.filled_by(300, _ => {
    var sketch = Sketch.new()
    for _ in 0..1000 { sketch.add(u64(rng.below(200_000))) }
    sketch.snapshot()
  })
}

test "a few picks take little memory, and many take it in proportion to the hashes offered" {
  (count, memory) = each((1, 200_000), (3, 400_000), (300, 6_000_000))
  offered = equal_campaigns()
  picks = tasks.isolated(limits: tasks.Limits { memory }, () => shortlist(offered, count))
  expect picks.size == count
}

type Source =
  | sketch
  | union
  | intersection
  | difference
  | union_of
  | trimmed
  | loaded
  | labelled
  | loaded_with_label

// Keeps so many results that their spare room would outweigh what one call needs while it works.
test "any snapshot takes at most 16 bytes for each of its hashes, and 1 KB more" (seed: Int) {
  var rng = random.new(seed)
  (people, drift) = (rng.below(500), rng.below(1 << rng.below(10)))
  days = List.filled_by(rng.between(2, 8), day => {
    seen_by(day * drift, day * drift + people, 1 << rng.between(4, 12))
  })

  sketch = sketch_of(0, people, 1 << rng.below(10))
  kept = 32
  working_bytes = 32 * days.sum(day => day.hashes.size)
  for source in Source.all {
    size = made_by(source, sketch, days).hashes.size
    limits = tasks.Limits { memory: kept * (16 * size + 1024) + working_bytes }
    sizes = tasks.isolated(limits: limits, () => {
      List.filled_by(kept, _ => made_by(source, sketch, days)).map(each => each.hashes.size)
    })

    expect sizes == List.filled(kept, size)
  }
}

fn made_by(source: Source, sketch: Sketch, days: [Snapshot]) -> Snapshot {
  match source {
    :sketch => sketch.snapshot()
    :union => days[0].union(days[1])
    :intersection => days[0].intersection(days[1])
    :difference => days[0].difference(days[1])
    :union_of => Snapshot.union_of(days)
    :trimmed => days[0].trimmed(10)
    :loaded => Snapshot.load(days[0].save())
    :labelled => days[0].labelled("a".repeat(200))
    :loaded_with_label => Snapshot.load(days[0].labelled("a".repeat(200)).save())
  }
}
