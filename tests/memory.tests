import audience { Snapshot }
import tasks
import ./campaigns { seen_by }

test "unions of a month's overlapping days can be kept in little memory" {
  days = List.filled_by(30, day => seen_by(day, day + 1000))

  // Each union has 8 KB of hashes.
  sizes = tasks.isolated(limits: tasks.Limits { memory: 2 << 20 }, () => {
    List.filled_by(40, _ => Snapshot.union_of(days)).map(month => month.hashes.size)
  })

  expect sizes == List.filled(40, 1029)
}
