import random
import /tests/helpers/chosen_hashes { overlapping_lists }

fn expect_right_counts(lists: [List<u64>], hashes: [u64]) {
  var index = HashIndex.new(lists.map(list => list[..]))
  index.cross_off(hashes[..hashes.size / 2])
  index.cross_off(hashes)

  (given, listed) = (Set.of(hashes), Set.of(lists.flat_map(list => list)))
  expect index.left == lists.map(list => list.count(hash => not given.has(hash)))
  expect index.crossed_off == given.keys().filter(hash => listed.has(hash))
}

test "it counts what's left of each list, and crosses each hash off once" (
  seeds: [Int],
  other: Int,
) {
  var lists = List<List<u64>>(), hashes = overlapping_lists(other).0
  for seed in seeds.first_items(9) {
    (left, right) = overlapping_lists(seed)
    lists.append([left, right])
    hashes.extend(right.first_items(50))
  }

  expect_right_counts(lists, hashes)
}

test "it finds hashes in every shard, however low or crowded they are" {
  (shift, outliers) = each((0, 0), (20, 0), (46, 0), (46, 1))
  var rng = random.new(1)
  lists = List.filled_by(3, _ => {
    drawn = List.filled_by(min_shard_size * 2, _ => rng.next() >> shift)
    Set.of(drawn + List.filled(outliers, u64.max_value())).keys().sorted()
  })

  expect HashIndex.new(lists.map(list => list[..])).shards.size >= 4
  expect_right_counts(lists, lists[0] + lists[1][..1000] + [0, u64.max_value()])
}
