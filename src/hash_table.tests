import random

// Small hashes collide and repeat often in a small table.
type Step = add(u8) | add_marker | keep_below(u8) | keep_everything | reserve(u8)
type SmallCapacity = Int where 0 <= it <= 9

test "a table agrees with a plain list" (capacity: SmallCapacity, steps: List<Step>) {
  var hashes = HashTable.new(capacity), model = List<u64>()
  for step in steps {
    match step {
      :add(hash) => add_to_both(edit hashes, edit model, hash)
      :add_marker => add_to_both(edit hashes, edit model, empty)
      :keep_below(highest) => {
        hashes.keep_below(i128(highest) + 1)
        model.retain(hash => hash <= highest)
      }
      :keep_everything => hashes.keep_below(keep_all)
      :reserve(more) => {
        hashes.reserve(more % 8)
        expect hashes.capacity >= model.size + more % 8
      }
    }

    expect hashes.list().sorted() == model.sorted() and hashes.size == model.size
    expect model.all(hash => hashes.has(hash))
  }
}

fn HashTable.try_add(edit self, hash: u64) -> Bool { @add_while_room([hash]) == 1 }

fn add_to_both(edit hashes: HashTable, edit model: List<u64>, hash: u64) {
  expect hashes.has(hash) == model.has(hash)
  if model.size < hashes.capacity { model.push_unique(hash) }
  expect hashes.try_add(hash) == model.has(hash)
}

test "a long run that wraps around the table's end survives a rebuild" (seed: Int) {
  var rng = random.new(seed), hashes = HashTable.new(256)

  // Each of these belongs in one of the last four of the 64 buckets.
  var crowd = List.filled_by(256, i => u64(i * 512 + 508 + rng.below(4)))
  rng.shuffle(edit crowd)
  for hash in crowd { expect hashes.try_add(hash) }

  kept = rng.below(256) + 1
  hashes.keep_below(kept * 512)
  expect hashes.size == kept and hashes.list().sorted() == crowd.sorted()[..kept]
  expect crowd.all(hash => hashes.has(hash) == (hash < u64(kept * 512)))
}

test "a table whose buckets overflow can be rebuilt and refilled many times" (seed: Int) {
  var rng = random.new(seed), hashes = HashTable.new(32), model = List<u64>()
  for _ in 0..10 {
    // Each round's hashes belong in three of the eight buckets, or fewer.
    homes = List.filled_by(3, _ => rng.below(8))
    for _ in 0..40 {
      add_to_both(edit hashes, edit model, u64(rng.below(100) * 8 + homes[rng.below(3)]))
    }

    cutoff = i128(rng.between(1, 800))
    hashes.keep_below(cutoff)
    model.retain(hash => hash < cutoff)
    expect hashes.list().sorted() == model.sorted() and hashes.size == model.size
    expect model.all(hash => hashes.has(hash))
  }
}

test "a run of hashes stops at the first new one that doesn't fit" {
  var hashes = HashTable.new(3)
  expect hashes.add_while_room([5, empty, 5, 6, empty, 6, 7, 5]) == 6
  expect hashes.list().sorted() == [5, 6, empty] and hashes.size == 3
}
