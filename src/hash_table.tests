import random

// Small hashes collide and repeat often in a small table.
type Step = add(u8) | add_marker | keep_below(u8) | keep_everything
type SmallCapacity = Int where 0 <= it <= 9

test "a table agrees with a plain list" (capacity: SmallCapacity, steps: List<Step>) {
  var hashes = HashTable.new(capacity), model = List<u64>()
  for step in steps {
    match step {
      :add(hash) => add_to_both(edit hashes, edit model, hash)
      :add_marker => add_to_both(edit hashes, edit model, empty)
      :keep_below(highest) => {
        hashes.keep_below(i128(highest) + 1)
        model.retain(hash => hash <= highest)
      }
      :keep_everything => hashes.keep_below(keep_all)
    }

    expect hashes.sorted() == model.sorted() and hashes.size == model.size
    expect model.all(hash => hashes.has(hash))
  }
}

fn add_to_both(edit hashes: HashTable, edit model: List<u64>, hash: u64) {
  expect hashes.has(hash) == model.has(hash)
  if model.size < hashes.capacity { model.push_unique(hash) }
  expect hashes.try_add(hash) == model.has(hash)
}

test "a long run that wraps around the table's end survives a rebuild" (seed: Int) {
  var rng = random.new(seed), hashes = HashTable.new(256)

  // Each of these belongs in one of the last four of the 512 slots.
  var crowd = List.filled_by(256, i => u64(i * 512 + 508 + rng.below(4)))
  rng.shuffle(edit crowd)
  for hash in crowd { expect hashes.try_add(hash) }

  kept = rng.below(256) + 1
  hashes.keep_below(kept * 512)
  expect hashes.size == kept and hashes.sorted() == crowd.sorted()[..kept]
  expect crowd.all(hash => hashes.has(hash) == (hash < u64(kept * 512)))
}
