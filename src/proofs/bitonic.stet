// Why the bitonic network sorts.
part of unions

spec fn zigzags(a: u64, b: u64, c: u64, d: u64) -> Bool {
  min(a, c) > max(b, d) or min(b, d) > max(a, c)
}

// Laid out in a ring, the hashes rise once and fall once.
spec fn is_bitonic(hashes: [u64]) -> Bool {
  opaque
  every l in 0..hashes.size {
    every k in 0..l {
      every j in 0..k {
        every i in 0..j { not zigzags(hashes[i], hashes[j], hashes[k], hashes[l]) }
      }
    }
  }
}

// The two halves of the list were compared pair by pair.
spec fn is_split(hashes: [u64], lows: [u64], highs: [u64]) -> Bool {
  half = lows.size
  hashes.size == 2 * half
    and highs.size == half
    and (every i in 0..half { lows[i] == min(hashes[i], hashes[i + half]) })
    and every i in 0..half { highs[i] == max(hashes[i], hashes[i + half]) }
}

// Batcher's lemma: that leaves two bitonic lists, with all of the lowest hashes in the first.
proof fn splits_in_two(hashes: [u64], lows: [u64], highs: [u64]) {
  require is_bitonic(hashes), is_split(hashes, lows, highs)
  claim is_bitonic(lows) and is_bitonic(highs)
  claim none_above(lows, highs)
}

proof fn split_keeps_members(hashes: [u64], lows: [u64], highs: [u64]) {
  require is_split(hashes, lows, highs)
  claim is_union(hashes, lows, highs)
}

// Each row was compared with the one that's `gap` rows from it.
spec fn is_level(before: [Row; step_rows], after: [Row; step_rows], gap: Int) -> Bool {
  require gap == 2 or gap == 4

  every r in 0..step_rows - gap {
    every k in 0..width {
      if r < gap or r >= 2 * gap {
        after[r][k] == min(before[r][k], before[r + gap][k])
          and after[r + gap][k] == max(before[r][k], before[r + gap][k])
      }
    }
  }
}

// A step's hashes, row after row.
spec fn flat(hashes: [Row; step_rows]) -> [u64] {
  opaque

  claim result.size == step
  claim every p in 0..step { result[p] == hashes[p / width][p % width] }

  range_list(0, step).map(p => hashes[p / width][p % width])
}

// Each pair of rows is bitonic, and has no hash that's above one in a later pair.
spec fn is_in_pairs(hashes: [u64]) -> Bool {
  hashes.size == step
    and is_bitonic(hashes[..16])
    and none_above(hashes[..16], hashes[16..])
    and is_bitonic(hashes[16..32])
    and none_above(hashes[16..32], hashes[32..])
    and is_bitonic(hashes[32..48])
    and none_above(hashes[32..48], hashes[48..])
    and is_bitonic(hashes[48..])
}

proof fn splits_in_four(start: [Row; step_rows], halved: [Row; step_rows], end: [Row; step_rows]) {
  require is_bitonic(flat(start)), is_level(start, halved, 4), is_level(halved, end, 2)
  claim is_in_pairs(flat(end)) and same_members(flat(end), flat(start))

  (a, b, c) = (flat(start), flat(halved), flat(end))
  splits_twice(a, b[..32], b[32..], c)
}

proof fn splits_twice(start: [u64], lows: [u64], highs: [u64], end: [u64]) {
  require end.size == step, is_bitonic(start), is_split(start, lows, highs)
  require is_split(lows, end[..16], end[16..32]), is_split(highs, end[32..48], end[48..])
  claim is_in_pairs(end)
  claim same_members(end, start)

  splits_in_two(start, lows, highs)
  splits_in_two(lows, end[..16], end[16..32])
  splits_in_two(highs, end[32..48], end[48..])
  split_keeps_members(start, lows, highs)
}

proof fn takes_pair(hashes: [Row; step_rows], pair: Int) {
  require is_in_pairs(flat(hashes)), 0 <= pair < step_rows / 2

  spec (all, at, both) = (flat(hashes), pair * 2 * width, hashes[2 * pair] + hashes[2 * pair + 1])
  claim is_bitonic(both) and none_above(both, all[at + 2 * width..])
  claim is_union(all[..at + 2 * width], all[..at], both)
  claim is_union(all[at..], both, all[at + 2 * width..])

  prove both == all[at..at + 2 * width]
}

// The lesser and the greater of each pair from two rows are side by side.
spec fn is_interleaved(before: [u64], after: [u64]) -> Bool {
  before.size == 2 * width and after.size == 2 * width and every p in 0..2 * width {
    (a, b) = (before[p / 2], before[p / 2 + width])
    after[p] == if p % 2 == 0 { min(a, b) } else { max(a, b) }
  }
}

// What one group gets, if two rows' hashes are dealt in turn to this many groups.
spec fn dealt(hashes: [u64], groups: Int, group: Int) -> [u64] {
  require groups >= 1

  range_list(0, 2 * width / groups).map(turn => hashes.get(group + turn * groups) else 0)
}

// Each group is bitonic, and has no hash that's above one in a later group.
spec fn is_in_groups(hashes: [u64], groups: Int) -> Bool {
  opaque
  hashes.size == 2 * width
    and groups >= 1
    and (every group in 0..groups { is_bitonic(dealt(hashes, groups, group)) })
    and every p in 0..2 * width {
      every q in 0..2 * width {
        if p % groups < q % groups { hashes[p] <= hashes[q] }
      }
    }
}

proof fn splits_groups(before: [u64], after: [u64], groups: Int) {
  require groups is 1 | 2 | 4 | 8, is_in_groups(before, groups), is_interleaved(before, after)
  claim is_in_groups(after, 2 * groups)
  claim same_members(after, before)

  prove every group in 0..2 * groups { is_bitonic(dealt(after, 2 * groups, group)) } by {
    splits_group(before, after, groups, group / 2)
  }

  prove every p in 0..2 * width {
    every q in 0..2 * width {
      if p % (2 * groups) < q % (2 * groups) { after[p] <= after[q] }
    }
  } by {
    orders_pair(before, after, groups, p, q)
  }
}

proof fn splits_group(before: [u64], after: [u64], groups: Int, group: Int) {
  require groups is 1 | 2 | 4 | 8, is_in_groups(before, groups), is_interleaved(before, after)
  require 0 <= group < groups

  spec (lows, highs) =
    (dealt(after, 2 * groups, 2 * group), dealt(after, 2 * groups, 2 * group + 1))
  claim is_bitonic(lows) and is_bitonic(highs) and none_above(lows, highs)

  splits_in_two(dealt(before, groups, group), lows, highs)
}

proof fn orders_pair(before: [u64], after: [u64], groups: Int, p: Int, q: Int) {
  require groups is 1 | 2 | 4 | 8, is_in_groups(before, groups), is_interleaved(before, after)
  require 0 <= p < 2 * width, 0 <= q < 2 * width, p % (2 * groups) < q % (2 * groups)
  claim after[p] <= after[q]

  is_dealt(after, groups, p)
  is_dealt(after, groups, q)
  if p / 2 % groups == q / 2 % groups { splits_group(before, after, groups, p / 2 % groups) }
}

// Which group a hash is in after a level, and which one it came from.
proof fn is_dealt(hashes: [u64], groups: Int, p: Int) {
  require groups is 1 | 2 | 4 | 8, hashes.size == 2 * width, 0 <= p < 2 * width
  claim dealt(hashes, 2 * groups, p % (2 * groups)).get(p / (2 * groups)) == hashes[p]

  claim p % (2 * groups) / 2 == p / 2 % groups and (p / 2 + width) % groups == p / 2 % groups
}

proof fn ends_in_order(hashes: [u64]) {
  require is_in_groups(hashes, 2 * width)
  claim is_in_order(hashes)
}
