// Why the bitonic network sorts.
part of unions

spec fn zigzags(a: u64, b: u64, c: u64, d: u64) -> Bool {
  min(a, c) > max(b, d) or min(b, d) > max(a, c)
}

// Laid out in a ring, the hashes rise once and fall once.
spec fn is_bitonic(hashes: [u64]) -> Bool {
  opaque
  every l in 0..hashes.size {
    every k in 0..l {
      every j in 0..k {
        every i in 0..j { not zigzags(hashes[i], hashes[j], hashes[k], hashes[l]) }
      }
    }
  }
}

proof fn has_no_zigzag(hashes: [u64], i: Int, j: Int, k: Int, l: Int) {
  require is_bitonic(hashes), 0 <= i <= j <= k <= l < hashes.size
  claim not zigzags(hashes[i], hashes[j], hashes[k], hashes[l])

  unfold is_bitonic(hashes)
}

// The two halves of the list were compared pair by pair.
spec fn is_split(hashes: [u64], lows: [u64], highs: [u64]) -> Bool {
  half = lows.size
  hashes.size == 2 * half
    and highs.size == half
    and (every i in 0..half { lows[i] == min(hashes[i], hashes[i + half]) })
    and every i in 0..half { highs[i] == max(hashes[i], hashes[i + half]) }
}

// Batcher's lemma: that leaves two bitonic lists, with all of the lowest hashes in the first.
proof fn splits_in_two(hashes: [u64], lows: [u64], highs: [u64]) {
  require is_bitonic(hashes), is_split(hashes, lows, highs)
  claim is_bitonic(lows) and is_bitonic(highs)
  claim none_above(lows, highs)

  prove every l in 0..lows.size {
    every k in 0..l {
      every j in 0..k {
        every i in 0..j {
          not zigzags(lows[i], lows[j], lows[k], lows[l])
            and not zigzags(highs[i], highs[j], highs[k], highs[l])
        }
      }
    }
  } by {
    split_has_no_zigzag(hashes, lows, highs, i, j, k, l)
  }

  split_is_in_order(hashes, lows, highs)
  unfold is_bitonic(lows)
  unfold is_bitonic(highs)
}

proof fn split_is_in_order(hashes: [u64], lows: [u64], highs: [u64]) {
  require is_bitonic(hashes), is_split(hashes, lows, highs)
  claim none_above(lows, highs)

  half = lows.size
  prove every i in 0..half {
    every j in 0..half { lows[i] <= highs[j] }
  } by {
    has_no_zigzag(hashes, min(i, j), max(i, j), min(i, j) + half, max(i, j) + half)
  }
}

// A zigzag in either half would come from one among these eight hashes.
proof fn split_has_no_zigzag(
  hashes: [u64],
  lows: [u64],
  highs: [u64],
  i: Int,
  j: Int,
  k: Int,
  l: Int,
) {
  require is_bitonic(hashes), is_split(hashes, lows, highs), 0 <= i < j < k < l < lows.size
  claim not zigzags(lows[i], lows[j], lows[k], lows[l])
  claim not zigzags(highs[i], highs[j], highs[k], highs[l])

  half = lows.size
  has_no_zigzag(hashes, i, j, k, l)
  has_no_zigzag(hashes, i + half, j + half, k + half, l + half)
  has_no_zigzag(hashes, i, j, k + half, l + half)
  has_no_zigzag(hashes, k, l, i + half, j + half)
}

proof fn split_keeps_members(hashes: [u64], lows: [u64], highs: [u64]) {
  require is_split(hashes, lows, highs)
  claim is_union(hashes, lows, highs)

  prove every i in 0..hashes.size {
    pair = if i < lows.size { i } else { i - lows.size }
    hashes[i] == lows[pair] or hashes[i] == highs[pair]
  }
}

// Each row was compared with the one that's `gap` rows from it.
spec fn is_level(before: [Row; step_rows], after: [Row; step_rows], gap: Int) -> Bool {
  require gap == 2 or gap == 4

  every r in 0..step_rows - gap {
    every k in 0..width {
      if r < gap or r >= 2 * gap {
        after[r][k] == min(before[r][k], before[r + gap][k])
          and after[r + gap][k] == max(before[r][k], before[r + gap][k])
      }
    }
  }
}

// A step's hashes, row after row.
spec fn flat(hashes: [Row; step_rows]) -> [u64] {
  opaque

  claim result.size == step
  claim every p in 0..step { result[p] == hashes[p / width][p % width] }

  range_list(0, step).map(p => hashes[p / width][p % width])
}

// Each pair of rows is bitonic, and has no hash that's above one in a later pair.
spec fn is_in_pairs(hashes: [u64]) -> Bool {
  hashes.size == step
    and is_bitonic(hashes[..16])
    and none_above(hashes[..16], hashes[16..])
    and is_bitonic(hashes[16..32])
    and none_above(hashes[16..32], hashes[32..])
    and is_bitonic(hashes[32..48])
    and none_above(hashes[32..48], hashes[48..])
    and is_bitonic(hashes[48..])
}

proof fn splits_in_four(start: [Row; step_rows], halved: [Row; step_rows], end: [Row; step_rows]) {
  require is_bitonic(flat(start)), is_level(start, halved, 4), is_level(halved, end, 2)
  claim is_in_pairs(flat(end)) and same_members(flat(end), flat(start))

  (a, b, c) = (flat(start), flat(halved), flat(end))
  prove is_split(a, b[..32], b[32..])
  prove is_split(b[..32], c[..16], c[16..32])
  prove is_split(b[32..], c[32..48], c[48..])
  splits_twice(a, b[..32], b[32..], c)
}

proof fn splits_twice(start: [u64], lows: [u64], highs: [u64], end: [u64]) {
  require end.size == step, is_bitonic(start), is_split(start, lows, highs)
  require is_split(lows, end[..16], end[16..32]), is_split(highs, end[32..48], end[48..])
  claim is_in_pairs(end)
  claim same_members(end, start)

  splits_in_two(start, lows, highs)
  splits_in_two(lows, end[..16], end[16..32])
  splits_in_two(highs, end[32..48], end[48..])
  split_keeps_members(start, lows, highs)
  split_keeps_members(lows, end[..16], end[16..32])
  split_keeps_members(highs, end[32..48], end[48..])
  prove same_members(end[..32], lows) and same_members(end[32..], highs)
  prove none_above(end[..32], end[32..])
}

proof fn takes_pair(hashes: [Row; step_rows], pair: Int) {
  require is_in_pairs(flat(hashes)), 0 <= pair < step_rows / 2

  spec (all, at, both) = (flat(hashes), pair * 2 * width, hashes[2 * pair] + hashes[2 * pair + 1])
  claim is_bitonic(both) and none_above(both, all[at + 2 * width..])
  claim is_union(all[..at + 2 * width], all[..at], both)
  claim is_union(all[at..], both, all[at + 2 * width..])

  prove both == all[at..at + 2 * width]
  prove is_bitonic(both) and none_above(both, all[at + 2 * width..]) by { cases pair }
}

// The lesser and the greater of each pair from two rows are side by side.
spec fn is_interleaved(before: [u64], after: [u64]) -> Bool {
  before.size == 2 * width and after.size == 2 * width and every p in 0..2 * width {
    (a, b) = (before[p / 2], before[p / 2 + width])
    after[p] == if p % 2 == 0 { min(a, b) } else { max(a, b) }
  }
}

// What one group gets, if two rows' hashes are dealt in turn to this many groups.
spec fn dealt(hashes: [u64], groups: Int, group: Int) -> [u64] {
  require groups >= 1

  range_list(0, 2 * width / groups).map(turn => hashes.get(group + turn * groups) else 0)
}

// Each group is bitonic, and has no hash that's above one in a later group.
spec fn is_in_groups(hashes: [u64], groups: Int) -> Bool {
  opaque
  hashes.size == 2 * width
    and groups >= 1
    and (every group in 0..groups { is_bitonic(dealt(hashes, groups, group)) })
    and every p in 0..2 * width {
      every q in 0..2 * width {
        if p % groups < q % groups { hashes[p] <= hashes[q] }
      }
    }
}

proof fn starts_as_one_group(hashes: [u64]) {
  require hashes.size == 2 * width, is_bitonic(hashes)
  claim is_in_groups(hashes, 1)

  prove dealt(hashes, 1, 0) == hashes

  unfold is_in_groups(hashes, 1)
}

proof fn splits_groups(before: [u64], after: [u64], groups: Int) {
  require groups is 1 | 2 | 4 | 8, is_in_groups(before, groups), is_interleaved(before, after)
  claim is_in_groups(after, 2 * groups)
  claim same_members(after, before)

  prove every group in 0..2 * groups { is_bitonic(dealt(after, 2 * groups, group)) } by {
    splits_group(before, after, groups, group / 2)
  }

  prove every p in 0..2 * width {
    every q in 0..2 * width {
      if p % (2 * groups) < q % (2 * groups) { after[p] <= after[q] }
    }
  } by {
    orders_pair(before, after, groups, p, q)
  }

  unfold is_in_groups(after, 2 * groups)
  interleaving_keeps_members(before, after)
}

proof fn splits_group(before: [u64], after: [u64], groups: Int, group: Int) {
  require groups is 1 | 2 | 4 | 8, is_in_groups(before, groups), is_interleaved(before, after)
  require 0 <= group < groups

  spec (lows, highs) =
    (dealt(after, 2 * groups, 2 * group), dealt(after, 2 * groups, 2 * group + 1))
  claim is_bitonic(lows) and is_bitonic(highs) and none_above(lows, highs)

  prove is_bitonic(dealt(before, groups, group)) by { unfold is_in_groups(before, groups) }
  prove is_split(dealt(before, groups, group), lows, highs) by { cases groups }
  splits_in_two(dealt(before, groups, group), lows, highs)
}

proof fn orders_pair(before: [u64], after: [u64], groups: Int, p: Int, q: Int) {
  require groups is 1 | 2 | 4 | 8, is_in_groups(before, groups), is_interleaved(before, after)
  require 0 <= p < 2 * width, 0 <= q < 2 * width, p % (2 * groups) < q % (2 * groups)
  claim after[p] <= after[q]

  is_dealt(after, groups, p)
  is_dealt(after, groups, q)
  if p / 2 % groups == q / 2 % groups {
    splits_group(before, after, groups, p / 2 % groups)
  } else {
    unfold is_in_groups(before, groups)
  }
}

// Which group a hash is in after a level, and which one it came from.
proof fn is_dealt(hashes: [u64], groups: Int, p: Int) {
  require groups is 1 | 2 | 4 | 8, hashes.size == 2 * width, 0 <= p < 2 * width
  claim dealt(hashes, 2 * groups, p % (2 * groups)).get(p / (2 * groups)) == hashes[p] by {
    cases groups
  }

  claim p % (2 * groups) / 2 == p / 2 % groups and (p / 2 + width) % groups == p / 2 % groups by {
    cases groups
  }
}

proof fn interleaving_keeps_members(before: [u64], after: [u64]) {
  require is_interleaved(before, after)
  claim same_members(after, before)

  prove every p in 0..2 * width {
    before[p] == after[p % width * 2] or before[p] == after[p % width * 2 + 1]
  }
}

proof fn ends_in_order(hashes: [u64]) {
  require is_in_groups(hashes, 2 * width)
  claim is_in_order(hashes)

  unfold is_in_groups(hashes, 2 * width)
}
