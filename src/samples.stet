// What a sketch should hold, given its capacity and every visit that it has seen. Only claims use
// this, so it says nothing of tables or queues.
import ./hash_lists { same_members }
import ./sampling { falls_to, hash_of, is_reachable, keep_all, visitor_with }

// The visitors' hashes that are below the cutoff.
pub spec fn sample_of(visits: [u64], cutoff: Int) -> SpecSet<u64> {
  opaque

  claim every hash: u64 {
    result.has(hash) == (hash < cutoff and hashes_of(visits).has(hash))
  }

  SpecSet.of(hashes_of(visits)).filter(hash => hash < cutoff)
}

pub spec fn hashes_of(visits: [u64]) -> [u64] { visits.map(visitor => hash_of(visitor)) }

pub spec fn visitors_with(hashes: [u64]) -> [u64] {
  claim hashes_of(result) == hashes

  hashes.map(hash => visitor_with(hash))
}

// The first cutoff at which the sample fits, going down by a quarter each time.
pub spec fn cutoff_for(visits: [u64], capacity: Int) -> Int {
  cutoff_from(keep_all, visits, capacity)
}

pub spec fn cutoff_from(start: Int, visits: [u64], capacity: Int) -> Int {
  decreases max(start, 0)
  claim result <= start and falls_to(start, result)
  claim result <= 1 or sample_of(visits, result).size() <= capacity

  if start <= 1 or sample_of(visits, start).size() <= capacity { return start }
  cutoff_from(start * 3 / 4, visits, capacity)
}

// How many different visitors there are.
pub spec fn true_count(visits: [u64]) -> Int { SpecSet.of(visits).size() }

pub proof fn only_nobody_counts_zero(visits: [u64]) {
  require true_count(visits) <= 0
  claim visits.is_empty()
}

pub proof fn count_of_part_is_no_larger(part: [u64], whole: [u64]) {
  require every visitor in part { whole.has(visitor) }
  claim true_count(part) <= true_count(whole)

  hash_lists.subset_is_no_larger(SpecSet.of(part), SpecSet.of(whole))
}

pub proof fn count_together_is_at_most_sum(a: [u64], b: [u64]) {
  claim true_count(a + b) <= true_count(a) + true_count(b)
}

// Nothing is discarded until there are more visitors than the capacity.
pub proof fn is_exact_while_all_fit(visits: [u64], capacity: Int) {
  claim sample_of(visits, keep_all).size() == true_count(visits)
  claim (cutoff_for(visits, capacity) == keep_all) == (true_count(visits) <= capacity)

  visitors = SpecSet.of(visits).keys()
  prove every j in 0..visitors.size {
    every i in 0..j { hash_of(visitors[i]) != hash_of(visitors[j]) }
  } by {
    sampling.no_two_share_a_hash(visitors[i], visitors[j])
  }

  same_visitors_have_one_sample(visitors, visits, keep_all)
  hash_lists.list_has_sets_size(hashes_of(visitors), sample_of(visits, keep_all))
}

// Neither the order of the visits nor their repeats matter.
pub proof fn same_visitors_have_one_sample(a: [u64], b: [u64], cutoff: Int) {
  require same_members(a, b)
  claim same_members(hashes_of(a), hashes_of(b))
  claim sample_of(a, cutoff).size() == sample_of(b, cutoff).size()

  prove same_members(hashes_of(a), hashes_of(b))

  hash_lists.same_sets_have_one_size(sample_of(a, cutoff), sample_of(b, cutoff))
}

pub proof fn same_visitors_have_one_cutoff(a: [u64], b: [u64], capacity: Int, start: Int) {
  require same_members(a, b)
  decreases max(start, 0)
  claim cutoff_from(start, a, capacity) == cutoff_from(start, b, capacity)

  same_visitors_have_one_sample(a, b, start)
  if start > 1 { same_visitors_have_one_cutoff(a, b, capacity, start * 3 / 4) }
}

// A cutoff that was too high stays too high, so a sketch can go on from the one that it has.
pub proof fn cutoff_resumes(visits: [u64], more: [u64], capacity: Int, start: Int) {
  decreases max(start, 0)
  claim cutoff_from(start, visits + more, capacity)
    == cutoff_from(cutoff_from(start, visits, capacity), visits + more, capacity)

  hash_lists.subset_is_no_larger(sample_of(visits, start), sample_of(visits + more, start))
  if start > 1 { cutoff_resumes(visits, more, capacity, start * 3 / 4) }
}

// Starting partway down gives the same cutoff, unless that start is already below it.
pub proof fn lower_start_is_a_limit(visits: [u64], capacity: Int, start: Int, lower: Int) {
  require falls_to(start, lower)
  decreases max(start, 0)
  claim cutoff_from(lower, visits, capacity) == min(lower, cutoff_from(start, visits, capacity))

  hash_lists.subset_is_no_larger(sample_of(visits, lower), sample_of(visits, start))
  if start != lower {
    lower_start_is_a_limit(visits, capacity, start * 3 / 4, lower)
  }
}

// Nobody whose hash is below the cutoff is in just one of them.
pub spec fn agree_below(a: [u64], b: [u64], cutoff: Int) -> Bool {
  every hash: u64 {
    if hash < cutoff { hashes_of(a).has(hash) == hashes_of(b).has(hash) }
  }
}

pub proof fn hashes_join(a: [u64], b: [u64]) {
  claim every hash: u64 {
    hashes_of(a + b).has(hash) == (hashes_of(a).has(hash) or hashes_of(b).has(hash))
  }
}

pub proof fn agreements_join(a: [u64], like_a: [u64], b: [u64], like_b: [u64], cutoff: Int) {
  require agree_below(a, like_a, cutoff), agree_below(b, like_b, cutoff)
  claim agree_below(a + b, like_a + like_b, cutoff)

  hashes_join(a, b)
  hashes_join(like_a, like_b)
}

pub proof fn unsampled_visitors_change_nothing(a: [u64], b: [u64], capacity: Int, start: Int) {
  require agree_below(a, b, start)
  decreases max(start, 0)
  claim cutoff_from(start, a, capacity) == cutoff_from(start, b, capacity)

  hash_lists.same_sets_have_one_size(sample_of(a, start), sample_of(b, start))
  if start > 1 {
    unsampled_visitors_change_nothing(a, b, capacity, start * 3 / 4)
  }
}

// A sketch with fewer visitors and more room has discarded no more.
pub proof fn part_has_no_lower_cutoff(
  part: [u64],
  room: Int,
  whole: [u64],
  capacity: Int,
  start: Int,
) {
  require capacity <= room, every visitor in part { whole.has(visitor) }
  decreases max(start, 0)
  claim cutoff_from(start, whole, capacity) <= cutoff_from(start, part, room)

  hash_lists.subset_is_no_larger(sample_of(part, start), sample_of(whole, start))
  if start > 1 {
    part_has_no_lower_cutoff(part, room, whole, capacity, start * 3 / 4)
  }
}

pub proof fn one_more_visit(visits: [u64], visitor: u64, capacity: Int, start: Int) {
  spec cutoff = cutoff_from(start, visits, capacity)
  spec (before, after) = (sample_of(visits, cutoff), sample_of(visits + [visitor], cutoff))
  spec stays_put = cutoff_from(start, visits + [visitor], capacity) == cutoff
  claim if before.size() < capacity { stays_put }
  claim if visits.has(visitor) or hash_of(visitor) >= cutoff { stays_put and after == before }

  cutoff_resumes(visits, [visitor], capacity, start)
  hash_lists.grows_by_at_most(before, [hash_of(visitor)], after)
  if visits.has(visitor) or hash_of(visitor) >= cutoff {
    hash_lists.same_sets_have_one_size(after, before)
  }
}

// So a sketch never has to lower its cutoff past 1.
pub proof fn one_hash_is_below_one(visits: [u64]) {
  claim sample_of(visits, 1).size() <= 1

  pigeonhole(sample_of(visits, 1).keys(), hash => hash, [u64(0)])
}
