// The rules that take several calls to state, from visits all the way to answers. Each subject has
// a part in proved/, and this file has the terms that they share. A rule about one call is claimed
// on that call.
import ./audience { Capacity, Pick, Sketch, Snapshot, shortlist }
import ./src/ceilings { allows }
import ./src/hash_lists { same_members }
import ./src/pick_rules {
  can_be_picked, cutoff_of, gain_after, gain_ceiling, has_right_figures, hashes_in, is_best,
  new_samples, reach_ceiling, sampled_in, total_ceiling,
}
import ./src/samples { agree_below, cutoff_from, hashes_of, sample_of, true_count, visitors_with }
import ./src/sampling { hash_of, keep_all }
import ./src/snapshots { checksum_shows_change, snapshot_has_one_form }

part proved/sketches
part proved/combinations
part proved/ceilings
part proved/shortlists
part proved/saving
part proved/roll_ups
part proved/labels
part proved/lemmas

// Below its cutoff, the snapshot has the hash of each of these people, and no others.
pub spec fn is_sample(snapshot: Snapshot, people: [u64]) -> Bool {
  every hash: u64 {
    snapshot.hashes.has(hash) == (hash < snapshot.cutoff and hashes_of(people).has(hash))
  }
}

// The snapshot is a sample of these people, and its ceiling isn't below their true count.
pub spec fn stands_for(snapshot: Snapshot, people: [u64]) -> Bool {
  is_sample(snapshot, people) and allows(snapshot.ceiling, true_count(people))
}

pub spec fn all_stand_for(snapshots: [Snapshot], people: [List<u64>]) -> Bool {
  people.size == snapshots.size and every at, each in snapshots { stands_for(each, people[at]) }
}

// Compares two sketches' estimates and snapshots.
fn answers_are_identical(a: Sketch, b: Sketch) -> ProofOnly<Bool> {
  spec hold_the_same = a.cutoff == b.cutoff and agree_below(a.visits, b.visits, a.cutoff)
  claim if hold_the_same { result }

  one = (a.estimate(), a.snapshot())
  two = (b.estimate(), b.snapshot())
  proof if hold_the_same {
    hash_lists.ascending_order_is_unique(one.1.hashes, two.1.hashes)
  }

  proof_only(identical(one, two))
}
