// A slow, plain model of ceilings and labels.
import audience { Estimate, Label, Sketch, Snapshot }
import ../src/estimates { Luck }
import ../src/plain { SmallCapacity }
import ./campaigns { Campaign }

// A snapshot, the hashes of everyone who is really in it, and the ceiling and label it should have.
pub data Known { snapshot: Snapshot, everyone: Set<u64>, ceiling: Int?, label: Text = "" }

fn known(snapshot: Snapshot, everyone: Set<u64>, unless_exact: Int?) -> Known {
  is_exact = snapshot.estimate().quality is :exact
  Known { snapshot, everyone, ceiling: if is_exact { everyone.size } else { unless_exact } }
}

fn total(all: [Known]) -> Int? {
  ceilings = all.filter_map(each => each.ceiling)
  if ceilings.size == all.size { ceilings.sum() } else { none }
}

pub fn Known.union(self, other: Known) -> Known {
  known(@snapshot.union(other.snapshot), @everyone.union(other.everyone), total([self, other]))
}

pub fn Known.intersection(self, other: Known) -> Known {
  lowest = [self, other].filter_map(each => each.ceiling).min()
  known(@snapshot.intersection(other.snapshot), @everyone.intersection(other.everyone), lowest)
}

pub fn Known.difference(self, other: Known) -> Known {
  known(@snapshot.difference(other.snapshot), @everyone.difference(other.everyone), @ceiling)
}

pub fn Known.union_of(all: [Known]) -> Known {
  everyone = Set.of(all.flat_map(each => each.everyone.keys()))
  known(Snapshot.union_of(all.map(each => each.snapshot)), everyone, total(all))
}

pub fn Known.trimmed(self, max_hashes: SmallCapacity) -> Known {
  Known { ..known(@snapshot.trimmed(max_hashes), @everyone, @ceiling), label: @label }
}

pub fn Known.labelled(self, label: Str) -> Known {
  Known { ..self, snapshot: @snapshot.labelled(label), label }
}

pub fn Known.reloaded(self) -> Known {
  Known { ..known(Snapshot.load(@snapshot.save()), @everyone, @ceiling), label: @label }
}

pub fn Known.rolled_up(all: [Known], capacity: SmallCapacity) -> Known {
  var sketch = Sketch.new(capacity)
  for each in all { sketch.take_in(each.snapshot) }
  known(sketch.snapshot(), Set.of(all.flat_map(each => each.everyone.keys())), none)
}

// Works out an estimate from the samples alone, and then cuts each figure.
pub fn plain_estimate(snapshot: Snapshot, ceiling: Int?, luck: Luck = Luck {}) -> Estimate {
  var estimate = estimates.from_samples(snapshot.hashes.size, snapshot.cutoff, luck)
  most = F64(ceiling else return estimate)
  if estimate.visitors > most { estimate.visitors = most }
  if estimate.low > most { estimate.low = most }
  if estimate.high > most { estimate.high = most }
  estimate
}

// A generated call. Its numbers choose among the audiences that have been made so far.
pub type Step =
  | union(u8, u8)
  | intersection(u8, u8)
  | difference(u8, u8)
  | union_of(List<u8>)
  | trimmed(u8, SmallCapacity)
  | labelled(u8, Label)
  | reloaded(u8)
  | rolled_up(List<u8>, SmallCapacity)

// An empty audience, these campaigns, and what each step makes of the ones before it.
pub fn made_from(campaigns: [Campaign], steps: [Step]) -> List<Known> {
  var made: List<Known> = [Known.union_of([])]
  for campaign in campaigns {
    made.push(known(campaign.snapshot(), campaign.hashes(), none))
  }

  for step in steps {
    size = made.size
    made.push(match step {
      :union(a, b) => made[a % size].union(made[b % size])
      :intersection(a, b) => made[a % size].intersection(made[b % size])
      :difference(a, b) => made[a % size].difference(made[b % size])
      :union_of(all) => Known.union_of(all.map(at => made[at % size]))
      :trimmed(a, max_hashes) => made[a % size].trimmed(max_hashes)
      :labelled(a, label) => made[a % size].labelled(label)
      :reloaded(a) => made[a % size].reloaded()
      :rolled_up(all, capacity) => Known.rolled_up(all.map(at => made[at % size]), capacity)
    })
  }

  made
}
