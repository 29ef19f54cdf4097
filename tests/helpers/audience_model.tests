// Makes audiences in every way that a caller can, along with a slow, plain model of each.
import audience { Estimate, Label, Sketch, Snapshot }
import ./campaigns { Campaign }
import ./sample_model { SmallCapacity }
import /src/estimates { Luck }

// A snapshot, the hashes of everyone who is really in it, and the ceiling and label it should have.
pub data Modelled { snapshot: Snapshot, everyone: Set<u64>, ceiling: Int?, label: Text = "" }

fn modelled(snapshot: Snapshot, everyone: Set<u64>, unless_exact: Int?) -> Modelled {
  is_exact = snapshot.estimate().quality is :exact
  Modelled { snapshot, everyone, ceiling: if is_exact { everyone.size } else { unless_exact } }
}

fn total(all: [Modelled]) -> Int? {
  ceilings = all.filter_map(each => each.ceiling)
  if ceilings.size == all.size { ceilings.sum() } else { none }
}

pub fn Modelled.union(self, other: Modelled) -> Modelled {
  modelled(@snapshot.union(other.snapshot), @everyone.union(other.everyone), total([self, other]))
}

pub fn Modelled.intersection(self, other: Modelled) -> Modelled {
  lowest = [self, other].filter_map(each => each.ceiling).min()
  modelled(@snapshot.intersection(other.snapshot), @everyone.intersection(other.everyone), lowest)
}

pub fn Modelled.difference(self, other: Modelled) -> Modelled {
  modelled(@snapshot.difference(other.snapshot), @everyone.difference(other.everyone), @ceiling)
}

pub fn Modelled.union_of(all: [Modelled]) -> Modelled {
  everyone = Set.of(all.flat_map(each => each.everyone.keys()))
  modelled(Snapshot.union_of(all.map(each => each.snapshot)), everyone, total(all))
}

pub fn Modelled.trimmed(self, max_hashes: SmallCapacity) -> Modelled {
  Modelled { ..modelled(@snapshot.trimmed(max_hashes), @everyone, @ceiling), label: @label }
}

pub fn Modelled.labelled(self, label: Str) -> Modelled {
  Modelled { ..self, snapshot: @snapshot.labelled(label), label }
}

pub fn Modelled.reloaded(self) -> Modelled {
  Modelled { ..modelled(Snapshot.load(@snapshot.save()), @everyone, @ceiling), label: @label }
}

pub fn Modelled.rolled_up(all: [Modelled], capacity: SmallCapacity) -> Modelled {
  var sketch = Sketch.new(capacity)
  for each in all { sketch.take_in(each.snapshot) }
  modelled(sketch.snapshot(), Set.of(all.flat_map(each => each.everyone.keys())), none)
}

// Works out an estimate from the samples alone, and then cuts each figure.
pub fn plain_estimate(snapshot: Snapshot, ceiling: Int?, luck: Luck = Luck {}) -> Estimate {
  var estimate = estimates.from_samples(snapshot.hashes.size, snapshot.cutoff, luck)
  most = F64(ceiling else return estimate)
  if estimate.visitors > most { estimate.visitors = most }
  if estimate.low > most { estimate.low = most }
  if estimate.high > most { estimate.high = most }
  estimate
}

// A generated call. Its numbers choose among the audiences that have been made so far.
pub type Step =
  | union(u8, u8)
  | intersection(u8, u8)
  | difference(u8, u8)
  | union_of(List<u8>)
  | trimmed(u8, SmallCapacity)
  | labelled(u8, Label)
  | reloaded(u8)
  | rolled_up(List<u8>, SmallCapacity)

// An empty audience, these campaigns, and what each step makes of the ones before it.
pub fn made_from(campaigns: [Campaign], steps: [Step]) -> List<Modelled> {
  var made: List<Modelled> = [Modelled.union_of([])]
  for campaign in campaigns {
    made.push(modelled(campaign.snapshot(), campaign.hashes(), none))
  }

  for step in steps {
    size = made.size
    made.push(match step {
      :union(a, b) => made[a % size].union(made[b % size])
      :intersection(a, b) => made[a % size].intersection(made[b % size])
      :difference(a, b) => made[a % size].difference(made[b % size])
      :union_of(all) => Modelled.union_of(all.map(at => made[at % size]))
      :trimmed(a, max_hashes) => made[a % size].trimmed(max_hashes)
      :labelled(a, label) => made[a % size].labelled(label)
      :reloaded(a) => made[a % size].reloaded()
      :rolled_up(all, capacity) => Modelled.rolled_up(all.map(at => made[at % size]), capacity)
    })
  }

  made
}
