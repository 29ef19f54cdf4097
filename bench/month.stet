// Makes up an agency's month: about 300 million visits to 1,000 overlapping campaigns.
import random
import splitmix

pub const campaign_count = 1000
const pool_size = 50_000_000
const visits_per_person = 3
const day_count = 30

pub data Batch { campaign: Size, visitors: List<u64> }

// The ad server's log has a campaign and a visitor for each visit, with the campaigns mixed.
pub data Day { log_campaigns: List<u16>, log_visitors: List<u64>, batches: List<Batch> }

// One person in each `spread` from the start of the pool, so that the heavy users there are in many
// campaigns. A campaign holds about 1 / `spread` of a much smaller one.
type Audience { people: Int, spread: Int, salt: u64 }

// Half have under 20,000 people, and a fifth under 4,096. The mean is about 100,000.
fn Audience.new(edit rng: random.Rng) -> Audience {
  people = (20_000.0 * (1.83 * rng.normal()).exp()).to_int_clamped(500, 5_000_000)
  spread = (2.0 * (100.0).pow(rng.float())).to_int_clamped(2, pool_size / people)
  Audience { people, spread, salt: rng.next() }
}

fn Audience.any_visitor(self, edit rng: random.Rng) -> u64 {
  member = rng.below(@people)
  person = member * @spread + Int(splitmix.mix(u64(member) ^ @salt) % u64(@spread))
  splitmix.mix(u64(person))
}

pub fn make_days(edit rng: random.Rng) -> List<Day> {
  audiences = List.filled_by(campaign_count, _ => Audience.new(edit rng))
  empty = Day { log_campaigns: [], log_visitors: [], batches: [] }
  var days = List.filled(day_count, empty)
  for campaign, audience in audiences {
    half = audience.people * visits_per_person / 2
    for edit day in days { day.log_campaigns.grow_by(half / day_count, u16(campaign)) }

    var left = half
    while left >= 100 {
      size = min(rng.between(100, 10_000), left)
      visitors = List.filled_by(size, _ => audience.any_visitor(edit rng))
      days[rng.below(day_count)].batches.push(Batch { campaign, visitors })
      left -= size
    }
  }

  for edit day in days {
    rng.shuffle(edit day.log_campaigns)
    rng.shuffle(edit day.batches)
    day.log_visitors = day.log_campaigns.map(campaign => audiences[campaign].any_visitor(edit rng))
  }

  days
}
