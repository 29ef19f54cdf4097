// Times saving 30 days of 1,000 campaigns, and then loading and taking them in, all in memory.
import audience { Sketch, Snapshot }
import random
import ./month { Day, campaign_count }

fn audiences_of(day: Day) -> List<Snapshot> {
  var sketches = List.filled_by(campaign_count, _ => Sketch.new())
  for at, campaign in day.log_campaigns { sketches[campaign].add(day.log_visitors[at]) }
  for batch in day.batches { sketches[batch.campaign].add_all(batch.visitors) }
  sketches.map(sketch => sketch.snapshot())
}

// Each campaign has 15,000 visitors a day, and 10,000 of them are new.
fn busy_audiences(day: Int) -> List<Snapshot> {
  List.filled_by(campaign_count, campaign => {
    var sketch = Sketch.new()
    sketch.add_all(List.filled_by(15_000, n => u64(campaign * 1_000_000 + day * 10_000 + n)))
    sketch.snapshot()
  })
}

fn time_roll_up(name: Str, days: [List<Snapshot>]) {
  start = Clock.monotonic()
  saved = days.map(audiences => audiences.map(each => each.save()))
  saved_at = Clock.monotonic()

  var totals = List.filled_by(campaign_count, _ => Sketch.new())
  for day in saved {
    for campaign, bytes in day { totals[campaign].take_in(Snapshot.load(bytes)) }
  }

  (saving, rolling_up) = (saved_at - start, Clock.monotonic() - saved_at)
  megabytes = saved.sum(day => day.sum(bytes => bytes.size)) / 1_000_000
  Console.print("{name}: {megabytes} MB, {totals.sum(each => each.estimate().samples)} samples")
  Console.print("  save {saving.ms()} ms, load and take in {rolling_up.ms()} ms")
}

fn main() {
  var rng = random.new(1)
  time_roll_up("the report's month", month.make_days(edit rng).map(day => audiences_of(day)))
  time_roll_up("a busy month", List.filled_by(30, day => busy_audiences(day)))
}
