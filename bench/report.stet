// Times an agency's monthly report, part by part. The argument says how many times to make it.
// The month's visits are made first, off the clock, and take 2.7 GB.
import audience { Estimate, Pick, Sketch, Snapshot }
import random
import splitmix
import ./month { Day, campaign_count }

type Part = new_sketches | log | batches | snapshots | pairs | union_of_all | shortlists

// The digest covers every answer, so that two builds can be compared.
type Tally { times: List<Duration>, lap_start: MonotonicTime, digest: u64 = 0 }

fn Tally.end_part(edit self, part: Part) {
  now = Clock.monotonic()
  @times[Int(part)] += now - @lap_start
  @lap_start = now
}

fn Tally.note(edit self, estimate: Estimate) {
  for figure in [estimate.visitors, estimate.low, estimate.high] {
    @digest = splitmix.mix(@digest ^ figure.bits())
  }
}

fn Tally.note_picks(edit self, picks: [Pick]) {
  for pick in picks {
    @digest ^= u64(pick.campaign)
    @note(pick.gain)
    @note(pick.reach)
  }
}

fn count_visits(days: [Day], edit tally: Tally) -> List<Sketch> {
  var sketches = List.filled_by(campaign_count, _ => Sketch.new())
  tally.end_part(:new_sketches)
  for day in days {
    add_log(edit sketches, day.log_campaigns, day.log_visitors)
    tally.end_part(:log)
    for batch in day.batches { sketches[batch.campaign].add_all(batch.visitors) }
    tally.end_part(:batches)
  }

  sketches
}

fn add_log(edit sketches: [Sketch], campaigns: [u16], visitors: [u64]) {
  for at, campaign in campaigns { sketches[campaign].add(visitors[at]) }
}

fn compare_pairs(campaigns: [Snapshot], edit tally: Tally) {
  for at, a in campaigns {
    for b in campaigns[at + 1..] {
      tally.note(a.union(b).estimate())
      tally.note(a.intersection(b).estimate())
      tally.note(a.difference(b).estimate())
      tally.note(b.difference(a).estimate())
    }
  }
}

fn report(days: [Day], edit tally: Tally) {
  sketches = count_visits(days, edit tally)
  for sketch in sketches { tally.note(sketch.estimate()) }
  campaigns = sketches.map(sketch => sketch.snapshot())
  tally.end_part(:snapshots)

  compare_pairs(campaigns[..300], edit tally)
  tally.end_part(:pairs)

  tally.note(Snapshot.union_of(campaigns).estimate())
  tally.end_part(:union_of_all)

  tally.note_picks(audience.shortlist(campaigns, 50))
  for group in 0..100 {
    tally.note_picks(audience.shortlist(campaigns[group * 9..][..50], 10))
  }

  tally.end_part(:shortlists)
}

fn main() {
  rounds = Env.args().first()?.to_int() else 10
  var rng = random.new(1)
  days = month.make_days(edit rng)
  visits = days.sum(day => day.log_visitors.size + day.batches.sum(batch => batch.visitors.size))

  var tally = Tally { times: List.filled(Part.all.size, 0s), lap_start: Clock.monotonic() }
  for _ in 0..rounds { report(days, edit tally) }

  Console.print("{visits.with_commas()} visits, {rounds} reports, digest {tally.digest.hex(16)}")
  for part in Part.all { print_time(part.name, tally.times[Int(part)], rounds) }
  print_time("a report", tally.times.sum(), rounds)
}

fn print_time(name: Str, total: Duration, rounds: Int) {
  ms = total.float_seconds() * 1000.0 / F64(rounds)
  Console.print("{name.pad_end(14)}{ms.to_fixed(1).pad_start(8)} ms")
}
