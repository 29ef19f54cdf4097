# audience

This package estimates how many visitors saw one campaign but missed another, and which campaign adds the most new visitors. It does that without keeping every visitor's number.

Each campaign is counted in a *sketch*, of the kind that's known as a theta sketch. It hashes each visitor's number, and keeps only the hashes that are below its *cutoff*. Those are its *samples*. At first it keeps every hash, so its count is exact. When a new one doesn't fit, the cutoff falls by a quarter, as many times as it takes, and from then on the count is an estimate.

## Counting, comparing and shortlisting campaigns
Add the package to your own Stet project, with this folder's path in place of DIR:

    stet add DIR agency/audience

Save this program there as compare.stet, and run it with `stet run compare.stet`.

```stet file=compare.stet
import agency/audience { Sketch }

fn main() {
  // Count each campaign's visitors in a sketch of its own.
  var video_visits = Sketch.new(), search_visits = Sketch.new()
  for visitor in 0..80_000 { video_visits.add(u64(visitor)) }
  for visitor in 50_000..100_000 { search_visits.add(u64(visitor)) }

  // Take a snapshot of each sketch, and compare those.
  (video, search) = (video_visits.snapshot(), search_visits.snapshot())
  Console.print("either: {video.union(search).estimate()}")
  Console.print("both: {video.intersection(search).estimate()}")
  Console.print("video only: {video.difference(search).estimate()}")

  // Pick up to two campaigns, each time the one that adds the most new visitors.
  for pick in audience.shortlist([video, search], 2) {
    Console.print("campaign {pick.campaign} adds {pick.gain}")
  }
}
```
```text file=compare.txt
either: about 98638 (95738 to 101626)
both: about 30449 (28851 to 32134)
video only: about 48704 (46675 to 50820)
campaign 0 adds about 79152 (76130 to 82293)
campaign 1 adds about 19486 (18007 to 21085)
```
demo/main.stet is a longer example, which `stet build demo/main.stet -o tmp/demo` builds.

## Reading an estimate
An `Estimate` has a number of `visitors`, a 95% range from `low` to `high`, the number of `samples` behind it, and a `quality`:

| Quality | Meaning |
|-|-|
| `:exact` | No hash behind it has been discarded. It prints as "exactly 1000". |
| `:reliable` | It has at least 100 samples. |
| `:unreliable` | It has fewer, and says so when it's printed. Use larger sketches, or go by its range. |

A default sketch's range is about 3.3% either way, and a sketch with room for four times as many hashes halves that. A thin overlap has fewer samples, and a wider range.

An audience may also have a *ceiling*, which is the most visitors that it can have, for certain. Its `visitors`, `low` and `high` are each cut down to that, while its `samples` and `quality` stay as they are. So a newsletter with exactly 1,000 readers overlaps a large video by "about 1000 (930 to 1000)", though its samples suggest 1,062.

## The calls
| Call | What it does |
|-|-|
| `Sketch.new(capacity = 4096)` | Makes a sketch that holds up to that many hashes. |
| `sketch.add(visitor)`, `add_all(visitors)` | Records visits. A visitor is any u64. |
| `sketch.snapshot()` | Copies its hashes into a `Snapshot`, the sorted form that can be combined. |
| `sketch.estimate()`, `snapshot.estimate()` | Returns an `Estimate`. |
| `snapshot.cutoff`, `snapshot.ceiling` | Reads its cutoff, and its ceiling if it has one. |
| `a.union(b)`, `a.intersection(b)`, `a.difference(b)`, `Snapshot.union_of(snapshots)` | Combines snapshots into another, at the lowest of their cutoffs. |
| `audience.shortlist(snapshots, count)` | Picks up to `count` campaigns, each time the one with the largest estimated gain. Each `Pick` has the `campaign`'s position, its `gain` in new visitors, and the `reach` of all the picks so far. |
| `snapshot.save()`, `Snapshot.load(bytes)` | Turns a snapshot into bytes, and back. `load` may fail with a `LoadError`. |
| `sketch.take_in(snapshot)` | Counts a snapshot's visitors as the sketch's own, starting from the lower of their cutoffs. That's how saved days are rolled up into a month. |
| `snapshot.trimmed(max_hashes)` | Makes a copy with at most that many hashes, by lowering its cutoff as a sketch would. One that already fits comes back equal. |
| `snapshot.labelled(label)`, `snapshot.label` | Makes a copy with a short text that says which audience it is, and reads that. `labelled` may fail with `LabelTooLong`. |

## Warnings
### Estimates
- **Only a count that's marked exact is certain.** About one range in 20 misses the true count, as the video's narrowly does in the demo. For an audience near a size at which the cutoff falls, a range holds as seldom as 93% of the time.
- **A union's whole range can be below an exact part.** A campaign of "exactly 4096" visitors, and another with the same ones and four more, can have a union of "about 3964 (3892 to 4037)".
- **A share that you work out from two estimates can pass 100%.** If a campaign isn't exact, its overlap with another can be estimated above it. One of "about 10012 (9726 to 10307)" can overlap a larger one by "about 10639 (9563 to 11834)".
- **A ceiling can narrow a range, and that makes it no surer.** Of a newsletter's 1,000 readers, 950 saw a video, and yet that overlap can be "about 1000 (1000 to 1000, unreliable)". Its samples suggested more than 1,000, so all three figures were cut. A cut figure also leans low on average, since an underestimate isn't raised.
- **Taking in one snapshot with a low cutoff leaves a sketch rougher for good,** however much room it has. A default sketch that takes in 20,000 visitors from a sketch of capacity 64 samples only one visitor in 315, of those that it had and of all that come later.

### Shortlists
- **Picking one at a time may miss the best set.** The largest campaign is always picked first, even if two others would reach more together.
- **A gain of 0 means "can't tell", and isn't advice to buy.** A pick with a low cutoff, from a huge campaign or a small sketch, can leave another campaign with no sample to add. That one is still listed, as "about 0 (0 to 1000, unreliable)", whether all of its visitors are new or none are. It then counts like any other pick.
- **Any pick that lowers the cutoff can lower the reach,** even if its gain is reliable. If its cutoff is below those of all the earlier picks, the whole reach is estimated afresh, from fewer of their samples. So go by the latest reach, and don't add up the gains. "Keeping the reach from falling", below, says how to avoid it.
- **Among nearly equal campaigns, a pick's figures lean high,** since the one that was overestimated most wins. Its ranges allow for that, so they widen with the number of campaigns offered, even if those are empty or the winners are clear. Among 1,000, a gain's range is about twice as wide as a difference's. In bench/report.stet, the `low` of the reach is 7% under its estimate after 3 picks of 1,000, and 13% after 50.

### Privacy and trust
- **A sketch, a snapshot and its saved bytes all reveal the sampled visitors,** since each hash can be undone. For an exact audience, that's all of them. Guard the bytes as you would the visitors' numbers.
- **Don't let visitors choose their own numbers.** The hash has no key, so just 4,097 chosen ones make a default sketch report 18 quintillion visitors as reliable, and others make `add` 30 times slower.
- **A careful forgery can't be detected.** The checksum has no key either, so anyone can write bytes that load with a false count or ceiling, even one that's marked exact.

## What's proved
These are proved of the optimized code that callers run. A rule about one call is claimed on that call, in audience.stet or src/. The others are in proved/, by subject.

Sketches and estimates:
- No two visitors share a hash. A sketch holds the hash of every visitor below its cutoff and no others, and so does its snapshot. Its cutoff is the first at which they all fit, going down from the lowest that it has taken in, if any.
- A sketch's count is marked exact until it has more different visitors than its capacity, or takes in a snapshot that isn't exact, and never after.
- A sketch's or a combination's count that's marked exact is the true one, and has no margin. Any other is marked reliable or unreliable as the table above says.
- A sketch's answers depend only on its capacity, on who visited, and on the lowest cutoff that it took in. So a repeated visit or snapshot changes none, nor does their order, and `add_all` has the same effect as `add`.
- A sketch's or a snapshot's estimate is between its own `low` and `high`, if its samples suggest no more than a trillion visitors.
- Adding visitors or taking in a snapshot never allocates or raises the cutoff. A sketch's table has at least two slots for each hash of its capacity, and fewer than four, or else just eight in all.

Combinations and ceilings:
- A combination has the lowest cutoff among its inputs. Below that, it holds exactly the union, intersection or difference of their hashes, in order and each once. Nobody is said to have missed a campaign that they saw.
- A snapshot has the ceiling that's given under "Ceilings", and that's never below the true count.
- None of its figures is above that ceiling, and an estimate that was already within it isn't changed. No part of an exact audience is said to be larger than all of it.

Shortlists:
- Each pick had the largest gain, as it's reported, among the campaigns not yet picked, and a tie goes to the earliest. No campaign is picked twice. One is passed over just while it's certain to add nobody, which is when its gain's ceiling is 0.
- A pick's gain and reach come from the right samples, cutoff and ceiling. None of their figures is above its ceiling, and neither ceiling is below the true count. A gain of 0 is marked unreliable.
- The estimate of the reach only falls at a pick that lowers the cutoff.
- If a shortlist is shorter than was asked for, no campaign that it left out has a single new visitor.

Saving, roll-ups, trimming and labels:
- Saving writes the layout under "Saved bytes". Bytes in that layout load, unless their contents are impossible. Any others are refused, for the first reason that applies.
- What's saved loads as an equal snapshot, with the same label byte for byte, and bytes that load are just what saving it gives. With any one byte changed, they're refused.
- Split visits among sketches in any way, save and load each, and take them into a new sketch that's no larger than any of them. It answers as if it had seen every visit itself. This is for sketches that took nothing in, and snapshots that weren't trimmed, with or without labels. Any others can leave it rougher.
- A trimmed snapshot has the first cutoff at which it fits, and all of its hashes below that.
- A trimmed snapshot, or a sketch that has taken some in, is still a sample of all the visitors behind it, with no ceiling below their number. So the rules on exact counts, combinations, ceilings and shortlists hold of those too.
- A label is refused just when it's over the limit, and each snapshot has the label that's given under "Labels".
- A label changes no estimate and nothing on a shortlist. Nor does it change a combination, the rest of a trimmed copy, or the answers of a sketch that takes its snapshot in.

Each call in the table above finishes, and doesn't panic, apart from the one mistake under "Limits".

Where the proofs stop:
- They assume that memory doesn't run out, and that Stet's own sort, heap, lists and CRC keep their claims.
- The rules about true counts and real visitors hold of a loaded snapshot only if its bytes are the ones that were saved.
- They say nothing about chance, or how close an estimate is to the truth. One that isn't exact is only proved to follow its formula, before any cut to a ceiling: its samples, divided by the share of all hashes that are below the cutoff (to 12 digits), and rounded.
- They're about the source, and not the vector instructions that it's compiled to.

## What's only tested
- The hash samples visitors evenly, and estimates are unbiased before any cut.
- Ranges hold the true count as often as this page says, on a shortlist and after trimming or taking in too. test/ranges.sh measures the worst sizes for sketches. No claim says how wide a range is.
- A pick's estimates, and any of over a trillion visitors, are between their own `low` and `high`.
- At one cutoff, a shortlist's gains add up to its reach, apart from rounding and cuts.
- Sketches, snapshots and loading keep to the memory under "Limits".
- A shortlist takes time and memory in proportion to the hashes that it's offered, and a few picks take little memory. test/alike.sh times campaigns that are alike in many ways, and slow/shortlists.sh checks the picks and the time of the four large ones under "Speed".
- The hash is the one on this page, so a visitor in bytes that were saved earlier, or by another tool, is recognized when seen again.
- An estimate or a refusal prints as it's shown here. test/readme.sh runs every example on this page, and checks that a misnamed day stops the roll-up.

Tests also compare sketches, combinations, ceilings, trimming, roll-ups and shortlists with slow, plain versions. Two scripts run real vector instructions, with and without AVX-512. test/vectors.sh compares sketches of odd hashes with plain sets, and slow/report.sh checks every answer of bench/report.stet against a recorded digest.

## Recipes
### Saving nightly, and rolling up later
You store the bytes, so the package needs no permissions. Here nightly.stet is run once for each day, from 0 to 29, and labels what it saves:

```stet file=nightly.stet
import agency/audience { Sketch }
import io

fn main() {
  day = Env.args().first()?.to_int() else panic("give the day's number")
  var video = Sketch.new()
  for visitor in 0..15_000 { video.add(u64(10_000 * day + visitor)) }
  io.save("video-{day}.audience", video.snapshot().labelled("video day {day}").save())
}
```
Then roll_up.stet takes the days in, and goes on counting. It stops if one is missing or is refused. It also checks each label, to catch a misnamed file, since `load` and `take_in` don't know which one you expect.

```stet file=roll_up.stet
import agency/audience { Sketch, Snapshot }
import io

fn main() -> u8 {
  var video = Sketch.new()
  for day in 0..30 {
    bytes = io.read("video-{day}.audience")
    saved = Snapshot.load(bytes) catch reason {
      Log.line("can't load day {day}: {reason}")
      return 1
    }

    if saved.label != "video day {day}" {
      Log.line("day {day} has the wrong label: {saved.label}")
      return 1
    }

    video.take_in(saved)
  }

  Console.print("30 days: {video.estimate()}")
  for visitor in 300_000..315_000 { video.add(u64(visitor)) }
  Console.print("and today: {video.estimate()}")
  0
}
```
```text file=roll_up.txt
30 days: about 295507 (286456 to 304844)
and today: about 304188 (295003 to 313658)
```
A day that was saved before there were labels has an empty one, so this roll-up stops at it. Once you're sure which day it is, load it, label it and save it again.

### Keeping the reach from falling
Bring all the campaigns to the lowest of their cutoffs first, by taking an empty audience from each. Giving their sketches the same capacity isn't enough.

```stet file=one_cutoff.stet
import agency/audience { Sketch, Snapshot }

fn at_one_cutoff(campaigns: [Snapshot]) -> List<Snapshot> {
  roughest = campaigns.min_by(campaign => campaign.cutoff) else return []
  nobody = roughest.difference(roughest)
  campaigns.map(campaign => campaign.difference(nobody))
}

fn seen_by(from: Int, to: Int) -> Snapshot {
  var sketch = Sketch.new()
  for visitor in from..to { sketch.add(u64(visitor)) }
  sketch.snapshot()
}

fn main() {
  days = List.filled_by(30, day => seen_by(10_000 * day, 10_000 * day + 15_000))
  campaigns = [Snapshot.union_of(days), seen_by(100_000, 315_000)]
  for pick in audience.shortlist(campaigns, 2) {
    Console.print("as they are: adds {pick.gain}, to reach {pick.reach}")
  }

  for pick in audience.shortlist(at_one_cutoff(campaigns), 2) {
    Console.print("at one cutoff: adds {pick.gain}, to reach {pick.reach}")
  }
}
```
```text file=one_cutoff.txt
as they are: adds about 303504 (301251 to 305775), to reach about 303504 (301251 to 305449)
as they are: adds about 8811 (7318 to 10601), to reach about 301774 (293857 to 309904)
at one cutoff: adds about 292963 (283877 to 302339), to reach about 292963 (283877 to 300975)
at one cutoff: adds about 8811 (7318 to 10601), to reach about 301774 (293857 to 309904)
```
The reach then never falls, and the gains add up to it, apart from rounding and any cut to a ceiling. The price is that every campaign is sampled as thinly as the roughest, even an exact one, so the picks may differ. If all the sketches are large enough to stay exact, there's no need for this.

## Reference
### Limits
- A capacity or a `max_hashes` has to be 1 or more. A lower one is a mistake in the caller, and panics.
- A label can have up to 200 bytes of UTF-8. A longer one is refused, and never cut short. That prints as "a label of 201 bytes is over the limit of 200".
- A default sketch keeps its hashes in one flat table of exactly 64 KB, which is rebuilt in place when the cutoff falls. The rest of a sketch takes under 700 bytes.
- A snapshot takes at most 16 bytes for each of its hashes, and 1 KB more, however it was made. A union isn't trimmed unless you ask, so it can hold as many hashes as its inputs do together.
- Loading takes no more memory than its bytes.

### Ceilings
| Audience | Its ceiling |
|-|-|
| An exact one, however it was made | Its count |
| A sketch that isn't exact, or its snapshot | None, even if it took in a snapshot that had one |
| A loaded or trimmed snapshot | The one that it had |
| Any other intersection | The lowest that either input has |
| Any other difference | Its first input's |
| Any other union, of two or of many | The sum of its inputs', or none if any has none |

- On a shortlist, a gain is a difference, and a reach is the union of all the picks so far. Campaigns are compared by their gains after the cut.
- A union's ceiling is that sum even where its inputs share visitors. So an audience that isn't exact can have a larger estimate after a union with itself. A sum that's too large for an Int, at over 9 quintillion, counts as none.

### Labels
| Snapshot | Its label |
|-|-|
| `snapshot.labelled(label)` | That one, exactly as it's given, in place of any that it had. Its hashes, cutoff and ceiling are the same. |
| A loaded or trimmed one | The one that it had |
| Any union, intersection or difference | Empty |
| A sketch's, whatever that took in | Empty |

Snapshots with different labels aren't equal. To compare the rest, give both the empty label, which is the same as never having had one.

### Saved bytes
A snapshot of n hashes is saved as version 1 if its label is empty, and takes 8n + 36 bytes. With a label of m bytes, it's saved as version 2, and takes 8n + m + 37. So bytes from before there were labels still load, with an empty one. A program built back then refuses a labelled audience as an unknown version.

Every number is unsigned and little-endian. This is version 1:

| Offset | Bytes | What's there |
|-|-|-|
| 0 | 7 | The mark, `AUDSNAP` in ASCII |
| 7 | 1 | The version, which is the number 1 |
| 8 | 8 | n |
| 16 | 8 | The cutoff minus 1. An exact audience's cutoff is 2^64. |
| 24 | 8 | The ceiling, from 0 to 2^63 - 1, or 2^64 - 1 if there's none |
| 32 | 8n | The hashes, of 8 bytes each, lowest first |
| 32 + 8n | 4 | The CRC-32 of all the bytes before it. It's the one in zlib, gzip and PNG, which gives 0xcbf43926 for the text `123456789`. |

Version 2 has the number 2 at offset 7. It's otherwise the same up to the end of the hashes, and then has:

| Offset | Bytes | What's there |
|-|-|-|
| 32 + 8n | 1 | m, from 1 to 200 |
| 33 + 8n | m | The label in UTF-8, with no terminator or padding |
| 33 + 8n + m | 4 | The CRC-32 of all the bytes before it |

The first cutoff is 2^64, and each of the others is the one before times 3, divided by 4 and rounded down. That makes 152, and the last is 1. A snapshot has the hash of each of its visitors, if that's below its cutoff. This is the hash, in unsigned 64-bit arithmetic that wraps:

    a = visitor * 0x9e3779b97f4a7c15 + 0x243f6a8885a308d3
    b = (a xor (a >> 30)) * 0xbf58476d1ce4e5b9
    c = (b xor (b >> 27)) * 0x94d049bb133111eb
    hash = c xor (c >> 31)

So this is an exact audience of visitors 0, 1 and 2, in hex. tests/version_1.tests has more.

    415544534e4150 01 0300000000000000 ffffffffffffffff 0300000000000000
    21a2be4a9ff6b02c 8989142347031794 36afad3b3e03e0e9 d9ad5f0c

And here it is labelled "spring". tests/version_2.tests has more.

    415544534e4150 02 0300000000000000 ffffffffffffffff 0300000000000000
    21a2be4a9ff6b02c 8989142347031794 36afad3b3e03e0e9 06 737072696e67 f3c8b369

`Snapshot.load` fails with the first `LoadError` that applies:

| Reason | It prints as | When |
|-|-|-|
| `:not_an_audience` | not a saved audience | The bytes don't begin with the whole mark. |
| `:unknown_version` | a saved audience of an unknown version | The mark is followed by a byte other than 1 or 2. |
| `:damaged` | a damaged saved audience | There aren't 8n + 36 bytes in version 1 or 8n + m + 37 in version 2, the checksum is wrong, or the contents are impossible. |

These contents are impossible:
- Hashes that are out of order, repeated, or not below the cutoff
- A cutoff that isn't one of the 152
- A ceiling that's below n, or from 2^63 to 2^64 - 2
- A cutoff of 2^64 without a ceiling of n
- In version 2, an m of 0 or over 200, or a label that isn't valid UTF-8

### Speed
Except where it says otherwise, these are for default sketches, on one core of a shared AMD EPYC, where times drift by about 20%.

bench/report.stet makes an agency's monthly report on 1,000 campaigns. Its sketches and snapshots take about 90 MB.

| Part of the report | AVX-512 | AVX2 |
|-|-|-|
| `add`, 144 million visits with the campaigns mixed | 450 ms | 460 ms |
| `add_all`, 144 million visits in batches | 140 ms | 280 ms |
| Making the sketches, and an estimate and a snapshot of each | 30 ms | 50 ms |
| The union, intersection and both differences of 44,850 pairs | 315 ms | 1,200 ms |
| The union of all, and 101 shortlists | 15 ms | 20 ms |
| All of it | 0.95 s | 2.0 s |

bench/rollup.stet saves 30 days of 1,000 campaigns, and then loads them and takes them into 1,000 sketches. The bytes stay in memory, so add the time that your storage takes.

| 30,000 snapshots | Their bytes | Saving | Loading and taking in, AVX-512 | AVX2 |
|-|-|-|-|-|
| The month of that report | 417 MB | 80 ms | 150 ms | 180 ms |
| With 15,000 visitors a day in every campaign | 855 MB | 100 ms | 240 ms | 280 ms |

bench/main.stet times single calls, and bench/odd.stet tiny and unusual inputs.

| Job | AVX-512 | AVX2 |
|-|-|-|
| `add`, 10 million visitors | 16 ms | 16 ms |
| `add_all`, 10 million visitors | 3.7 ms | 13 ms |
| A snapshot | 13 µs | 37 µs |
| A union, an intersection or a difference of two full samples | 2 µs | 8 µs |
| A shortlist of 50 from 1,000 large campaigns | 18 ms | 23 ms |

bench/shortlists.stet ranks equal campaigns, which are the hardest to tell apart. These times are on one core of a shared Intel Xeon, where they drift by up to a half. The peak memory includes the snapshots.

| Campaigns | Visits in each | Capacity | Picks asked for | AVX-512 | AVX2 | The snapshots | Peak memory |
|-|-|-|-|-|-|-|-|
| 1,000 | 60,000 | 65,536 | 1,000 | 6 s | 6 s | 0.5 GB | 1.4 GB |
| 1,000 | 250,000 | 262,144 | 50 | 11 s | 13 s | 2.0 GB | 4.7 GB |
| 1,000 | 100,000 | 65,536 | 1,000 | 4 s | 5 s | 0.5 GB | 1.3 GB |
| 30,000 | 4,000 | 4,096 | 30,000 | 6 s | 7 s | 1.0 GB | 2.3 GB |

A shortlist starts by measuring only the campaigns that may be leading, and keeps only the hashes that it has reached. One pick from the first row takes about a millisecond. If it has to measure the same campaigns again and again, it indexes all of their hashes. That takes about 11 bytes for each hash that is offered, and 8 to 16 for each that is reached. When a pick lowers the cutoff, the index is made again, and for a moment there are two.

Up to 63 hashes wait in a queue before they go into a sketch's table. That changes no answer, but `sketch.estimate()` has to look through them, and takes about 150 ns.
