# Reviews

## 2027-01-08, at 78ce4c7
**No bug found in the program.** One rule is overstated in the documents. Visitor ranges here include both ends, and sketches have the default capacity unless one is given.

### What I tried
All of it ran from a separate project that imports the package.
- 256,000 random calls against a Python model, with and without AVX-512. It checked saved bytes, estimates, ceilings, refusals and picks. Inputs had capacities from 1 to 4,096, the lowest, highest and colliding hashes, tied and repeated campaigns, labels with NULs, emoji or `AUDSNAP` on both sides of 200 bytes, and bytes that were cut, doubled, or changed and given a good checksum. Nothing differed.
- Ranges against known counts, with 1,000 to 20,000 trials a case: ten capacities at sizes where cutoffs fall, 52 spacings of visitor numbers, thin and nearly whole overlaps, and every place on shortlists of equal campaigns. The worst cases held 93% to 94% of the time, which chance explains among so many.
- README.md's examples. Its roll-up stops at a day that's cut short, doubled, empty, missing or misnamed. It's right when a day is a link, or is being saved again meanwhile.
- Capacities up to 16 million, where each call took under a second, and shortlists of up to 30,000 campaigns.

### An overstated rule
README.md called it proved that a roll-up answers just like one sketch of every visit, even for trimmed snapshots and for sketches that had taken some in. It doesn't, and can't, since the hashes are gone. Both roll-ups below are still fair estimates.

| What's saved, loaded and taken into a new sketch | It says | One sketch of every visit says |
|-|-|-|
| README.md's 30 days, each trimmed to 100 | about 297461 (283512 to 312092) | about 295507 (286456 to 304844) |
| A sketch that took in visitors 0 to 19,999 from one of capacity 64 | about 20182 (15673 to 25936, unreliable) | about 19755 (19169 to 20360) |

The next commit corrects README.md. **NOTES.md still says it,** since its rule 16 extends rule 10. The ticket on saving only extended the rules that came before it.

### For the owner to decide
README.md names the causes of the first six. I tried each, and each could hurt a user.
1. **Saved bytes reveal visitors.** A few lines of Python got visitors 0, 1 and 2 back from README.md's example. An exact audience's file is a full list of its visitors.
2. **Chosen visitor numbers give a wrong count that's marked reliable.** The 4,097 whose hashes are 0 to 4,096 give about 18 quintillion. The slowdown grows with capacity, too: at 262,144, filling a sketch with hashes whose low 24 bits are 0 took 3.9 s, against 0.01 s.
3. **One rough or forged snapshot spoils a roll-up for good.** A sketch of 0 to 999 goes from "exactly 1000" to "about 1577 (581 to 3907, unreliable)" on taking in an audience that's certain to be empty: an empty one intersected with 0 to 19,999 at capacity 64. Forged bytes with no hashes, a cutoff of 1 and the right label load, and take the month from 295,507 to an unreliable 0.
4. **A shortlist can pick a campaign that adds nobody over one that adds hundreds.** Ask for two of 0 to 999,999, 0 to 999, and 9,000,000 to 9,000,499. The second pick is 0 to 999, at "about 0 (0 to 1000, unreliable)". Such a pick can lower the reach too: after 0 to 19,999, picking 0 to 9,999 at capacity 4 takes it from 19,755 to an unreliable 14,174.
5. **A ceiling can shrink a range to one wrong number, which looks certain.** Intersect 0 to 49,999 with a campaign of 43,000 to 43,949 and 50,000 to 50,049. The truth is 950, and it says "about 1000 (1000 to 1000, unreliable)", though the difference has 3 sampled visitors who aren't in both. I searched for this case, and it's among the one range in 20 that may miss.
6. **Picking one at a time can miss the best set,** as SPEC.md's method implies. Two picks of 0 to 99, 100 to 199 and 45 to 154 reach 155, where the first two reach 200.
7. **Ranking tens of thousands of similar exact audiences is slow.** With 30,000 that each draw 4,000 visitors at random from 3 million, asking for all took 126 s and gave 4,610 picks. Asking for 50 took 2.5 s, and ranking all of 1,000 took 3 s. I don't count it as a bug, since that's 30 times the agency's campaigns.

## 2027-01-08, again, at 5a9eb2c
**One bug: a shortlist can take minutes.** I found no wrong answer, panic or lost data. This review looked where the one above didn't, also from a separate project.

### Bug: shortlisting 1,000 campaigns of equal size takes minutes with larger sketches
**The input** has the agency's own 1,000 campaigns and pool of 50 million visitors. Each campaign bought the same number of visits, and the sketches are larger than the default, as README.md advises for narrower ranges. Build it with `stet build`.

```stet
import agency/audience { Sketch, Snapshot }
import random

fn main() {
  var rng = random.new(1), campaigns = List<Snapshot>()
  for _ in 0..1000 {
    var sketch = Sketch.new(65_536)
    for _ in 0..60_000 { sketch.add(u64(rng.below(50_000_000))) }
    campaigns.push(sketch.snapshot())
  }

  Console.print("{audience.shortlist(campaigns, 1000)[999].reach}")
}
```
**It should take seconds.** Counting all of those visits takes 0.8 s. A short C program on one core read the saved snapshots, and gave the same 1,000 picks, gains and reaches in 3.3 s. README.md gives 18 ms for 50 of 1,000 default sketches, and no warning about larger ones.

**The shortlist took 223 s.** Its answer is right, and ends at "exactly 34943523". It's as slow for the agency's usual 50 picks with still larger sketches, and for audiences that aren't exact. Unequal sizes help a lot. Each row is one run on 1,000 campaigns from that pool:

| Visits in each campaign | Capacity | Picks | The shortlist took |
|-|-|-|-|
| 60,000 | 65,536 | 1,000 | **223 s** |
| 250,000 | 262,144 | 50 | **215 s** |
| 100,000, so not exact | 65,536 | 1,000 | **194 s** |
| 60,000 | 65,536 | 50 | 18 s |
| 60,000 | 16,384 | 1,000 | 19 s |
| 60,000 | 4,096 | 1,000 | 1.2 s |
| Spread evenly from 50,000 to 60,000 | 65,536 | 1,000 | 36 s |
| Spread evenly from 500 to 60,000 | 65,536 | 1,000 | 4.6 s |

Point 7 above let a slow ranking go because it took 30,000 campaigns. This takes no more than the agency has, so I count it.

### What else I tried
- 4,000 chained calls, each with a save, a load and a shortlist, built plainly, with `--dev`, `--min` and `--no-avx512`, and for JavaScript and Wasm. All six printed the same checksums and figures. A constant that's computed at build time has the right bytes too.
- Copying a sketch at 300 points as it fills, having it take in its own snapshot, and 64 tasks that each count on a copy of one sketch. All matched a single sketch.
- Six ways for a caller to edit or forge a snapshot or a sketch in code. None compiles.
- A ceiling doubled 60 times, with a save and a load each time. It becomes none past 2^63, as README.md says.
- The process's memory for nine ways to make a snapshot, from 512 to 262,144 hashes, where the tests stop at a few thousand. All kept to README.md's limit.
- `union_of`, `take_in` and shortlists on 10,000 to 30,000 identical, nested, sliding or disjoint audiences, and on a million that have one visitor or none. No job took over 6 s.

### For the owner to decide
1. **Ranges hold a little less often than README.md's worst case of 94%.** The review above put 93% down to chance, but it's real. I worked out the exact odds, and then ran the program at the worst sizes that I found, with new consecutive visitors in each trial. "As seldom as 93%" would fit.

   | Capacity | Visitors | Exact odds | Ranges that held |
   |-|-|-|-|
   | 4,096 | 5,544 | 93.65% | 936,906 of 1,000,000 |
   | 16,384 | 22,015 | 93.38% | 373,576 of 400,000 |
   | 65,536 | 87,719 | 93.34% | 186,590 of 200,000 |
2. **A union's whole range can be below one of its exact parts,** since there are ceilings but no floors. Visitors 2,400,000 to 2,404,095 are "exactly 4096", and their union with 2,400,000 to 2,404,099 is "about 3964 (3892 to 4037)", marked reliable. I searched for this case, and it's among the one range in 20 that may miss.
3. **A pick with a reliable gain can lower the reach.** README.md warns of a falling reach only for a gain of 0. Offer the `union_of` README.md's 30 days, and 100,000 to 314,999. The first pick reaches about 303,504. The second "adds about 8811 (7318 to 10601)", to reach about 301,774. All of those are marked reliable.

NOTES.md's rule 16 still has the overstatement that the review above found.
