# Reviews

## 2027-01-08, at 78ce4c7
**No bug found in the program.** One rule is overstated in the documents. Visitor ranges here include both ends, and sketches have the default capacity unless one is given.

### What I tried
All of it ran from a separate project that imports the package.
- 256,000 random calls against a Python model, with and without AVX-512. It checked saved bytes, estimates, ceilings, refusals and picks. Inputs had capacities from 1 to 4,096, the lowest, highest and colliding hashes, tied and repeated campaigns, labels with NULs, emoji or `AUDSNAP` on both sides of 200 bytes, and bytes that were cut, doubled, or changed and given a good checksum. Nothing differed.
- Ranges against known counts, with 1,000 to 20,000 trials a case: ten capacities at sizes where cutoffs fall, 52 spacings of visitor numbers, thin and nearly whole overlaps, and every place on shortlists of equal campaigns. The worst cases held 93% to 94% of the time, which chance explains among so many.
- README.md's examples. Its roll-up stops at a day that's cut short, doubled, empty, missing or misnamed. It's right when a day is a link, or is being saved again meanwhile.
- Capacities up to 16 million, where each call took under a second, and shortlists of up to 30,000 campaigns.

### An overstated rule
README.md called it proved that a roll-up answers just like one sketch of every visit, even for trimmed snapshots and for sketches that had taken some in. It doesn't, and can't, since the hashes are gone. Both roll-ups below are still fair estimates.

| What's saved, loaded and taken into a new sketch | It says | One sketch of every visit says |
|-|-|-|
| README.md's 30 days, each trimmed to 100 | about 297461 (283512 to 312092) | about 295507 (286456 to 304844) |
| A sketch that took in visitors 0 to 19,999 from one of capacity 64 | about 20182 (15673 to 25936, unreliable) | about 19755 (19169 to 20360) |

The next commit corrects README.md. **NOTES.md still says it,** since its rule 16 extends rule 10. The ticket on saving only extended the rules that came before it.

### For the owner to decide
README.md names the causes of the first six. I tried each, and each could hurt a user.
1. **Saved bytes reveal visitors.** A few lines of Python got visitors 0, 1 and 2 back from README.md's example. An exact audience's file is a full list of its visitors.
2. **Chosen visitor numbers give a wrong count that's marked reliable.** The 4,097 whose hashes are 0 to 4,096 give about 18 quintillion. The slowdown grows with capacity, too: at 262,144, filling a sketch with hashes whose low 24 bits are 0 took 3.9 s, against 0.01 s.
3. **One rough or forged snapshot spoils a roll-up for good.** A sketch of 0 to 999 goes from "exactly 1000" to "about 1577 (581 to 3907, unreliable)" on taking in an audience that's certain to be empty: an empty one intersected with 0 to 19,999 at capacity 64. Forged bytes with no hashes, a cutoff of 1 and the right label load, and take the month from 295,507 to an unreliable 0.
4. **A shortlist can pick a campaign that adds nobody over one that adds hundreds.** Ask for two of 0 to 999,999, 0 to 999, and 9,000,000 to 9,000,499. The second pick is 0 to 999, at "about 0 (0 to 1000, unreliable)". Such a pick can lower the reach too: after 0 to 19,999, picking 0 to 9,999 at capacity 4 takes it from 19,755 to an unreliable 14,174.
5. **A ceiling can shrink a range to one wrong number, which looks certain.** Intersect 0 to 49,999 with a campaign of 43,000 to 43,949 and 50,000 to 50,049. The truth is 950, and it says "about 1000 (1000 to 1000, unreliable)", though the difference has 3 sampled visitors who aren't in both. I searched for this case, and it's among the one range in 20 that may miss.
6. **Picking one at a time can miss the best set,** as SPEC.md's method implies. Two picks of 0 to 99, 100 to 199 and 45 to 154 reach 155, where the first two reach 200.
7. **Ranking tens of thousands of similar exact audiences is slow.** With 30,000 that each draw 4,000 visitors at random from 3 million, asking for all took 126 s and gave 4,610 picks. Asking for 50 took 2.5 s, and ranking all of 1,000 took 3 s. I don't count it as a bug, since that's 30 times the agency's campaigns.
