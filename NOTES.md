# Notes

## Open questions
None.

## Rules that must always hold
1. My counts are exact until a sketch first has to discard a hash, and no count is called exact after that.
2. Seeing a visitor again, or taking in a snapshot again, changes nothing. Nor does the order of visits and snapshots matter.
3. A sketch holds the hash of every visitor below its cutoff and no others, and its table never grows.
4. A union, an intersection or a difference uses the lowest cutoff among its inputs, and counts just the right visitors below it. Nobody is said to have missed a campaign that they saw.
5. A result that rests on too few samples is marked unreliable.
6. The true count is inside the error range about 19 times in 20, or more often. Near a size at which the cutoff falls, it may be as seldom as 93 times in 100. That goes for each gain and reach on a shortlist too.
7. No estimate, low or high is above its audience's ceiling, and no ceiling is below the true count.
8. Each pick had the largest gain, as it's reported, among the campaigns not yet picked, and none is there twice. If a shortlist is shorter than I asked for, no campaign that it left out has a single new visitor.
9. A shortlist of the sizes in README.md takes seconds, however alike its campaigns are.
10. However visits are split among sketches, if I save each, load them and take them into a new sketch of no larger capacity than any of them, it answers just as if it had seen every visit itself. This is for sketches that took nothing in, and snapshots that weren't trimmed, with or without labels.
11. What I save loads as an equal snapshot, with its label just as I gave it, and any bytes that load are just what saving that snapshot gives. Any later change that stops today's bytes loading must be caught.
12. Loading never panics, and never takes memory out of proportion to its bytes. A change to any one byte is always refused.
13. A label never changes an estimate or a shortlist.
14. Every rule but 10 holds for loaded, trimmed and labelled snapshots, and for a sketch that has taken some in, whose visitors count as its own.

## Other rules
- A sketch that isn't exact usually holds from three quarters of its capacity to all of it.
- A new visitor who lowers the cutoff can lower the estimate too.
- A combination is exact only if all of its inputs are. So intersecting an empty sketch with a sampled one gives an unreliable 0, and not an exact one.
- A campaign's gain is its difference from the union of the earlier picks, at the lowest cutoff among those. A campaign that isn't picked affects no pick's estimates, apart from their ranges.
- A reach is one union of all the picks, and not a chain of unions. So once it isn't exact, its ceiling is the sum of the picks' own, even if the first few were known to overlap.
- A campaign that exact picks have covered is passed over only while the reach is exact. After that its gain's ceiling is its own count, so it can be picked with a gain of 0.
- Labels are compared byte for byte. So two that look alike, such as "é" as one character and as two, are different.
- A sketch takes a snapshot's lower cutoff even if the snapshot has no hashes, or a ceiling of 0.
