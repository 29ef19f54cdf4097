# Notes

## Open questions
- **How few samples are "too few"?** SPEC.md doesn't say. We chose fewer than 100, where the error range grows past about 20% either way. An exact count is never unreliable, however small.
- **How sure is an error range?** We chose 95%. For an audience near a size at which the cutoff falls, it's as low as 94%. Ranges would have to be a little wider to make 95% the least.
- **Should a shortlist's ranges be safe, or narrow?** We chose safe. They allow for the worst case, where all of the campaigns are alike and luck decides, so they're wider than they need be when the winners are clear. The alternative is a plain union's range, which `Snapshot.union_of` on the picks still gives. For the best 5 of 20 equal campaigns, that misses the true reach about five times in six.
- **Should a shortlist go on with campaigns whose estimated gain is 0?** Ours stops, even if that 0 is unreliable. After a campaign of 20 million, a newsletter with 2,500 new visitors has no sample left about two times in three, and is left out without a mark. The alternative is to list it, with an unreliable gain of 0.
- **May a union outgrow a sketch's table?** Other theta sketches trim a union by lowering its cutoff again. SPEC.md says "always use the lowest cutoff among them", so ours isn't trimmed, and can hold as many hashes as its inputs together.
- **Do sketches have to be saved, or to withstand chosen visitor numbers?** SPEC.md asks for neither, so there's no file format, and the hash has no secret key. Just 4,097 chosen numbers make a default sketch report 18 quintillion visitors as reliable, and others make `add` 30 times slower. If visitors can set their own number, as in a cookie, it needs a key.

## Rules that must always hold
1. My counts are exact until a sketch first has to discard a hash, and no count is called exact after that.
2. Seeing a visitor again never changes an estimate.
3. A sketch holds the hash of every visitor below its cutoff and no others, and its table never grows.
4. A union, an intersection or a difference uses the lowest cutoff among its inputs, and counts just the right visitors below it. Nobody is said to have missed a campaign that they saw.
5. A result that rests on too few samples is marked unreliable.
6. The true count is inside the error range about 19 times in 20, or more often. That goes for each gain and reach on a shortlist too.
7. Each pick had the largest gain, as it's reported, among the campaigns not yet picked, and none is there twice.
8. No estimate, low or high is above its audience's ceiling, and no ceiling is below the true count.
9. If a shortlist is shorter than I asked for, no campaign that it left out has a single new visitor.

## Other rules
- When a new hash doesn't fit, the cutoff falls by a quarter, as many times as it takes. So a sketch that isn't exact usually holds from three quarters of its capacity to all of it.
- A new visitor who lowers the cutoff can lower the estimate too.
- A combination is exact only if all of its inputs are. So intersecting an empty sketch with a sampled one gives an unreliable 0, and not an exact one.
- A campaign's gain is its difference from the union of the earlier picks, at the lowest cutoff among those. A campaign that isn't picked affects no pick's estimates, but it widens their ranges.
- A reach is one union of all the picks, and not a chain of unions. So once it isn't exact, its ceiling is the sum of the picks' own, even if the first few were known to overlap.
- A campaign that exact picks have covered is passed over only while the reach is exact. After that its gain's ceiling is its own count, so it can be picked with a gain of 0.
