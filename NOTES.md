# Notes

## Rules that must always hold
1. Grains only ever move to the same or a smaller size class.
2. Mass is conserved: a trip through the mill makes or loses none but by rounding, and the cement that leaves a settled circuit is within 0.01% of the clinker that's fed to it.
3. Every feed rate of every range is tried with every speed of every range, and nothing else is tried. Each setting is counted exactly once as settled, overloaded or unresolved, however many ranges have it, and each that's on target is counted exactly once as holding or fragile.
4. Only a setting that holds is recommended: it settles and meets every sieve target, as fitted and in every condition of drift. One that loads the mill beyond its capacity is never called settled, and no limit is loosened, except that a `min_passing` of 100 is taken as 99.95.
5. No setting that holds has a higher output than the one that's recommended, or the same output at a lower speed.
6. An answer depends only on what it's about. A setting's result, including whether it holds, doesn't depend on which others are tried. The fit and the verdicts as fitted don't depend on drift. The report depends on which values the ranges have, and not on their order or how they're divided.
7. A recommendation that's more than 10% outside the surveyed speeds always has its caution, and so does a target whose next coarser sieve is over 3 times as wide.
8. A caution never changes a verdict, the recommendation or the exit code.

## Other rules

### The options
- Each range is stepped through from its own start, and stops at its last step that isn't past its end.
- A range's numbers and a drift have at most three decimals, though zeros past the third are accepted.
- An option other than `--feed` and `--speed` is refused if it's repeated.
- There are too many settings to count if there are more than 2^56 different ones.

### The lab's file
- A survey's feed rate, speed and mill power must be from 0.001 to 1,000,000, and its separator's power from 0 to 1,000,000.
- A survey is refused unless its product is finer than its clinker and its rejects, and its discharge is between its rejects and its product. So is a file with an unknown field, no survey or no target.
- A target is refused if its `min_passing` is above its `max_passing` as they're written, so 100 with 99.97 is refused.
- The flow of rejects isn't measured. It's worked out from the sieve results of the discharge, the rejects and the product.

### Verdicts and the report
- The loop starts empty, and a setting is overloaded as soon as one pass exceeds the capacity. It has settled once a pass changes the rejects by at most 0.001% of the feed, and the product is within 0.01% of the feed.
- A setting whose flows stop changing without balancing is unresolved. Rounding can cause that where the rejects are hundreds of times the feed, and more passes don't help then.
- A product that's exactly at a target's limit meets it. No margin is added, and the unrounded number decides, so a miss of less than 0.01 points is marked `MISSED by under 0.01`.
- Hard clinker has every fitted breakage rate lower by its percentage, and soft higher. A coarse cut has the cut size larger by its percentage at every speed, and a fine one smaller. Nothing else changes, not even the power.
- A setting that's unresolved in a condition doesn't hold, so more `--max-passes` can turn a fragile setting into one that holds.
- Under drift, the best settings are shown with their figures as fitted, and the last table lists the holding and the fragile ones apart.
- Energy per ton counts the mill and the separator, and no fans or conveyors. The mill draws the same power at every load.

### The cautions
- The caution on the highest feed rate needs several different feed rates, and those on a faster or a slower separator need several different speeds. So `--speed 1050 --speed 1050` gets neither of those two.
- For both cautions on passes, a setting counts as unresolved if it's unresolved as fitted, however it fares in the conditions, or if it's fragile but on target or unresolved in every condition.
- A faster separator is suggested if a higher feed rate settled at the fastest speed, as fitted and in every condition, whether it's fragile or off target. The fastest speed is the highest step of any range, which may be short of that range's end.
- A speed is far from the surveys if it's below 90% of the slowest one's or above 110% of the fastest one's. So a speed between two surveys never is, however far apart they are.
- That speed and a gap between sieves are worked out exactly, in decimals, so 2.1 um isn't over 3 times 0.7 um.
- Each sieve with a target gets at most one caution on its gap, from coarse to fine, and the top sieve gets none. Then each survey has all of its cautions in turn.
- A survey fits poorly if its replay doesn't settle, or misses a sieve result by more than 2 points, or the mill's load by more than 5% of the survey's own. A small `--max-passes` doesn't cut a replay short.
- A survey's separator power gets its caution if it differs from the model's by more than 2% of that survey's mill power, even if its replay doesn't settle.
- A survey is unlike the average if its mill power differs by more than 2% of that average, or its clinker by more than 2 points at a sieve that has a target. Each distance is rounded to 10 places first, so one that's exactly at the limit gets no caution.
- The caution on sharpness is given when the fit had to hold it at its limit of 10.
