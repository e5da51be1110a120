# Notes

## Rules that must always hold
1. Grains only ever move to the same or a smaller size class.
2. Mass is conserved: a trip through the mill makes or loses none but by rounding, and the cement that leaves a settled circuit is within 0.01% of the clinker that's fed to it.
3. Every feed rate of every range is tried with every speed of every range, and nothing else is tried. Each setting is counted exactly once as settled, overloaded or unresolved, however many ranges have it, and each that's on target is counted exactly once as holding or fragile.
4. Only a setting that holds is recommended: it settles and meets every sieve target, as fitted and in every condition of drift. One that loads the mill beyond its capacity is never called settled, and no limit is loosened, except that a `min_passing` of 100 is taken as 99.95.
5. No setting that holds has a higher output than the one that's recommended, or the same output at a lower speed.
6. An answer depends only on what it's about. A setting's result, including whether it holds, doesn't depend on which others are tried. The fit and the verdicts as fitted don't depend on drift. The report depends on which values the ranges have, and not on their order or how they're divided.
7. A recommendation that's more than 10% outside the surveyed speeds always has its caution, and so does a target whose next coarser sieve is over 3 times as wide.
8. A caution never changes a verdict, the recommendation or the exit code.

## Other rules
- Among settings with the same output, the slowest separator is best, since it takes the least energy.
- A product that's exactly at a target's limit meets it. No margin is added, and the unrounded number decides.
- A target is refused if its `min_passing` is above its `max_passing` as they're written, so 100 with 99.97 is refused.
- Energy per ton counts the mill and the separator, and no fans or conveyors. The mill draws the same power at every load.
- A survey's distance from the average mill power or clinker, in percent or points, is rounded to 10 places before it's compared with its limit. So one that's exactly at the limit gets no caution.
- The flow of rejects isn't measured. It's worked out from the sieve results of the discharge, the rejects and the product.
- A survey is refused unless its product is finer than its clinker and its rejects, and its discharge is between its rejects and its product. So is a file with an unknown field, no survey or no target.
- The 10% outside the surveyed speeds is worked out exactly, in decimals. A speed between two surveys is never outside them, however far apart they are.
- A gap between sieves is worked out exactly too, so 2.1 um isn't over 3 times 0.7 um.
- The fastest speed tried is the highest step of any range, which may be short of that range's end. A higher feed rate that's unresolved there doesn't suggest a faster separator.
- A survey that doesn't settle when it's replayed fits poorly. Its separator's power is still compared.
- A setting whose flows stop changing without balancing is unresolved. Rounding can cause that where the rejects are hundreds of times the feed, and more passes don't help then.
- A range stops at its last step that isn't past its end, and its numbers have at most three decimals.
- For the cautions, "several" feed rates or speeds means different ones, so `--speed 1050 --speed 1050` is one speed.
- There are too many settings to count if there are more than 2^56 different ones.
- A drift is read as a range's numbers are, so zeros past its third decimal are accepted.
- A setting that's unresolved in a condition doesn't hold, so more `--max-passes` can turn a fragile setting into one that holds.
- Under drift, a higher feed rate suggests a faster separator whether it's fragile or off target, so long as it settled as fitted and in every condition.
- One that's unresolved as fitted gets the caution on unresolved feed rates, however it fares in the conditions.
