# Notes

## Open questions
- The spec names no model of the mill or the separator. This program uses the usual textbook ones, which README.md describes. Has the plant a model of its own?
- The fitted separator's sharpness is limited to 10, where a cement separator's is usually 1 to 6. Is the plant's sharper than that?
- Should the report mark the rates that only continue a trend? For coarse classes that never reach the discharge, ordinary sieving errors can make them a million times too high.
- The spec gives no tolerance for mass. It's taken as 0.01% of the feed, which is ten times finer than a lab reads a sieve.
- "Capacity" is taken as the most that can pass through the mill in an hour, counting both fresh feed and the separator's rejects.
- The spec has each SIMD lane circulate a setting until it settles. That's taken to mean every setting, so none gets its verdict from its neighbors. Searching only for the edges between verdicts would be far quicker on a fine grid, but could miss a setting that differs from those around it. Is that wanted?

## Rules that must always hold
1. Grains only ever move to the same or a smaller size class.
2. Mass is conserved: a trip through the mill makes or loses none but by rounding, and the cement that leaves a settled circuit is within 0.01% of the clinker that's fed to it.
3. Each setting is counted exactly once, as settled, overloaded or unresolved.
4. Only a settled setting that meets every sieve target is recommended. No limit is loosened, except that a `min_passing` of 100 is taken as 99.95.
5. No setting that meets the targets has a higher output than the one that's recommended.
6. A setting that loads the mill beyond its capacity is never called settled.
7. A setting's result doesn't depend on which other settings are tried beside it.
8. A recommendation that's more than 10% outside the surveyed speeds always has its caution.
9. A caution never changes a verdict, the recommendation or the exit code.

## Other rules
- Among settings with the same output, the slowest separator is best, since it takes the least energy.
- A product that's exactly at a target's limit meets it. No margin is added, and the unrounded number decides.
- A target is refused if its `min_passing` is above its `max_passing` as they're written, so 100 with 99.97 is refused.
- Energy per ton counts the mill and the separator, and no fans or conveyors. The mill draws the same power at every load.
- With several surveys, the sweep uses their average mill power and clinker.
- The flow of rejects isn't measured. It's worked out from the sieve results of the discharge, the rejects and the product.
- A class that's almost empty in every sample gets a rate that continues its neighbors' trend.
- A survey is refused unless its product is finer than its clinker and its rejects, and its discharge is between its rejects and its product. So is a file with an unknown field, no survey or no target.
- The report cautions if the fitted model misses a survey's sieve result by more than 2 points or its mill load by more than 5% of the survey's own, if a survey exceeded the capacity, if its separator's power is off the model's by more than 2% of its mill's power, if the separator's sharpness had to be held at its limit, if the best feed rate is the highest of several that were tried, or if a higher one is unresolved. A caution doesn't change the recommendation or the exit code.
- If several speeds were tried, a recommendation gets a caution if any higher feed rate settled at the fastest of them, and another if it's at the slowest. The fastest is the range's last step.
- A recommended speed is far from the surveys if it's below 90% of the slowest one's or above 110% of the fastest one's. That's worked out exactly, in decimals. A speed between two surveys is never far, however far apart they are.
- A setting whose flows stop changing without balancing is unresolved. Rounding can cause that where the rejects are hundreds of times the feed, and more passes don't help then.
- A range stops at its last step that isn't past its end, and its numbers have at most three decimals.
