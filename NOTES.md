# Notes

## Open questions
- The spec names no model of the mill or the separator. This program uses the usual textbook ones, which README.md describes. Has the plant a model of its own?
- The spec gives no tolerance for mass. It's taken as 0.01% of the feed, which is ten times finer than a lab reads a sieve.
- "Capacity" is taken as the most that can pass through the mill in an hour, counting both fresh feed and the separator's rejects.

## Rules that must always hold
1. Grains only ever move to the same or a smaller size class.
2. Mass is conserved: the cement that leaves a settled circuit is within 0.01% of the clinker that's fed to it.
3. Each setting is counted exactly once, as settled, overloaded or unresolved.
4. Only a settled setting that meets every sieve target is recommended.
5. No setting that meets the targets has a higher output than the one that's recommended.
6. A setting that loads the mill beyond its capacity is never called settled.
7. A setting's result doesn't depend on which other settings are tried beside it.
