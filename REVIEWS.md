# Reviews

## 2027-01-09, at 4b49a1e: no bug found

"The example" is examples/works.json.

### What was tried
- **Ranges.** 400 random runs of up to four ranges each way, with and without drift and with few passes. The tally, the best settings, the cautions on the recommendation and the last table all agreed with running the 15,800 settings one at a time. Shuffling the ranges, repeating one or listing their values singly never changed a byte.
- **The fit.** About 1,450 plants from a separately written simulator, with 5 to 17 sieves and 1 to 4 surveys, exact, rounded or noisy. The surveys' order never changed the recommendation. Three recommendations were over 6% above the true capacity or over a point off target, and each had a caution.
- **The lab's file.** Cut short, doubled, with a repeated field or survey, with a byte-order mark, through a link or a pipe, and the report piped back in. Mistyped and extreme numbers, swapped samples and conflicting targets. Nothing panicked.
- **Options.** Bad ranges among good ones, and the smallest and largest numbers. A full disk gives exit code 3.
- **Size.** 100 million settings took as long in several ranges as in one. 10,000 overlapping ranges took 1 s, 100 sieves with 365 surveys 6 s, and 1,000 sieves 32 s.
- **Between the ends of a drift.** The example's finest recommendation under 5% and 3% also held at 41 smaller pairs of drifts.

### For the owner to decide
None of these breaks a stated rule, but each could mislead a user. The worst come first.

1. **Surveys at different mill powers are averaged with no caution.** A simulated mill was surveyed at 3,600 kW and then at 3,000 kW. Both replay well, since each uses its own power, but the sweep uses 3,300 kW, which the report never shows. At 3,000 kW, the recommended setting passes 79.5% where the target is 82.6%, and is at 102% of capacity. Should surveys that differ this much get a caution?
2. **Few sieves can mislead within 10% of the surveyed speed,** as README.md says. With `--feed 50:200:1 --speed 700:1300:10`, this file gets 106 t/h at 1090 rpm and no caution. The simulated mill behind it is then at 108% of capacity, and misses the target by 0.5 points. That was the highest load among 556 such files that got no caution. Should few sieves get one?

   ```json
   {"sieves_um": [25000, 500, 90, 45], "capacity_tph": 386,
    "surveys": [{"feed_tph": 100, "speed_rpm": 1000, "mill_kw": 3600, "separator_kw": 200,
      "clinker": [100, 8.6, 3.0, 1.9], "discharge": [100, 100, 98.5, 87.4],
      "rejects": [100, 100, 97.9, 83.3], "product": [100, 100, 100, 97.6]}],
    "targets": [{"sieve_um": 45, "min_passing": 98}]}
   ```
3. **One far-off value silences the cautions on the ends of a range.** The example with `--feed 50:125:1 --speed 700:1000:50` gives 92 t/h, and says that a faster separator may give more. Adding `--speed 1500` gives the same 92 t/h with no caution, though 99 t/h works at 1150 rpm. Likewise, `--feed 125` silences the caution on the highest of `--feed 80:90:1`. The ticket asks for this. Should a recommendation at the edge of a gap get a caution?
4. **With one survey, a mistyped power isn't noticed.** Keep only the example's second survey, and type its `mill_kw` as 5380 for 3580. The same setting is recommended, at 57.88 kWh/t in place of 39.51, with no caution. The program has nothing to check it against. Should README.md say so?
5. **If nothing is recommended, nothing suggests more passes.** The example with `--feed 80:125:5 --speed 700:1500:50 --hardness-drift 5 --max-passes 20` says that no setting that's on target holds under drift. With the default passes, some do. Only the count of unresolved settings hints at it. Should that caution be given here too?
6. **A repeated drift silently replaces the first.** `--hardness-drift 5 --hardness-drift 0` recommends a setting with no allowance for drift. The ticket leaves these options as they were. Should a repeat be refused, now that `--feed` and `--speed` add up?
7. **Steps that hardly ever line up take memory,** as README.md says. `--feed 95 --speed 1:100000:0.002 --speed 1:100000:10.007 --speed 1:100000:100.003` took 388 MB and four times as long as its first range alone. From 600 to 1600 rpm it took 0.05 s, so real speeds aren't affected.
