# Reviews

## 2027-01-09, at 4b49a1e: no bug found

"The example" is examples/works.json.

### What was tried
- **Ranges.** 400 random runs of up to four ranges each way, with and without drift and with few passes. The tally, the best settings, the cautions on the recommendation and the last table all agreed with running the 15,800 settings one at a time. Shuffling the ranges, repeating one or listing their values singly never changed a byte.
- **The fit.** About 1,450 plants from a separately written simulator, with 5 to 17 sieves and 1 to 4 surveys, exact, rounded or noisy. The surveys' order never changed the recommendation. Three recommendations were over 6% above the true capacity or over a point off target, and each had a caution.
- **The lab's file.** Cut short, doubled, with a repeated field or survey, with a byte-order mark, through a link or a pipe, and the report piped back in. Mistyped and extreme numbers, swapped samples and conflicting targets. Nothing panicked.
- **Options.** Bad ranges among good ones, and the smallest and largest numbers. A full disk gives exit code 3.
- **Size.** 100 million settings took as long in several ranges as in one. 10,000 overlapping ranges took 1 s, 100 sieves with 365 surveys 6 s, and 1,000 sieves 32 s.
- **Between the ends of a drift.** The example's finest recommendation under 5% and 3% also held at 41 smaller pairs of drifts.

### For the owner to decide
None of these breaks a stated rule, but each could mislead a user. The worst come first.

1. **Surveys at different mill powers are averaged with no caution.** A simulated mill was surveyed at 3,600 kW and then at 3,000 kW. Both replay well, since each uses its own power, but the sweep uses 3,300 kW, which the report never shows. At 3,000 kW, the recommended setting passes 79.5% where the target is 82.6%, and is at 102% of capacity. Should surveys that differ this much get a caution?
2. **Few sieves can mislead within 10% of the surveyed speed,** as README.md says. With `--feed 50:200:1 --speed 700:1300:10`, this file gets 106 t/h at 1090 rpm and no caution. The simulated mill behind it is then at 108% of capacity, and misses the target by 0.5 points. That was the highest load among 556 such files that got no caution. Should few sieves get one?

   ```json
   {"sieves_um": [25000, 500, 90, 45], "capacity_tph": 386,
    "surveys": [{"feed_tph": 100, "speed_rpm": 1000, "mill_kw": 3600, "separator_kw": 200,
      "clinker": [100, 8.6, 3.0, 1.9], "discharge": [100, 100, 98.5, 87.4],
      "rejects": [100, 100, 97.9, 83.3], "product": [100, 100, 100, 97.6]}],
    "targets": [{"sieve_um": 45, "min_passing": 98}]}
   ```
3. **One far-off value silences the cautions on the ends of a range.** The example with `--feed 50:125:1 --speed 700:1000:50` gives 92 t/h, and says that a faster separator may give more. Adding `--speed 1500` gives the same 92 t/h with no caution, though 99 t/h works at 1150 rpm. Likewise, `--feed 125` silences the caution on the highest of `--feed 80:90:1`. The ticket asks for this. Should a recommendation at the edge of a gap get a caution?
4. **With one survey, a mistyped power isn't noticed.** Keep only the example's second survey, and type its `mill_kw` as 5380 for 3580. The same setting is recommended, at 57.88 kWh/t in place of 39.51, with no caution. The program has nothing to check it against. Should README.md say so?
5. **If nothing is recommended, nothing suggests more passes.** The example with `--feed 80:125:5 --speed 700:1500:50 --hardness-drift 5 --max-passes 20` says that no setting that's on target holds under drift. With the default passes, some do. Only the count of unresolved settings hints at it. Should that caution be given here too?
6. **A repeated drift silently replaces the first.** `--hardness-drift 5 --hardness-drift 0` recommends a setting with no allowance for drift. The ticket leaves these options as they were. Should a repeat be refused, now that `--feed` and `--speed` add up?
7. **Steps that hardly ever line up take memory,** as README.md says. `--feed 95 --speed 1:100000:0.002 --speed 1:100000:10.007 --speed 1:100000:100.003` took 388 MB and four times as long as its first range alone. From 600 to 1600 rpm it took 0.05 s, so real speeds aren't affected.

## 2027-01-09, second review, at 5218373: one bug

### Bug: a setting that the lab measured as off target is recommended, with no caution
This lab has the example's two surveys, but no sieve between the top size and 90 um. It wants at most 0.5% left on 90 um.

```json
{"sieves_um": [25000, 90, 63, 45, 32, 20, 10, 5], "capacity_tph": 240,
 "surveys": [
  {"feed_tph": 105, "speed_rpm": 900, "mill_kw": 3620, "separator_kw": 140,
   "clinker":   [100, 4.7, 3.9, 3.2, 2.6, 1.9, 1.1, 0.6],
   "discharge": [100, 82.2, 71.4, 59.1, 46.4, 32.4, 19.5, 11],
   "rejects":   [100, 66.8, 49.6, 33, 20.1, 11.6, 6.2, 3.5],
   "product":   [100, 98.5, 95.4, 87.5, 75.1, 56, 33.7, 19.2]},
  {"feed_tph": 92, "speed_rpm": 1150, "mill_kw": 3580, "separator_kw": 292,
   "clinker":   [100, 4.7, 3.9, 3.2, 2.6, 1.9, 1.1, 0.6],
   "discharge": [100, 84.4, 74.7, 62.9, 49.9, 34.8, 20.4, 11.2],
   "rejects":   [100, 72.4, 56.8, 39.8, 24.3, 12.1, 5.7, 3.3],
   "product":   [100, 99.3, 97.4, 92.4, 81.9, 63.4, 38.7, 21.7]}],
 "targets": [{"sieve_um": 90, "min_passing": 99.5}]}
```

    tmp/main lab.json --feed 105 --speed 900

**The right answer** is to recommend nothing, or at least to give a caution. That's survey 1's own setting, where the lab measured 98.5% passing, which is three times the residue that's allowed. SPEC.md lets only a setting that meets every target be recommended. With the example's 15 sieves, the program gives 98.53 there, and `MISSED`.

**The program** prints `Recommended: 105 t/h at 900 rpm` and `99.99  at least 99.5: met`, with no caution and exit code 0. The only hint is a worst sieve miss of 1.49 points, which is under README.md's limit of 2 for a poor fit. README.md warns of few sieves away from the surveyed speeds, but this is at a surveyed setting.

- The target rules nothing out. With `--feed 80:125:5 --speed 700:1500:50`, all 83 settings that settle are on target, though neither survey was. The surveyed setting above even meets a `min_passing` of 100.
- Add the example's target of 91% at 45 um, and that grid gives 95 t/h at 1050 rpm, with `100.00` passing 90 um and no caution. With 15 sieves, that setting passes 99.07, and the answer is 85 t/h at 1350 rpm. Drifts of 5% and 3% don't reveal it: every condition shows `100.00`.
- It isn't only with few sieves. With 13, which are the example's less 212 and 125 um, the 90 um target alone gives 100 t/h at 950 rpm on that grid, with no caution. With 15 sieves, that passes 98.79.
- It isn't sieving error. Three exact surveys of a separately simulated mill did the same: `100.00` and `met`, where a survey had 99.04.

### What else was tried
- **Leaving out sieves.** 19,197 runs on subsets of the example's sieves, with either survey or both, each checked against the fit with all 15. That led to the bug.
- **Unusual plants.** About 2,500 simulated ones, with pre-ground feed, bypasses up to 75%, loads up to 12 times the feed, mills from 3.6 kW to 18 MW, and up to 41 sieves. None without a caution was over 6% above capacity or much over a point off target.
- **The lab's file.** Every order of a survey's four samples: each wrong one was refused or called a poor fit. Targets that are empty, exact or on the top sieve.
- **Options.** Decimal commas, exponents, percent signs, stray values and the largest numbers. None was misread.
- **Machines.** One core, and valgrind's processor without AVX-512, gave the same report to the byte. Very sharp separators didn't slow the lanes down.
- **Size.** Steps of 0.001 rpm didn't break up the last table. `--best 1000000` took 4 s and 450 MB.
- **Inside a drift.** At up to 36 settings of the example, with cut drifts up to 40%, no smaller drift gave a load or a sieve result outside those of the ends and the fit.

### For the owner to decide
8. **Surveys of different feeds are averaged with no caution,** as their powers are in question 1. A simulated mill was surveyed on raw clinker and on pre-ground feed, with 4% and 23% passing 90 um. On raw clinker, the recommended setting is at 105% of capacity, and misses its target by 1.1 points. Should clinkers that differ this much get a caution?
9. **A survey's speed can be 100 rpm off with no caution, even with two surveys.** Type the example's 1150 as 1050, with `--feed 50:150:1 --speed 700:1500:10`. It recommends 99 t/h at 1070 rpm, which by the right file passes 90.59% where the target is 91%. Typed as 1250, the recommendation is at 103% of capacity. Are the limits for a poor fit tight enough?

## Since those reviews
The ticket "Five ways that I was misled without a warning" answered the bug with a caution, and questions 1, 5, 6 and 8 with cautions or a refusal. It left 2, 3, 4, 7 and 9 as they are.
