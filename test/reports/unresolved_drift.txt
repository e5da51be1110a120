Recommended: 80 t/h at 900 rpm, using 46.75 kWh/t.
Tried 6 settings: 6 settled (6 on target), 0 overloaded, 0 unresolved.
Of those on target, 4 held under drift and 2 didn't.
Without drift, the best would be 85 t/h at 900 rpm.
Caution: a higher feed rate is unresolved, and may work with more --max-passes.
Caution: that's the slowest speed tried, so a slower one may do better.

Best settings
feed t/h  rpm  kWh/t  mill load t/h  of capacity  circulating load
      80  900  46.75          139.6        58.1%             74.4%

Percent passing at 80 t/h at 900 rpm (46.75 kWh/t)
sieve um  clinker  discharge  rejects  product  target
   25000   100.00     100.00   100.00   100.00
   10000    68.00      99.97    99.94   100.00
    4000    41.00      99.94    99.87   100.00
    2000    27.00      99.90    99.76   100.00
    1000    18.00      99.79    99.52   100.00
     500    12.00      99.47    98.75   100.00
     212     7.50      98.13    95.62    99.99
     125     5.60      94.42    87.14    99.83
      90     4.70      89.35    76.10    99.22  at least 98.5: met
      63     3.90      81.84    61.14    97.25
      45     3.20      72.03    44.92    92.21  at least 91: met
      32     2.60      60.45    30.68    82.62
      20     1.90      46.00    19.26    65.91
      10     1.10      29.13    11.11    42.54
       5     0.60      16.75     6.26    24.56  at most 30: met
     t/h    80.00     139.55    59.55    80.00

Drift at 80 t/h at 900 rpm
condition  of capacity  90 um  45 um   5 um  verdict
as fitted        58.1%  99.22  92.21  24.56  on target
hard             59.9%  99.12  91.48  23.46  on target
soft             56.6%  99.31  92.86  25.65  on target

Fitted breakage rates
from um  to um   t/kWh
  25000  10000  0.8975
  10000   4000  1.5424
   4000   2000  1.5589
   2000   1000  1.1263
   1000    500  0.6811
    500    212  0.3558
    212    125  0.1919
    125     90  0.1395
     90     63  0.1052
     63     45  0.0767
     45     32  0.0567
     32     20  0.0400
     20     10  0.0223
     10      5  0.0110

Fitted separator: cut size 41.9 um at 900 rpm, sharpness 2.60, bypass 15.9%

The surveys, replayed in the fitted model
survey  feed t/h   rpm  circulating load  in the model  worst sieve miss
     1       105   900            109.4%        109.0%       0.33 points
     2        92  1150            126.2%        126.8%       0.34 points

Separator speeds in rpm, by how they end. The overloaded ones choke the mill.
feed t/h  holds    fragile  off target  overloaded  unresolved
85        -        900-950  -           -           -
75-80     900-950  -        -           -           -
