Recommended: 95 t/h at 1050 rpm, using 40.23 kWh/t.
Tried 91 settings: 64 settled (38 on target), 27 overloaded, 0 unresolved.

Best settings
feed t/h   rpm  kWh/t  mill load t/h  of capacity  circulating load
      95  1050  40.23          205.6        85.7%            116.4%
      95  1100  40.58          213.1        88.8%            124.3%
      95  1150  40.97          220.8        92.0%            132.4%

Percent passing at 95 t/h at 1050 rpm (40.23 kWh/t)
sieve um  clinker  discharge  rejects  product  target
   25000   100.00     100.00   100.00   100.00
   10000    68.00      99.94    99.89   100.00
    4000    41.00      99.87    99.77   100.00
    2000    27.00      99.78    99.59   100.00
    1000    18.00      99.56    99.18   100.00
     500    12.00      98.92    97.99   100.00
     212     7.50      96.56    93.62    99.99
     125     5.60      90.95    83.35    99.79
      90     4.70      84.02    71.09    99.07  at least 98.5: met
      63     3.90      74.35    55.05    96.83
      45     3.20      62.48    37.89    91.10  at least 91: met
      32     2.60      49.45    23.15    80.08
      20     1.90      34.94    12.37    61.23
      10     1.10      20.62     6.31    37.27
       5     0.60      11.60     3.45    21.10  at most 30: met
     t/h    95.00     205.60   110.60    95.00

Fitted breakage rates
from um  to um   t/kWh
  25000  10000  0.8975
  10000   4000  1.5424
   4000   2000  1.5589
   2000   1000  1.1263
   1000    500  0.6811
    500    212  0.3558
    212    125  0.1919
    125     90  0.1395
     90     63  0.1052
     63     45  0.0767
     45     32  0.0567
     32     20  0.0400
     20     10  0.0223
     10      5  0.0110

Fitted separator: cut size 41.9 um at 900 rpm, sharpness 2.60, bypass 15.9%

The surveys, replayed in the fitted model
survey  feed t/h   rpm  circulating load  in the model  worst sieve miss
     1       105   900            109.4%        109.0%       0.33 points
     2        92  1150            126.2%        126.8%       0.34 points

Separator speeds in rpm, by how they end. The overloaded ones choke the mill.
feed t/h  on target  off target  overloaded  unresolved
110       -          800-900     950-1400    -
105       -          800-1000    1050-1400   -
100       -          800-1100    1150-1400   -
95        1050-1250  800-1000    1300-1400   -
90        1000-1400  800-950     -           -
85        900-1400   800-850     -           -
80        800-1400   -           -           -
