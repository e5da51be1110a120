Recommended: 96 t/h at 1200 rpm, using 40.96 kWh/t.
Tried 60 settings: 42 settled (14 on target), 18 overloaded, 0 unresolved.

Best settings
feed t/h   rpm  kWh/t  mill load t/h  of capacity  circulating load
      96  1200  40.96          233.6        97.4%            143.4%
      94  1200  41.83          224.1        93.4%            138.4%

Percent passing at 96 t/h at 1200 rpm (40.96 kWh/t)
sieve um  clinker  discharge  rejects  product  target
   25000   100.00     100.00   100.00   100.00
   10000    68.00      99.93    99.87   100.00
    4000    41.00      99.85    99.74   100.00
    2000    27.00      99.73    99.54   100.00
    1000    18.00      99.47    99.09   100.00
     500    12.00      98.71    97.81   100.00
     212     7.50      96.07    93.33    99.99
     125     5.60      90.04    83.22    99.82
      90     4.70      82.80    71.35    99.21  at least 98.5: met
      63     3.90      72.79    55.70    97.29
      45     3.20      60.49    38.39    92.18  at least 91: met
      32     2.60      46.95    22.76    81.64
      20     1.90      32.15    11.12    62.31
      10     1.10      18.39     5.22    37.28
       5     0.60      10.24     2.79    20.94  at most 30: met
     t/h    96.00     233.64   137.64    96.00

Fitted breakage rates
from um  to um   t/kWh
  25000  10000  0.8975
  10000   4000  1.5424
   4000   2000  1.5589
   2000   1000  1.1263
   1000    500  0.6811
    500    212  0.3558
    212    125  0.1919
    125     90  0.1395
     90     63  0.1052
     63     45  0.0767
     45     32  0.0567
     32     20  0.0400
     20     10  0.0223
     10      5  0.0110

Fitted separator: cut size 41.9 um at 900 rpm, sharpness 2.60, bypass 15.9%

The surveys, replayed in the fitted model
survey  feed t/h   rpm  circulating load  in the model  worst sieve miss
     1       105   900            109.4%        109.0%       0.33 points
     2        92  1150            126.2%        126.8%       0.34 points

Separator speeds in rpm, by how they end. The overloaded ones choke the mill.
feed t/h  on target  off target  overloaded  unresolved
98-100    -          800-1000    1200-1400   -
96        1200       800-1000    1250-1400   -
94        1200-1250  800-1000    1300-1400   -
92        1000-1350  800-950     1400        -
90        1000-1400  800-950     -           -
