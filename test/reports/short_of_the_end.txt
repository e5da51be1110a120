Recommended: 90 t/h at 1000 rpm, using 42.13 kWh/t.
Tried 30 settings: 30 settled (13 on target), 0 overloaded, 0 unresolved.
Caution: a faster separator than any tried may give more output.

Best settings
feed t/h   rpm  kWh/t  mill load t/h  of capacity  circulating load
      90  1000  42.13          180.3        75.1%            100.3%

Percent passing at 90 t/h at 1000 rpm (42.13 kWh/t)
sieve um  clinker  discharge  rejects  product  target
   25000   100.00     100.00   100.00   100.00
   10000    68.00      99.95    99.91   100.00
    4000    41.00      99.90    99.81   100.00
    2000    27.00      99.83    99.66   100.00
    1000    18.00      99.66    99.31   100.00
     500    12.00      99.14    98.28   100.00
     212     7.50      97.16    94.35    99.99
     125     5.60      92.21    84.64    99.80
      90     4.70      85.90    72.72    99.13  at least 98.5: met
      63     3.90      76.94    56.96    96.97
      45     3.20      65.71    40.01    91.48  at least 91: met
      32     2.60      53.10    25.35    80.94
      20     1.90      38.50    14.31    62.76
      10     1.10      23.24     7.62    38.92
       5     0.60      13.15     4.20    22.14  at most 30: met
     t/h    90.00     180.26    90.26    90.00

Fitted breakage rates
from um  to um   t/kWh
  25000  10000  0.8975
  10000   4000  1.5424
   4000   2000  1.5589
   2000   1000  1.1263
   1000    500  0.6811
    500    212  0.3558
    212    125  0.1919
    125     90  0.1395
     90     63  0.1052
     63     45  0.0767
     45     32  0.0567
     32     20  0.0400
     20     10  0.0223
     10      5  0.0110

Fitted separator: cut size 41.9 um at 900 rpm, sharpness 2.60, bypass 15.9%

The surveys, replayed in the fitted model
survey  feed t/h   rpm  circulating load  in the model  worst sieve miss
     1       105   900            109.4%        109.0%       0.33 points
     2        92  1150            126.2%        126.8%       0.34 points

Separator speeds in rpm, by how they end. The overloaded ones choke the mill.
feed t/h  on target  off target  overloaded  unresolved
93-96     -          800-1000    -           -
90        1000       800-950     -           -
84        900-1000   800-850     -           -
82        850-1000   800         -           -
80        800-1000   -           -           -
