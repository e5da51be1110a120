Recommended: 80 t/h at 810 rpm, using 46.28 kWh/t.
Tried 1 setting: 1 settled (1 on target), 0 overloaded, 0 unresolved.

Best settings
feed t/h  rpm  kWh/t  mill load t/h  of capacity  circulating load
      80  810  46.28          132.8        55.3%             66.0%

Percent passing at 80 t/h at 810 rpm (46.28 kWh/t)
sieve um  clinker  discharge  rejects  product  target
   25000   100.00     100.00   100.00   100.00
   10000    68.00      99.97    99.94   100.00
    4000    41.00      99.95    99.87   100.00
    2000    27.00      99.91    99.77   100.00
    1000    18.00      99.81    99.52   100.00
     500    12.00      99.51    98.76   100.00
     212     7.50      98.24    95.59    99.99
     125     5.60      94.67    86.89    99.80
      90     4.70      89.74    75.58    99.08  at least 98.5: met
      63     3.90      82.38    60.53    96.78
      45     3.20      72.79    44.81    91.24  at least 91: met
      32     2.60      61.49    31.46    81.30
      20     1.90      47.30    20.69    64.85
      10     1.10      30.34    12.36    42.20
       5     0.60      17.56     7.05    24.50  at most 30: met
     t/h    80.00     132.77    52.77    80.00

Fitted breakage rates
from um  to um   t/kWh
  25000  10000  0.8975
  10000   4000  1.5424
   4000   2000  1.5589
   2000   1000  1.1263
   1000    500  0.6811
    500    212  0.3558
    212    125  0.1919
    125     90  0.1395
     90     63  0.1052
     63     45  0.0767
     45     32  0.0567
     32     20  0.0400
     20     10  0.0223
     10      5  0.0110

Fitted separator: cut size 41.9 um at 900 rpm, sharpness 2.60, bypass 15.9%

The surveys, replayed in the fitted model
survey  feed t/h   rpm  circulating load  in the model  worst sieve miss
     1       105   900            109.4%        109.0%       0.33 points
     2        92  1150            126.2%        126.8%       0.34 points

Separator speeds in rpm, by how they end. The overloaded ones choke the mill.
feed t/h  on target  off target  overloaded  unresolved
80        810        -           -           -
