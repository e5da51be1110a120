Recommended: 89 t/h at 1000 rpm, using 42.61 kWh/t.
Tried 21 settings: 21 settled (11 on target), 0 overloaded, 0 unresolved.
Of those on target, 7 held under drift and 4 didn't.
Without drift, the best would be 91 t/h at 1000 rpm.
Caution: a faster separator than any tried may give more output.

Best settings
feed t/h   rpm  kWh/t  mill load t/h  of capacity  circulating load
      89  1000  42.61          176.8        73.7%             98.6%

Percent passing at 89 t/h at 1000 rpm (42.61 kWh/t)
sieve um  clinker  discharge  rejects  product  target
   25000   100.00     100.00   100.00   100.00
   10000    68.00      99.95    99.91   100.00
    4000    41.00      99.91    99.81   100.00
    2000    27.00      99.84    99.67   100.00
    1000    18.00      99.67    99.34   100.00
     500    12.00      99.17    98.33   100.00
     212     7.50      97.26    94.48    99.99
     125     5.60      92.41    84.91    99.81
      90     4.70      86.22    73.10    99.15  at least 98.5: met
      63     3.90      77.37    57.43    97.04
      45     3.20      66.26    40.51    91.65  at least 91: met
      32     2.60      53.71    25.80    81.24
      20     1.90      39.08    14.64    63.18
      10     1.10      23.66     7.82    39.29
       5     0.60      13.40     4.31    22.36  at most 30: met
     t/h    89.00     176.78    87.78    89.00

Drift at 89 t/h at 1000 rpm
condition  of capacity  90 um  45 um   5 um  verdict
as fitted        73.7%  99.15  91.65  22.36  on target
hard             76.0%  99.06  91.01  21.55  on target
soft             71.6%  99.23  92.23  23.17  on target

Fitted breakage rates
from um  to um   t/kWh
  25000  10000  0.8975
  10000   4000  1.5424
   4000   2000  1.5589
   2000   1000  1.1263
   1000    500  0.6811
    500    212  0.3558
    212    125  0.1919
    125     90  0.1395
     90     63  0.1052
     63     45  0.0767
     45     32  0.0567
     32     20  0.0400
     20     10  0.0223
     10      5  0.0110

Fitted separator: cut size 41.9 um at 900 rpm, sharpness 2.60, bypass 15.9%

The surveys, replayed in the fitted model
survey  feed t/h   rpm  circulating load  in the model  worst sieve miss
     1       105   900            109.4%        109.0%       0.33 points
     2        92  1150            126.2%        126.8%       0.34 points

Separator speeds in rpm, by how they end. The overloaded ones choke the mill.
feed t/h  holds     fragile  off target  overloaded  unresolved
93-95     -         -        900-1000    -           -
91        -         1000     900-950     -           -
87-89     1000      950      900         -           -
85        950-1000  900      -           -           -
83        900-1000  -        -           -           -
