Recommended: 94 t/h at 1150 rpm, using 41.40 kWh/t.
Tried 42 settings: 39 settled (33 on target), 3 overloaded, 0 unresolved.
Of those on target, 20 held under drift and 13 didn't.
Without drift, the best would be 95 t/h at 1100 rpm.

Best settings
feed t/h   rpm  kWh/t  mill load t/h  of capacity  circulating load
      94  1150  41.40          216.3        90.1%            130.1%
      94  1175  41.61          220.2        91.7%            134.2%

Percent passing at 94 t/h at 1150 rpm (41.40 kWh/t)
sieve um  clinker  discharge  rejects  product  target
   25000   100.00     100.00   100.00   100.00
   10000    68.00      99.93    99.88   100.00
    4000    41.00      99.87    99.76   100.00
    2000    27.00      99.76    99.58   100.00
    1000    18.00      99.53    99.17   100.00
     500    12.00      98.86    97.98   100.00
     212     7.50      96.42    93.68    99.99
     125     5.60      90.72    83.73    99.82
      90     4.70      83.76    71.90    99.21  at least 98.5: met
      63     3.90      74.07    56.24    97.26
      45     3.20      62.08    38.99    92.12  at least 91: met
      32     2.60      48.78    23.52    81.65
      20     1.90      33.98    11.95    62.66
      10     1.10      19.74     5.81    37.87
       5     0.60      11.04     3.12    21.33  at most 30: met
     t/h    94.00     216.32   122.32    94.00

Drift at 94 t/h at 1150 rpm
condition     of capacity  90 um  45 um   5 um  verdict
as fitted           90.1%  99.21  92.12  21.33  on target
hard, coarse        92.3%  99.06  91.02  20.35  on target
hard, fine          97.2%  99.14  91.59  20.37  on target
soft, coarse        84.4%  99.27  92.58  22.29  on target
soft, fine          88.3%  99.33  93.09  22.32  on target

Fitted breakage rates
from um  to um   t/kWh
  25000  10000  0.8975
  10000   4000  1.5424
   4000   2000  1.5589
   2000   1000  1.1263
   1000    500  0.6811
    500    212  0.3558
    212    125  0.1919
    125     90  0.1395
     90     63  0.1052
     63     45  0.0767
     45     32  0.0567
     32     20  0.0400
     20     10  0.0223
     10      5  0.0110

Fitted separator: cut size 41.9 um at 900 rpm, sharpness 2.60, bypass 15.9%

The surveys, replayed in the fitted model
survey  feed t/h   rpm  circulating load  in the model  worst sieve miss
     1       105   900            109.4%        109.0%       0.33 points
     2        92  1150            126.2%        126.8%       0.34 points

Separator speeds in rpm, by how they end. The overloaded ones choke the mill.
feed t/h  holds      fragile         off target  overloaded  unresolved
100       -          -               1000-1125   1150-1200   -
95        -          1100-1200       1000        -           -
94        1150-1175  1100-1125,1200  1000        -           -
93        1150-1200  1100-1125       1000        -           -
92        1125-1200  1000-1100       -           -           -
90        1100-1200  1000            -           -           -
85        1000-1200  -               -           -           -
