Nothing is recommended: no setting settled and met every target.
Tried 1 setting: 1 settled (0 on target), 0 overloaded, 0 unresolved.

Percent passing at 95 t/h at 1039.5 rpm (40.16 kWh/t)
sieve um  clinker  discharge  rejects  product  target
   25000   100.00     100.00   100.00   100.00
   10000    68.00      99.94    99.89   100.00
    4000    41.00      99.88    99.77   100.00
    2000    27.00      99.78    99.59   100.00
    1000    18.00      99.56    99.18   100.00
     500    12.00      98.93    97.99   100.00
     212     7.50      96.59    93.63    99.99
     125     5.60      90.99    83.34    99.78  at least 99.95: MISSED
      90     4.70      84.08    71.04    99.06  at least 98.5: met
      63     3.90      74.44    54.97    96.78
      45     3.20      62.58    37.83    91.00  at least 91: MISSED by under 0.01
      32     2.60      49.59    23.17    79.93
      20     1.90      35.11    12.45    61.12
      10     1.10      20.75     6.39    37.24
       5     0.60      11.69     3.49    21.09  at most 30: met
     t/h    95.00     204.07   109.07    95.00

Fitted breakage rates
from um  to um   t/kWh
  25000  10000  0.8975
  10000   4000  1.5424
   4000   2000  1.5589
   2000   1000  1.1263
   1000    500  0.6811
    500    212  0.3558
    212    125  0.1919
    125     90  0.1395
     90     63  0.1052
     63     45  0.0767
     45     32  0.0567
     32     20  0.0400
     20     10  0.0223
     10      5  0.0110

Fitted separator: cut size 41.9 um at 900 rpm, sharpness 2.60, bypass 15.9%

The surveys, replayed in the fitted model
survey  feed t/h   rpm  circulating load  in the model  worst sieve miss
     1       105   900            109.4%        109.0%       0.33 points
     2        92  1150            126.2%        126.8%       0.34 points

Separator speeds in rpm, by how they end. The overloaded ones choke the mill.
feed t/h  on target  off target  overloaded  unresolved
95        -          1039.5      -           -
