Recommended: 93 t/h at 1300 rpm, using 43.25 kWh/t.
Tried 35 settings: 5 settled (5 on target), 30 overloaded, 0 unresolved.
Caution: that's the slowest speed tried, so a slower one may do better.
Caution: that's over 10% outside the surveyed speeds, so survey nearer to it first.

Best settings
feed t/h   rpm  kWh/t  mill load t/h  of capacity  circulating load
      93  1300  43.25          235.2        98.0%            152.9%

Percent passing at 93 t/h at 1300 rpm (43.25 kWh/t)
sieve um  clinker  discharge  rejects  product  target
   25000   100.00     100.00   100.00   100.00
   10000    68.00      99.93    99.88   100.00
    4000    41.00      99.85    99.75   100.00
    2000    27.00      99.74    99.56   100.00
    1000    18.00      99.48    99.14   100.00
     500    12.00      98.74    97.92   100.00
     212     7.50      96.17    93.66    99.99
     125     5.60      90.30    84.06    99.85
      90     4.70      83.27    72.75    99.35  at least 98.5: met
      63     3.90      73.50    57.66    97.74
      45     3.20      61.35    40.45    93.31  at least 91: met
      32     2.60      47.68    24.17    83.63
      20     1.90      32.45    11.46    64.56
      10     1.10      18.36     5.14    38.59
       5     0.60      10.16     2.70    21.58  at most 30: met
     t/h    93.00     235.23   142.23    93.00

Fitted breakage rates
from um  to um   t/kWh
  25000  10000  0.8975
  10000   4000  1.5424
   4000   2000  1.5589
   2000   1000  1.1263
   1000    500  0.6811
    500    212  0.3558
    212    125  0.1919
    125     90  0.1395
     90     63  0.1052
     63     45  0.0767
     45     32  0.0567
     32     20  0.0400
     20     10  0.0223
     10      5  0.0110

Fitted separator: cut size 41.9 um at 900 rpm, sharpness 2.60, bypass 15.9%

The surveys, replayed in the fitted model
survey  feed t/h   rpm  circulating load  in the model  worst sieve miss
     1       105   900            109.4%        109.0%       0.33 points
     2        92  1150            126.2%        126.8%       0.34 points

Separator speeds in rpm, by how they end. The overloaded ones choke the mill.
feed t/h  on target  off target  overloaded  unresolved
94-95     -          -           1300-1600   -
93        1300       -           1350-1600   -
91-92     1300-1350  -           1400-1600   -
