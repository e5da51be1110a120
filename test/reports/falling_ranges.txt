Recommended: 94 t/h at 1100 rpm, using 41.02 kWh/t.
Tried 35 settings: 34 settled (34 on target), 1 overloaded, 0 unresolved.
Caution: that's the highest feed rate tried, so a higher one may work too.
Caution: that's the slowest speed tried, so a slower one may do better.

Best settings
feed t/h   rpm  kWh/t  mill load t/h  of capacity  circulating load
      94  1100  41.02          208.8        87.0%            122.2%
      94  1150  41.40          216.3        90.1%            130.1%
      94  1200  41.83          224.1        93.4%            138.4%
      94  1250  42.29          232.1        96.7%            146.9%

Percent passing at 94 t/h at 1100 rpm (41.02 kWh/t)
sieve um  clinker  discharge  rejects  product  target
   25000   100.00     100.00   100.00   100.00
   10000    68.00      99.94    99.89   100.00
    4000    41.00      99.87    99.77   100.00
    2000    27.00      99.78    99.59   100.00
    1000    18.00      99.55    99.19   100.00
     500    12.00      98.91    98.01   100.00
     212     7.50      96.55    93.73    99.99
     125     5.60      90.94    83.69    99.81
      90     4.70      84.05    71.69    99.16  at least 98.5: met
      63     3.90      74.43    55.88    97.09
      45     3.20      62.55    38.67    91.72  at least 91: met
      32     2.60      49.41    23.52    81.03
      20     1.90      34.73    12.28    62.15
      10     1.10      20.36     6.13    37.74
       5     0.60      11.42     3.32    21.32  at most 30: met
     t/h    94.00     208.84   114.84    94.00

Fitted breakage rates
from um  to um   t/kWh
  25000  10000  0.8975
  10000   4000  1.5424
   4000   2000  1.5589
   2000   1000  1.1263
   1000    500  0.6811
    500    212  0.3558
    212    125  0.1919
    125     90  0.1395
     90     63  0.1052
     63     45  0.0767
     45     32  0.0567
     32     20  0.0400
     20     10  0.0223
     10      5  0.0110

Fitted separator: cut size 41.9 um at 900 rpm, sharpness 2.60, bypass 15.9%

The surveys, replayed in the fitted model
survey  feed t/h   rpm  circulating load  in the model  worst sieve miss
     1       105   900            109.4%        109.0%       0.33 points
     2        92  1150            126.2%        126.8%       0.34 points

Separator speeds in rpm, by how they end. The overloaded ones choke the mill.
feed t/h  on target  off target  overloaded  unresolved
94        1100-1250  -           1300        -
70-92     1100-1300  -           -           -
