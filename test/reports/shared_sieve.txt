Recommended: 96 t/h at 1100 rpm, using 40.16 kWh/t.
Tried 35 settings: 32 settled (25 on target), 3 overloaded, 0 unresolved.
Of those on target, 7 held under drift and 18 didn't.
Without drift, the best would be 100 t/h at 1050 rpm.

Best settings
feed t/h   rpm  kWh/t  mill load t/h  of capacity  circulating load
      96  1100  40.16          217.3        90.6%            126.4%
      94  1050  40.66          201.6        84.0%            114.5%

Percent passing at 96 t/h at 1100 rpm (40.16 kWh/t)
sieve um  clinker  discharge  rejects  product  target
   25000   100.00     100.00   100.00   100.00
   10000    68.00      99.93    99.88   100.00
    4000    41.00      99.86    99.75   100.00
    2000    27.00      99.76    99.56   100.00
    1000    18.00      99.52    99.14   100.00
     500    12.00      98.82    97.89   100.00  at least 99.95: met
     212     7.50      96.33    93.44    99.99
     125     5.60      90.50    83.14    99.79
      90     4.70      83.39    70.95    99.11
      63     3.90      73.53    54.99    96.95
      45     3.20      61.43    37.74    91.38  at most 93: met; at least 90: met
      32     2.60      48.20    22.71    80.42
      20     1.90      33.64    11.73    61.33
      10     1.10      19.61     5.81    37.05
       5     0.60      11.00     3.15    20.91
     t/h    96.00     217.33   121.34    96.00

Drift at 96 t/h at 1100 rpm
condition  of capacity  500 um  45 um  verdict
as fitted        90.6%  100.00  91.38  on target
hard             96.5%  100.00  90.22  on target
soft             85.7%  100.00  92.35  on target

Fitted breakage rates
from um  to um   t/kWh
  25000  10000  0.8975
  10000   4000  1.5424
   4000   2000  1.5589
   2000   1000  1.1263
   1000    500  0.6811
    500    212  0.3558
    212    125  0.1919
    125     90  0.1395
     90     63  0.1052
     63     45  0.0767
     45     32  0.0567
     32     20  0.0400
     20     10  0.0223
     10      5  0.0110

Fitted separator: cut size 41.9 um at 900 rpm, sharpness 2.60, bypass 15.9%

The surveys, replayed in the fitted model
survey  feed t/h   rpm  circulating load  in the model  worst sieve miss
     1       105   900            109.4%        109.0%       0.33 points
     2        92  1150            126.2%        126.8%       0.34 points

Separator speeds in rpm, by how they end. The overloaded ones choke the mill.
feed t/h  holds      fragile         off target  overloaded  unresolved
102       -          -               950-1050    1100-1150   -
100       -          1050-1100       950-1000    1150        -
98        -          1000-1150       950         -           -
96        1100       1000-1050,1150  950         -           -
92-94     1050-1100  950-1000,1150   -           -           -
90        1000-1050  950,1100-1150   -           -           -
