Recommended: 96 t/h at 1100 rpm, using 40.16 kWh/t.
Tried 238 settings: 133 settled (60 on target), 105 overloaded, 0 unresolved.

Best settings
feed t/h   rpm  kWh/t  mill load t/h  of capacity  circulating load
      96  1100  40.16          217.3        90.6%            126.4%
      96  1150  40.54          225.3        93.9%            134.7%

Percent passing at 96 t/h at 1100 rpm (40.16 kWh/t)
sieve um  clinker  discharge  rejects  product  target
   25000   100.00     100.00   100.00   100.00
   10000    68.00      99.93    99.88   100.00
    4000    41.00      99.86    99.75   100.00
    2000    27.00      99.76    99.56   100.00
    1000    18.00      99.52    99.14   100.00
     500    12.00      98.82    97.89   100.00
     212     7.50      96.33    93.44    99.99
     125     5.60      90.50    83.14    99.79
      90     4.70      83.39    70.95    99.11  at least 98.5: met
      63     3.90      73.53    54.99    96.95
      45     3.20      61.43    37.74    91.38  at least 91: met
      32     2.60      48.20    22.71    80.42
      20     1.90      33.64    11.73    61.33
      10     1.10      19.61     5.81    37.05
       5     0.60      11.00     3.15    20.91  at most 30: met
     t/h    96.00     217.33   121.34    96.00

Fitted breakage rates
from um  to um   t/kWh
  25000  10000  0.8975
  10000   4000  1.5424
   4000   2000  1.5589
   2000   1000  1.1263
   1000    500  0.6811
    500    212  0.3558
    212    125  0.1919
    125     90  0.1395
     90     63  0.1052
     63     45  0.0767
     45     32  0.0567
     32     20  0.0400
     20     10  0.0223
     10      5  0.0110

Fitted separator: cut size 41.9 um at 900 rpm, sharpness 2.60, bypass 15.9%

The surveys, replayed in the fitted model
survey  feed t/h   rpm  circulating load  in the model  worst sieve miss
     1       105   900            109.4%        109.0%       0.33 points
     2        92  1150            126.2%        126.8%       0.34 points

Separator speeds in rpm, by how they end. The overloaded ones choke the mill.
feed t/h  on target  off target  overloaded  unresolved
125       -          -           700-1500    -
120       -          700         750-1500    -
115       -          700-800     850-1500    -
110       -          700-900     950-1500    -
105       -          700-1000    1050-1500   -
100       -          700-1100    1150-1500   -
96        1100-1200  700-1050    1250-1500   -
94-95.5   1050-1250  700-1000    1300-1500   -
90        1000-1400  700-950     1450-1500   -
85        900-1500   700-850     -           -
80        800-1500   700-750     -           -
