Recommended: 99 t/h at 1150 rpm, using 39.31 kWh/t.
Tried 238 settings: 128 settled (51 on target), 110 overloaded, 0 unresolved.

Best settings
feed t/h   rpm  kWh/t  mill load t/h  of capacity  circulating load
      99  1150  39.31          239.4        99.8%            141.8%
      98  1100  39.34          226.1        94.2%            130.7%
      98  1150  39.71          234.6        97.8%            139.4%

Percent passing at 99 t/h at 1150 rpm (39.31 kWh/t)
sieve um  clinker  discharge  rejects  product  target
   25000   100.00     100.00   100.00   100.00
   10000    68.00      99.92    99.86   100.00
    4000    41.00      99.84    99.72   100.00
    2000    27.00      99.71    99.51   100.00
    1000    18.00      99.43    99.03   100.00
     500    12.00      98.63    97.67   100.00
     212     7.50      95.85    92.94    99.98
     125     5.60      89.57    82.36    99.79
      90     4.70      82.07    70.07    99.10  at least 98.5: met
      63     3.90      71.78    54.05    96.93
      45     3.20      59.28    36.70    91.30  at least 91: met
      32     2.60      45.78    21.56    80.12
      20     1.90      31.29    10.64    60.59
      10     1.10      17.93     5.09    36.15
       5     0.60      10.02     2.73    20.35  at most 30: met
     t/h    99.00     239.42   140.42    99.00

Fitted breakage rates
from um  to um   t/kWh
  25000  10000  0.8975
  10000   4000  1.5424
   4000   2000  1.5589
   2000   1000  1.1263
   1000    500  0.6811
    500    212  0.3558
    212    125  0.1919
    125     90  0.1395
     90     63  0.1052
     63     45  0.0767
     45     32  0.0567
     32     20  0.0400
     20     10  0.0223
     10      5  0.0110

Fitted separator: cut size 41.9 um at 900 rpm, sharpness 2.60, bypass 15.9%

The surveys, replayed in the fitted model
survey  feed t/h   rpm  circulating load  in the model  worst sieve miss
     1       105   900            109.4%        109.0%       0.33 points
     2        92  1150            126.2%        126.8%       0.34 points

Separator speeds in rpm, by how they end. The overloaded ones choke the mill.
feed t/h  on target  off target  overloaded  unresolved
125       -          -           700-1500    -
120       -          700         750-1500    -
115       -          700-800     850-1500    -
110       -          700-900     950-1500    -
105       -          700-1000    1050-1500   -
100       -          700-1100    1150-1500   -
99        1150       700-1100    1200-1500   -
98        1100-1150  700-1050    1200-1500   -
96-97     1100-1200  700-1050    1250-1500   -
95        1050-1250  700-1000    1300-1500   -
90        1000-1400  700-950     1450-1500   -
85        900-1500   700-850     -           -
80        800-1500   700-750     -           -
