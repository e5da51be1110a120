Recommended: 92 t/h at 1150 rpm, using 42.30 kWh/t.
Tried 6 settings: 5 settled (3 on target), 1 overloaded, 0 unresolved.

Best settings
feed t/h   rpm  kWh/t  mill load t/h  of capacity  circulating load
      92  1150  42.30          207.6        86.5%            125.6%
      85   900  44.00          153.7        64.0%             80.8%
      85  1150  45.79          179.1        74.6%            110.7%

Percent passing at 92 t/h at 1150 rpm (42.30 kWh/t)
sieve um  clinker  discharge  rejects  product  target
   25000   100.00     100.00   100.00   100.00
   10000    68.00      99.94    99.89   100.00
    4000    41.00      99.88    99.78   100.00
    2000    27.00      99.78    99.61   100.00
    1000    18.00      99.57    99.22   100.00
     500    12.00      98.94    98.09   100.00
     212     7.50      96.64    93.97    99.99
     125     5.60      91.17    84.28    99.83
      90     4.70      84.43    72.64    99.25  at least 98.5: met
      63     3.90      74.98    57.14    97.39
      45     3.20      63.21    39.94    92.44  at least 91: met
      32     2.60      50.02    24.36    82.26
      20     1.90      35.12    12.52    63.51
      10     1.10      20.52     6.13    38.59
       5     0.60      11.48     3.30    21.75  at most 30: met
     t/h    92.00     207.58   115.58    92.00

Fitted breakage rates
from um  to um   t/kWh
  25000  10000  0.8975
  10000   4000  1.5424
   4000   2000  1.5589
   2000   1000  1.1263
   1000    500  0.6811
    500    212  0.3558
    212    125  0.1919
    125     90  0.1395
     90     63  0.1052
     63     45  0.0767
     45     32  0.0567
     32     20  0.0400
     20     10  0.0223
     10      5  0.0110

Fitted separator: cut size 41.9 um at 900 rpm, sharpness 2.60, bypass 15.9%

The surveys, replayed in the fitted model
survey  feed t/h   rpm  circulating load  in the model  worst sieve miss
     1       105   900            109.4%        109.0%       0.33 points
     2        92  1150            126.2%        126.8%       0.34 points

Separator speeds in rpm, by how they end. The overloaded ones choke the mill.
feed t/h  on target  off target  overloaded  unresolved
105       -          900         1150        -
92        1150       900         -           -
85        900-1150   -           -           -
