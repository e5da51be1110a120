Recommended: 93 t/h at 1200 rpm, using 39.05 kWh/t.
Tried 189 settings: 150 settled (77 on target), 39 overloaded, 0 unresolved.
Caution: survey 1's mill drew 3600 kW, but the settings were tried at 3300 kW.
Caution: survey 2's mill drew 3000 kW, but the settings were tried at 3300 kW.

Best settings
feed t/h   rpm  kWh/t  mill load t/h  of capacity  circulating load
      93  1200  39.05          239.5        99.8%            157.6%

Percent passing at 93 t/h at 1200 rpm (39.05 kWh/t)
sieve um  clinker  discharge  rejects  product  target
   25000   100.00     100.00   100.00   100.00
   10000    68.00      99.92    99.87   100.00
    4000    41.00      99.80    99.67   100.00
    2000    27.00      99.66    99.44   100.00
    1000    18.00      99.34    98.92   100.00
     500    12.00      98.47    97.50   100.00
     212     7.50      95.42    92.53    99.98
     125     5.60      88.74    81.72    99.79
      90     4.70      80.97    69.46    99.11  at least 98.5: met
      63     3.90      70.31    53.40    96.95
      45     3.20      57.46    35.97    91.32  at least 91: met
      32     2.60      43.72    20.69    79.99
      20     1.90      29.29     9.78    60.04
      10     1.10      16.54     4.52    35.47
       5     0.60       9.20     2.41    19.90  at most 30: met
     t/h    93.00     239.52   146.52    93.00

Fitted breakage rates
from um  to um   t/kWh
  25000  10000  0.9478
  10000   4000  1.3434
   4000   2000  1.6240
   2000   1000  1.1500
   1000    500  0.6975
    500    212  0.3547
    212    125  0.1913
    125     90  0.1405
     90     63  0.1051
     63     45  0.0767
     45     32  0.0567
     32     20  0.0398
     20     10  0.0224
     10      5  0.0109

Fitted separator: cut size 39.8 um at 950 rpm, sharpness 2.61, bypass 15.9%

The surveys, replayed in the fitted model
survey  feed t/h   rpm  circulating load  in the model  worst sieve miss
     1       100   950            109.8%        109.7%       0.05 points
     2        80  1150            134.5%        134.6%       0.06 points

Separator speeds in rpm, by how they end. The overloaded ones choke the mill.
feed t/h  on target  off target  overloaded  unresolved
99-100    -          900-1000    1050-1300   -
97-98     -          900-1050    1100-1300   -
95-96     -          900-1100    1150-1300   -
94        -          900-1150    1200-1300   -
93        1200       900-1150    1250-1300   -
92        1150-1200  900-1100    1250-1300   -
91        1150-1250  900-1100    1300        -
90        1100-1250  900-1050    1300        -
88-89     1100-1300  900-1050    -           -
86-87     1050-1300  900-1000    -           -
83-85     1000-1300  900-950     -           -
80-82     950-1300   900         -           -
