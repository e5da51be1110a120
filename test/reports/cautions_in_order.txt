Recommended: 90 t/h at 790 rpm, using 40.80 kWh/t.
Tried 10 settings: 6 settled (6 on target), 2 overloaded, 2 unresolved.
Caution: a higher feed rate is unresolved, and may work with more --max-passes.
Caution: that's the slowest speed tried, so a slower one may do better.
Caution: that's over 10% outside the surveyed speeds, so survey nearer to it first.
Caution: the next sieve above 5 um is over 3 times as wide, so don't rely on that target.
Caution: survey 1 put 220.2 t/h through the mill, which is above its capacity.
Caution: survey 1's separator drew 140 kW, but the model gives 240 kW.
Caution: survey 1's mill drew 3620 kW, but the settings were tried at 3510 kW.
Caution: survey 1's clinker differs from the average that the settings were tried with.
Caution: survey 2's separator drew 600 kW, but the model gives 500 kW.
Caution: survey 2's mill drew 3400 kW, but the settings were tried at 3510 kW.
Caution: survey 2's clinker differs from the average that the settings were tried with.

Best settings
feed t/h  rpm  kWh/t  mill load t/h  of capacity  circulating load
      90  790  40.80          159.5        74.2%             77.2%

Percent passing at 90 t/h at 790 rpm (40.80 kWh/t)
sieve um  clinker  discharge  rejects  product  target
   25000   100.00     100.00   100.00   100.00
    1000    24.00      99.69    99.29   100.00
     212    10.75      97.48    94.23    99.98
      90     7.10      86.87    71.43    98.80
      45     5.60      67.59    39.50    89.28  at least 88: met
      20     2.95      41.56    16.92    60.59
       5     0.80      15.20     5.73    22.51  at most 30: met
     t/h    90.00     159.49    69.49    90.00

Fitted breakage rates
from um  to um   t/kWh
  25000   1000  0.5718
   1000    212  0.2975
    212     90  0.1188
     90     45  0.0684
     45     20  0.0354
     20      5  0.0115

Fitted separator: cut size 41.5 um at 900 rpm, sharpness 2.34, bypass 16.3%

The surveys, replayed in the fitted model
survey  feed t/h   rpm  circulating load  in the model  worst sieve miss
     1       105   900            109.7%        110.0%       0.33 points
     2        92  1150            126.9%        126.7%       0.27 points

Separator speeds in rpm, by how they end. The overloaded ones choke the mill.
feed t/h  on target  off target  overloaded  unresolved
110       -          -           790-800     -
100       -          -           -           790-800
70-90     790-800    -           -           -
