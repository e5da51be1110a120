Recommended: 90 t/h at 1100 rpm, using 42.84 kWh/t.
Tried 91 settings: 64 settled (38 on target), 27 overloaded, 0 unresolved.
Of those on target, 25 held under drift and 13 didn't.
Without drift, the best would be 95 t/h at 1050 rpm.

Best settings
feed t/h   rpm  kWh/t  mill load t/h  of capacity  circulating load
      90  1100  42.84          192.6        80.3%            114.0%
      90  1150  43.24          199.1        83.0%            121.2%
      90  1200  43.69          205.9        85.8%            128.7%

Percent passing at 90 t/h at 1100 rpm (42.84 kWh/t)
sieve um  clinker  discharge  rejects  product  target
   25000   100.00     100.00   100.00   100.00
   10000    68.00      99.95    99.90   100.00
    4000    41.00      99.89    99.80   100.00
    2000    27.00      99.81    99.64   100.00
    1000    18.00      99.62    99.29   100.00
     500    12.00      99.06    98.23   100.00
     212     7.50      96.96    94.30    99.99
     125     5.60      91.81    84.78    99.83
      90     4.70      85.36    73.18    99.24  at least 98.5: met
      63     3.90      76.23    57.71    97.36
      45     3.20      64.79    40.60    92.37  at least 91: met
      32     2.60      51.86    25.21    82.25
      20     1.90      37.00    13.47    63.84
      10     1.10      21.95     6.82    39.20
       5     0.60      12.34     3.70    22.18  at most 30: met
     t/h    90.00     192.61   102.61    90.00

Drift at 90 t/h at 1100 rpm
condition     of capacity  90 um  45 um   5 um  verdict
as fitted           80.3%  99.24  92.37  22.18  on target
hard, coarse        82.0%  99.10  91.31  21.16  on target
hard, fine          85.9%  99.18  91.88  21.18  on target
soft, coarse        75.6%  99.30  92.79  23.17  on target
soft, fine          78.8%  99.36  93.30  23.20  on target

Fitted breakage rates
from um  to um   t/kWh
  25000  10000  0.8975
  10000   4000  1.5424
   4000   2000  1.5589
   2000   1000  1.1263
   1000    500  0.6811
    500    212  0.3558
    212    125  0.1919
    125     90  0.1395
     90     63  0.1052
     63     45  0.0767
     45     32  0.0567
     32     20  0.0400
     20     10  0.0223
     10      5  0.0110

Fitted separator: cut size 41.9 um at 900 rpm, sharpness 2.60, bypass 15.9%

The surveys, replayed in the fitted model
survey  feed t/h   rpm  circulating load  in the model  worst sieve miss
     1       105   900            109.4%        109.0%       0.33 points
     2        92  1150            126.2%        126.8%       0.34 points

Separator speeds in rpm, by how they end. The overloaded ones choke the mill.
feed t/h  holds      fragile              off target  overloaded  unresolved
110       -          -                    800-900     950-1400    -
105       -          -                    800-1000    1050-1400   -
100       -          -                    800-1100    1150-1400   -
95        -          1050-1250            800-1000    1300-1400   -
90        1100-1300  1000-1050,1350-1400  800-950     -           -
85        1000-1400  900-950              800-850     -           -
80        900-1400   800-850              -           -           -
