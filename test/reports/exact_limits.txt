Recommended: 80 t/h at 810.18 rpm, using 46.28 kWh/t.
Tried 1 setting: 1 settled (1 on target), 0 overloaded, 0 unresolved.

Best settings
feed t/h     rpm  kWh/t  mill load t/h  of capacity  circulating load
      80  810.18  46.28          133.7        55.7%             67.1%

Percent passing at 80 t/h at 810.18 rpm (46.28 kWh/t)
sieve um  clinker  discharge  rejects  product  target
   25000   100.00     100.00   100.00   100.00
    1000    18.00      99.80    99.50   100.00
     212     7.50      98.18    95.48    99.99
      90     4.70      89.64    75.44    99.16
      45     3.20      72.69    44.55    91.58  at least 88: met
      20     1.90      47.16    20.42    65.10
      10     1.10      30.78    12.16    43.28
       5     0.60      18.24     7.04    25.75
     2.1     0.30       8.62     3.31    12.19
     0.7     0.10       3.46     1.33     4.89  at most 6: met
     t/h    80.00     133.69    53.69    80.00

Fitted breakage rates
from um  to um   t/kWh
  25000   1000  0.5874
   1000    212  0.2947
    212     90  0.1181
     90     45  0.0684
     45     20  0.0349
     20     10  0.0307
     10      5  0.0170
      5    2.1  0.0046
    2.1    0.7  0.0002

Fitted separator: cut size 41.4 um at 900.2 rpm, sharpness 2.37, bypass 15.4%

The surveys, replayed in the fitted model
survey  feed t/h    rpm  circulating load  in the model  worst sieve miss
     1       105  900.2            109.4%        109.8%       0.36 points
     2        92   1150            126.7%        126.7%       0.68 points

Separator speeds in rpm, by how they end. The overloaded ones choke the mill.
feed t/h  on target  off target  overloaded  unresolved
80        810.18     -           -           -
