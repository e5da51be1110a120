Recommended: 86 t/h at 890 rpm, using 43.43 kWh/t.
Tried 155 settings: 155 settled (15 on target), 0 overloaded, 0 unresolved.
Caution: a faster separator than any tried may give more output.

Best settings
feed t/h  rpm  kWh/t  mill load t/h  of capacity  circulating load
      86  890  43.43          155.7        64.9%             81.0%

Percent passing at 86 t/h at 890 rpm (43.43 kWh/t)
sieve um  clinker  discharge  rejects  product  target
   25000   100.00     100.00   100.00   100.00
   10000    68.00      99.96    99.92   100.00
    4000    41.00      99.93    99.84   100.00
    2000    27.00      99.87    99.71   100.00
    1000    18.00      99.74    99.41   100.00
     500    12.00      99.33    98.50   100.00
     212     7.50      97.70    94.89    99.99
     125     5.60      93.39    85.49    99.79
      90     4.70      87.69    73.66    99.06  at least 98.5: met
      63     3.90      79.42    58.03    96.75
      45     3.20      68.91    41.60    91.05  at least 91: met
      32     2.60      56.92    27.68    80.60
      20     1.90      42.51    16.96    63.21
      10     1.10      26.44     9.61    40.08
       5     0.60      15.13     5.39    23.01  at most 30: met
     t/h    86.00     155.68    69.68    86.00

Fitted breakage rates
from um  to um   t/kWh
  25000  10000  0.8975
  10000   4000  1.5424
   4000   2000  1.5589
   2000   1000  1.1263
   1000    500  0.6811
    500    212  0.3558
    212    125  0.1919
    125     90  0.1395
     90     63  0.1052
     63     45  0.0767
     45     32  0.0567
     32     20  0.0400
     20     10  0.0223
     10      5  0.0110

Fitted separator: cut size 41.9 um at 900 rpm, sharpness 2.60, bypass 15.9%

The surveys, replayed in the fitted model
survey  feed t/h   rpm  circulating load  in the model  worst sieve miss
     1       105   900            109.4%        109.0%       0.33 points
     2        92  1150            126.2%        126.8%       0.34 points

Separator speeds in rpm, by how they end. The overloaded ones choke the mill.
feed t/h  on target  off target  overloaded  unresolved
88-90     -          600-900     -           -
86        890-900    600-880     -           -
84        860-900    600-850     -           -
82        830-900    600-820     -           -
