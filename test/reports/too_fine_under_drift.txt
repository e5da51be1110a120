Nothing is recommended: no setting settled and met every target.
Tried 1 setting: 1 settled (0 on target), 0 overloaded, 0 unresolved.
Of those on target, 0 held under drift and 0 didn't.

Percent passing at 85 t/h at 1050 rpm (44.97 kWh/t)
sieve um  clinker  discharge  rejects  product  target
   25000   100.00     100.00   100.00   100.00
   10000    68.00      99.96    99.92   100.00
    4000    41.00      99.92    99.83   100.00
    2000    27.00      99.85    99.71   100.00
    1000    18.00      99.71    99.41   100.00
     500    12.00      99.26    98.50   100.00
     212     7.50      97.52    95.00    99.99
     125     5.60      93.03    86.08    99.85
      90     4.70      87.20    74.87    99.29
      63     3.90      78.79    59.72    97.50
      45     3.20      68.03    42.84    92.76  88 to 92: MISSED
      32     2.60      55.60    27.56    83.12
      20     1.90      40.74    15.57    65.44
      10     1.10      24.77     8.24    41.00
       5     0.60      14.02     4.52    23.34
     t/h    85.00     168.43    83.43    85.00

Drift at 85 t/h at 1050 rpm
condition  of capacity  45 um  verdict
as fitted        70.2%  92.76  off target
hard                 -      -  unresolved
soft             67.8%  93.39  off target

Fitted breakage rates
from um  to um   t/kWh
  25000  10000  0.8975
  10000   4000  1.5424
   4000   2000  1.5589
   2000   1000  1.1263
   1000    500  0.6811
    500    212  0.3558
    212    125  0.1919
    125     90  0.1395
     90     63  0.1052
     63     45  0.0767
     45     32  0.0567
     32     20  0.0400
     20     10  0.0223
     10      5  0.0110

Fitted separator: cut size 41.9 um at 900 rpm, sharpness 2.60, bypass 15.9%

The surveys, replayed in the fitted model
survey  feed t/h   rpm  circulating load  in the model  worst sieve miss
     1       105   900            109.4%        109.0%       0.33 points
     2        92  1150            126.2%        126.8%       0.34 points

Separator speeds in rpm, by how they end. The overloaded ones choke the mill.
feed t/h  holds  fragile  off target  overloaded  unresolved
85        -      -        1050        -           -
