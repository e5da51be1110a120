Nothing is recommended: no setting settled and met every target.
Tried 1 setting: 1 settled (0 on target), 0 overloaded, 0 unresolved.
Of those on target, 0 held under drift and 0 didn't.

Percent passing at 98.5 t/h at 1104.5 rpm (39.17 kWh/t)
sieve um  clinker  discharge  rejects  product  target
   25000   100.00     100.00   100.00   100.00
   10000    68.00      99.93    99.87   100.00
    4000    41.00      99.85    99.73   100.00
    2000    27.00      99.73    99.53   100.00
    1000    18.00      99.47    99.07   100.00
     500    12.00      98.71    97.74   100.00
     212     7.50      96.04    93.06    99.98
     125     5.60      89.91    82.46    99.78
      90     4.70      82.53    70.06    99.06  at least 98.5: met
      63     3.90      72.36    53.93    96.80
      45     3.20      60.01    36.63    90.99  at least 91: MISSED by under 0.01
      32     2.60      46.67    21.75    79.71
      20     1.90      32.25    11.05    60.35
      10     1.10      18.66     5.42    36.22
       5     0.60      10.46     2.93    20.43  at most 30: met
     t/h    98.50     229.10   130.60    98.50

Drift at 98.5 t/h at 1104.5 rpm
condition  of capacity  90 um  45 um   5 um  verdict
as fitted        95.5%  99.06  90.99  20.43  off target by under 0.01
coarse           92.5%  99.00  90.60  20.42  off target
fine             98.8%  99.11  91.39  20.44  on target

Fitted breakage rates
from um  to um   t/kWh
  25000  10000  0.8975
  10000   4000  1.5424
   4000   2000  1.5589
   2000   1000  1.1263
   1000    500  0.6811
    500    212  0.3558
    212    125  0.1919
    125     90  0.1395
     90     63  0.1052
     63     45  0.0767
     45     32  0.0567
     32     20  0.0400
     20     10  0.0223
     10      5  0.0110

Fitted separator: cut size 41.9 um at 900 rpm, sharpness 2.60, bypass 15.9%

The surveys, replayed in the fitted model
survey  feed t/h   rpm  circulating load  in the model  worst sieve miss
     1       105   900            109.4%        109.0%       0.33 points
     2        92  1150            126.2%        126.8%       0.34 points

Separator speeds in rpm, by how they end. The overloaded ones choke the mill.
feed t/h  holds  fragile  off target  overloaded  unresolved
98.5      -      -        1104.5      -           -
