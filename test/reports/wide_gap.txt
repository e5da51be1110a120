Recommended: 105 t/h at 900 rpm, using 35.62 kWh/t.
Tried 1 setting: 1 settled (1 on target), 0 overloaded, 0 unresolved.
Caution: the next sieve above 90 um is over 3 times as wide, so don't rely on that target.

Best settings
feed t/h  rpm  kWh/t  mill load t/h  of capacity  circulating load
     105  900  35.62          225.4        93.9%            114.7%

Percent passing at 105 t/h at 900 rpm (35.62 kWh/t)
sieve um  clinker  discharge  rejects  product  target
   25000   100.00     100.00   100.00   100.00
      90     4.70      81.38    65.15    99.99  at least 99.5: met
      63     3.90      70.64    48.45    96.08
      45     3.20      58.14    32.29    87.78
      32     2.60      45.29    19.73    74.60
      20     1.90      31.68    10.92    55.48
      10     1.10      18.62     5.70    33.44
       5     0.60      10.53     3.13    19.00
     t/h   105.00     225.38   120.39   105.00

Fitted breakage rates
from um  to um   t/kWh
  25000     90  0.0942
     90     63  0.1254
     63     45  0.0897
     45     32  0.0653
     32     20  0.0456
     20     10  0.0256
     10      5  0.0133

Fitted separator: cut size 42.5 um at 900 rpm, sharpness 2.41, bypass 15.8%

The surveys, replayed in the fitted model
survey  feed t/h   rpm  circulating load  in the model  worst sieve miss
     1       105   900            109.5%        113.6%       1.49 points
     2        92  1150            126.2%        126.4%       0.86 points

Separator speeds in rpm, by how they end. The overloaded ones choke the mill.
feed t/h  on target  off target  overloaded  unresolved
105       900        -           -           -
