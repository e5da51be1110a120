Recommended: 130 t/h at 900 rpm, using 28.78 kWh/t.
Tried 42 settings: 21 settled (15 on target), 21 overloaded, 0 unresolved.
Caution: that's over 10% outside the surveyed speeds, so survey nearer to it first.

Best settings
feed t/h  rpm  kWh/t  mill load t/h  of capacity  circulating load
     130  900  28.78          284.5        98.1%            118.8%

Percent passing at 130 t/h at 900 rpm (28.78 kWh/t)
sieve um  clinker  discharge  rejects  product  target
   25000   100.00     100.00   100.00   100.00
      90     5.10      85.80    73.85   100.00
      45     3.20      62.14    36.62    92.48  at least 92: met
     t/h   130.00     284.49   154.49   130.00

Fitted breakage rates
from um  to um   t/kWh
  25000     90  0.1429
     90     45  0.0937

Fitted separator: cut size 24.4 um at 1150 rpm, sharpness 2.46, bypass 1.5%

The surveys, replayed in the fitted model
survey  feed t/h   rpm  circulating load  in the model  worst sieve miss
     1        98  1150            146.1%        146.5%       0.30 points

Separator speeds in rpm, by how they end. The overloaded ones choke the mill.
feed t/h  on target  off target  overloaded  unresolved
150       -          700         800-1300    -
140       -          700-800     900-1300    -
130       900        700-800     1000-1300   -
120       800-1000   700         1100-1300   -
110       700-1100   -           1200-1300   -
100       700-1200   -           1300        -
