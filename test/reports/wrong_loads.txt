Recommended: 160 t/h at 900 rpm, using 28.27 kWh/t.
Tried 30 settings: 24 settled (14 on target), 6 overloaded, 0 unresolved.
Caution: the model fits survey 1 poorly, so don't rely on these results.
Caution: the model fits survey 2 poorly, so don't rely on these results.

Best settings
feed t/h  rpm  kWh/t  mill load t/h  of capacity  circulating load
     160  900  28.27          310.3        79.6%             94.0%

Percent passing at 160 t/h at 900 rpm (28.27 kWh/t)
sieve um  clinker  discharge  rejects  product  target
   25000   100.00     100.00   100.00   100.00
      90    11.35      90.65    80.71    99.99
      45     9.30      70.30    46.96    92.23  at least 92: met
     t/h   160.00     310.32   150.33   160.00

Fitted breakage rates
from um  to um   t/kWh
  25000     90  0.1698
     90     45  0.0959

Fitted separator: cut size 29.2 um at 990 rpm, sharpness 2.06, bypass 0.0%

The surveys, replayed in the fitted model
survey  feed t/h  rpm  circulating load  in the model  worst sieve miss
     1        94  990             87.4%         77.7%       1.24 points
     2        81  920             53.4%         63.1%       0.76 points

Separator speeds in rpm, by how they end. The overloaded ones choke the mill.
feed t/h  on target  off target  overloaded  unresolved
180       -          700-900     1000-1200   -
170       -          700-1000    1100-1200   -
160       900-1100   700-800     1200        -
150       800-1200   700         -           -
140       700-1200   -           -           -
