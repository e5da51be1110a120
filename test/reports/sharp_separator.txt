Recommended: 100 t/h at 1200 rpm, using 42.66 kWh/t.
Tried 45 settings: 25 settled (20 on target), 20 overloaded, 0 unresolved.
Caution: the surveys don't show how sharp the separator is, so don't rely on speeds far from theirs.

Best settings
feed t/h   rpm  kWh/t  mill load t/h  of capacity  circulating load
     100  1200  42.66          303.5        94.0%            203.5%

Percent passing at 100 t/h at 1200 rpm (42.66 kWh/t)
sieve um  clinker  discharge  rejects  product  target
   25000   100.00     100.00   100.00   100.00
      90     4.05      84.36    76.68   100.00
      45     2.75      54.05    33.36    96.15  at least 96: met
     t/h   100.00     303.50   203.51   100.00

Fitted breakage rates
from um  to um   t/kWh
  25000     90  0.1063
     90     45  0.0574

Fitted separator: cut size 49.2 um at 1200 rpm, sharpness 10.00, bypass 41.4%

The surveys, replayed in the fitted model
survey  feed t/h   rpm  circulating load  in the model  worst sieve miss
     1        90  1200            182.9%        175.0%       0.80 points
     2        78  1205            141.6%        147.5%       0.70 points

Separator speeds in rpm, by how they end. The overloaded ones choke the mill.
feed t/h  on target  off target  overloaded  unresolved
110-140   -          -           1100-1300   -
90-100    1200-1300  1100-1150   -           -
80        1150-1300  1100        -           -
60-70     1100-1300  -           -           -
