Nothing is recommended: no setting settled and met every target.
Tried 9 settings: 1 settled (0 on target), 5 overloaded, 3 unresolved.
Caution: a setting is unresolved, and may work with more --max-passes.
Caution: the next sieve above 1000 um is over 3 times as wide, so don't rely on that target.
Caution: the next sieve above 5 um is over 3 times as wide, so don't rely on that target.
Caution: survey 1 put 220.0 t/h through the mill, which is above its capacity.

Fitted breakage rates
from um  to um   t/kWh
  25000   1000  0.5878
   1000    270  0.2901
    270     90  0.1233
     90     45  0.0694
     45     32  0.0676
     32     20  0.0468
     20      5  0.0092

Fitted separator: cut size 42.7 um at 900 rpm, sharpness 2.39, bypass 16.5%

The surveys, replayed in the fitted model
survey  feed t/h   rpm  circulating load  in the model  worst sieve miss
     1       105   900            109.5%        111.2%       0.45 points
     2        92  1150            126.3%        124.9%       0.41 points

Separator speeds in rpm, by how they end. The overloaded ones choke the mill.
feed t/h  on target  off target  overloaded  unresolved
110       -          -           900-1100    -
100       -          -           1000-1100   900
90        -          900         -           1000-1100
