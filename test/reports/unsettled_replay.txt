Nothing is recommended: no setting settled and met every target.
Tried 1 setting: 0 settled (0 on target), 1 overloaded, 0 unresolved.
Caution: the model fits survey 1 poorly, so don't rely on these results.
Caution: survey 1 put 45986.6 t/h through the mill, which is above its capacity.

Fitted breakage rates
from um  to um   t/kWh
  25000   1000  2.4768
   1000    212  0.4124
    212     90  0.0867
     90     45  0.0466
     45     20  0.0315

Fitted separator: cut size 13.2 um at 1150 rpm, sharpness 2.30, bypass 98.4%

The surveys, replayed in the fitted model
survey  feed t/h   rpm  circulating load    in the model  worst sieve miss
     1        92  1150          49885.4%  doesn't settle

Separator speeds in rpm, by how they end. The overloaded ones choke the mill.
feed t/h  on target  off target  overloaded  unresolved
92        -          -           1150        -
