Recommended: 104 t/h at 1100 rpm, using 37.07 kWh/t.
Tried 189 settings: 133 settled (85 on target), 56 overloaded, 0 unresolved.
Caution: survey 1's clinker differs from the average that the settings were tried with.
Caution: survey 2's clinker differs from the average that the settings were tried with.

Best settings
feed t/h   rpm  kWh/t  mill load t/h  of capacity  circulating load
     104  1100  37.07          238.3        99.3%            129.1%

Percent passing at 104 t/h at 1100 rpm (37.07 kWh/t)
sieve um  clinker  discharge  rejects  product  target
   25000   100.00     100.00   100.00   100.00
   10000    76.00      99.94    99.90   100.00
    4000    55.75      99.88    99.78   100.00
    2000    44.75      99.78    99.61   100.00
    1000    36.50      99.56    99.21   100.00
     500    29.00      98.90    98.05   100.00
     212    20.65      96.49    93.78    99.99
     125    15.95      90.64    83.56    99.79
      90    13.50      83.48    71.39    99.10  at least 98.5: met
      63    11.15      73.34    55.13    96.86
      45     9.15      60.92    37.56    91.08  at least 91: met
      32     7.20      47.36    22.29    79.74
      20     5.15      32.71    11.33    60.33
      10     2.85      18.88     5.55    36.10
       5     1.45      10.50     2.98    20.21  at most 30: met
     t/h   104.00     238.31   134.31   104.00

Fitted breakage rates
from um  to um   t/kWh
  25000  10000  0.9306
  10000   4000  1.5347
   4000   2000  1.5360
   2000   1000  1.1273
   1000    500  0.6812
    500    212  0.3565
    212    125  0.1913
    125     90  0.1403
     90     63  0.1049
     63     45  0.0768
     45     32  0.0567
     32     20  0.0399
     20     10  0.0223
     10      5  0.0110

Fitted separator: cut size 39.7 um at 950 rpm, sharpness 2.60, bypass 15.9%

The surveys, replayed in the fitted model
survey  feed t/h   rpm  circulating load  in the model  worst sieve miss
     1       100   950             89.8%         89.9%       0.06 points
     2        92  1150            125.9%        125.8%       0.05 points

Separator speeds in rpm, by how they end. The overloaded ones choke the mill.
feed t/h  on target  off target  overloaded  unresolved
109-110   -          900-950     1000-1300   -
107-108   -          900-1000    1050-1300   -
105-106   -          900-1050    1100-1300   -
103-104   1100       900-1050    1150-1300   -
102       1100-1150  900-1050    1200-1300   -
101       1050-1150  900-1000    1200-1300   -
99-100    1050-1200  900-1000    1250-1300   -
97-98     1000-1250  900-950     1300        -
96        1000-1300  900-950     -           -
93-95     950-1300   900         -           -
90-92     900-1300   -           -           -
