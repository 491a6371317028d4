% released  5 min  10 min  15 min  30 min  60 min  120 min
high        41.00   53.00   60.00   72.00   83.00   100.00
reference   36.00   48.00   55.00   67.00   78.00    87.00
low         31.00   43.00   50.00   62.00   73.00    85.00
all fine    82.90   91.33   96.14   98.72  100.00   100.00
all medium  39.70   57.85   67.05   83.98   92.47    98.47
all coarse  10.99   20.50   28.70   46.43   67.75    85.96

Blends in steps of 5%: 231
Inside every band: 24

rank  fine  medium  coarse  5 min  10 min  15 min  30 min  60 min  120 min   gap
1       30      15      55  37.34   47.24   53.05   65.10   77.97    89.76  2.76
2       25      20      55  35.15   45.57   51.87   64.60   77.90    89.78  3.13
3       35       5      60  38.17   47.03   52.27   63.66   76.77    89.15  3.34
4       30      20      50  38.73   49.14   55.03   67.08   79.28    90.36  3.36
5       25      25      50  36.54   47.46   53.84   66.55   79.18    90.39  3.39
