% released  5 min  10 min  15 min  30 min  60 min  120 min
high        41.00   53.00   60.00   72.00   83.00   100.00
reference   36.00   48.00   55.00   67.00   78.00    87.00
low         31.00   43.00   50.00   62.00   73.00    85.00
all fine    82.90   91.33   96.14   98.72  100.00   100.00
all medium  39.70   57.85   67.05   83.98   92.47    98.47
all coarse  10.99   20.50   28.70   46.43   67.75    85.96

Blends in steps of 2%: 1,326
Within the limits: 612
Inside every band: 116

rank  fine  medium  coarse  5 min  10 min  15 min  30 min  60 min  120 min   gap   cost
1        2      64      34  31.27   46.10   54.89   70.44   82.92    92.57  5.57  25.43
2        4      60      36  31.53   45.98   54.55   69.87   82.44    92.29  5.29  26.31
3        6      54      40  31.25   45.11   53.46   68.51   81.43    91.73  4.75  26.85
4        8      50      42  31.52   44.99   53.12   67.93   80.95    91.46  4.48  27.73
5       10      46      44  31.80   44.87   52.78   67.36   80.47    91.20  4.20  28.62
6       12      42      46  32.09   44.76   52.45   66.79   79.99    90.93  3.93  29.51
7       14      38      48  32.37   44.64   52.11   66.21   79.51    90.68  3.68  30.40
8       16      34      50  32.67   44.53   51.78   65.64   79.03    90.42  3.47  31.29
9       18      32      50  33.52   45.17   52.23   65.84   79.07    90.41  3.41  32.53
10      20      28      52  33.82   45.07   51.90   65.26   78.59    90.16  3.16  33.42
11      22      26      52  34.69   45.72   52.35   65.46   78.62    90.15  3.15  34.66
12      24      22      54  35.00   45.62   52.03   64.89   78.14    89.90  2.97  35.55
13      26      20      54  35.87   46.28   52.50   65.09   78.17    89.89  2.89  36.80
14      28      16      56  36.19   46.19   52.18   64.51   77.69    89.65  2.82  37.68
