% released  6 min  12 min  18 min  24 min  30 min  36 min  42 min  48 min  54 min  60 min  66 min  72 min  78 min  84 min  90 min  96 min  102 min  108 min  114 min  120 min
high        42.00   52.00   59.00   64.00   68.00   71.00   74.00   76.00   78.00  100.00   82.00   84.00   86.00   87.00   88.00   89.00    90.00    91.00    92.00   100.00
reference   41.00   51.00   58.00   63.00   67.00   70.00   73.00   75.00   77.00   79.00   81.00   83.00   85.00   86.00   87.00   88.00    89.00    90.00    91.00    91.00
low         40.00   50.00   57.00   62.00   66.00   69.00   72.00   74.00   76.00    0.00   80.00   82.00   84.00   85.00   86.00   87.00    88.00    89.00    90.00     0.00
all fine    84.85   93.62   96.70   97.72   98.60   99.31   99.82  100.00  100.00  100.00  100.00  100.00  100.00  100.00  100.00  100.00   100.00   100.00   100.00   100.00
all medium  44.38   61.70   71.49   78.82   83.75   85.86   87.62   89.25   90.75   92.13   93.38   94.50   95.50   96.36   97.09   97.63    97.87    98.03    98.19    98.34
all sieved  12.22   22.75   31.88   39.83   46.81   52.94   58.43   63.35   67.76   71.72   75.26   78.39   81.14   83.47   85.35   87.09    88.71    90.21    91.59    92.86
all coarse  13.01   23.92   33.00   40.26   46.33   51.70   56.45   60.63   64.31   67.53   70.18   72.35   74.39   76.31   78.12   79.81    81.40    82.88    84.27    85.57

Blends in steps of 2%: 23,426
Inside every band: 55

rank  fine  medium  sieved  coarse  6 min  12 min  18 min  24 min  30 min  36 min  42 min  48 min  54 min  60 min  66 min  72 min  78 min  84 min  90 min  96 min  102 min  108 min  114 min  120 min   gap
1       30      20      20      30  41.18   51.35   57.80   63.04   66.81   69.81   72.55   75.05   77.35   79.45   81.36   83.09   84.63   85.93   87.04   88.08    89.03    89.88    90.69    91.46  0.46
2       30      20      18      32  41.19   51.37   57.82   63.06   66.82   69.80   72.53   75.03   77.31   79.40   81.30   83.02   84.54   85.82   86.92   87.94    88.88    89.73    90.54    91.30  0.47
