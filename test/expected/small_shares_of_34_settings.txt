% released  5 min  15 min  30 min  60 min
high        45.00   63.00   74.00   84.00
reference   44.00   62.00   73.00   83.00
low         43.00   61.00   72.00   82.00
all m1      99.73  100.00  100.00  100.00
all m2      97.75  100.00  100.00  100.00
all m3      95.36  100.00  100.00  100.00
all m4      92.53  100.00  100.00  100.00
all m5      89.50  100.00  100.00  100.00
all m6      86.66  100.00  100.00  100.00
all m7      84.19  100.00  100.00  100.00
all m8      81.96   99.38  100.00  100.00
all m9      78.86   97.24  100.00  100.00
all m10     73.64   94.57  100.00  100.00
all m11     67.41   91.60  100.00  100.00
all m12     61.48   88.89   99.79  100.00
all m13     55.34   86.19   97.83  100.00
all m14     49.54   83.68   95.25  100.00
all m15     43.93   81.34   92.41  100.00
all m16     38.67   77.33   89.53  100.00
all m17     34.01   71.85   86.83   98.43
all m18     29.61   65.65   84.16   95.82
all m19     25.84   59.63   81.85   93.09
all m20     22.41   53.56   78.55   90.24
all m21     19.62   48.03   73.39   87.68
all m22     17.24   43.29   68.16   85.76
all m23     15.09   38.74   62.82   84.41
all m24     13.25   34.67   57.61   82.59
all m25     11.61   30.91   52.47   78.44
all m26     10.28   27.57   47.60   73.52
all m27      9.51   25.26   43.53   68.53
all m28      8.81   23.62   40.59   64.14
all m29      8.15   22.03   38.24   60.33
all m30      7.55   20.54   35.99   57.31
all m31      6.98   19.13   33.82   54.57
all m32      6.45   17.81   31.75   51.89
all m33      5.97   16.56   29.76   49.24
all m34      5.51   15.39   27.86   46.64

Blends in steps of 1%: too many to count
Within the limits: 595
Inside every band: 283
