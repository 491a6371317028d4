% released  5 min  15 min  30 min  60 min
high        41.00   60.00   72.00   83.00
reference   36.00   55.00   67.00   78.00
low         31.00   50.00   62.00   73.00
all m1      99.74  100.00  100.00  100.00
all m2      96.67  100.00  100.00  100.00
all m3      92.73  100.00  100.00  100.00
all m4      88.77  100.00  100.00  100.00
all m5      84.93  100.00  100.00  100.00
all m6      81.61   99.09  100.00  100.00
all m7      75.70   95.59  100.00  100.00
all m8      67.41   91.60  100.00  100.00
all m9      58.49   87.54   98.96  100.00
all m10     49.81   83.75   95.33  100.00
all m11     41.91   80.23   91.30  100.00
all m12     34.95   73.06   87.38   98.87
all m13     28.72   64.29   83.65   95.25
all m14     23.47   55.50   79.99   91.16
all m15     19.39   47.59   72.92   87.48
all m16     16.08   40.86   65.38   84.97
all m17     13.33   34.85   57.85   82.74
all m18     11.02   29.51   50.48   76.54
all m19      9.64   25.58   44.18   69.40
all m20      8.64   23.19   39.97   63.08
all m21      7.72   20.98   36.65   58.13
all m22      6.91   18.95   33.54   54.22
all m23      6.17   17.09   30.60   50.37
all m24      5.51   15.39   27.86   46.64

Blends in steps of 1%: too many to count
Within the limits: 27,348
Inside every band: 195

rank  m1  m2  m3  m4  m5  m6  m7  m8  m9  m10  m11  m12  m13  m14  m15  m16  m17  m18  m19  m20  m21  m22  m23  m24  5 min  15 min  30 min  60 min   gap    f2
1      0   0   0   0   0   0   0   0  50    0    0    0    0    0    0    0    0    0    0   50    0    0    0    0  35.61   56.02   66.42   76.76  1.24  93.8
