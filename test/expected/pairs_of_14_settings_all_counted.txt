% released  5 min  15 min  30 min  60 min
high        41.00   60.00   72.00   83.00
reference   36.00   55.00   67.00   78.00
low         31.00   50.00   62.00   73.00
all m1      99.73  100.00  100.00  100.00
all m2      93.60  100.00  100.00  100.00
all m3      86.66  100.00  100.00  100.00
all m4      80.54   98.21  100.00  100.00
all m5      66.61   91.25  100.00  100.00
all m6      51.07   84.33   95.97  100.00
all m7      37.59   76.17   88.92   99.82
all m8      26.63   60.94   82.36   93.72
all m9      18.89   46.60   71.85   87.06
all m10     13.49   35.23   58.35   83.05
all m11      9.98   26.55   45.93   71.59
all m12      8.20   22.15   38.41   60.60
all m13      6.73   18.51   32.86   53.33
all m14      5.51   15.39   27.86   46.64

Blends in steps of 1%: 38,393,094,575,497,956
Within the limits: 9,023
Inside every band: 61

rank  m1  m2  m3  m4  m5  m6  m7  m8  m9  m10  m11  m12  m13  m14  5 min  15 min  30 min  60 min   gap
1      0   0   0   0  44   0   0   0   0    0   56    0    0    0  37.31   55.40   65.55   79.30  1.45
2      0   0   0   0  45   0   0   0   0    0   55    0    0    0  37.88   56.06   66.07   79.54  1.88
