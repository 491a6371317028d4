% released  5 min  15 min  30 min  60 min
high        41.00   60.00   72.00   83.00
reference   36.00   55.00   67.00   78.00
low         31.00   50.00   62.00   73.00
all m1      99.73  100.00  100.00  100.00
all m2      94.25  100.00  100.00  100.00
all m3      87.51  100.00  100.00  100.00
all m4      81.71   99.18  100.00  100.00
all m5      71.10   93.30  100.00  100.00
all m6      56.71   86.75   98.33  100.00
all m7      43.15   81.00   91.98  100.00
all m8      31.70   68.72   85.44   97.16
all m9      22.81   54.31   79.13   90.57
all m10     16.76   42.29   67.03   85.41
all m11     12.26   32.42   54.57   80.30
all m12      9.56   25.39   43.79   68.88
all m13      7.97   21.59   37.58   59.39
all m14      6.63   18.27   32.47   52.83
all m15      5.51   15.39   27.86   46.64

Blends in steps of 1%: too many to count
Within the limits: 10,410
Inside every band: 61

rank  m1  m2  m3  m4  m5  m6  m7  m8  m9  m10  m11  m12  m13  m14  m15  5 min  15 min  30 min  60 min   gap
1      0   0   0   0   0  49   0   0   0    0    0   51    0    0    0  34.51   55.87   67.51   79.30  1.49
2      0   0   0   0   0  50   0   0   0    0    0   50    0    0    0  34.98   56.49   68.07   79.59  1.59
3      0   0   0   0   0  53   0   0   0    0    0    0   47    0    0  35.76   56.85   67.26   76.38  1.85
