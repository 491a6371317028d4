% released   5 min  10 min  15 min  30 min  60 min  120 min
high         41.00   53.00   60.00   72.00   83.00   100.00
reference    36.00   48.00   55.00   67.00   78.00    87.00
low          31.00   43.00   50.00   62.00   73.00    85.00
all m1      100.00  100.00  100.00  100.00  100.00   100.00
all m2       88.25   99.68  100.00  100.00  100.00   100.00
all m3       79.25   90.44   97.60  100.00  100.00   100.00
all m4       71.23   80.96   87.53   99.34  100.00   100.00
all m5       52.99   74.30   79.08   90.31  100.00   100.00
all m6       36.88   59.72   72.71   81.87   93.86   100.00
all m7       24.51   42.84   56.57   76.11   85.37    97.27
all m8       16.37   30.00   41.41   65.63   81.77    91.37
all m9       10.77   20.36   28.93   49.60   75.03    88.15
all m10       8.13   15.41   21.94   37.98   60.41    84.56
all m11       6.50   12.44   17.90   31.80   51.71    74.64
all m12       5.19   10.03   14.54   26.41   44.44    66.69

Blends in steps of 1%: 473,239,787,751,081
Within the limits: 6,546
Inside every band: 58

rank  m1  m2  m3  m4  m5  m6  m7  m8  m9  m10  m11  m12  5 min  10 min  15 min  30 min  60 min  120 min   gap
1      0   0   0   0  59   0   0   0   0    0   41    0  35.60   49.23   54.46   66.60   76.21    85.55  1.79
2      0   0   0   0  60   0   0   0   0    0   40    0  36.05   49.84   55.07   67.19   76.72    85.82  1.84
