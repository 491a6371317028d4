minute  solid  dissolved  withdrawn  released    low    high    band
5       62.07      37.93       0.00     37.93  31.00   41.00  inside
10      50.65      48.93       0.42     49.35  43.00   53.00  inside
15      44.21      54.83       0.97     55.79  50.00   60.00  inside
30      31.47      66.96       1.57     68.53  62.00   72.00  inside
60      19.50      78.18       2.32     80.50  73.00   83.00  inside
120      8.97      87.84       3.19     91.03  85.00  100.00  inside

The blend passes.
