m1,m2,m3,m4,m5,m6,m7,m8,m9,m10,m11,m12,m13,m14,m15,5 min,15 min,30 min,60 min,gap,cost
0,0,0,0,0,45,0,0,0,0,0,0,55,0,0,31.86,51.61,62.31,73.26,4.74,36.45
0,0,0,0,0,46,0,0,0,0,0,0,54,0,0,32.35,52.27,62.92,73.64,4.36,36.86
0,0,0,0,0,47,0,0,0,0,0,0,53,0,0,32.84,52.93,63.53,74.02,3.98,37.27
0,0,0,0,0,48,0,0,0,0,0,0,52,0,0,33.33,53.58,64.15,74.40,3.60,37.68
0,0,0,0,0,49,0,0,0,0,0,0,51,0,0,33.82,54.24,64.76,74.79,3.21,38.09
0,0,0,0,0,46,0,0,0,0,0,54,0,0,0,33.09,54.02,65.86,78.45,2.91,38.48
0,0,0,0,0,50,0,0,0,0,0,0,50,0,0,34.31,54.89,65.38,75.18,2.82,38.50
0,0,0,0,0,47,0,0,0,0,0,53,0,0,0,33.56,54.64,66.41,78.73,2.44,38.86
0,0,0,0,0,51,0,0,0,0,0,0,49,0,0,34.80,55.55,66.01,75.58,2.42,38.91
0,0,0,0,0,48,0,0,0,0,0,52,0,0,0,34.04,55.25,66.96,79.01,1.96,39.24
0,0,0,0,0,49,0,0,0,0,0,51,0,0,0,34.51,55.87,67.51,79.30,1.49,39.62
