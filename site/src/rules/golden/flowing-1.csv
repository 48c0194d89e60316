grain,bearing,lean,area_mm2,rank,x_mm,y_mm
1,224,59,79.07,68,-12.33,37.99
2,224,72,54.99,56,-6.96,39.60
3,58,26,125.48,78,3.66,38.42
4,359,6,24.33,4,10.39,41.74
5,35,43,26.42,8,10.77,36.20
6,72,24,28.80,12,14.94,41.07
7,197,85,37.19,30,-31.93,27.70
8,218,61,15.86,1,-28.23,24.77
9,221,72,165.94,82,-22.55,30.54
10,225,9,34.91,26,-12.94,29.73
11,34,51,66.30,60,-12.28,25.01
12,29,46,62.41,58,-6.31,32.38
13,37,78,43.75,46,-3.11,25.55
14,212,32,24.49,5,1.44,30.74
15,99,14,39.76,37,2.17,25.90
16,66,10,45.23,50,6.92,31.07
17,226,61,279.35,86,19.83,29.82
18,229,67,49.93,53,-38.22,16.80
19,47,61,41.93,39,-34.84,22.06
20,44,46,14.37,0,-30.62,22.03
21,49,82,38.28,33,-30.27,16.63
22,229,6,43.58,45,-26.40,19.68
23,208,56,46.22,51,-22.19,13.76
24,256,8,71.16,63,-19.31,18.63
25,242,52,39.04,35,-5.65,19.41
26,53,32,35.49,27,1.19,17.21
27,205,54,88.22,72,7.29,20.41
28,256,36,41.09,38,13.96,21.52
29,28,75,150.26,80,23.92,13.18
30,225,60,30.19,16,28.35,17.27
31,198,25,107.65,74,33.01,22.37
32,91,12,128.60,79,35.31,11.72
33,231,74,37.16,29,38.15,17.91
34,125,13,33.43,22,-42.75,4.32
35,74,31,79.47,69,-37.85,9.54
36,44,36,58.56,57,-35.69,0.20
37,37,39,27.98,11,-29.08,1.75
38,227,72,75.85,67,-28.08,9.18
39,50,53,36.56,28,-16.92,7.19
40,216,46,328.50,88,-5.62,8.03
41,9,5,28.90,14,3.29,1.74
42,23,83,222.03,85,12.44,7.65
43,14,29,62.80,59,21.25,0.19
44,45,85,37.89,32,-42.41,-1.87
45,22,67,28.88,13,-39.87,-6.07
46,37,67,26.67,10,-36.16,-8.26
47,265,16,26.55,9,-30.52,-1.81
48,57,11,25.73,7,-28.89,-7.96
49,31,39,32.20,19,-25.77,-9.72
50,226,17,185.40,84,-19.95,-1.31
51,55,50,66.35,61,-10.89,-8.67
52,66,41,25.08,6,-10.80,-3.40
53,213,51,110.19,76,-2.25,-7.82
54,45,62,33.70,23,3.67,-3.64
55,55,84,93.27,73,7.97,-8.41
56,239,24,32.81,20,15.62,-7.57
57,223,37,39.15,36,19.32,-5.78
58,43,46,422.02,89,33.14,-5.39
59,22,58,38.92,34,-40.20,-11.50
60,24,78,42.00,40,-37.54,-19.02
61,215,47,86.23,71,-33.17,-13.83
62,24,70,114.50,77,-25.10,-21.62
63,243,15,42.70,43,-21.47,-14.45
64,252,16,22.66,3,-19.28,-18.56
65,213,79,74.57,66,-13.32,-17.46
66,42,78,71.40,64,-4.14,-19.85
67,234,37,31.52,18,-0.40,-15.74
68,270,12,19.79,2,4.05,-12.95
69,43,25,69.96,62,8.32,-18.87
70,28,22,34.61,25,15.04,-15.09
71,213,74,33.96,24,16.71,-11.41
72,35,33,37.50,31,21.31,-19.91
73,39,58,46.73,52,23.40,-16.64
74,71,20,50.63,54,38.38,-16.54
75,173,15,43.83,47,-33.83,-25.59
76,141,18,43.05,44,-30.20,-30.02
77,232,79,72.25,65,-15.24,-24.81
78,41,82,42.16,41,-8.41,-23.78
79,228,32,50.89,55,3.45,-23.05
80,229,45,44.40,49,9.40,-25.43
81,228,68,44.40,48,15.27,-22.54
82,48,22,81.16,70,15.35,-30.87
83,207,36,31.20,17,20.65,-28.66
84,43,24,29.92,15,27.02,-33.72
85,164,21,166.67,83,30.20,-24.38
86,35,54,154.45,81,-19.38,-34.94
87,57,41,293.89,87,-4.14,-35.67
88,266,4,109.73,75,9.12,-37.18
89,41,84,33.16,21,16.66,-37.53
90,50,81,42.59,42,21.75,-36.73
