grain,bearing,lean,area_mm2,rank,x_mm,y_mm
1,13,31,53.10,56,-19.90,35.79
2,302,20,29.97,15,-15.22,39.45
3,279,5,20.21,3,-10.38,42.34
4,141,45,121.42,78,-7.29,34.86
5,224,33,30.39,17,-4.30,41.48
6,214,16,56.16,58,0.18,40.97
7,305,15,34.09,23,0.68,35.89
8,203,41,78.93,68,12.93,40.04
9,99,33,45.21,41,16.96,33.78
10,293,27,39.30,31,23.01,34.72
11,205,24,17.46,1,27.78,33.84
12,265,11,38.85,29,-30.76,30.41
13,320,15,40.26,33,-26.00,28.84
14,129,21,50.54,52,-21.95,23.94
15,8,44,62.06,61,-19.97,30.31
16,302,17,37.28,28,-16.77,22.81
17,32,47,66.52,63,-9.34,25.49
18,51,39,285.70,87,6.51,26.26
19,5,29,31.42,18,16.55,24.44
20,264,42,62.92,62,21.54,28.87
21,129,34,31.90,19,28.80,29.10
22,273,15,42.37,37,31.13,26.23
23,268,25,36.23,26,-36.97,12.16
24,104,49,143.36,81,-34.02,19.93
25,37,45,122.85,79,-25.62,14.04
26,264,54,60.52,60,-16.18,11.40
27,279,16,49.61,49,-14.36,18.34
28,293,21,24.96,9,-10.09,21.27
29,321,38,103.31,75,-6.74,12.38
30,296,19,44.00,39,-2.51,18.37
31,18,28,33.12,20,8.96,15.64
32,218,24,50.72,53,14.66,14.95
33,169,15,49.65,50,18.78,17.89
34,226,6,27.37,10,24.13,21.97
35,60,51,219.02,84,30.58,16.07
36,82,19,28.20,12,40.69,14.64
37,93,20,23.62,6,-43.74,1.50
38,356,16,45.96,43,-41.12,8.62
39,20,21,18.39,2,-37.17,8.15
40,154,24,40.83,34,-33.28,6.83
41,345,21,16.63,0,-29.31,1.72
42,309,29,39.29,30,-26.16,4.59
43,242,68,90.41,71,-18.26,4.60
44,8,23,46.50,44,-3.22,3.94
45,213,50,166.35,82,5.30,7.10
46,31,10,48.34,46,15.29,3.81
47,325,31,39.49,32,19.74,11.04
48,131,53,76.96,66,20.69,6.09
49,94,10,59.81,59,39.51,9.58
50,208,6,29.88,14,43.36,3.92
51,28,46,333.07,88,-35.82,-7.30
52,289,27,20.72,4,-25.07,-0.52
53,208,22,27.93,11,-22.41,-4.46
54,281,19,20.76,5,-20.61,-1.64
55,8,42,82.07,69,-18.52,-8.73
56,100,4,44.98,40,-13.93,-3.53
57,312,40,93.78,72,-5.60,-1.21
58,122,9,33.94,22,1.70,-0.81
59,321,19,35.24,24,2.89,-6.30
60,282,40,94.37,73,8.37,-7.14
61,45,25,23.76,7,12.99,-8.83
62,59,49,134.48,80,20.26,-3.26
63,182,30,33.12,21,23.64,-9.45
64,61,9,41.70,35,28.57,-7.16
65,299,44,203.59,83,35.80,-2.49
66,322,43,72.15,65,-19.08,-17.37
67,94,47,249.07,86,-6.45,-14.81
68,130,43,399.73,89,11.90,-22.30
69,204,25,53.04,55,24.20,-19.88
70,199,6,43.94,38,27.78,-14.15
71,174,47,103.84,77,33.97,-19.56
72,294,53,70.71,64,34.80,-11.41
73,115,52,220.92,85,-29.24,-25.32
74,107,21,35.81,25,-24.52,-33.01
75,222,25,30.28,16,-19.66,-23.70
76,182,24,45.43,42,-19.50,-30.67
77,327,26,52.45,54,-14.48,-26.57
78,193,18,28.67,13,-10.57,-22.89
79,249,20,36.63,27,-6.35,-29.60
80,21,15,24.19,8,-3.27,-32.95
81,154,16,41.76,36,-1.40,-26.74
82,73,55,77.65,67,27.22,-30.41
83,255,18,48.35,47,30.00,-25.56
84,182,25,55.53,57,-17.81,-37.57
85,238,51,103.82,76,-8.77,-36.21
86,106,24,47.18,45,-4.29,-41.95
87,228,14,48.66,48,3.34,-42.56
88,192,55,85.52,70,3.65,-35.25
89,313,49,98.40,74,13.69,-39.13
90,234,28,50.15,51,20.54,-34.68
