grain,bearing,lean,area_mm2,rank,x_mm,y_mm
1,33,66,195.13,85,-16.23,35.26
2,193,72,42.54,38,-6.13,41.52
3,332,70,35.22,26,-5.94,34.13
4,354,50,180.17,82,2.22,37.80
5,331,50,45.29,43,12.69,41.45
6,51,47,71.30,67,16.18,35.80
7,304,53,54.46,54,-31.14,27.04
8,141,50,52.66,51,-25.46,30.23
9,128,24,56.72,57,-8.99,25.76
10,226,84,26.49,10,-4.17,27.98
11,76,53,44.65,41,0.72,28.06
12,244,57,104.07,75,22.20,30.84
13,101,74,32.93,24,25.51,24.17
14,149,40,23.43,7,29.38,26.13
15,298,25,35.40,27,29.97,30.98
16,158,82,44.33,39,34.00,23.58
17,343,48,37.29,32,-39.23,15.96
18,104,67,89.81,72,-33.15,20.10
19,313,84,250.50,86,-21.23,18.99
20,296,58,23.64,8,-10.46,13.26
21,197,68,57.25,58,-8.24,19.02
22,16,54,27.94,16,-6.87,13.35
23,16,62,48.73,47,-1.80,19.95
24,255,82,41.16,34,-1.27,13.12
25,70,80,293.57,87,11.78,20.95
26,341,45,37.05,31,21.82,14.49
27,194,8,94.27,73,28.38,17.88
28,15,67,59.82,60,36.90,12.50
29,318,50,36.04,30,39.53,17.71
30,354,55,53.24,53,-43.02,2.03
31,281,40,118.44,76,-36.51,8.88
32,85,76,67.82,61,-26.47,6.06
33,204,77,22.95,6,-18.66,1.98
34,198,83,71.01,66,-18.60,7.80
35,269,48,87.51,71,-8.06,6.27
36,1,51,141.24,79,1.74,4.35
37,35,23,26.78,11,11.51,9.92
38,181,19,39.95,33,12.31,5.57
39,229,67,28.98,17,15.61,9.80
40,162,83,94.63,74,19.70,2.08
41,66,80,29.60,18,20.18,10.21
42,191,41,68.70,62,25.96,8.92
43,157,72,44.41,40,28.30,1.35
44,3,43,165.95,81,37.07,0.76
45,115,58,35.89,29,42.06,10.44
46,82,72,58.25,59,-37.91,-0.14
47,57,59,395.73,89,-24.64,-8.92
48,191,67,20.09,4,-12.66,-8.13
49,87,48,69.52,63,-12.34,-0.99
50,199,62,47.38,44,-8.32,-5.94
51,145,29,82.87,70,1.26,-5.86
52,272,84,77.83,68,10.85,-1.88
53,204,85,29.75,19,18.21,-10.21
54,139,59,34.53,25,19.55,-6.48
55,330,51,125.68,77,26.80,-9.13
56,38,70,48.13,46,36.18,-10.47
57,86,69,31.88,23,42.86,-6.76
58,80,58,27.87,15,-39.14,-17.59
59,312,64,70.21,65,-38.47,-12.17
60,20,39,16.75,1,-38.07,-21.30
61,127,32,51.55,48,-33.69,-21.89
62,36,63,21.17,5,-24.15,-21.51
63,218,47,326.98,88,-11.92,-20.87
64,289,65,47.58,45,-1.80,-11.42
65,124,47,45.07,42,1.10,-15.67
66,291,68,35.80,28,5.98,-16.49
67,274,41,29.82,20,10.46,-18.92
68,139,54,81.25,69,11.78,-12.62
69,220,57,69.54,64,15.26,-21.44
70,84,65,41.53,35,27.06,-16.81
71,290,46,41.86,36,31.72,-18.70
72,318,37,23.93,9,32.25,-13.45
73,307,41,55.12,55,38.94,-15.78
74,14,58,52.87,52,-29.07,-30.34
75,143,34,55.60,56,-27.30,-24.85
76,144,72,185.44,84,5.80,-27.97
77,223,74,17.19,2,14.70,-26.49
78,214,25,27.82,14,15.76,-31.24
79,38,80,181.96,83,23.46,-27.98
80,231,25,27.81,13,32.49,-28.29
81,310,70,30.70,22,36.33,-23.38
82,51,25,19.78,3,-25.30,-34.34
83,120,41,130.65,78,-18.53,-35.30
84,304,83,163.72,80,-5.95,-36.04
85,288,81,51.72,49,2.43,-42.75
86,312,59,30.21,21,3.36,-37.11
87,237,63,26.91,12,7.35,-39.05
88,31,36,16.00,0,9.98,-36.58
89,148,77,51.81,50,14.01,-39.52
90,95,75,42.02,37,19.48,-35.34
