temp_f,bubble_psig,dew_psig
-40,-7.3,-7.3
-30,-4.8,-4.8
-20,-1.8,-1.8
-10,1.9,1.9
0,6.5,6.5
10,11.9,11.9
20,18.4,18.4
30,26.1,26.1
40,35.0,35.0
50,45.4,45.4
60,57.4,57.4
70,71.1,71.1
80,86.7,86.7
90,104.3,104.3
100,124.2,124.2
110,146.4,146.4
120,171.2,171.2
130,198.7,198.7
140,229.2,229.2
