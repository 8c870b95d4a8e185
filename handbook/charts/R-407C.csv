temp_f,bubble_psig,dew_psig
-40,2.7,-2.3
-30,7.7,1.6
-20,13.7,6.5
-10,20.9,12.3
0,29.5,19.4
10,39.5,27.9
20,51.2,37.9
30,64.7,49.6
40,80.2,63.2
50,97.9,78.8
60,117.9,96.8
70,140.5,117.3
80,165.8,140.5
90,194.1,166.7
100,225.5,196.1
110,260.3,229.0
120,298.6,265.8
130,340.7,306.7
140,386.7,352.1
