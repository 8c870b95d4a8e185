temp_f,bubble_psig,dew_psig
-40,4.9,4.3
-30,10.3,9.6
-20,16.8,16.0
-10,24.6,23.6
0,33.7,32.6
10,44.3,43.1
20,56.6,55.3
30,70.7,69.3
40,86.9,85.4
50,105.3,103.6
60,126.0,124.2
70,149.3,147.4
80,175.4,173.4
90,204.5,202.4
100,236.8,234.6
110,272.5,270.4
120,312.0,309.9
130,355.6,353.5
140,403.7,401.7
