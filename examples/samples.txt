# The variables, and then their values in each sample.
x    y
3    5
12   4
7    7
0    9
-6   2
40   3
21   -8
1    1
