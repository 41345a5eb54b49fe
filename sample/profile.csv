radii,percent
0,0
0.4,15
0.7,70
1,100
1.5,87
2,75
3,60
5,44
8,31
12,21
18,10
25,0
