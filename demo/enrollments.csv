student,course,mark
1,1,92
1,4,88
2,1,71
3,2,64
4,2,85
4,1,78
5,3,90
5,4,81
6,3,55
7,3,76
7,1,69
8,4,60
10,4,83
10,2,
