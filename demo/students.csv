id,name,year,gpa,major,mentor
1,Ann,3,3.9,1,
2,Bo,1,3.1,1,1
3,Cy,2,2.8,2,4
4,Dee,4,3.6,2,
5,Eli,2,3.7,3,7
6,Fay,1,2.5,3,7
7,Gus,4,3.3,3,
8,Hal,3,2.9,1,1
9,Ivy,1,3.8,,4
10,Jo,2,3.4,1,8
