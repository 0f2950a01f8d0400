id,title,starts
1,Databases,2027-01-11
2,Ancient Rome,2027-01-18
3,Genetics,2027-04-05
4,Statistics,2027-04-12
