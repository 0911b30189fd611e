name,n,dim,depth,reg,matching,cm,bipartite,unmixed
K2,2,1,1,1,1,yes,yes,yes
P3,3,2,1,1,1,no,yes,no
K3,3,1,1,1,1,yes,no,yes
K1_3,4,3,1,1,1,no,yes,no
P4,4,2,2,1,2,yes,yes,yes
12-13-14-23,4,2,1,1,2,no,no,no
C4,4,2,1,1,2,no,yes,yes
12-13-14-23-24,4,2,1,1,2,no,no,no
K4,4,1,1,1,2,yes,no,yes
K1_4,5,4,1,1,1,no,yes,no
12-13-14-25,5,3,2,1,2,no,yes,no
P5,5,3,2,2,2,no,yes,no
12-13-14-15-23,5,3,1,1,2,no,no,no
12-13-14-23-25,5,3,2,1,2,no,no,no
12-13-14-23-45,5,2,2,2,2,yes,no,yes
12-13-15-24-34,5,3,2,1,2,no,yes,no
C5,5,2,2,2,2,yes,no,yes
12-13-14-15-23-24,5,3,1,1,2,no,no,no
12-13-14-15-23-45,5,2,1,2,2,no,no,no
12-13-14-23-24-35,5,2,2,1,2,yes,no,yes
12-13-14-23-25-45,5,2,2,1,2,yes,no,yes
K2_3,5,3,1,1,2,no,yes,no
12-13-14-15-23-24-25,5,3,1,1,2,no,no,no
12-13-14-15-23-24-34,5,2,1,1,2,no,no,no
12-13-14-15-23-24-35,5,2,1,1,2,no,no,no
12-13-14-23-24-35-45,5,2,1,1,2,no,no,yes
12-13-14-15-23-24-25-34,5,2,1,1,2,no,no,no
12-13-14-15-23-24-35-45,5,2,1,1,2,no,no,no
12-13-14-15-23-24-25-34-35,5,2,1,1,2,no,no,no
K5,5,1,1,1,2,yes,no,yes
