name,n,dim,depth,reg,matching,cm,bipartite,unmixed
K1_5,6,5,1,1,1,no,yes,no
12-13-14-15-26,6,4,2,1,2,no,yes,no
12-13-14-25-26,6,4,3,1,2,no,yes,no
12-13-14-25-36,6,3,3,2,3,yes,yes,yes
P6,6,3,2,2,3,no,yes,no
12-14-15-23-36,6,4,2,2,2,no,yes,no
12-13-14-15-16-23,6,4,1,1,2,no,no,no
12-13-14-15-23-26,6,4,2,1,2,no,no,no
12-13-14-15-23-46,6,3,2,2,3,no,no,no
12-13-14-23-25-36,6,3,3,1,3,yes,no,yes
12-13-14-23-25-46,6,3,2,2,3,no,no,no
12-13-14-23-45-56,6,3,2,2,3,no,no,no
12-13-14-25-26-34,6,3,2,2,2,no,no,no
12-13-14-25-35-46,6,3,2,2,3,no,yes,no
12-13-15-16-24-34,6,4,2,1,2,no,yes,no
12-13-15-24-26-34,6,3,3,1,3,yes,yes,yes
12-13-16-24-35-45,6,3,2,2,3,no,no,no
C6,6,3,2,2,3,no,yes,no
13-14-15-23-24-26,6,4,2,2,2,no,yes,no
12-13-14-15-16-23-24,6,4,1,1,2,no,no,no
12-13-14-15-16-23-45,6,3,1,2,3,no,no,no
12-13-14-15-23-24-26,6,4,2,1,2,no,no,no
12-13-14-15-23-24-36,6,3,2,1,3,no,no,no
12-13-14-15-23-24-56,6,3,2,2,3,no,no,no
12-13-14-15-23-26-45,6,3,2,2,3,no,no,no
12-13-14-15-23-46-56,6,3,2,2,3,no,no,no
12-13-14-16-23-25-45,6,3,2,1,3,no,no,no
12-13-14-23-24-35-46,6,3,2,2,3,no,no,no
12-13-14-23-24-35-56,6,3,2,2,3,no,no,no
12-13-14-23-25-36-45,6,3,2,2,3,no,no,no
12-13-14-23-25-46-56,6,3,2,2,3,no,no,no
12-13-14-24-25-35-36,6,3,2,2,3,no,no,no
12-13-14-25-26-34-56,6,2,2,2,3,yes,no,yes
12-13-14-25-26-35-46,6,3,2,2,3,no,yes,no
12-13-15-16-23-24-34,6,3,2,1,2,no,no,no
12-13-16-24-25-34-35,6,3,2,1,3,no,yes,yes
13-14-15-16-23-24-25,6,4,2,1,2,no,yes,no
13-14-15-23-24-26-56,6,3,2,2,3,no,no,no
12-13-14-15-16-23-24-25,6,4,1,1,2,no,no,no
12-13-14-15-16-23-24-34,6,3,1,1,2,no,no,no
12-13-14-15-16-23-24-35,6,3,1,1,3,no,no,no
12-13-14-15-16-23-24-56,6,3,1,2,3,no,no,no
12-13-14-15-23-24-25-36,6,3,2,1,3,no,no,no
12-13-14-15-23-24-26-34,6,3,2,1,3,no,no,no
12-13-14-15-23-24-26-35,6,3,2,1,3,no,no,no
12-13-14-15-23-24-26-56,6,3,2,1,3,no,no,no
12-13-14-15-23-24-34-56,6,2,2,2,3,yes,no,yes
12-13-14-15-23-24-35-46,6,3,2,2,3,no,no,no
12-13-14-15-23-24-36-56,6,3,2,2,3,no,no,no
12-13-14-15-23-26-36-45,6,2,2,2,3,yes,no,yes
12-13-14-15-24-26-35-36,6,3,2,2,3,no,no,no
12-13-14-16-23-24-35-45,6,3,2,1,3,no,no,no
12-13-14-23-24-35-45-56,6,3,2,2,3,no,no,no
12-13-14-23-24-35-46-56,6,2,2,2,3,yes,no,yes
12-13-14-23-25-36-45-46,6,3,2,2,3,no,no,no
12-13-15-16-23-24-34-45,6,3,2,1,3,no,no,no
12-13-15-24-25-34-36-46,6,2,2,2,3,yes,no,yes
12-13-15-24-26-34-36-45,6,3,2,1,3,no,yes,no
12-14-15-16-23-24-35-36,6,3,2,1,3,no,no,no
K2_4,6,4,1,1,2,no,yes,no
12-13-14-15-16-23-24-25-26,6,4,1,1,2,no,no,no
12-13-14-15-16-23-24-25-34,6,3,1,1,3,no,no,no
12-13-14-15-16-23-24-25-36,6,3,1,1,3,no,no,no
12-13-14-15-16-23-24-34-56,6,2,1,2,3,no,no,no
12-13-14-15-16-23-24-35-45,6,3,1,1,3,no,no,no
12-13-14-15-16-23-24-35-46,6,3,1,2,3,no,no,no
12-13-14-15-23-24-25-34-36,6,3,2,1,3,no,no,no
12-13-14-15-23-24-25-34-56,6,2,2,2,3,yes,no,yes
12-13-14-15-23-24-25-36-46,6,3,2,1,3,no,no,no
12-13-14-15-23-24-26-34-56,6,2,2,2,3,yes,no,yes
12-13-14-15-23-24-26-35-36,6,3,2,1,3,no,no,no
12-13-14-15-23-24-26-35-45,6,3,2,1,3,no,no,no
12-13-14-15-23-24-26-35-46,6,2,2,2,3,yes,no,yes
12-13-14-15-23-24-35-46-56,6,2,2,2,3,yes,no,yes
12-13-14-15-23-25-26-34-46,6,3,2,1,3,no,no,no
12-13-14-16-23-24-35-45-56,6,3,2,1,3,no,no,no
12-13-14-16-23-25-35-45-46,6,2,2,2,3,yes,no,yes
12-13-14-23-25-36-45-46-56,6,2,2,2,3,yes,no,yes
K3_3,6,3,1,1,3,no,yes,yes
13-14-15-16-23-24-25-26-34,6,3,1,1,3,no,no,no
12-13-14-15-16-23-24-25-26-34,6,3,1,1,3,no,no,no
12-13-14-15-16-23-24-25-34-35,6,3,1,1,3,no,no,no
12-13-14-15-16-23-24-25-34-36,6,3,1,1,3,no,no,no
12-13-14-15-16-23-24-25-34-56,6,2,1,2,3,no,no,no
12-13-14-15-16-23-24-26-35-45,6,3,1,1,3,no,no,no
12-13-14-15-16-23-24-35-46-56,6,2,1,2,3,no,no,no
12-13-14-15-23-24-25-34-35-46,6,2,2,1,3,yes,no,yes
12-13-14-15-23-24-25-34-36-46,6,2,2,1,3,yes,no,yes
12-13-14-15-23-24-25-34-36-56,6,2,2,1,3,yes,no,yes
12-13-14-15-23-24-25-36-46-56,6,3,1,1,3,no,no,no
12-13-14-15-23-24-26-35-36-45,6,2,2,1,3,yes,no,yes
12-13-14-15-23-24-26-35-46-56,6,2,2,1,3,yes,no,yes
12-13-14-15-24-25-26-34-35-36,6,3,1,1,3,no,no,no
13-14-15-16-23-24-25-26-34-56,6,2,1,2,3,no,no,yes
12-13-14-15-16-23-24-25-26-34-35,6,3,1,1,3,no,no,no
12-13-14-15-16-23-24-25-26-34-56,6,2,1,2,3,no,no,no
12-13-14-15-16-23-24-25-34-35-45,6,2,1,1,3,no,no,no
12-13-14-15-16-23-24-25-34-35-46,6,2,1,1,3,no,no,no
12-13-14-15-16-23-24-25-34-36-56,6,2,1,1,3,no,no,no
12-13-14-15-16-24-25-26-34-35-36,6,3,1,1,3,no,no,no
12-13-14-15-23-24-25-34-35-46-56,6,2,1,1,3,no,no,yes
12-13-14-15-23-24-25-34-36-46-56,6,2,1,1,3,no,no,yes
12-13-14-15-23-24-26-35-36-45-46,6,2,1,1,3,no,no,yes
12-13-14-15-16-23-24-25-26-34-35-36,6,3,1,1,3,no,no,no
12-13-14-15-16-23-24-25-26-34-35-45,6,2,1,1,3,no,no,no
12-13-14-15-16-23-24-25-26-34-35-46,6,2,1,1,3,no,no,no
12-13-14-15-16-23-24-25-34-35-46-56,6,2,1,1,3,no,no,no
12-13-14-15-23-24-26-35-36-45-46-56,6,2,1,1,3,no,no,yes
12-13-14-15-16-23-24-25-26-34-35-36-45,6,2,1,1,3,no,no,no
12-13-14-15-16-23-24-25-26-34-35-46-56,6,2,1,1,3,no,no,no
12-13-14-15-16-23-24-25-26-34-35-36-45-46,6,2,1,1,3,no,no,no
K6,6,1,1,1,3,yes,no,yes
