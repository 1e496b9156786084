date,pen,group,count,weight_g
2027-01-01,P1,Spring-25,60000,4200
2027-01-01,P2,Autumn-25,45000,3600
2027-01-01,P3,Spring-26,80000,1500
2027-01-01,P4,Winter-25,52000,4800
