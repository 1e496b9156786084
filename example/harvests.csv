date,pen,count,kind,min_weight_g
2027-01-04,P4,20000,done,
2027-01-20,P1,20000,planned,
2027-01-25,P4,15000,planned,5300
2027-02-02,P2,30000,planned,4000
