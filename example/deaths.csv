date,pen,count
2027-01-02,P1,31
2027-01-05,P1,18
2027-01-05,P2,40
2027-01-05,P3,112
2027-01-05,P4,25
