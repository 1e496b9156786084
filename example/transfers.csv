date,from,to,count
2027-01-08,P1,P2,15000
