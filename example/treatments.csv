pen,medicine,first_dose,last_dose,withdrawal_degree_days
P1,Emamectin,2026-12-28,2027-01-03,175
P3,Florfenicol,2027-01-10,2027-01-19,300
