date,pen,temp_c,source
2027-01-01,*,8.6,measured
2027-01-02,*,8.6,measured
2027-01-03,*,8.5,measured
2027-01-04,*,,measured
2027-01-05,*,8.4,measured
2027-01-06,*,8.4,forecast
2027-01-06,P2,6.9,forecast
2027-01-07,*,8.4,forecast
2027-01-07,P2,6.9,forecast
2027-01-08,*,8.3,forecast
2027-01-08,P2,6.8,forecast
2027-01-09,*,8.3,forecast
2027-01-09,P2,6.8,forecast
2027-01-10,*,8.2,forecast
2027-01-10,P2,6.7,forecast
2027-01-11,*,8.2,forecast
2027-01-11,P2,6.7,forecast
2027-01-12,*,8.2,forecast
2027-01-12,P2,6.7,forecast
2027-01-13,*,8.1,forecast
2027-01-13,P2,6.6,forecast
2027-01-14,*,8.1,forecast
2027-01-14,P2,6.6,forecast
2027-01-15,*,8.0,forecast
2027-01-15,P2,6.5,forecast
2027-01-16,*,8.0,forecast
2027-01-16,P2,6.5,forecast
2027-01-17,*,8.0,forecast
2027-01-17,P2,6.5,forecast
2027-01-18,*,7.9,forecast
2027-01-18,P2,6.4,forecast
2027-01-19,*,7.9,forecast
2027-01-19,P2,6.4,forecast
2027-01-20,*,7.8,forecast
2027-01-20,P2,6.3,forecast
2027-01-21,*,7.8,forecast
2027-01-21,P2,6.3,forecast
2027-01-22,*,7.8,forecast
2027-01-22,P2,6.3,forecast
2027-01-23,*,7.7,forecast
2027-01-23,P2,6.2,forecast
2027-01-24,*,7.7,forecast
2027-01-24,P2,6.2,forecast
2027-01-25,*,7.6,forecast
2027-01-25,P2,6.1,forecast
2027-01-26,*,7.6,forecast
2027-01-26,P2,6.1,forecast
2027-01-27,*,7.6,forecast
2027-01-27,P2,6.1,forecast
2027-01-28,*,7.5,forecast
2027-01-28,P2,6.0,forecast
2027-01-29,*,7.5,forecast
2027-01-29,P2,6.0,forecast
2027-01-30,*,7.4,forecast
2027-01-30,P2,5.9,forecast
2027-01-31,*,7.4,forecast
2027-01-31,P2,5.9,forecast
2027-02-01,*,7.4,forecast
2027-02-01,P2,5.9,forecast
2027-02-02,*,7.3,forecast
2027-02-02,P2,5.8,forecast
2027-02-03,*,7.3,forecast
2027-02-03,P2,5.8,forecast
2027-02-04,*,7.2,forecast
2027-02-04,P2,5.7,forecast
2027-02-05,*,7.2,forecast
2027-02-05,P2,5.7,forecast
