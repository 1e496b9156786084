Pen P1
Date        Water C     Fish  Harvested  Deaths  Mean g  Biomass kg  Feed kg  Harvest
2027-01-01       10    1,000          0       0   4,000     4,000.0     40.0  BLOCKED by A (X, 20 degree-days to go)
2027-01-02       10    1,000          0       0   4,000     4,000.0     40.0  BLOCKED by A (X, 20 degree-days to go)
2027-01-03       10    1,000          0       0   4,000     4,000.0     40.0  BLOCKED by A (X, 10 degree-days to go)
2027-01-04       10    1,000          0       0   4,000     4,000.0     40.0  clear
2027-01-05       10    1,000      1,000       0   4,000     4,000.0      0.0  clear

Pen  Earliest harvest   Fish  Biomass kg  Held up by
P1   2027-01-04        1,000     4,000.0  A (X, last dose 2027-01-01)

Harvests
Pen    Booked      Date         Fish  Biomass kg   Mean g  Status  Held up by
P1     2027-01-05  2027-01-05  1,000     4,000.0  4,000.0  clear
Total                          1,000     4,000.0
