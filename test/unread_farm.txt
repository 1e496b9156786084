Pen P1
Date        Water C             Fish  Deaths  Mean g  Biomass kg  Feed kg  Harvest
2027-01-01       10            1,000       0   4,000     4,000.0     40.0  BLOCKED by A (X, 50 degree-days to go)
2027-01-02       10            1,000       0   4,040     4,040.0     40.4  BLOCKED by A (X, 50 degree-days to go)
2027-01-03       10            1,000       0   4,080     4,080.4     40.8  BLOCKED by A (X, 40 degree-days to go)
2027-01-04       10  estimate  1,000       0   4,121     4,121.2     41.2  BLOCKED by A (X, 30 degree-days to go)
2027-01-05       10  estimate  1,000       0   4,162     4,162.4     41.6  BLOCKED by A (X, 30 degree-days to go)
2027-01-06       10            1,000       0   4,204     4,204.0     42.0  BLOCKED by A (X, 30 degree-days to go)
2027-01-07       10            1,000       0   4,246     4,246.1     42.5  BLOCKED by A (X, 20 degree-days to go)
2027-01-08       10            1,000       0   4,289     4,288.5     42.9  BLOCKED by A (X, 10 degree-days to go)
2027-01-09       10            1,000       0   4,331     4,331.4     43.3  clear
2027-01-10        -            1,000       0   4,375     4,374.7        -  clear

Pen  Earliest harvest   Fish  Biomass kg  Held up by
P1   2027-01-09        1,000     4,331.4  A (X, last dose 2027-01-01)

Notes
- P1 has no temperature from 2027-01-04 to 2027-01-05, so an estimate is used for growth and feed, but adds no degree-days.
