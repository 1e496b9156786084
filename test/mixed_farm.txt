Pen P1
Date        Water C             Fish  Deaths  Mean g  Biomass kg  Feed kg  Harvest
2027-01-01       10            1,000       0   1,000     1,000.0     20.0  BLOCKED by A (Slice, 20 degree-days to go)
2027-01-02       10              900       0   1,020       918.0     18.4  BLOCKED by A (Slice, 20 degree-days to go)
2027-01-03       10  forecast    900       0   1,040       936.4     18.7  BLOCKED by A (Slice, 10 degree-days to go)
2027-01-04       10  forecast    900       0   1,061       955.1     19.1  clear on forecast
2027-01-05        -              900       0   1,082       974.2        -  clear on forecast

Pen P2
Date        Water C             Fish  Deaths  Mean g  Biomass kg  Feed kg  Harvest
2027-01-01        4            2,000      10   4,000     8,000.0     80.0  clear
2027-01-02        4            2,090       0   3,896     8,141.6     81.4  BLOCKED by A (Slice, 20 degree-days to go)
2027-01-03    4.125  estimate  2,090       0   3,934     8,223.0     83.9  BLOCKED by A (Slice, 16 degree-days to go)
2027-01-04     4.25  forecast  2,090       0   3,975     8,307.0     86.5  BLOCKED by A (Slice, 16 degree-days to go)
2027-01-05        -            2,090       0   4,016     8,393.5        -  BLOCKED by A (Slice, 11.75 degree-days to go)

Pen  Earliest harvest       Fish  Biomass kg  Held up by
P1   2027-01-04 (forecast)   900       955.1  A (Slice, last dose 2027-01-01)
P2   BLOCKED: no date yet                     A (Slice, 11.75 degree-days to go)
P3   none: empty

Notes
- P2 is still blocked on 2027-01-05. To get a date, add its later temperatures.
- P2 is clear on 2027-01-01, but doesn't stay so.
- P2 has no temperature on 2027-01-03, so an estimate is used for growth and feed, but adds no degree-days.
