Pen P1
Date        Water C             Fish  Harvested  Deaths  Mean g  Biomass kg  Feed kg  Harvest
2027-01-01       10            1,000          0       0   1,000     1,000.0     20.0  BLOCKED by A (Slice, 20 degree-days to go)
2027-01-02       10              900          0       0   1,020       918.0     18.4  BLOCKED by A (Slice, 20 degree-days to go)
2027-01-03       10  forecast    900          0       0   1,040       936.4     18.7  BLOCKED by A (Slice, 10 degree-days to go)
2027-01-04       10  forecast    900        400       0   1,061       955.1     10.6  clear on forecast
2027-01-05        -              500          0       0   1,082       541.2        -  clear on forecast

Pen P2
Date        Water C             Fish  Harvested  Deaths  Mean g  Biomass kg  Feed kg  Harvest
2027-01-01        4            2,000        500      10   4,000     8,000.0     60.0  clear
2027-01-02        4            1,590          0       0   3,850     6,121.6     61.2  BLOCKED by A (Slice, 20 degree-days to go)
2027-01-03    4.125  estimate  1,590      1,000       0   3,889     6,182.8     23.4  BLOCKED by A (Slice, 16 degree-days to go)
2027-01-04     4.25  forecast    590          0       0   3,928     2,317.7     24.1  BLOCKED by A (Slice, 16 degree-days to go)
2027-01-05        -              590          0       0   3,969     2,341.8        -  BLOCKED by A (Slice, 11.75 degree-days to go)

Pen  Earliest harvest       Fish  Biomass kg  Held up by
P1   2027-01-04 (forecast)   900       955.1  A (Slice, last dose 2027-01-01)
P2   BLOCKED: no date yet                     A (Slice, 11.75 degree-days to go)
P3   none: empty

Notes
- P2 is still blocked on 2027-01-05. To get a date, add its later temperatures.
- P2 is clear on 2027-01-01, but doesn't stay so.
- P2 has no temperature on 2027-01-03, so an estimate is used for growth and feed, but adds no degree-days.

Harvests
Pen    Booked      Date         Fish  Biomass kg   Mean g  Status             Held up by
P2     2027-01-01  2027-01-01    500     2,000.0  4,000.0  clear
P1     2027-01-02  2027-01-04    400       424.5  1,061.2  clear on forecast  A (Slice, 10 degree-days to go)
P2     2027-01-03  2027-01-03  1,000     3,888.6  3,888.6  IN WITHDRAWAL      A (Slice, 16 degree-days to go)
P2     2027-01-04                                          waiting            A (Slice, 11.75 degree-days to go)
P3     2027-01-04                                          lapsed
Total                          1,900     6,313.0
