Pen P1
Date        Water C             Fish  Deaths  Mean g  Biomass kg  Feed kg  Harvest
2027-01-01       10            1,000       0   4,000     4,000.0     48.0  clear
2027-01-02        9  estimate  1,000       0   4,040     4,040.0     44.4  clear
2027-01-03        8            1,000       0   4,076     4,076.4     40.8  clear
2027-01-04        -            1,000       0   4,109     4,109.0        -  clear
2027-01-05        -            1,000       0   4,109     4,109.0        -  clear
2027-01-06        -            1,000       0   4,109     4,109.0        -  clear
2027-01-07        -            1,000       0   4,109     4,109.0        -  clear
2027-01-08        -            1,000       0   4,109     4,109.0        -  clear
2027-01-09        -            1,000       0   4,109     4,109.0        -  clear
2027-01-10        -            1,000       0   4,109     4,109.0        -  clear
2027-01-11        -            1,000       0   4,109     4,109.0        -  clear
2027-01-12        8            1,000       0   4,109     4,109.0     41.1  clear
2027-01-13        -            1,000       0   4,142     4,141.8        -  clear

Pen  Earliest harvest   Fish  Biomass kg  Held up by
P1   2027-01-01        1,000     4,000.0

Notes
- P1 has no temperature on 2027-01-02, so an estimate is used for growth and feed, but adds no degree-days.
- P1 has no temperature from 2027-01-04 to 2027-01-11, so no degree-days, growth or feed are counted then.
