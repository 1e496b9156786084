pen,daily_mortality_pct
P1,0.02
P2,0.02
P3,0.03
P4,0.02
