weight_g,temp_c,growth_pct,feed_pct
1000,4,0.34,0.35
1000,8,0.64,0.67
1000,12,0.90,0.94
3000,4,0.22,0.25
3000,8,0.41,0.47
3000,12,0.58,0.66
6000,4,0.14,0.19
6000,8,0.27,0.35
6000,12,0.38,0.50
