#!/bin/sh
# Runs a farm of $PENS pens for three years, with a transfer and a dose every day, so that the groups
# spread through the pens. Nobody dies, so every day must have all of the fish. It runs the farm
# again with no weekend temperatures, and then with a done and a planned harvest every day, when
# only those fish may be missing. Last, it stocks and harvests out every pen on every day.
set -eu

pens=${PENS:-16}

mkdir farm
cp "$(dirname "$0")/../example/growth.csv" farm/
awk -v pens="$pens" 'BEGIN {
  print "pen,daily_mortality_pct" > "farm/pens.csv"
  print "date,pen,group,count,weight_g" > "farm/stock.csv"
  print "date,pen,count" > "farm/deaths.csv"
  print "date,from,to,count" > "farm/transfers.csv"
  print "pen,medicine,first_dose,last_dose,withdrawal_degree_days" > "farm/treatments.csv"
  print "date,pen,temp_c,source" > "farm/temperatures.csv"
  for (pen = 0; pen < pens; pen++) {
    print "P" pen ",0" > "farm/pens.csv"
    print "2025-01-01,P" pen ",G" pen ",100000,100" > "farm/stock.csv"
  }

  srand(1)
  split("31 28 31 30 31 30 31 31 30 31 30 31", lengths)
  for (year = 2025; year <= 2027; year++) for (month = 1; month <= 12; month++) {
    for (day = 1; day <= lengths[month]; day++) {
      date = sprintf("%d-%02d-%02d", year, month, day)
      source = year < 2027 ? "measured" : "forecast"
      for (pen = 0; pen < pens; pen++) {
        printf "%s,P%d,%.1f,%s\n", date, pen, 4 + rand() * 8, source > "farm/temperatures.csv"
      }

      from = int(rand() * pens)
      to = (from + 1 + int(rand() * (pens - 1))) % pens
      print date ",P" from ",P" to ",77" > "farm/transfers.csv"
      print "P" int(rand() * pens) ",M" day % 3 "," date "," date ",500" > "farm/treatments.csv"
    }
  }
}'

"$PROGRAM" project farm > report
grep -q 'Earliest harvest' report

"$PROGRAM" project farm --csv > days.csv
awk -F, -v pens="$pens" 'NR > 1 { fish[$1] += $5 } END {
  for (date in fish) {
    days++
    if (fish[date] != pens * 100000) { print date " has " fish[date] " fish"; exit 1 }
  }

  if (days != 1096) { print "there are " days " days"; exit 1 }
}' days.csv

# Sets the temperature of every Saturday and Sunday. The first day is a Wednesday.
set_weekends() {
  awk -F, -v OFS=, -v pens="$pens" -v celsius="$1" '{
    weekday = int((NR - 2) / pens) % 7
    if (weekday == 3 || weekday == 4) $3 = celsius
    print
  }' farm/temperatures.csv > weekends/temperatures.csv
}

# Unread weekends all get estimates, but hold up each harvest just as weekends at 0 °C do.
cp -r farm weekends
set_weekends ''
"$PROGRAM" project weekends --csv > unread.csv
[ "$(grep -c ',estimate,' unread.csv)" = $((pens * 312)) ]
set_weekends 0
"$PROGRAM" project weekends --csv > at_zero.csv
[ "$(cut -d, -f11- unread.csv | cksum)" = "$(cut -d, -f11- at_zero.csv | cksum)" ]

awk -F, 'NR == 1 { print "date,pen,count,kind,min_weight_g"; next } {
  print $1 "," $2 ",3,done,"
  print $1 "," $3 ",5,planned," 100 + NR % 7 * 500
}' farm/transfers.csv > farm/harvests.csv

"$PROGRAM" project farm > report
tail -n 1 report | grep -q '^Total'

code=0
"$PROGRAM" harvests farm > harvests.csv || code=$?
[ "$code" = 1 ]
[ "$(wc -l < harvests.csv)" = "$(wc -l < farm/harvests.csv)" ]

"$PROGRAM" project farm --csv > days.csv
awk -F, -v left=$((pens * 100000)) 'FNR == 1 { next }
NR == FNR { listed[$3] += $4; next }
{
  if (!($1 in fish)) dates[++days] = $1
  fish[$1] += $5
  harvested[$1] += $NF
}
END {
  for (day = 1; day <= days; day++) {
    date = dates[day]
    if (fish[date] != left) { print date " has " fish[date] " fish"; exit 1 }
    if (harvested[date] != listed[date]) { print "the list is wrong for " date; exit 1 }
    left -= harvested[date]
  }

  if (days != 1096) { print "there are " days " days"; exit 1 }
}' harvests.csv days.csv

# Each day's fish are a cycle of their own, so each row's earliest harvest is its own date.
echo 'date,from,to,count' > farm/transfers.csv
echo 'pen,medicine,first_dose,last_dose,withdrawal_degree_days' > farm/treatments.csv
awk -F, 'NR == 1 { print "date,pen,group,count,weight_g"; next } {
  print $1 "," $2 ",G,10,4000"
}' farm/temperatures.csv > farm/stock.csv
awk -F, 'NR == 1 { print "date,pen,count,kind,min_weight_g"; next } {
  print $1 "," $2 ",all,planned,"
}' farm/temperatures.csv > farm/harvests.csv

"$PROGRAM" project farm > report
[ "$(sed -n '/Earliest harvest/,/^$/p' report | grep -c '^P[0-9]')" = $((pens * 1095)) ]

"$PROGRAM" project farm --csv > days.csv
[ "$(awk -F, '$1 == $12' days.csv | wc -l)" = $((pens * 1095)) ]
