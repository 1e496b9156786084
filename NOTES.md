# Notes

## Rules that must always hold
1. I'm never told that I can harvest a pen while any group in it is still in withdrawal.
2. When a pen is blocked, I'm told which group is holding it up.
3. A transfer never creates or loses fish.
4. Moving fish never erases their history: a move from a mixed pen carries some of every group, and
   their degree-days go on at the new pen's temperature.
5. A day with no temperature never counts toward clearance, even if it's given an estimate.
6. Every record that I enter is either read or stops the run, and one that can't be right stops it.
   None is ever skipped, least of all a medication record. But a valid quoted note on one line is a
   note, even if it looks like a record.
7. A farm with more than 180 days between neighboring dates never gets an answer.
8. Unless a pen was itself measured that day, it's never counted warmer than its own forecast.
9. `check` exits with 0 only if measured days alone clear the pen.
10. A planned harvest never takes fish from a blocked pen, and a done one that did is always
    flagged.
11. Each day's fish are the previous day's, less deaths and harvests, plus new stock.
12. From an earliest harvest to the end of its cycle, the pen is clear every day.
13. A cycle whose last day is clear always has an earliest harvest, and it's within that cycle.
14. An estimate never replaces a measurement or a forecast.
15. An estimate is never outside the two temperatures that it comes from.
16. `check` and `harvests` never give me a weight that lacks days of growth without saying so.

## Other rules
- Neither the day of the last dose nor the day of the harvest counts. Fish that reach their
  degree-days on the 10th can be harvested from the 11th.
- Days below 0 °C subtract. But a group that has reached its degree-days stays cleared through a
  later frost.
- A repeated dose restarts the count if its withdrawal is at least what's owed that morning, and a
  frost that day then doesn't count. So in water below 0 °C, fish that are dosed again can clear
  sooner than they would have otherwise.
- If more than that is owed, as after an earlier frost, the earlier count goes on beside the new
  one. Frosts during the repeated course then do count, which only delays a harvest.
- If a pen clears and is then blocked again in the same cycle, its earliest harvest is the day after
  its last block. The daily rows still show the clear days before that, and one note lists them for
  all of the pen's cycles.
- Any harvest ends a cycle if its pen ends that day empty, even if that day's deaths take most of
  the fish.
- A summary row that says `IN WITHDRAWAL` has no fish or biomass, as it has no earliest harvest. It
  gives what each group had to go on the cycle's last day.
- A forecast can clear a pen, and the report says so.
- A measured `*` below 0 °C doesn't count against a pen whose own forecast is colder still. Like any
  forecast day, that day counts for nothing in deciding whether measurements alone clear the pen.
- A dose is given to a pen, and so to every group that's in it at any time that day. The same
  group's fish in other pens aren't treated. Fish that leave during a course have their last dose on
  the day that they leave.
- A dose may come any time before a pen's starting count, within rule 7. It applies to that count's
  fish, at that pen's temperatures, and the report gives the days between that have none. If the
  fish were elsewhere then, start them in that pen and record the transfer.
- Any other dose in an empty pen is refused. If a course follows its fish to a new pen, it needs a
  row for each pen.
- A new dose never shortens what's owed that morning. Different medicines are counted side by side.
- A pen's count is whole fish, but each group's part of it is an estimate with fractions. So a move
  of one fish carries some of every group, and with it each group's whole withdrawal.
- On the day of a transfer, the moved fish count the new pen's temperature.
- A pen that treated fish leave is blocked for that day, even if it's refilled with clean ones.
- A pen's withdrawals end early only if transfers, recorded deaths or a done harvest empty it.
  Expected mortality never takes the last fish.
- In deciding whether measurements alone clear a pen, the same harvests happen on the same days.
  What a planned harvest's fish still owed stays in the pen, even while it's empty, and counts the
  pen's measured days. Fish that are moved out of that pen carry it too. A later transfer or death
  that empties the pen doesn't end it.
- A done harvest that leaves only the day's recorded dead has emptied its pen. That also ends what
  the pen's planned fish still owed.
- A planned harvest that's dated before its pen has any fish lapses.
- A planned harvest doesn't lapse if its pen is emptied and refilled on the same day. So it can take
  the new fish, even smolts, unless its `min_weight_g` stops it.
- Later records see a pen as its planned harvests leave it. So a dose, a transfer, a death or a done
  harvest that needs the fish that they took is refused.
- A harvest's `mean_g` is its day's, and `outside_table` is for the pen before harvest.
- An exact move of all of a pen's fish empties it, even if its count is an estimate. If 10 of 1,000
  fish are expected to die, moving 990 ends the pen's withdrawals, and moving 995 is refused.
- Deaths come from every group in proportion. Expected deaths are whole fish, and the fractions
  carry over to the next day.
- `all` leaves that day's recorded dead behind, unless a later transfer that day refills the pen.
- Two temperatures of the same kind for one pen and day are refused. So is a wrong date, pen or
  source, even in a row whose `temp_c` is empty.
- A short gap is one to seven days on which a pen has no temperature, between two on which it has
  one. Each of its days gets an estimate, on the straight line between those two, to three decimals
  with a half going to the colder. The fish grow and eat by it, and the report says so.
- An estimate above 0 °C adds no degree-days (rule 5). One below 0 °C subtracts like any frost,
  since that can only delay a harvest. Neither counts in deciding whether measurements alone clear
  a pen.
- The note on days between a dose and a starting count includes those with an estimate, since no
  degree-days are counted on them either. It leaves out an estimated frost, which is counted.
- On a day with neither a temperature nor an estimate, the fish don't grow and their feed is
  unknown. The report says so.
- Beyond the growth table, its nearest edge is used. The report says so.
- Fish that rejoin their own group share its mean weight from then on. Other groups keep their own.
- The report leaves out a pen's empty days, and a cycle whose last day is empty has no earliest
  harvest.
- The report's total is of the harvests that happen, both done and planned.
- A daily row names the three groups that owe the most. `check` names them all.
- After the projection ends, `check` gives the status of its last day, before any harvest that day.
  The days since aren't among its days without growth, but it says which day its weight is from.
- Days before a starting count aren't days without growth, even if the fish were dosed then.
- A lone CR counts as a line break, so a quoted cell can't hold one.
- A file needn't end with a line break, so one that's cut short in its last number is believed.
- A file that's a link to somewhere outside the farm's folder is refused. So is a harvests.csv
  that's a broken link, or that has no header.
- Names are compared exactly, apart from spaces around them.
- A temperature is from -5 to 35 °C, which keeps out most Fahrenheit values and sensor error codes.
  Temperatures and degree-days have at most three decimals, and mortality six.
- To keep the arithmetic exact, a farm has at most a trillion fish, and a withdrawal is at most a
  million degree-days.
