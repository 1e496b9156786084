# Notes

## Rules that must always hold
1. I'm never told that I can harvest a pen while any group in it is still in withdrawal.
2. When a pen is blocked, I'm told which group is holding it up.
3. A transfer never creates or loses fish.
4. Moving fish never erases their history: a move from a mixed pen carries some of every group, and
   their degree-days go on at the new pen's temperature.
5. A day with no temperature never counts toward clearance, even if it's given an estimate.
6. Every record that I enter is either read or stops the run, and one that can't be right stops it.
   None is ever skipped, least of all a medication record. But a valid quoted note on one line is a
   note, even if it looks like a record.
7. A farm with more than 180 days between neighboring dates never gets an answer.
8. Unless a pen was itself measured that day, it's never counted warmer than its own forecast.
9. `check` exits with 0 only if measured days alone clear the pen.
10. A planned harvest never takes fish from a blocked pen, and a done one that did is always
    flagged.
11. Each day's fish are the previous day's, less deaths and harvests, plus new stock.
12. A cycle whose last day is clear always has an earliest harvest within it, and the pen is clear
    on every day from then to the cycle's end.
13. An estimate never replaces a measurement or a forecast, and is never outside the two
    temperatures that it comes from.
14. `check` and `harvests` never give me a weight that lacks days of growth without saying so.

## Other rules
These are the ones that neither SPEC.md nor README.md gives.

### Doses and withdrawals
- Days below 0 °C subtract. But a group that has reached its degree-days stays cleared through a
  later frost.
- A dose reaches every group that's in its pen at any time that day, but not their fish in other
  pens. Different medicines are counted side by side.
- A repeated dose never shortens what's owed that morning. If its withdrawal is at least that much,
  it restarts the count, and a frost that day doesn't count, so the fish can clear sooner than they
  would have without it. Otherwise the earlier count goes on beside the new one, frosts included.
- A dose may come any time before a pen's starting count, within rule 7, and applies to that count's
  fish. The report notes the days between that have no temperature, apart from an estimated frost.
- A pen's withdrawals end early only if transfers, recorded deaths or a done harvest empty it. A
  done harvest that leaves only the day's recorded dead has emptied it.

### Whether measured days alone clear a pen
- A day that uses a forecast or an estimate counts for nothing, even if it's a frost, or `*`
  measured one.
- What a planned harvest's fish still owed stays in the pen, even while it's empty, and counts the
  pen's measured days. Fish that are moved out carry it too. A done harvest that empties the pen
  ends it, but a transfer or a death doesn't.

### Moves, deaths and growth
- A pen's count is whole fish, but each group's part of it is an estimate with fractions. So even a
  move of one fish carries each group's whole withdrawal.
- On the day of a transfer, the moved fish count the new pen's temperature. A pen that treated fish
  leave is blocked for that day, even if it's refilled with clean ones.
- A transfer of `all` leaves that day's recorded dead behind, unless a later one that day refills
  the pen.
- Fish that rejoin their own group share its mean weight from then on. Other groups keep their own.
- Deaths come from every group in proportion. Expected deaths are whole fish, with the fractions
  carried over to the next day, and never take the last fish.
- Beyond the growth table, its nearest edge is used.

### Harvests
- Later records see a pen as its planned harvests leave it. So a dose, a transfer, a death or a done
  harvest that needs the fish that they took is refused.
- A harvest's `mean_g` is its day's, and `outside_table` is for the pen before harvest.

### The report
- It leaves out a pen's empty days.
- A daily row names the three groups that owe the most. `check` and the summary name them all.
- Its notes give the days that have an estimate, that have no temperature at all, or that are beyond
  the growth table. One note for all of a pen's cycles gives the clear days that don't stay so.
- A summary row that says `IN WITHDRAWAL` has no fish or biomass. It gives what each group had to go
  on the cycle's last day.
- Its total is of the harvests that happen, both done and planned.

### The files
- Two temperatures of the same kind for one pen and day are refused. So is a wrong date, pen or
  source, even in a row whose `temp_c` is empty.
- A lone CR counts as a line break, so a quoted cell can't hold one.
- A file that's a link to somewhere outside the farm's folder is refused. So is a harvests.csv
  that's a broken link.
- Names are compared exactly, apart from spaces around them.
- Temperatures and degree-days have at most three decimals, and mortality six. To keep the
  arithmetic exact, a farm has at most a trillion fish, and a withdrawal is at most a million
  degree-days.
