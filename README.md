# Salmon pen harvest projector

`salmon` tells a farm manager when each pen may be harvested, and projects its biomass (total live
weight) and feed for each day. It reads the farm's records from a folder of CSV files.

Fish that have had a medicine can't be harvested until it has left their bodies. That wait is the
**withdrawal**. It takes longer in cold water, so it's counted in **degree-days**, the running sum
of each day's water temperature in °C. A withdrawal of 175 degree-days takes 25 days at 7 °C, and 35
days at 5 °C. Neither the day of the last dose nor the day of the harvest counts, so fish that reach
their degree-days on the 10th can be harvested from the 11th.

A **group** is a batch of fish that you name when you stock it. A move from a mixed pen carries some
of every group, along with their withdrawals. A pen is **blocked** until every group in it has
finished its withdrawal, and then it's **clear**.

## Checking a harvest
Build the program with `stet build && cp tmp/main tmp/salmon`. In the farm in example/, the group
Spring-25 is treated in P1, and some of it is then moved into the colder P2. Ask whether P2 may be
harvested on 31 January, and then on the day after:

    $ tmp/salmon check example P2 2027-01-31
    Pen P2 on 2027-01-31: BLOCKED by Spring-25 (Emamectin, 3.1 degree-days to go).
    Its earliest harvest is 2027-02-01 (forecast).

    $ tmp/salmon check example P2 2027-02-01
    Pen P2 on 2027-02-01: clear on forecast, with 59,655 fish, 246,425.8 kg.

"Clear on forecast" and "(forecast)" mean that measured temperatures alone don't clear the pen. So
enter the real temperatures, and check again before you harvest. The answer is only as good as the
records, so also read [Slips that it believes](#slips-that-it-believes).

`check` exits with 0 if measured days alone clear the pen, with 3 if it's clear on forecast, and
with 1 if it's blocked or empty. Every command exits with 2 if it finds a mistake in the files, and
says where it is.

## Projecting the whole farm
`project` prints each pen's days, then a summary with any notes, and then the harvests. This is the
summary:

    $ tmp/salmon project example | grep -A 4 'Earliest harvest'
    Pen  Earliest harvest         Fish  Biomass kg  Held up by
    P1   2027-01-27 (forecast)  44,757   205,759.5  Spring-25 (Emamectin, last dose 2027-01-03)
    P2   2027-02-01 (forecast)  59,655   246,425.8  Spring-25 (Emamectin, last dose 2027-01-03)
    P3   BLOCKED: no date yet                       Spring-26 (Florfenicol, 172.2 degree-days to go)
    P4   2027-01-01             52,000   249,600.0

The projection ends the day after the last record. To see further, add forecasts.

`project example --csv` prints the days for a spreadsheet. Its `earliest_on_forecast` is `yes` for a
date that needs a forecast, `no` for any other, and empty if there's no date. Its last column,
`harvested`, is in fish.

## The files
A farm is a folder of seven comma-separated UTF-8 files, and harvests.csv if it has any harvests.
Copy example/ to start, but its rates and withdrawal periods are made up. Each file needs its
header, even if it has no rows. Other columns are ignored, and dates are written as 2027-01-31.

**A cell can't hold a line break,** so a note has to fit on one line. In any file, header included,
a quoted cell that doesn't close on the line where it opens stops the run. Otherwise stray quotes,
such as ditto marks, could hide a record.

**A heading can't have a date anywhere in it** (four digits, a hyphen, two digits, a hyphen, two
digits). That stops the run too, since it may be a record that's been joined to the header.

| File | Columns | |
|-|-|-|
| pens.csv | `pen`, `daily_mortality_pct` | Every pen. Expected mortality starts after the pen's last row in deaths.csv. |
| stock.csv | `date`, `pen`, `group`, `count`, `weight_g` | Starting counts and mean weights. Each row adds fish, so don't enter a recount. |
| deaths.csv | `date`, `pen`, `count` | Recorded deaths. A count of 0 says that none have died since the last row. |
| transfers.csv | `date`, `from`, `to`, `count` | Past or planned moves. `count` may be `all`. |
| treatments.csv | `pen`, `medicine`, `first_dose`, `last_dose`, `withdrawal_degree_days` | Every group in the pen is dosed on each day from the first to the last. |
| temperatures.csv | `date`, `pen`, `temp_c`, `source` | `source` is `measured` or `forecast`. A `pen` of `*` is every pen. A row with an empty `temp_c` is the same as no row, and its `source` may be empty too. |
| growth.csv | `weight_g`, `temp_c`, `growth_pct`, `feed_pct` | A day's growth and feed, as percentages of body weight. It needs a row for every pair of its weights and temperatures, and is interpolated between them. |
| harvests.csv | `date`, `pen`, `count`, `kind`, `min_weight_g` | `count` may be `all`. `kind` is `done` or `planned`. `min_weight_g` is empty or, for `planned` only, above 0. |

A day's stocking comes first, then its transfers and then its done harvests, each in the file's
order, then a planned harvest, and then its deaths and growth. A row of the report, and `check`,
show the pen just after the transfers, but the row's feed and expected deaths are for the fish that
aren't harvested. NOTES.md has the finer rules.

A pen's temperature for a day, for degree-days, growth and feed alike, is the first of these:
1. its own measurement
2. its own forecast, unless a measured `*` is as cold or colder
3. the measured `*`
4. the forecast `*`

A day that uses the pen's own forecast is a forecast day, even if `*` was measured. It counts for
nothing in deciding whether measurements alone clear the pen.

A **short gap** is a run of one to seven days on which a pen has none of those, though it has one on
the day before and the day after. Each of its days gets an estimate on the straight line between the
two, to three decimals, with a half going to the colder. So 10 °C on Friday and 7 °C on Monday give
9 and 8. The fish grow and eat by it, and the report and the CSV mark it `estimate`. On any other
day with no temperature, they don't grow, and their feed is unknown.

**An estimate never counts toward clearance.** It adds no degree-days, though one below 0 °C
subtracts. So a treated pen clears sooner if its temperature is read every day.

To catch a mistyped year, all the dates in the files are put in order, with both dates of each
treatment, and without the temperature rows whose `temp_c` is empty. If two neighbors are more than
180 days apart, the run stops, and points to the earliest such pair. If both dates are right, add
temperatures between them. The date that you give to `check` isn't a record, and may be any date.

## Harvests
A harvest takes from every group in proportion, and always leaves that day's recorded dead.

A **done** harvest happens on its date, even from a blocked pen. It's a mistake if there are too few
fish to take, or none.

A **planned** harvest takes `count`, or all it can if that's fewer. It waits for the first day, on
or after its date, when:
- the pen is clear, or clear on forecast
- it's next in line: a pen's planned harvests go by date, then the file's order, and one a day at
  most
- the day's `mean_g`, as the CSV shows it, is at least `min_weight_g`, if given
- there are fish to take

When a pen ends a day empty, its unmade planned harvests dated that day or earlier lapse.

A done harvest that empties a pen ends its withdrawals. A planned one never does, so the fish that
follow one that rested on a forecast may be "clear on forecast" too.

`harvests` prints a row for each record, in the file's order. The report ends with the same list,
and its total. For example/, it's:

    $ tmp/salmon harvests example
    pen,booked,date,fish,biomass_kg,mean_g,status,held_up_by,days_without_growth
    P4,2027-01-04,2027-01-04,20000,96994.6,4849.7,clear,,0
    P1,2027-01-20,2027-01-27,20000,91945.2,4597.3,clear on forecast,"Spring-25 (Emamectin, 6.2 degree-days to go)",0
    P4,2027-01-25,2027-02-02,15000,79575.7,5305.0,clear,weight,0
    P2,2027-02-02,2027-02-02,30000,124258.4,4141.9,clear on forecast,,0

| `status` | | `held_up_by` |
|-|-|-|
| `clear`, `clear on forecast` | It happens on `date`. | If it's late, why it waited the day before: the blocking groups, or else `earlier harvest`, or else `weight` |
| `IN WITHDRAWAL` | It was done from a blocked pen. | All the blocking groups |
| `waiting` | The projection ends first. | Why it waited on the last day |
| `lapsed` | Its pen ended a day empty. | |

`harvests` exits with 1 if any harvest is late, lapsed, waiting or in withdrawal. Otherwise it exits
with 3 if any is clear on forecast, and else with 0.

## Days without growth
Fish don't grow on a day with neither a temperature nor an estimate, so a booking beyond your
forecast has too low a weight. A pen's **days without growth**, on a date, are the most earlier such
days that any fish now in it has spent, in any pen, since it was stocked. So every move carries the
number along, a mixed pen has the largest, and an emptied pen starts again.

When `check` says clear, or clear on forecast, and the number is above 0, it adds a second line:

    Days without growth, for lack of a temperature: 145.

After the projection ends, `check` gives its last day's weight and number, and says which day that
is. In `harvests`, `days_without_growth` is the pen's number on the harvest's day, even if that's 0.
It's empty for a harvest that's waiting or lapsed. The report's list doesn't have that column.

## Cycles
A pen's **cycle** ends on a day when it has a harvest, done or planned, and ends that day empty. The
next begins the day after, and the last runs to the projection's end. A pen that's emptied in
another way doesn't end its cycle.

Each cycle has its own **earliest harvest**: the first of its days from which all the rest are
clear, if there is one. It's marked as a forecast if any of those days is clear only on a forecast.
A row of the CSV gives its own cycle's, and so does `check` on a blocked date.

The summary has a row for each cycle that has fish, in date order, or one for a pen that never has
any. A cycle that was harvested out while blocked says `IN WITHDRAWAL`, and names the groups.

## Slips that it believes
The program can't tell these slips from true records, and gives no warning of them.

### Slips that can wrongly clear a pen
- **A `measured` day may be in the future.** If you copy `measured` down over your forecasts, the
  pen is called clear, and not clear on forecast.
- **A wrong date is believed if it's within 180 days of the others.** A dose that's typed as
  2027-02-01 for 2027-01-02 leaves its pen clear in January.
- **A dose under the wrong pen is believed** if that pen has fish, or its starting count is still to
  come. The pen that was really dosed stays clear.
- **A dose from before the starting counts reaches only the pen that's named,** and counts that
  pen's temperatures. If the group starts in two pens, enter the dose under both. If it was
  elsewhere when it was dosed, start it there and record the transfer.
- **Fish that are moved during a course are taken to have stopped it** on the day that they leave.
  If the medicine followed them, the course needs a row for each pen.
- **A cold pen takes a warmer `*` on days when it isn't read.** If it's 5 °C on Friday and Monday,
  and `*` is 10 °C, the weekend counts 20 degree-days and not 10. Give it rows of its own.
- **Any temperature from -5 to 35 is read as °C.** Others are refused, which keeps out most
  Fahrenheit values and sensor error codes, but not all.
- **An unquoted `1,000` can spill into a spare column.** If the header ends with a notes column and
  the row has no cell for it, a withdrawal of `1,000` is read as 1. In the same way, a
  `min_weight_g` of `5,300` is read as 5.
- **A file that's cut short in its last number is believed,** since it needn't end with a line
  break. A withdrawal of `175` can become 17.
- **A valid quoted note on one line is a note, even if it looks like a record.** If two rows that
  end in ditto marks are joined, as in `P2,X,…,175,"P4,X,…,175,"`, P4's dose is read as P2's note.
- **Moving exactly the estimated count empties a pen and ends its withdrawals,** though real treated
  fish may be left. If 10 of 1,000 are expected to die, moving 990 does that, and moving 995 is
  refused.

### Slips that give a wrong figure or plan
- **A stocking, transfer or death that's entered twice counts twice.** A recount in stock.csv adds
  fish too, and a booking that's left beside its `done` row is harvested again.
- **A harvest's real count may differ from the estimate.** If you harvest out a pen of 1,000 and
  record 950, then 50 grown fish stay on record. The cycle doesn't end, and they're weighed with the
  next smolts. A count above the estimate stops every command. To empty a pen, write `all`.
- **One late row in deaths.csv turns off all of that pen's expected mortality before it.**
- **A file called Harvests.csv is ignored** where file names are case-sensitive. `harvests` then
  lists nothing, and exits with 0.

### Answers that are easy to misread
- **`check` can offer fish that are already booked.** After the projection ends, it answers for the
  last day, before any harvest on that day. Its days without growth leave out the days since.
- **A booking that falls short isn't flagged.** One for 1,000 fish may get 1, and `harvests` still
  exits with 0. Its row doesn't show how many were booked.
- **A planned harvest can take smolts,** since it doesn't lapse if its pen is emptied and refilled
  on the same day. A `min_weight_g` prevents that.
- **The summary's "last dose" is the one that owes most,** which may not be the latest. After 175
  degree-days on 1 January and 50 on the 10th, it can give 1 January. In a tie between rejoined
  parts of a group, it can also give the earlier date.
- **A pen that a transfer leaves empty has no earliest harvest,** even if it's clear for weeks
  before the move.

## What's proved, and what's tested
A proof is checked by machine, and holds for every farm that the program accepts. A test tries only
some farms. The proofs cover the calculation. Printing its results, and most of reading the files,
are only tested, so **a record that's wrong, or that's lost in reading, is outside every proof.**

### Proved
**Treated fish block their pen.**
- Wherever a dosed fish is moved, its pen is blocked until the water that it has been in since its
  last dose adds up to its withdrawal. The block is in its group's name, for at least what it has to
  go. For a dose from before a starting count, only the match with a second calculation, below, is
  proved.
- A day with no temperature adds nothing, even if it has an estimate. An estimated frost subtracts.
- A planned harvest never takes fish from a blocked pen.
- A done harvest from a blocked pen is always listed, with all that blocks the pen, and `harvests`
  answers 1.

**A forecast never passes for a measurement.**
- A clear day is marked as a forecast just when measured days alone wouldn't clear the pen, with the
  same harvests on the same days.
- `check` answers 0 just when measured days alone clear the pen on that date, 3 if it needs a
  forecast, and otherwise 1. A date after the projection is judged by its last day, after which no
  withdrawal can begin.
- `harvests` never answers 0 if a harvest's day is clear only on a forecast.

**The earliest harvest is the right day.**
- It's the first day from which the rest of its cycle is clear. A cycle has one just when its last
  day is clear.
- Each of a pen's days is in just one cycle, which ends only when the pen is harvested out or the
  projection ends.

**The fish add up, and each day follows from the records.**
- Each day the farm has the previous day's fish, less that day's deaths and harvests, plus the new
  stock. A transfer also keeps each group's total.
- Every pen has a row for every date. Its temperature, fish, days without growth, harvests, deaths
  and status match a second, simpler calculation. So a pen is blocked only for a real withdrawal, no
  group that owes is left out, and the one that owes most comes first. Both calculations follow the
  rules here and in NOTES.md, and no proof can show that those are the right rules for your farm.
- No fish has missed more days of growth than its pen's number says, and a harvest has its day's
  number.

**Each pen gets the right temperature.**
- Its own or `*`'s measurement or forecast is chosen in the order above. Unless the pen was itself
  measured that day, it's never counted warmer than its own forecast.
- Every day of a short gap gets an estimate, and no other day does. It's on the line between the
  gap's ends, rounded as above, and never outside them.

**Some mistakes can't get through.**
- A dose in an empty pen stops the run, unless fish are moved in that day or the pen's starting
  count is still to come.
- A farm with more than 180 days between neighboring dates never gets an answer.
- Once a file has been split into rows, every treatment is kept, unchanged and under its own pen.
  Every measurement or forecast comes from a row for its date, pen and source, and a pen's name
  finds that pen alone.

### Only tested
- A valid farm is accepted. The proofs say nothing of a run that's refused or crashes.
- The command line and the files are read correctly, and their other mistakes are refused. That
  includes splitting a file into rows, and keeping every stocking, transfer, death, harvest and
  temperature.
- Biomass, growth and feed are right, and the fish grow on every day that has a temperature or an
  estimate. A whole move, harvest or loss is shared among the groups in proportion.
- A planned harvest waits for its date, its turn and its weight, or lapses, and the list says what
  it waited for. The list has just one row for each record, in the file's order.
- The printed words and figures are right. That includes `IN WITHDRAWAL`, the lists of groups, the
  days without growth, which cycle's earliest harvest is shown, and that date's forecast mark.
- The rest of `harvests`' answers are right, and each answer becomes the exit code.

The tests also generate farms of three pens and up to 19 days, and compare the answers with a
separate model's.

### Checked on every run
No move, harvest or death takes more fish than a pen has, and no count or sum of degree-days
overflows.

## For programmers
`stet prove --thorough` checks the proofs, and `stet test --thorough --scripts` runs the tests,
including this page's examples. slow/largest.sh tries the largest farms.

In src/, farm.stet gathers the records, and projection.stet has playback.stet apply them a day at a
time. harvest_check.stet, daily.stet, summary.stet and harvest_list.stet word the answers. Each
module's tests are beside it, and the tests of whole commands are in end_to_end/.

replay.stet and plain_pen.stet are the second calculation, one_fish.stet follows a single fish, and
model.tests has the tests' model. They and the spec functions repeat the code on purpose, so keep
them apart from it.
