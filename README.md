# Salmon pen harvest projector

`salmon` projects each pen's biomass and feed by day. It blocks a pen's harvest until every group
that's been mixed into it has cleared its medication, and names the group that's holding it up.

    stet build && cp tmp/main tmp/salmon
    tmp/salmon project example                # each pen's days, and then its earliest harvest
    tmp/salmon project example --csv          # the days, for a spreadsheet
    tmp/salmon check example P2 2027-01-31    # may this pen be harvested on this date?

In example/, some treated fish are moved from P1 into the colder P2, so the report's summary is:

    Pen  Earliest harvest         Fish  Biomass kg  Held up by
    P1   2027-01-27 (forecast)  44,757   205,038.3  Spring-25 (Emamectin, last dose 2027-01-03)
    P2   2027-02-01 (forecast)  59,655   245,509.0  Spring-25 (Emamectin, last dose 2027-01-03)
    P3   BLOCKED: no date yet                       Spring-26 (Florfenicol, 172.2 degree-days to go)
    P4   2027-01-01             52,000   249,600.0

"(forecast)" means that measured temperatures alone don't clear the pen, so run it again before you
harvest. The projection ends the day after the last record. To see further, add forecasts.

`check` exits with 0 if the pen is clear, even on a forecast, and with 1 if it's blocked or empty.
Both commands exit with 2 for a mistake in the files, and say where it is.

## The files
A farm is a folder of seven comma-separated UTF-8 files. Copy example/ to start, but its rates and
withdrawal periods are made up. Each file needs its header, even if it has no rows. Other columns
are ignored, and dates are written as 2027-01-31.

| File | Columns | |
|-|-|-|
| pens.csv | `pen`, `daily_mortality_pct` | Every pen. Expected mortality starts after the pen's last row in deaths.csv. |
| stock.csv | `date`, `pen`, `group`, `count`, `weight_g` | Starting counts and mean weights. Each row adds fish, so don't enter a recount. |
| deaths.csv | `date`, `pen`, `count` | Recorded deaths. A count of 0 says that none have died since the last row. |
| transfers.csv | `date`, `from`, `to`, `count` | Past or planned moves. `count` may be `all`. |
| treatments.csv | `pen`, `medicine`, `first_dose`, `last_dose`, `withdrawal_degree_days` | Every group in the pen is dosed on each day from the first to the last. |
| temperatures.csv | `date`, `pen`, `temp_c`, `source` | `source` is `measured` or `forecast`. A `pen` of `*` is every pen. |
| growth.csv | `weight_g`, `temp_c`, `growth_pct`, `feed_pct` | A day's growth and feed, as percentages of body weight. It needs a row for every pair of its weights and temperatures, and is interpolated between them. |

A day's stocking comes first, then its transfers in the file's order, and then its deaths and
growth. A row of the report shows the pen just after the transfers. NOTES.md has the finer rules.

## What's proved, and what's tested
These steps are proved, for every input that they accept:
- A transfer moves exactly the number asked for, and creates or loses no fish of any group.
- It brings every group to the new pen with all that it owes, and lifts no withdrawal from the fish
  that stay or from those that they join. Nor do deaths, while a fish is left.
- A dose puts every group in the pen into withdrawal.
- A day takes exactly its temperature off what's owed, and a withdrawal ends only when nothing is.
  A day with no temperature takes nothing off, and nor does the day of the dose.
- A pen is given the status "clear" just when it has fish, and neither they nor any that left that
  day are in withdrawal. A blocked status lists only real withdrawals, and the first owes at least
  as much as any fish in the pen.
- The earliest harvest is the first day from which every projected day is clear.

Applying those steps to the right pens on the right days is only tested, by examples and against a
separate model on generated farms. Reading the files, sharing a move in proportion, expected
mortality, growth, feed, the forecast mark and the printed reports are only tested, by examples.
That no move or death takes more fish than a pen has is checked on every run.
