# Reviews

## 2027-01-06, of 762b058

### Bugs
**1. Ditto marks in three columns hide a row, so a treated pen is called clear.** Copy example/, and
make treatments.csv:

    pen,medicine,first_dose,last_dose,withdrawal_degree_days,vet,batch,reason
    P1,Emamectin,2026-12-28,2027-01-03,175,Berg,B17,lice
    P2,Emamectin,2026-12-28,2027-01-03,175,",","
    P4,Emamectin,2026-12-28,2027-01-03,175,",","

Then run `check FOLDER P4 2027-01-04`.
- Right answer: exit 2, pointing to the quotes, as it does for ditto marks in one column. Or else
  `BLOCKED by Winter-25 (Emamectin, 175 degree-days to go)`, as it says with the three cells written
  out. P4 was dosed the day before, and NOTES.md's rules 1, 6 and 10 say that a record is never
  skipped and that such a harvest is always flagged.
- What it did: `Pen P4 on 2027-01-04: clear, with 52,000 fish, 252,186.0 kg.`, and exit 0, with no
  warning. `harvests` lists that day's done harvest as `clear`, and not `IN WITHDRAWAL`.
- The same marks in transfers.csv lose a move of treated fish, and their new pen is called clear.
- A dose is also lost if the three columns come first (then it's the upper row's), and in two slips
  at the end of a line: a lone `"` above the note `hose, 6"`, and `Jo,"` above a row that has only
  `"` for those two columns.

**2. A day with no reading stops the run if its `source` is empty too.** This one is small. In
example/temperatures.csv, change `2027-01-04,*,,measured` to `2027-01-04,*,,`, as someone would leave
an unread weekend, and run any command.
- Right answer: the same as with that line deleted. NOTES.md says "A row with an empty `temp_c` is
  the same as no row."
- What it did: exit 2, with `temperatures.csv, line 5: source is empty, but must be one of the
  allowed values (measured, forecast)`.

### For the owner to decide
I saw each of these. Most are as README.md or NOTES.md describes, but they could hurt a user.

These can end in "clear", with exit 0 and no warning:
- **A `measured` temperature may be dated in the future.** With `measured` copied down to 1 March,
  a pen that's dosed on 5 January is plain `clear` on 1 March, though today is 6 January.
- **A wrong date within 180 days is believed.** A dose typed as 2027-02-01 for 2027-01-02 leaves its
  pen clear on 5 January.
- **A dose under the wrong pen is accepted if that pen is stocked later.** It goes to those later
  fish, and the pen that was really dosed stays clear.
- **A withdrawal can be misread as a shorter one.** A file that's cut short in `175` gives 17. And
  `1,000` gives 1, if the header ends with a notes column and the row has no cell for it.
- **Moving exactly the estimated count ends a pen's withdrawals,** though real treated fish may be
  left. Fish that are stocked there next are clear at once.
- **`check` can offer fish that are already booked.** If a planned harvest empties a pen on the
  projection's last day, any later date is still "clear, with 1,000 fish", as of that last day.

These give a misleading figure or plan:
- **The report doesn't say that an estimate adds no degree-days.** It shows 10 °C beside a count
  that doesn't move, and its note says only that "an estimate is used". The ticket's "projected like
  any other" would make a reader expect them to count. See NOTES.md's open question.
- **A planned harvest can take smolts.** With the grown fish moved out and 100 g fish moved in on
  its day, it took the small ones, and `harvests` exited with 0.
- **One late row in deaths.csv turns off all the expected mortality before it.** A pen at 1% a day
  whose only row is on day 10 loses no fish until then.
- **A row of stock that's pasted twice doubles the fish.**
- **A file called Harvests.csv is ignored,** where names are case-sensitive. `harvests` lists
  nothing and exits with 0.

### What else I tried, and found right
- The 30 given cases, and the figures that README.md gives for example/.
- 3,000 random farms against a separate model, with up to 4 pens and 70 days, gaps, frosts, mixing,
  doses, expected mortality and both kinds of harvest. Every temperature, estimate, count, block,
  biomass, feed and harvest agreed. They had no recorded deaths or doses before a starting count,
  and I didn't compare the forecast mark.
- Byte-order marks, CR and CR LF, UTF-16, repeated headers, short and long rows, every pattern of
  ditto marks in two rows of up to three extra columns, odd numbers and dates, and names that look
  like formulas or options. Also missing files, links, and a folder in place of a file.
- Size. With a week's course in every pen every two months, `check` takes 0.4 s for 24 pens and two
  moves a week over two years, and 9 s for 100 pens and a move a day over three. It slows sharply
  once many groups have spread to every pen: 25 s for 96 groups in 24 pens with five moves a day,
  and over 7 minutes for 300 groups in 100 pens with ten. I don't count that as a bug, as I doubt
  that a real farm mixes so much without ever emptying a pen.
