# Reviews
Bugs 1 to 3 below are fixed, and so are the missing warnings about estimates and days without
growth. The owner has decided that bug 4 and the other points stand as the program has them.

## 2027-01-06, of 762b058

### Bugs
**1. Ditto marks in three columns hide a row, so a treated pen is called clear.** Copy example/, and
make treatments.csv:

    pen,medicine,first_dose,last_dose,withdrawal_degree_days,vet,batch,reason
    P1,Emamectin,2026-12-28,2027-01-03,175,Berg,B17,lice
    P2,Emamectin,2026-12-28,2027-01-03,175,",","
    P4,Emamectin,2026-12-28,2027-01-03,175,",","

Then run `check FOLDER P4 2027-01-04`.
- Right answer: exit 2, pointing to the quotes, as it does for ditto marks in one column. Or else
  `BLOCKED by Winter-25 (Emamectin, 175 degree-days to go)`, as it says with the three cells written
  out. P4 was dosed the day before, and NOTES.md's rules 1, 6 and 10 say that a record is never
  skipped and that such a harvest is always flagged.
- What it did: `Pen P4 on 2027-01-04: clear, with 52,000 fish, 252,186.0 kg.`, and exit 0, with no
  warning. `harvests` lists that day's done harvest as `clear`, and not `IN WITHDRAWAL`.
- The same marks in transfers.csv lose a move of treated fish, and their new pen is called clear.
- A dose is also lost if the three columns come first (then it's the upper row's), and in two slips
  at the end of a line: a lone `"` above the note `hose, 6"`, and `Jo,"` above a row that has only
  `"` for those two columns.

**2. A day with no reading stops the run if its `source` is empty too.** This one is small. In
example/temperatures.csv, change `2027-01-04,*,,measured` to `2027-01-04,*,,`, as someone would leave
an unread weekend, and run any command.
- Right answer: the same as with that line deleted. NOTES.md says "A row with an empty `temp_c` is
  the same as no row."
- What it did: exit 2, with `temperatures.csv, line 5: source is empty, but must be one of the
  allowed values (measured, forecast)`.

### For the owner to decide
I saw each of these. Most are as README.md or NOTES.md describes, but they could hurt a user.

These can end in "clear", with exit 0 and no warning:
- **A `measured` temperature may be dated in the future.** With `measured` copied down to 1 March,
  a pen that's dosed on 5 January is plain `clear` on 1 March, though today is 6 January.
- **A wrong date within 180 days is believed.** A dose typed as 2027-02-01 for 2027-01-02 leaves its
  pen clear on 5 January.
- **A dose under the wrong pen is accepted if that pen is stocked later.** It goes to those later
  fish, and the pen that was really dosed stays clear.
- **A withdrawal can be misread as a shorter one.** A file that's cut short in `175` gives 17. And
  `1,000` gives 1, if the header ends with a notes column and the row has no cell for it.
- **Moving exactly the estimated count ends a pen's withdrawals,** though real treated fish may be
  left. Fish that are stocked there next are clear at once.
- **`check` can offer fish that are already booked.** If a planned harvest empties a pen on the
  projection's last day, any later date is still "clear, with 1,000 fish", as of that last day.

These give a misleading figure or plan:
- **The report doesn't say that an estimate adds no degree-days.** It shows 10 °C beside a count
  that doesn't move, and its note says only that "an estimate is used". The ticket's "projected like
  any other" would make a reader expect them to count. See NOTES.md's open question.
- **A planned harvest can take smolts.** With the grown fish moved out and 100 g fish moved in on
  its day, it took the small ones, and `harvests` exited with 0.
- **One late row in deaths.csv turns off all the expected mortality before it.** A pen at 1% a day
  whose only row is on day 10 loses no fish until then.
- **A row of stock that's pasted twice doubles the fish.**
- **A file called Harvests.csv is ignored,** where names are case-sensitive. `harvests` lists
  nothing and exits with 0.

### What else I tried, and found right
- The 30 given cases, and the figures that README.md gives for example/.
- 3,000 random farms against a separate model, with up to 4 pens and 70 days, gaps, frosts, mixing,
  doses, expected mortality and both kinds of harvest. Every temperature, estimate, count, block,
  biomass, feed and harvest agreed. They had no recorded deaths or doses before a starting count,
  and I didn't compare the forecast mark.
- Byte-order marks, CR and CR LF, UTF-16, repeated headers, short and long rows, every pattern of
  ditto marks in two rows of up to three extra columns, odd numbers and dates, and names that look
  like formulas or options. Also missing files, links, and a folder in place of a file.
- Size. With a week's course in every pen every two months, `check` takes 0.4 s for 24 pens and two
  moves a week over two years, and 9 s for 100 pens and a move a day over three. It slows sharply
  once many groups have spread to every pen: 25 s for 96 groups in 24 pens with five moves a day,
  and over 7 minutes for 300 groups in 100 pens with ten. I don't count that as a bug, as I doubt
  that a real farm mixes so much without ever emptying a pen.

## 2027-01-06, second review, of 322f8b6
The code hasn't changed since the review above, so its two bugs are still open. These follow on.

### Bugs
**3. A record that's joined to the header is skipped, so a treated pen is called clear.** It takes a
file that has only its header, with an extra column last and no final line break. Both are allowed.
Copy example/, and in the copy, add the first dose to such a file:

    printf 'pen,medicine,first_dose,last_dose,withdrawal_degree_days,notes' > treatments.csv
    echo 'P4,Emamectin,2026-12-28,2027-01-03,175,lice' >> treatments.csv

Then run `check FOLDER P4 2027-01-04`.
- Right answer: exit 2, pointing to the first line. Rule 6 says that a medication record is never
  skipped. The same slip is refused without the notes column, or if it joins two records.
- What it did: `Pen P4 on 2027-01-04: clear, with 52,000 fish, 252,186.0 kg.`, and exit 0, the day
  after the last dose. `harvests` lists that day's done harvest as `clear`.
- A farm's first transfer is lost the same way, and the treated fish's new pen is called clear.
- It's narrow: once a second record is added, the file is refused.

**4. A frost counts on the days of a repeated dose, if there was one before them.** This one is
small, and only delays a harvest. Stock P1 on 2027-01-01, with `*` measured at -1 °C from 1 to 9
January, and at 1 °C for the rest of the month. Give it these treatments:

    P1,X,2027-01-01,2027-01-01,10
    P1,X,2027-01-03,2027-01-09,10

Then run `check FOLDER P1 2027-01-10`.
- Right answer: 11 degree-days to go, and an earliest harvest of 2027-01-21. The fish owed 11 on the
  morning of the 3rd, and NOTES.md says "A frost on the day of a repeated dose doesn't count".
- What it did: 18 to go, and 2027-01-28. All seven frosts of the second course were counted.

### For the owner to decide
I saw each of these. None breaks a written rule, but they could hurt a user.

These can end in "clear", with exit 0 and no warning:
- **A cold pen gets the farm's warmer water on days when it isn't read.** P1 measured 5 °C on Friday
  and Monday, and `*` 10 °C all through. Friday's dose of 25 degree-days was clear on Tuesday. At its
  own temperature, the pen would have had 15.
- **Fish that are moved during a course are taken to have stopped it.** With a course from 1 to 10
  January, and half the pen moved on the 2nd, that half is clear on the 6th (30 degree-days, 10 °C).
  Nothing asks whether the medicated feed followed them.
- **A dose from before the starting counts reaches one pen only.** If the same group starts in two
  pens, the other is clear, though it may have been split off after the dose.
- **A `min_weight_g` of `5,300` is read as 5,** if the header ends with a notes column and the row
  has no cell for it. The harvest went ahead at 5,185 g.

These give a misleading figure or plan:
- **`harvests` and `check` don't say that the fish have stopped growing.** In example/, make the only
  harvest `2027-07-01,P4,all,planned,`. Both give 269,131.6 kg and exit with 0, though the
  temperatures end on 5 February. With 7 °C from then on, it's 381,923.9 kg. Only the text report has
  a note, and the booking even removes `check`'s "as of 2027-02-06, where the projection ends".
  Anyone who books beyond their forecast will meet this.
- **A harvest's real count rarely matches the estimate.** If a pen of 1,000 is harvested out and 950
  are recorded, 50 grown fish stay, the cycle doesn't end, and the next 100 kg of smolts show as
  317 kg. If 995 are recorded against an estimate of 991, every command stops, for every pen.
- **A booking that's left beside its `done` row is harvested twice.** Two rows of 400 took 800. A
  transfer or a death that's pasted twice also counts twice.
- **A booking that falls far short isn't flagged.** One for 1,000 fish got 1, and `harvests` exited
  with 0. Its row doesn't show how many were booked.
- **The summary's "last dose" may not be the last.** It's the dose that owes the most. After 175
  degree-days on 1 January and 50 of the same medicine on the 10th, it says "last dose 2027-01-01".
  It can also give the earlier date in a tie, when two parts of a group are rejoined.
- **A pen that's later emptied by a transfer has no earliest harvest.** With P1 clear from 4 to 24
  January and then moved, `check` for the 2nd says "The records give it no harvest date yet."

### What else I tried, and found right
- 12,000 random farms of up to three pens against a separate model, with what the first review left
  out: recorded deaths, doses before a starting count, forecast marks, cycles, the summary, every
  note, `outside_table` and the exit codes. All agreed, apart from the "last dose" above. Both refused
  the same 5,052, for the same file. I wrote the model after reading the code, and it shares bug 4.
- Rule 16: the 2,356 of those that had no estimate print the same as they do with 91d7a71.
- Headings that are repeated in another case or span two lines, line numbers in messages, unclosed
  quotes, the program's output as its input, a farm inside a farm, odd paths to the folder, and
  output to a full disk.
- A row of deaths and two of temperatures for each pen on nearly every day, with yearly cycles. Every
  command takes under 2 s, for 24 pens over ten years and for 100 over five.
