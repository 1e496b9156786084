# Notes

## Open questions about the spec
Where the spec is silent, the program takes the reading that gives the later harvest date, unless a
line here says otherwise.

- **Which days count?** Neither the day of the last dose nor the day of the harvest does. Fish that
  reach their degree-days on the 10th can be harvested from the 11th.
- **Do days below 0 °C subtract?** Yes, since the spec says "running sum". But a group that has
  reached its degree-days stays cleared through a later frost.
- **What is the earliest harvest date if a pen clears and is then blocked again?** The day after its
  last block. The daily rows still show the clear days before that.
- **Is a dose given to a pen or to a group?** To a pen, and so to every group that's in it at any
  time that day. The same group's fish in other pens aren't treated. Fish that leave during a course
  have their last dose on the day that they leave.
- **Can a forecast clear a pen?** Yes, since the spec allows forecasts, and the report says so.
- **How does a move of one fish carry "some of every group"?** A pen's count is whole fish, but each
  group's part of it is an estimate with fractions. However small that part is, it brings the
  group's whole withdrawal with it.

## Rules that must always hold
1. I'm never told that I can harvest a pen while any group in it is still in withdrawal.
2. When a pen is blocked, I'm told which group is holding it up.
3. A transfer never creates or loses fish.
4. Moving fish never erases their history: a move from a mixed pen carries some of every group, and
   their degree-days go on at the new pen's temperature.
5. A day with no temperature never counts toward clearance.
6. A record that can't be right stops the run. It's never skipped, least of all a medication record.
