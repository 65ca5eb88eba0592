# Notes

## Open questions about the spec
None.

## Rules that must always hold
1. Each column that says where the walker is totals exactly 100, counting everywhere off the map.
2. An imperfect search never rules an area out, and never makes it read as 0%.
3. No party is told to go where it can't walk, search and return before its cutoff. One that obeys
   the times in its briefing, and keeps its pace, is back before then. Correcting a pace or a walk
   never gives a party that's out a later time to start back than the walk as sent would.
4. An empty search moves the chances exactly as Bayes' rule says, starting from a consensus in which
   every leader has the same say.
5. No party is given two areas at once, and no area two parties, whether by a briefing, an offer or
   a sending. A party that I sent holds its area until it reports, and stays out until I mark it
   back, even across a restart. Every other assignment that fits is offered, with the best chance of
   success per hour first.
6. Of two equally fast parties at the base that can both do an area in time, the one that can leave
   sooner ranks higher for it, and is never left without an assignment while the other is given
   that area.
7. What I entered is still there when I open the sheet again, or else I'm told that it isn't saved.
   A save never replaces a sheet that this copy hasn't seen.
8. The figure that a form shows as I type is the one that I get. A new area's percentage is the one
   then on page 2, and what several sweeps come to is what's recorded, whatever their order.
9. No form saves a time more than 72 hours ahead, and no briefing gives such a cutoff without its
   warning.
10. One outing records at most one search.
11. A party that's out is never late without a warning, and no form makes its "Start back before"
    earlier without telling me to radio it.
12. A warning never hides what I'm typing, or why it was refused.

## Other rules
**The chances**
- A leader's estimates are from 1 to 100. They're always for the start, before any search, so
  changing one, or adding an area, applies every search again. Until a leader has estimated, every
  place counts equally.
- A new area's form counts off the map in each leader's total, and shows a percentage only while the
  field holds a valid number.
- A Spot % may hold any number of sweeps. Only their rounded figure is kept, and Bayes' rule uses it.
- The walker is taken to stay put, and searches to be independent. Off the map can't be searched.
- The columns that total 100 are a leader's estimates, their consensus, and the chances now. They're
  rounded by largest remainder, so two equal chances may differ in their last digit. A chance too
  small to show is raised to one in the last digit, and more decimals appear when several are.

**The assignments**
- Every trip starts and ends at the base. A leg is listed as at most a week. A party's "Time taken"
  (10% to 1000%) scales all three legs, and each is rounded up to a minute. A return exactly at the
  cutoff is late.
- The chance of success uses the area's expected chance of spotting someone, whichever party goes.
- The plan has the most chance per hour over all parties, so it may pass over the top-ranked
  assignment to leave that area for a party that can reach no other. It treats assignments as equal
  if they differ by less than a billionth of the best one.
- A party that's out, or an area that's being searched, doesn't count as left out for a cutoff, nor
  toward the earliest departure. An idle party that could only do such areas has "others cover its
  areas".
- If the selected assignment on page 5 runs out of time, the screen says that it no longer fits and
  that the selection has moved, and advises nothing.

**Parties that are out**
- A sending is refused as soon as `s` is pressed, if it can't be made then, and is checked again when
  it's confirmed. While the question is open, its timetable follows the clock.
- "PARTIES OUT" comes just below the briefing's dated title, with the earliest due first and ties in
  page 3's order. Those parties aren't listed under "ASSIGNMENTS".
- A report of 0 is still that outing's one report, and deleting a report's search doesn't reopen it.
  That search has the party's name at the time, and the minute in which the form is saved.
- Until it's back, a party that has reported can still be late or recalled, its "Start back before"
  still follows its pace and walk back, and neither it nor its area can be deleted. "Start back
  before" is given as it is, even if it has passed or is before the party left.
- Radio calls follow the form's own message, in page 3's order, and stay until the next message. A
  time counts as earlier by what it was just before that form, and has come from its own minute on.
  A party that's overdue or past its cutoff is called too, but without "RECALL".
- A party is "PAST CUTOFF" even if it isn't due yet. The warning on every page names the party that's
  earliest past its cutoff, or else the longest overdue, and of equals the first on page 3. No form
  hides it.

**Times**
- A time with no date is today's, even if it has passed, and a cutoff never repeats on the next day.
  If a form is open over midnight, its times count from the day on which it was opened.
- Where clocks go back, a cutoff is the earlier of two like times, and "Free from" the later. A
  party's orders say which of the two they mean, as in "01:10 BST".
- "Free from" can't be past. Marking a party back replaces it, even with a blank.
- The 72 hours count from the minute in which a party's form is saved, and exactly 72 is accepted.
  A party whose saved cutoff is further ahead is still ranked, but has "CHECK CUTOFF" even if it has
  no assignment.

**The sheet**
- Names are unique among areas, among leaders and among parties, whatever their case. A sheet.json
  that breaks this counts as damaged.
- At 80 columns no figure is cut off, and a long name wraps. Only a heading may cut a name, if it's
  more than 40 columns wide.
- There's no limit on a sheet's size.
- Deleting asks first. An area that has searches can't be deleted until they are.
- Only one copy of the program can have a sheet open. A damaged sheet is refused and left alone.
- A sheet.json counts as this copy's own if it holds the same sheet, however it's laid out. A missing
  one is written again, unless the folder is gone, or is a new one that another copy has open.
