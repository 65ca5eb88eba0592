# Notes

## Open questions about the spec
None.

## Rules that must always hold
1. Each column that says where the walker is totals exactly 100, counting everywhere off the map.
2. An imperfect search never rules an area out, and never makes it read as 0%.
3. No party is told to go where it can't walk, search and return before its cutoff. One that
   obeys the times in its briefing, and keeps its pace, is back before then.
4. An empty search moves the chances exactly as Bayes' rule says, starting from a consensus in which
   every leader has the same say.
5. The assignment with the best chance of success per hour comes first, and none that fits is hidden,
   unless its party is out or its area is being searched.
6. A briefing never sends one party to two areas, or two parties to one. A party that has reported
   no longer holds its area.
7. What I entered is still there when I open the sheet again.
8. The percentage that's shown for a new area's estimate is the one that I then see on page 2.
9. Of two equally fast parties at the base that can both do an area in time, the one that can leave
   sooner ranks higher for it, and is never left without an assignment while the other is given
   that area.
10. No form saves a time more than 72 hours ahead, and no briefing gives such a cutoff without its
    warning.
11. A party that I sent stays out until I mark it back, even across a restart. Meanwhile it's never
    offered another assignment, and is never late without a warning.
12. No party is offered, or sent to, an area that another is still searching.
13. One outing records at most one search.
14. The combined figure that the form shows is the one that's recorded, whatever the order of the
    sweeps.
15. Correcting a pace or a walk never gives a party that's out a later time to start back than the
    walk as sent would.
16. A save never replaces a sheet that this copy hasn't seen, and I'm told whenever my own work isn't
    saved.
17. No form makes a party's "Start back before" earlier while it's out without telling me to radio it.
18. A warning never hides what I'm typing, or why it was refused.

## Other rules
- A leader's estimates are from 1 to 100 and needn't total 100, as they're scaled. They're always
  for the start, before any search. Changing one, or adding an area, applies every search again.
- The least estimate is 1, so only a search with a sweep that's entered as 100% rules an area out.
- A Spot % may hold any number of sweeps. Only what they come to is kept, and Bayes' rule uses that
  rounded figure.
- A new area's estimate is on each leader's own scale. Its form shows what their other estimates
  total, including off the map, and the percentage as soon as the field holds a valid number.
- The columns that total 100 are a leader's estimates, their consensus, and the chances now. A chance
  of spotting someone, or of an assignment succeeding, isn't a share of a whole.
- Until a leader has estimated, every place counts equally.
- The walker is taken to stay put, and searches to be independent. Off the map can't be searched.
- Rounding is by largest remainder, so two equal chances may differ in their last digit. A chance too
  small to show is raised to one in the last digit, and more decimals appear when several are.
- Every trip starts and ends at the base. A party's "time taken" (10% to 1000%) scales all three
  legs, and each is rounded up to a minute. A leg is listed as at most a week.
- A return exactly at the cutoff is late.
- "Per hour" counts all three legs, and waiting. The hours run from the earliest departure of any
  ranked assignment until this one is back at the base. If any ranked assignment leaves later than
  that, page 5 and the briefing say from what time they run. "Takes" is the trip alone.
- A "free from" time can't be past. Marking a party back replaces it, even with a blank.
- A sending is refused as soon as `s` is pressed, if it can't be made then, and is checked again when
  it's confirmed. While the question is open, its timetable follows the clock.
- A party that's out, or an area that's being searched, doesn't count as left out for a cutoff, nor
  toward the earliest departure. An idle party that could only do such areas has "others cover its
  areas".
- "PARTIES OUT" comes just below the briefing's dated title, with the earliest due first and ties in
  page 3's order. Those parties aren't listed under "ASSIGNMENTS".
- A report of 0 is still that outing's one report. Deleting a report's search doesn't reopen it.
- A report's search has the party's name at that time, and the minute in which the form is saved.
- "Start back before" and "RECALL" follow the present pace and walk back even once a party has
  reported. That time is given as it is, even if it has passed or is before the party left.
- Radio calls follow the form's own message, in page 3's order, and stay until the next message. A
  time counts as earlier by what it was just before that form, and has come from its own minute on.
  A party that's overdue or past its cutoff is called too, but without "RECALL", which those replace.
- A party is "PAST CUTOFF" from the minute of its cutoff even if it isn't due yet. Reporting doesn't
  stop a party from being late. "RECALL" alone isn't in the warning that's on every page.
- That warning names the party that's earliest past its cutoff, or else the longest overdue, and of
  equals the first on page 3. It counts the others that are either, and no form hides it.
- The chance of success uses the area's expected chance of spotting someone, whichever party goes.
- The plan has the most chance per hour over all parties, so it may pass over the top-ranked
  assignment to leave that area for a party that can reach no other. It treats assignments as equal
  if they differ by less than a billionth of the best one. Even then, no area goes to a party while
  an idle one would be back from it sooner.
- As time passes, the selection on page 5 stays with its assignment. If that one runs out of time,
  the screen says that it no longer fits and that the selection has moved, and advises nothing.
- A time with no date is today's, even if it has passed. A cutoff never repeats on the next day.
  If a form is open over midnight, its times count from the day on which it was opened.
  Where clocks go back, a cutoff is the earlier of two like times, and "free from" the later.
  A party's orders say which of the two they mean, as in "01:10 BST".
- The 72 hours count from the minute in which a party's form is saved, and exactly 72 is accepted.
  A saved cutoff that's further ahead is kept, and ranked as usual. For as long as it's that far
  ahead, page 3 and that party's part of the briefing say "CHECK CUTOFF", even if it has no
  assignment, and its form can't be saved until the cutoff is corrected.
- Names are unique among areas, among leaders and among parties, whatever their case. A sheet.json
  that breaks this counts as damaged.
- At 80 columns no figure is cut off, and a long name wraps. Only a heading may cut a name, if it's
  more than 40 columns wide.
- There's no limit on a sheet's size.
- Deleting asks first. An area that has searches can't be deleted until they are. Nor can a party
  that's out, or its area, until it's back, even if it has reported.
- Only one copy of the program can have a sheet open. A damaged sheet is refused and left alone. One
  that can't be saved says so on the screen, and is printed on exit.
- A sheet.json counts as this copy's own if it holds the same sheet, however it's laid out. A missing
  one is written again, unless the folder is gone, or is a new one that another copy has open.
