# Mountain search probability sheet
A search coordinator's table, in the terminal. Divide a valley into areas, and have each leader
estimate where the missing walker is. After every empty search, enter the chance that the party would
have spotted someone, and Bayes' rule moves the probability to the other areas and off the map. The
sheet ranks the next assignments by chance of success per hour, keeps track of who is out, and prints
a briefing.

```
 1 Areas  2 Leaders  3 Parties  4 Searches  5 Next  6 Briefing   Exercise 09:00
 ──────────────────────────────────────────────────────────────────────────────
 Area                  There Search Back Spot Swept  Start    Now
 Kyanjin Ri trail       1h30   2h00  50m  70%    1×  27.9%  14.3% ███████▉
 Lirung moraine         1h10   3h00 1h00  45%        17.1%  22.0% ████████████
 Birch forest            25m   2h30  25m  35%        16.9%  21.7% ███████████▉
 Tserko Ri              3h30   2h00 2h00  75%        15.5%  19.8% ██████████▉
 River bank              20m   1h30  30m  60%    1×  10.7%   6.9% ███▉
 Yak pastures            45m   1h00  40m  85%         4.5%   5.8% ███▎
 Off the map                                          7.4%   9.5% █████▎
 Total                                              100.0% 100.0%
```

## Running it
`stet build` writes the program to tmp/main. It wants a terminal of 80 columns or more.

    tmp/main tmp/drill               # opens the exercise in that folder, or starts one
    tmp/main tmp/drill --briefing    # prints its briefing, to pipe to a printer

The sheet is saved in the folder as it changes. Times follow the computer's clock and time zone. For
a tabletop exercise, `--at` starts the clock at another time, as for this made-up one in Langtang:

    cp -r example tmp/langtang
    TZ=NPT-5:45 tmp/main tmp/langtang --at "2027-01-07 09:00"

| Key | What it does |
|-|-|
| `1` | Areas: times to walk and search, the expected chance of spotting someone, and the chances now |
| `2` | Leaders: their estimates side by side. Left and Right choose a leader |
| `3` | Parties: each one's cutoff, pace and next area, or where it's out and when it's due |
| `4` | Searches: the empty searches so far, to correct or delete |
| `5` | Next: the ranked assignments. A `*` marks the plan, which has one area for each party |
| `6` | Briefing |
| `a` `e` `d` | Add, edit or delete |
| `r` | Record an empty search of the selected area, on page 1 or 5 |
| `s` | Send the selected assignment, on page 5 |
| `r` `b` | Take the selected party's report by radio, or mark it back, on page 3 |
| `p` | Print the briefing to briefing.txt in the folder |
| `q` | Quit |

In a form, Enter or Tab goes to the next field, Ctrl-U clears one, and Enter on the last or Ctrl-S
saves. Type lengths of time as `45` or `1h30`, and times as `17:30`, `tomorrow 02:00` or
`2027-01-08 02:00`. Devanagari digits work too. Dates are Gregorian, and a party's "Back before" and
"Free from" can be at most 72 hours ahead.

**Several sweeps.** Wherever you enter or correct an empty search, Spot % takes several figures from
0 to 100, joined by `+`. The chances of missing someone are multiplied, so `60+50` is 80%, and the
form says "together 80%" as you type. That's rounded once, to the nearest whole percent with halves
going up, and recorded as one search. Only a sweep of 100 makes it 100%, which rules the area out,
so `95+95` is 99%. An area's expected Spot % takes one figure.

A new area's estimates are on each leader's own scale. Its form shows what each leader's others
total, and, as you type, the percentage that page 2 will give it.

"Per hour" counts waiting: the hours run from the earliest departure of any ranked assignment until
this one is back at the base. "Takes" is the trip alone.

**If the folder changes while it's open.** A save never replaces a sheet other than the one that this
copy opened or last saved, even a damaged one. The screen says "NOT SAVED" and why. You can go on
working, and quitting prints your sheet. If you put your own sheet back, saving resumes. Three limits
remain:
- The file is only looked at when there's a change to save. Until then, nothing tells you that it has
  been replaced, or that a second copy has opened a new folder of the same name.
- What another program writes in the instant between a save's last look and its end can be lost.
  Two copies of this program take turns, so they can't do that to each other.
- `p` writes briefing.txt in whichever folder has the name now.

## Parties that are out
**Send** a party with `s` on page 5, whether or not the assignment is in the plan. You're shown the
timetable, and the party leaves in the minute in which you press `y`. It's refused if the trip no
longer fits, if the party isn't free yet, or if it has "CHECK CUTOFF". From then on the party has no
ranked assignments, page 1 marks its area as being searched, and nobody is ranked for that area.
Page 3 says where it is and when it's due, and the briefing begins with "PARTIES OUT".

The timetable is fixed at sending. Changing the pace, "Free from" or the area's times doesn't move
it. "Start back before" is its present cutoff, less the longer of two walks back: the one as sent,
and the one by its present pace and the area's present time. Neither the party nor its area can be
deleted until it's back.

**Radio it** when you're told to. If saving a form makes that time earlier for any party that's out,
the page that you're on names each one, as in "Radio Gaida to start back before 11:55 (RECALL)." It
says to start back now if the new time has come. A screen of 80 by 24 has room for about 30 calls at
once. Any more end in "…" until you enlarge it, and the briefing has every party's time.

**Its report** is `r` on page 3. That records an empty search by that party and frees the area, and
the party stays out. A Spot % of 0 means that it didn't search, and records nothing. Each outing has
one report, which you can correct on page 4. `r` on page 1 is for somebody else's search.

**Mark it back** with `b` on page 3, as the clock never does. That asks for its Spot %, unless it has
reported, and for a new "Free from" if it needs a rest. To undo a sending, mark it back with 0.

| Page 3 and the briefing say | When |
|-|-|
| RECALL | After a change, its timetable starts back at or after "Start back before" |
| OVERDUE, and by how long | From the minute after it's due |
| PAST CUTOFF | From the minute of its cutoff |

Each replaces those above it. For the last two, the bottom line of every page names the worst party
and counts the others, with no key pressed. All of this is saved. If you reopen a tabletop exercise,
give `--at` the time that it had reached, since lateness goes by that clock.

## What's proved
The proofs cover how each figure, time and warning is worked out. Reading what you type, putting it
in the sheet, and showing the answers on the screen and in the briefing are only tested. The proofs
don't rule out a crash or a hang.

**The chances**
- Every leader has the same say: the starting chances are the exact average of their estimates, once
  each leader's are scaled to the same total.
- Searches change the starting chances exactly as Bayes' rule says, with nothing rounded.
- The figures in each column of chances, read as they're written, total exactly 100%, including off
  the map. So does the figure for the total.
- Each of those figures is less than 0.1 points from the exact chance, and a likelier place never has
  a smaller one.
- A place's chance now is written as 0% if a search of it was entered as 100%, and never otherwise.
- Several sweeps come to their exact combined chance, rounded once, in whatever order they're given.
  It stops at 99% unless one of them is 100%, and is never less than any one of them.
- The "together" figure that's worked out for what's in the field is the one that saving records.

**The assignments**
- For every assignment that's ranked or planned, the party can walk there, search and return before
  its cutoff, leaving at any moment in the current minute, or when it's free. Every assignment that
  fits, with each leg rounded up to a minute, is ranked unless its party is out, or its area is
  ruled out or being searched.
- Its timetable starts now, or when the party is free if that's later. Each leg is as long as that
  party needs, with less than a minute over.
- A party that obeys "Only set out before", or "Start back before", is back before its cutoff if it
  keeps its pace. Keeping to the timetable obeys both.
- When the minute changes, the selected assignment stays selected if it's still ranked.
- The ranking and the plan are in order of chance per hour, compared exactly. An assignment's chance
  of success, and that per hour, are written to the nearest 0.01 points, or as "<0.01%". Its hours
  run from the earliest departure of any ranked assignment until it's back.
- Of two parties with the same pace that are both ranked for an area, the one that can leave sooner
  ranks higher. No area goes to a party while an idle one is ranked for it and would be back sooner.

That the plan never uses a party or an area twice is checked each time that one is made. That it's the
best plan, or gives anyone an area at all, is only tested.

**Parties that are out**
- Nothing is ranked or planned for a party that's out, or for an area that a party was sent to and
  hasn't reported from. No two parties are ever searching one area.
- Confirming sends no party but the one that was asked about, to that area, leaving in that minute,
  and only if it's free, the trip fits, and its cutoff is at most 72 hours ahead.
- A party stays out, with the same timetable, until it's marked back. Once it has reported, it can't
  report again on that outing. Deleting another area leaves it with its own.
- A report or a return records at most one search, and none if the party had already reported.
- "Start back before" is the party's cutoff, less the longer of two walks back: the one as sent, and
  the one by its present pace and the area's present time. So correcting a pace or a walk never makes
  it later than the walk as sent would.
- Given the sheet before and after a change, a radio call is worked out for a party that's out just
  when its "Start back before" is earlier. It has the new time, and "RECALL" just if the party has
  that. That every form asks for those calls, and shows them, is only tested.
- A party counts as recalled, overdue or past its cutoff at just the times in the table above. There's
  a warning just when a party is overdue or past its cutoff. It names one, and counts the others.

That a party isn't deleted while it's out is checked at each deletion. That other edits leave it in
its area, and never count as its report, is only tested.

**The sheet**
- No form gives a party a cutoff or a "free from" that's more than 72 hours ahead. If a party already
  has such a time, an edit of that party can't be saved until the time is corrected.
- Adding or deleting an area leaves each estimate with its own place, and deleting one leaves each
  search with the area that was searched.
- After any change, the sheet counts as unsaved until that very sheet has been written to the file
  that's read when it's opened.
- A save only goes ahead if it finds no sheet.json, or one that holds a sheet that this copy opened
  or tried to write. That it remembers the right one on opening is only tested, and seeing that the
  file is still the same when it's replaced is left to Stet's library.

## What's only tested
- That each figure and time is put in the right place on the screen and in the briefing, including
  "Only set out before" and "Start back before". Tests read them back from generated sheets, and
  compare them with an exact model, in src/model.tests.
- That page 5 and the briefing say from what time the hours run, just when a wait is counted.
- That a time within 72 hours is accepted, and that page 3 and the briefing say "CHECK CUTOFF" for
  just as long as a saved cutoff is further ahead.
- That the screen and the briefing show who is out, recalled or late, that the warning names the worst
  party and is on every page, and that a party is still out after a restart. Random days of sending,
  reporting, editing and reopening are compared with a plain log, in src/days.tests.
- That a sending that's allowed is made, and that a report's search has the right area, party, Spot %
  and minute, or isn't recorded if it's 0.
- That a Spot % is split into the sweeps that were typed, and that the form's "together" keeps up
  with each key, and is only shown for several valid figures.
- The count of assignments that are left out, and an idle party's reason.
- That a new area's form shows each leader's total, and the percentage that's then on page 2.
- That no other plan has more chance per hour, to one part in a million.
- That an assignment is listed only once, and the order of those that tie.
- That a change or a deletion is made to the selected row alone, and that names are unique.
- That nothing is cut off at 80 columns, with names up to 40 columns wide.
- What page 5 says when the selected assignment stops fitting.
- That the field in use, its note and its refusal stay in view along with the whole warning, at 80
  columns by 24.
- Reading what's typed, time zones and clock changes, and the screen's clock.
- That a save is made after each change and on exit, and reads back the same, including with a full
  disk, a power cut and a second copy of the program.
- That "NOT SAVED" is shown for just as long as another sheet is in the way. Random changes to the
  folder are made while the program runs, in src/copies.tests.
- Size: 200 areas, 40 parties and 2,000 searches take about a tenth of a second. The sheet is worked
  out again at each change and each minute, so 1,000 areas and 10,000 searches pause for seconds.

## The code
| In src/ | What it has |
|-|-|
| sheet, folder | What was entered, and its files |
| odds, shares | The consensus, Bayes' rule and rounding |
| sweeps | What several sweeps come to |
| trip, ranking, outlook | Cutoffs, the ranking and the plan |
| outing | Whether a party may be sent, and whether it's recalled, late or to be radioed |
| notation, form, entry | Reading what's typed, and the forms |
| app, view, pages, briefing, main | The interface |
| proofs/ | Lemmas for odds, shares, sweeps and ranking |
