# Mountain search probability sheet
This terminal program helps a search coordinator decide where to look next for a missing walker. You
divide a valley into areas, and several leaders estimate how likely each is to hold the walker.
After every empty search, you enter the chance that the party would have spotted someone there, and
Bayes' rule moves the probability to the other areas and off the map. The program ranks the next
assignments by chance of success per hour, keeps track of who is out, and prints a briefing.

## One exercise, from a sending to the next briefing
The folder example/ holds a made-up exercise in Langtang. You need a terminal of 80 columns or more.

**1. Open a copy of the example.** `TZ` sets Nepal's time zone, and `--at` starts the exercise's
clock at 09:00. That clock runs on, so your times will be later than these if you take over a
minute.

    stet build
    cp -r example tmp/langtang
    TZ=NPT-5:45 tmp/main tmp/langtang --at "2027-01-07 09:00"

Page 1 lists the areas. "Start" is the leaders' consensus, and "Now" is the chance that's left after
this morning's two empty searches.

```
 1 Areas  2 Leaders  3 Parties  4 Searches  5 Next  6 Briefing   Exercise 09:00
 ──────────────────────────────────────────────────────────────────────────────
 Area                  There Search Back Spot Swept  Start    Now
 Kyanjin Ri trail       1h30   2h00  50m  70%    1×  27.9%  14.3% ███████▉
 Lirung moraine         1h10   3h00 1h00  45%        17.1%  22.0% ████████████
 Birch forest            25m   2h30  25m  35%        16.9%  21.7% ███████████▉
 Tserko Ri              3h30   2h00 2h00  75%        15.5%  19.8% ██████████▉
 River bank              20m   1h30  30m  60%    1×  10.7%   6.9% ███▉
 Yak pastures            45m   1h00  40m  85%         4.5%   5.8% ███▎
 Off the map                                          7.4%   9.5% █████▎
 Total                                              100.0% 100.0%
```

**2. Send a party.** Press `5` for the ranking. A `*` marks the plan, which has at most one area for
each party. The list begins like this:

```
      Party         Area                  Per hour Success Takes Back at Spare
  * 1 Danphe        Kyanjin Ri trail         2.31%  10.01%  4h20   13:20  3h40
    2 Danphe        Birch forest             2.28%   7.59%  3h20   12:20  4h40
  * 3 Gaida         Birch forest             2.28%   7.59%  3h20   12:20   40m
```

The first row is selected. Press `s` to see Danphe's timetable, and `y` to send it.

```
 Sent Danphe to Kyanjin Ri trail. It's due at 13:20.
```

**3. Take its report.** Every change is saved as you make it, so you can skip the wait. Press `q` to
quit, and open the exercise again at 12:30, when Danphe radios that it has found nobody.

    TZ=NPT-5:45 tmp/main tmp/langtang --at "2027-01-07 12:30"

Press `3` for the parties, where Danphe is selected, and `r` for its report. Danphe thinks that it
had a 60% chance of seeing someone, so type `60` and press Enter. The area's chance falls.

```
 Nobody found in Kyanjin Ri trail. It was 14.3%, and is 6.3%.
```

**4. Print the next briefing.** You can read it on page 6, or press `p` to write it to briefing.txt
in the exercise's folder. Or press `q` and run this, which you can pipe to a printer:

    TZ=NPT-5:45 tmp/main tmp/langtang --briefing --at "2027-01-07 12:30"

It begins as follows, and goes on to the chances, the next best assignments and the searches so far.

```
SEARCH BRIEFING, Thursday 7 January 2027, 12:30 (UTC+05:45)

PARTIES OUT
Danphe: out in Kyanjin Ri trail
  Left 09:00, arrive 10:30, start back 12:30.
  Due at base 13:20. CUTOFF 17:00.
  Start back before 16:10, finished or not.
  It has reported.

ASSIGNMENTS
Himal: search Yak pastures
  Leave 12:30, arrive 13:27, start back 14:42, at base 15:32.
  CUTOFF 16:30. Only set out before 13:28.
  Start back before 15:40, finished or not.
  Chance of success 5.40%, or 1.78% per hour.
  Afterward, report the chance that you'd have spotted someone: ____%

Gaida: no assignment, as no open area fits in time.
```

Danphe stays out until you press `b` on page 3 to mark it back, as the clock never does that.

## Running your own
`tmp/main FOLDER` opens the exercise in that folder, or starts a new one. Add its areas on page 1,
its leaders on page 2 and its parties on page 3. Without `--at` and `TZ`, times follow the
computer's clock and time zone. When you reopen a tabletop exercise, give `--at` the time that it
had reached, since lateness goes by that clock.

The keys `1` to `6` choose a page, and the arrows select a row, or a leader on page 2. The line
below each page lists its keys, such as `a` to add, `e` to edit and `d` to delete. In a form, Enter
or Tab goes to the next field, Ctrl-U clears one, and Ctrl-S, or Enter on the last field, saves.

**Times.** Type a length of time as `45` or `1h30`, and a time as `17:30`, `tomorrow 02:00` or
`2027-01-08 02:00`. Devanagari digits work too, but dates are Gregorian. A party's "Back before" and
"Free from" can be at most 72 hours ahead. If a saved cutoff is further off, page 3 and the briefing
say "CHECK CUTOFF" for as long as it is, and that party's form can't be saved until it's corrected.

**Estimates.** Each leader uses their own scale, which needn't total 100. A new area's form shows
what each leader's other estimates total and, as you type, the percentage that page 2 will give it.

**Searches.** A party that you sent reports once, on page 3, and a Spot % of 0 there means that it
didn't search, and records nothing. Press `r` on page 1 or 5 to record anybody else's search, and
correct either kind on page 4. A search's Spot % can be several sweeps from 0 to 100, joined by `+`.
Their chances of missing someone are multiplied, so the form says "together 80%" for `60+50`. That's
rounded once, to a whole percent with halves going up, and recorded as one search. Only a sweep of
100 rules an area out, so `95+95` is 99%. An area's expected Spot % takes one figure.

**The ranking.** "Takes" is the trip alone, but "Per hour" counts waiting too. Its hours run from
the earliest departure of any ranked assignment until this one is back at the base, and when a wait
is counted, page 5 and the briefing say from what time. The selection stays with its assignment as
the rows move.

**Sending.** You can send any ranked assignment, and the party leaves in the minute in which you
press `y`. It's refused if the trip no longer fits, if the party isn't free yet, or if it has "CHECK
CUTOFF". Page 3 then says where it is and when it's due. Until it reports, page 1 marks its area as
being searched, and nobody is ranked for that area. Until it's back, it isn't ranked itself, and
neither it nor its area can be deleted. Marking it back asks for its Spot %, unless it has reported,
and for a new "Free from" if it needs a rest. To undo a sending, mark the party back with 0.

**Radio calls.** A party's timetable is fixed when it's sent, but its "Start back before" follows
your corrections. That's its present cutoff, less the longer of two walks back: the one as sent, and
the one by its present pace and the area's present time. If a form makes it earlier, you're told
whom to call, as in "Radio Gaida to start back before 11:55 (RECALL).", or to start back now if the
time has come. A screen of 80 by 24 has room for about 30 calls. Any more end in "…" until you
enlarge it, and the briefing has every party's time.

**Late parties.** Page 3 and the briefing mark a party in three ways, each of which replaces those
above it. For the last two, the bottom line of every page also names the worst party and counts the
others, with no key pressed.

| Mark | When it's shown |
|-|-|
| RECALL | After a change, its timetable starts back at or after "Start back before". |
| OVERDUE | It's shown from the minute after the party is due, and says by how long. |
| PAST CUTOFF | It's shown from the minute of the party's cutoff. |

**If the folder changes while it's open.** A save never replaces a sheet other than the one that
this copy opened or last saved, even a damaged one. The screen says "NOT SAVED" and why. You can go
on working, and quitting prints your sheet. If you put your own sheet back, saving resumes. Three
limits remain:
- The file is only looked at when there's a change to save. Until then, nothing tells you that it
  has been replaced, or that a second copy has opened a new folder of the same name.
- What another program writes in the instant between a save's last look and its end can be lost. Two
  copies of this program take turns, so they can't do that to each other.
- `p` writes briefing.txt in whichever folder has the name now.

**Size.** A sheet of 200 areas, 40 parties and 2,000 searches takes up to about a tenth of a second
to work out. That's done at each change and each minute, so 1,000 areas and 10,000 searches pause
for seconds.

## What's proved
The proofs cover how each figure, time and warning is worked out, and not how it's typed or shown.
They don't rule out a crash or a hang.

**The chances**
- The starting chances are the exact average of the leaders' estimates, once each leader's are
  scaled to the same total. Searches change them exactly as Bayes' rule says.
- Each column of chances totals exactly 100% as it's written, including off the map. Each figure is
  less than 0.1 points from the exact chance, and a likelier place never has a smaller one. A
  place's chance now is 0% only if a search of it was entered as 100%.
- Several sweeps come to their exact combined chance, rounded once, in any order. That stops at 99%
  unless one is 100%. The "together" figure for what's in a field is the one that saving records.

**The assignments**
- In every assignment that's ranked or planned, the party can walk there, search and return before
  its cutoff, leaving in this minute or when it's free. Its timetable rounds each leg up to a
  minute. A party that keeps its pace, and obeys "Only set out before" or "Start back before", is in
  time.
- Every assignment that fits is ranked, unless its party is out, or its area is ruled out or being
  searched. Those are never ranked.
- The ranking and the plan are in exact order of chance per hour, and each figure for an
  assignment's chance is right to the nearest 0.01 points, or is "<0.01%". When the minute changes,
  the selected assignment stays selected if it's still ranked.
- Of two equally fast parties that are ranked for an area, the one that can leave sooner ranks
  higher. No area goes to a party while an idle one is ranked for it and would be back sooner.

**Parties that are out**
- Confirming sends only the party that was asked about, to that area, in that minute, and only if
  it's free, the trip fits, and its cutoff is at most 72 hours ahead. No two parties search one area
  at once.
- A party stays out, with the same timetable, until it's marked back, and its outing records at most
  one search.
- "Start back before" is as described above. Given the sheets before and after a change, a radio
  call with the new time is worked out just when that time is earlier.
- A party counts as recalled, overdue or past its cutoff at just the times in the table above.
  There's a warning just when one is overdue or past its cutoff, and it names one and counts the
  others.

**The sheet**
- No form gives a party a time that's more than 72 hours ahead.
- Adding or deleting an area leaves each estimate with its own place, and deleting one leaves each
  search, and each party that's out, with its own area.
- A changed sheet counts as unsaved until that very sheet has been written. A save only goes ahead
  if it finds no sheet.json, or one with a sheet that this copy opened or tried to write. Seeing
  that the file is still the same when it's replaced is left to Stet's library.

Two rules are checked each time instead: a plan never uses a party or an area twice, and a party
isn't deleted while it's out.

## What's only tested
- **What you type** is read as you meant it, across time zones and clock changes. A time within 72
  hours is accepted, names stay unique, and a form's notes keep up with each key. A new area's
  percentage is the one that's then on page 2.
- **What you do** happens to the selected row alone. A sending that's allowed is made, a report
  records the right search, and other edits leave a party in its area with its report still to make.
- **What you're shown** has each figure, time, reason, mark and radio call in the right place, on
  the screen and in the briefing, and the warning names the worst party. Generated sheets are
  compared with an exact model, and random days of sending, reporting and reopening with a plain
  log.
- **The plan** gives out areas so that no other plan has more chance per hour, to one part in a
  million. The ranking lists each assignment once, and keeps ties in order.
- **The layout** cuts nothing off at 80 columns, with names up to 40 columns wide. At 80 by 24, the
  field in use, its note and its refusal stay in view along with the whole warning.
- **Saving** happens after each change and on exit, and reads back the same, including with a full
  disk, a power cut and a second copy of the program. A copy knows which sheet it opened, and shows
  "NOT SAVED" for just as long as another is in the way.
- **The exercise above** runs as shown, and the briefing is right for a sheet of 200 areas.

`stet prove` runs the proofs, and `stet test --scripts` runs the tests.

## The code
| In src/ | What it has |
|-|-|
| sheet, folder | What was entered, and its files |
| odds, shares, sweeps | The consensus, Bayes' rule, rounding, and what several sweeps come to |
| trip, ranking, outlook | Cutoffs, the ranking and the plan |
| outing | Whether a party may be sent, and whether it's recalled, late or to be radioed |
| notation, form, entry | Reading what's typed, and the forms |
| app, view, pages, briefing, main | The interface |
| exact, failure | Exact arithmetic, and the type of a failure that's told to the coordinator |
| proofs/ | Lemmas for odds, shares, sweeps and ranking |

Most modules have their tests beside them. The tests share these files:

| In src/ | What it has |
|-|-|
| samples.tests, model.tests | Sheets, times and zones, and the exact model |
| typing.tests | Keys by name, and what to type into each form |
| desk.tests, windows.tests | Ways to drive the view alone, and the whole program in a terminal |
