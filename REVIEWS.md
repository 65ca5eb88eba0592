# Reviews

## 2027-01-07, of c52722f
Each case starts from the example, with `TZ=NPT-5:45` and `--at "2027-01-07 09:00"`. "Both are sent"
means Danphe to Kyanjin Ri trail, and Gaida to Birch forest.

### One bug: a copy that's left open saves over another exercise, without a word
1. Run `cp -r example tmp/drill`, open it with `tmp/main tmp/drill`, and leave it open.
2. In a second terminal, put that exercise away with `mv tmp/drill tmp/morning`, and start a new one
   with `tmp/main tmp/drill`. Add the area Ridge (60, 60, 60, 50) and the party Monal (17:00), send
   Monal, and quit. `--briefing` now has "Monal: out in Ridge".
3. In the first terminal, record a 60% search of Kyanjin Ri trail, and quit.

**Right:** tmp/drill still has Ridge, and Monal is still out, by rules 7 and 11 in NOTES.md. The
search is either saved with its own exercise, or the screen says that it isn't saved.

**Seen:** tmp/drill holds the first exercise. Ridge, Monal and its outing are in neither folder, and
tmp/morning lacks the search. Neither copy warned, and both exited with 0.

Two other ways to the same loss:
- Reset the drill while it's open, with `rm -r tmp/drill; cp -r example tmp/drill`. A second copy
  then opens it, though NOTES.md allows only one. Send Danphe in the second, and record a search in
  the first. The saved sheet has nobody out.
- Copy another sheet.json, in which both are sent, over the open one, and record a search. The saved
  sheet has nobody out.

### For the owner to decide
These are as the ticket, README.md or NOTES.md says, but could hurt.
- **Should "RECALL" be on every page?** Both are sent. At 10:00, make Birch forest's walk back 65
  minutes. Gaida must now be recalled, but page 1 says only "Entered the area Birch forest."
- **Should you be told when "Start back before" moves earlier?** Both are sent. At 10:00, set Danphe
  to 200%. Its deadline moves from 16:10 to 15:20, which only a new briefing shows. At that pace it
  finishes searching at 16:00, within the deadline on its paper, and is back at 17:40, after its
  17:00 cutoff. Nothing prompts a radio call until it's overdue, at 13:21.
- **Should reopening at too early a time be questioned?** Both are sent, and at 12:30 Gaida is
  overdue. Quit, and repeat the command with its `--at` of 09:00. The warning is gone, though the
  sheet has a search that was recorded at 12:30.
- **Should a party that has reported be recalled?** Both are sent, and Gaida reports at 12:00. Make
  its walk back 5h. It has "RECALL" and "Start back before 08:00", an hour before it left.
- **The 99% in NOTES.md's open question** did little harm. `95+95` leaves Kyanjin Ri trail at 0.2%,
  where two searches of 95 leave it at 0.1%.

### Tried, with nothing else found
All of it was on the built program.
- 25 ways of typing Spot %, including halves, other orders, Devanagari, pastes and bad figures.
- "RECALL" at its edge. A trip that stops fitting, a party that falls overdue, and midnight, each
  while a dialog was open. A second report, and deleting everything.
- Long and Devanagari names, tall forms, tiny chances and New Year's Eve, at 80 columns by 24.
- 120 runs of 500 random keys, clicks and resizes. None panicked, and each sheet read back.
- 1,500 small sheets with many ties, against exact fractions and a search of every plan.
- A sheet cut short or empty, a linked folder or file, a deleted folder, a hangup just after a
  change, and the briefing piped into the program.
- 200 areas, 40 parties and 2,000 searches keep up with typing. A briefing for 1,000 areas, 100
  parties and 10,000 searches takes about 4 seconds, as README.md warns.

## 2027-01-07, a second review, of 8243f71
The code is as it was for the first review, so its bug is still open, and is worse than these. Cases
start as they do there, but with `TZ=Asia/Kathmandu`, in tmux at 80 columns by 24.

### Bug 1, small: a late warning of two lines hides the field that's being typed in
It takes a form that's taller than the screen, and a late party with a long name.
1. Both are sent. Rename Gaida "Armed Police Force Langtang Rescue Team", with a cutoff of 17:00.
2. Add 14 areas (60, 60, 60, 50, and 5 from each leader), quit, and reopen at 13:30.
3. On page 2, press `e` for Pemba, and Enter 21 times to reach "Off the map".
4. Press Ctrl-U, `0` and Enter. Or instead, press `8` and Enter.

**Right:** the field, what's typed and any refusal are in view, along with the warning. README.md
says that nothing is cut off at 80 columns with names up to 40 wide, and this one is 39.

**Seen:** the warning covers that field. With `0`, the form is refused and the screen doesn't change
at all. With `8`, the unseen old 5 becomes 58, and is saved. Page Down brings the field into view.

### Bug 2, very small: a folder that's written with `/.` at its end won't open
Run `cp -r example tmp/drill`, and then `tmp/main tmp/drill/.`

**Right:** it opens, since that's the same folder. `tmp/drill/./` and `.` open, and `--briefing`
takes `tmp/drill/.` too.

**Seen:** "can't open the folder: "(an invalid path, …", and exit code 1. Nothing is lost.

### For the owner to decide
These are as README.md or NOTES.md says, but could hurt. The first two leave a party on the hill
that the sheet will never warn about.
- **Should marking a party back be undoable?** Both are sent. At 12:45, press `b` on Danphe in
  mistake for Gaida, and save. Its search can be deleted, but its outing is gone. It can't be sent
  to Kyanjin Ri trail again, as that no longer fits. At 17:05 there's no "PAST CUTOFF" for it.
- **Should a sending take the time at which the party really left?** The 09:00 briefing lets Gaida
  set out for Birch forest before 09:40. Say it leaves at 09:35, and you reach the keys at 09:40.
  That row is gone, so it can't be recorded. The plan gives Birch forest to Danphe, and Yak pastures
  to Gaida.
- **Should following the plan change the rest of it?** The 09:00 briefing gives Himal Lirung moraine.
  Send the other two just as it says, and in the same minute Himal has Yak pastures, since the hours
  now run from 10:00. Two papers with the same title and time disagree, and nothing points it out.
- **Should a sheet that can't be saved be kept somewhere else?** Make saves fail with `ulimit -f 1`,
  and send Danphe. The screen says "NOT SAVED", but `--briefing` has Danphe at the base, with no
  warning. Quitting prints the sheet, but closing the terminal's window loses the sending.
- **Should names that look the same count as one?** "Danphe" with a zero-width space after it, as a
  paste may bring, is accepted as a second party. So is a name that's only such a space.

### Tried, with nothing else found
All of it was on the built program.
- 400 sheets of up to 60 areas and 50 parties, with waits and tight cutoffs. Each plan was as good as
  a separate solver's, and left no party idle while a free area fitted it.
- The last rows of every page with 8,000 assignments, and a form of 202 fields typed in a burst.
  Briefings for 500 leaders, 500 parties, 20,000 searches or 200 equal areas each took under 0.1 s.
- 17 ways of typing a length of time, 18 of typing a cutoff, and 22 odd names. Eleven settings of TZ,
  and trips over both of London's clock changes.
- A sheet.json with another program's data, misspelled or repeated keys, its content twice, or a
  byte-order mark. Links that lead out of the folder, and one exercise inside another.
- A failing save followed by `p`, `q` or SIGTERM, and a folder moved away and back. Ctrl-C, Ctrl-Z or
  another form straight after a change.
- Clicks on a row of two lines and behind a form, undo in a field, and redrawing Devanagari names.
