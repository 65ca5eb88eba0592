# Reviews

## 2027-01-07, of c52722f
Each case starts from the example, with `TZ=NPT-5:45` and `--at "2027-01-07 09:00"`. "Both are sent"
means Danphe to Kyanjin Ri trail, and Gaida to Birch forest.

### One bug: a copy that's left open saves over another exercise, without a word
1. Run `cp -r example tmp/drill`, open it with `tmp/main tmp/drill`, and leave it open.
2. In a second terminal, put that exercise away with `mv tmp/drill tmp/morning`, and start a new one
   with `tmp/main tmp/drill`. Add the area Ridge (60, 60, 60, 50) and the party Monal (17:00), send
   Monal, and quit. `--briefing` now has "Monal: out in Ridge".
3. In the first terminal, record a 60% search of Kyanjin Ri trail, and quit.

**Right:** tmp/drill still has Ridge, and Monal is still out, by rules 7 and 11 in NOTES.md. The
search is either saved with its own exercise, or the screen says that it isn't saved.

**Seen:** tmp/drill holds the first exercise. Ridge, Monal and its outing are in neither folder, and
tmp/morning lacks the search. Neither copy warned, and both exited with 0.

Two other ways to the same loss:
- Reset the drill while it's open, with `rm -r tmp/drill; cp -r example tmp/drill`. A second copy
  then opens it, though NOTES.md allows only one. Send Danphe in the second, and record a search in
  the first. The saved sheet has nobody out.
- Copy another sheet.json, in which both are sent, over the open one, and record a search. The saved
  sheet has nobody out.

### For the owner to decide
These are as the ticket, README.md or NOTES.md says, but could hurt.
- **Should "RECALL" be on every page?** Both are sent. At 10:00, make Birch forest's walk back 65
  minutes. Gaida must now be recalled, but page 1 says only "Entered the area Birch forest."
- **Should you be told when "Start back before" moves earlier?** Both are sent. At 10:00, set Danphe
  to 200%. Its deadline moves from 16:10 to 15:20, which only a new briefing shows. At that pace it
  finishes searching at 16:00, within the deadline on its paper, and is back at 17:40, after its
  17:00 cutoff. Nothing prompts a radio call until it's overdue, at 13:21.
- **Should reopening at too early a time be questioned?** Both are sent, and at 12:30 Gaida is
  overdue. Quit, and repeat the command with its `--at` of 09:00. The warning is gone, though the
  sheet has a search that was recorded at 12:30.
- **Should a party that has reported be recalled?** Both are sent, and Gaida reports at 12:00. Make
  its walk back 5h. It has "RECALL" and "Start back before 08:00", an hour before it left.
- **The 99% in NOTES.md's open question** did little harm. `95+95` leaves Kyanjin Ri trail at 0.2%,
  where two searches of 95 leave it at 0.1%.

### Tried, with nothing else found
All of it was on the built program.
- 25 ways of typing Spot %, including halves, other orders, Devanagari, pastes and bad figures.
- "RECALL" at its edge. A trip that stops fitting, a party that falls overdue, and midnight, each
  while a dialog was open. A second report, and deleting everything.
- Long and Devanagari names, tall forms, tiny chances and New Year's Eve, at 80 columns by 24.
- 120 runs of 500 random keys, clicks and resizes. None panicked, and each sheet read back.
- 1,500 small sheets with many ties, against exact fractions and a search of every plan.
- A sheet cut short or empty, a linked folder or file, a deleted folder, a hangup just after a
  change, and the briefing piped into the program.
- 200 areas, 40 parties and 2,000 searches keep up with typing. A briefing for 1,000 areas, 100
  parties and 10,000 searches takes about 4 seconds, as README.md warns.
