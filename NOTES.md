# Notes

## Open questions about the spec
- **Which percentages total one hundred?** Taken to be each column that says where the walker is: a
  leader's estimates, their consensus, and the chances now. A chance of spotting someone, or of an
  assignment succeeding, isn't a share of a whole.
- **Which hours count in "per hour"?** The whole trip: the walk there, the search and the walk back.
- **Is a return exactly at the cutoff in time?** No. "Before" is read strictly, as that's safer.
- **May a leader give an area no chance at all?** No, since no later evidence could bring it back.
  The least estimate is 1. Only a search that's entered as 100% rules an area out.

## Rules that must always hold
1. The percentages that I see total exactly 100, counting everywhere off the map.
2. An imperfect search never rules an area out, and never makes it read as 0%.
3. No party is told to go where it can't walk, search and return before its cutoff.
4. An empty search moves the chances exactly as Bayes' rule says, starting from a consensus in which
   every leader has the same say.
5. The assignment with the best chance of success per hour comes first, and none that fits is hidden.
6. A briefing never sends one party to two areas, or two parties to one.
7. What I entered is still there when I open the sheet again.
