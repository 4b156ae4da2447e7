# Notes

## Open questions about the spec
- **Whose result store?** "The command keeps the result store" could mean that it has a store of its
  own, or that it goes on using Go's. Here every change goes to Go's store, and the command keeps
  its own too, so that a wrong total on either side shows as a difference. Neither is saved: the
  season's file is the record.
- **How many is "best few", and how long is "recent"?** They're options: the best 3 results of the
  last 30 days, unless told otherwise.
- **What is disqualified?** One result, which is then struck out. There's no ban on a whole player.
- **Who are the nearest rivals?** The players just above and just below in the standings, 2 on each
  side unless told otherwise, however far away their totals are.
- **Should a bad line hide a difference's exit code?** The run ends with 2, as the season wasn't
  finished, though the difference is printed. It could end with 1 instead.
- **Can "best few" be thousands?** Each change adds up the player's best results again, so 40,000
  results from one player take 85 seconds if all of them count. A running total would avoid that.
- **Does a large site need `audit`?** Go sorts everyone twice for each player, which would take hours
  for 100,000 players. An audit of the pages alone, or of a sample, would be quicker but check less.
- **Should names be limited?** They may be any length, and may look alike, as with a zero-width space.
  Every row of a table is padded to its longest name, so one of 100 KB adds that much to each row.

## Rules that must always hold
1. My rank is exactly one more than the number of players with higher totals.
2. My total is the sum of my best few eligible results. An expired or struck-out result never
   counts, and my next best takes its place.
3. Paging through unchanged standings shows every player once, best first.
4. My nearest rivals are the players next to me in the standings: nobody is skipped, and I'm not
   one of them.
5. If the tree and the Go module answer differently, I'm told, and the run doesn't end as a success.
6. The tree stays balanced, whatever order results come in.

## Other rules
- Players who tie are listed by name, in byte order. Names are compared exactly: Ann isn't ann.
- A player with no eligible result isn't in the standings. One whose results are all 0 is.
- A result's id is never free again, even once the result has expired or been struck out.
- An expired result can still be disqualified, which changes no total.
- Each answer and difference is written out at once, so a run that's interrupted keeps them.
