# Notes

## Rules that must always hold
1. My rank is exactly one more than the number of players in the standings with higher totals.
2. My total is the sum of my best few eligible results, which are just those that `results` marks
   `counted`, and I'm in the standings exactly when I have one. An expired or struck-out result never
   counts, and my next best takes its place. A ban that has ended or a strike that's been undone
   leaves no trace on my accepted results, but one that has expired never comes back.
3. Paging through unchanged standings shows every player in them once, best first, with or without
   `--whole-ties`. With it, a page never ends in the middle of a tie.
4. My nearest rivals are the players next to me in the standings: nobody is skipped, and I'm not
   one of them.
5. A banned player is on no page, is nobody's rival and lowers nobody's rank.
6. If the tree and the Go module answer differently, I'm told, and the run doesn't end as a success.
7. The tree stays balanced, whatever order results come in.
8. Every name and id that an answer shows is exactly as it was submitted, so I can copy it into
   another command. One that's wider than 64 columns adds no padding to anyone else's row.

## Other rules
- The command and Go each keep a store of their own, so a wrong total on either side shows as a
  difference. Neither is saved: the season's file is the record.
- The order of names, in a tie, and of ids, in `results`, is that of their bytes.
- If Go answers with a control character in a name or an id, its table shows U+FFFD in that place.
- A result of 0 is eligible like any other, so a player whose results are all 0 is in the standings.
- An accepted result's id is never free again, even once the result has expired or been struck out.
- An expired result can still be disqualified or reinstated, which changes no total.
- A player stays known, and can be banned, even once all their results have expired or been struck out.
- A ban's length can't be changed but by lifting it and banning again, which counts from that day.
- A ban that would end after the last possible day is accepted, and lasts until it's lifted.
- Each answer and difference is written out at once, so a run that's interrupted keeps them.
- A file counts as gone if its name leads to another file, even one of the same length and time, or
  if it can no longer be looked at. Links are followed, so `/dev/stdin` is checked if it leads to a file.
