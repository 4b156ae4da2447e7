# Leaderboard Rank Shadow

A puzzle site ranks players by the sum of their best few recent results. Its older Go module
(leaderboard/) sorts everyone again for each question. This command ranks them with a balanced tree
that counts its members. It plays a season on both, and reports every answer on which they differ.

## Running it
Build it with `stet build`, which needs Go and a C compiler. Keep tmp/main.foreign beside the program.

    $ tmp/main --best 2 --window 7 examples/season.txt
    page 1:
        1  ann  160
        2  bo   130
        2  cy   130
        4  di    75
    rank ann: 3
    rivals di:
        1  bo   130
        1  cy   130
        4  ann   30
    audit: 10 answers compared, 0 differences
    23 answers compared, 0 differences

With no file it reads standard input, and answers each line as it comes. Blank lines, and those
that begin with #, are skipped.

| Line | What it does |
|-|-|
| `submit ID PLAYER SCORE` | Records a result for today. Ids and names are single words, and a score is from 0 to 1,000,000,000. |
| `day DAY` | Moves on to that day, from day 0 at the start. Results that are `--window` (30) days old expire. |
| `disqualify ID` | Strikes a result out. |
| `rank PLAYER` | Prints the player's rank, by the total of their `--best` (3) eligible results. |
| `page NUMBER` | Prints a page of `--page-size` (10) players: rank, name and total. The first page is 1. |
| `rivals PLAYER` | Prints the `--rivals` (2) players on each side of this one. |
| `audit` | Compares every page, rank and list of rivals, and prints only the differences and a count. |

A change that can't be made, such as one that reuses an id or goes back a day, is refused with a
reason, and the season goes on. So it does after a difference, which would look like this:

    DIFFERENCE at line 4, rank cy
      tree: 2
      Go: 3

The exit code is 0 if the two always agreed, and 1 if they didn't. An option, a file or a line that
can't be used stops the run with 2.

A million results from 100,000 players take about 10 seconds and 200 MB, plus Go's own memory. At
that size Go adds 0.1 s to each question. An audit asks two for each player, so it takes 10 seconds
for 3,000 players, and grows with the square. A change takes time in proportion to `--best`.

## What's proved
These are about the tree's side, for any season:
- A player's rank is one more than the number of players with higher totals, wherever it's shown.
- A total is the sum of the player's best results that are neither expired nor struck out, so the
  next best takes the place of one that goes.
- A result is expired exactly when it's at least `--window` days old.
- A submission adds just its result, a disqualification strikes out just the one that it names, and
  a refused change does nothing.
- The pages, read in turn, show each ranked player once, by total and then by name.
- A player's rivals are their neighbors in that order, and never include them.
- The tree's counts are right, and no node has one side more than three times the weight of the other.

It's also proved that a change that's applied goes to both sides, and that a season ends with 0 only
if each pair of answers was equal.

## What's only tested
Nothing is proved about the Go code. It and the tree are tested against a plain model on generated
seasons, and against each other on long ones. Reading the lines, passing each to the right change or
question, the reason for a refusal, what an audit asks and all the printing are only tested too.
The report of differences is tested by planting wrong answers in place of Go's.
