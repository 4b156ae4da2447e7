# Leaderboard Rank Shadow

A puzzle site ranks players by the sum of their best few recent results. Its older Go module
(leaderboard/) sorts everyone again for each question. This command ranks them with a balanced tree
that counts its members, and is meant to take the older module's place. To show whether it can, it
plays a season on both, and reports every answer on which they differ.

## Playing a season
Build the program with `stet build`, which needs Go and a C compiler. That makes tmp/main, and the
folder tmp/main.foreign, which has to stay beside it.

A season is a text file with one command on each line. Here is a short one, which is played so that
each player's best two results of the last seven days count:

    $ cat examples/season.txt
    # A short season, for --best 2 --window 7.
    submit a1 ann 90
    day 3
    submit a2 ann 30
    submit a3 ann 70
    submit b1 bo 80
    submit b2 bo 50
    submit c1 cy 130
    submit d1 di 75
    page 1

    # Ann's 70 is struck out, and her 30 takes its place.
    disqualify a3
    rank ann

    # A week after she played it, her 90 expires.
    day 7
    rivals di
    audit

    $ tmp/main --best 2 --window 7 examples/season.txt
    page 1:
        1  ann  160
        2  bo   130
        2  cy   130
        4  di    75
    rank ann: 3
    rivals di:
        1  bo   130
        1  cy   130
        4  ann   30
    audit: 14 answers compared, 0 differences
    27 answers compared, 0 differences

Each row has a rank, a name and a total, and players who tie share a rank. The last line counts the
answers that the tree and Go both gave, including their answers to changes. They agreed on all of
them, so the run ends with exit code 0. A difference would look like this, and the season would go on:

    DIFFERENCE at line 4, rank cy
      tree: 2
      Go: 3

## Options
The command line is `tmp/main [OPTIONS] [FILE]`. With no file, or with `-`, the program reads standard
input, and answers each line as it comes. Each N is from 1 to 1,000,000,000.

| Option | Default | What it does |
|-|-|-|
| `--best N` | 3 | Makes a player's total the sum of their best N eligible results. |
| `--window N` | 30 | Expires a result once it's N days old. |
| `--page-size N` | 10 | Puts N players on a page. |
| `--whole-ties` | off | Lets each page run on to the end of a tie. |
| `--rivals N` | 2 | Lists N rivals on each side of a player. |
| `-h`, `--help` | | Prints the options. |

## Commands
A result is *eligible* if it has neither expired nor been struck out. The *standings* list each player
who has an eligible result and isn't banned, by highest total and then by name. A player is *known*
once a submission of theirs has been accepted. Blank lines, and those that begin with #, are skipped.

| Line | What it does |
|-|-|
| `submit ID PLAYER SCORE` | Records a result for today. Ids and names are single words, and a score is from 0 to 1,000,000,000. |
| `day DAY` | Moves on to that day, from day 0 at the start. Results that are `--window` days old expire. |
| `disqualify ID` | Strikes a result out. |
| `reinstate ID` | Undoes a strike. The result keeps its own day, and expires when it always would have. |
| `ban PLAYER [DAYS]` | Takes a known player out of the standings, until the ban is lifted or is DAYS days old. DAYS is from 1 to 1,000,000,000. |
| `unban PLAYER` | Lifts either kind of ban. |
| `rank PLAYER` | Prints the player's rank, by the total of their `--best` eligible results. |
| `page NUMBER` | Prints a page of `--page-size` players: rank, name and total. The first page is 1. |
| `rivals PLAYER` | Prints the `--rivals` players on each side of this one. |
| `results PLAYER` | Prints all the player's results, by highest score, then latest day, then id. |
| `audit` | Compares every page, each ranked player's rank and rivals, and each known player's results. It prints only the differences and a count. |

A change that's made prints nothing. One that can't be made, such as one that reuses an id or goes
back a day, is refused with a reason, and the season goes on.

### Bans
While a player is banned, `rank` and `rivals` say so and their submissions are refused. Their results
go on ageing, and can be struck out and reinstated.

**Moderators: a ban is of one exact name.** A name that differs only by an invisible character, such
as a zero-width space (U+200B) or a direction mark, is another player. So a banned player can come
back under a name that looks the same. To ban that one too, copy it from a page and don't retype it.
Take care to include any invisible character at either end, which `| cat -A` shows.

### A player's results
`results` marks each result with the first of these that applies: `struck out`, `expired`, `withheld`
(the player is banned), `counted` (it's among the first `--best` eligible results) and `spare`. With
`--best 1`, a list looks like this:

    results ann:
        a1   100  day 0   struck out
        a10   90  day 12  counted
        a2    90  day 3   spare

### Whole ties
With `--whole-ties`, a page has its `--page-size` players, and then goes on for as long as the next
player has the same total as the last one shown. The next page begins with the first player who
hasn't been shown, so nobody is on two pages, and there can be fewer of them. Ranks, totals, rivals
and results are the same with it as without. With `--page-size 2 --whole-ties`, pages look
like this:

    page 1:
        1  ann  90
        2  bo   70
        2  cy   70
        2  di   70
    page 2:
        5  ed  50

## Exit codes
The exit code is 0 if the tree and Go always agreed, and 1 if they didn't. An option, a file or a line
that can't be used stops the run with 2, even after a difference. If output can't be written, a run that
would have ended with 0 ends with 101, and a 1 or a 2 stands. A closed pipe, as after `| head`, stops
it with 141.

## What's proved
`stet prove` proves the claims behind these rules. The first ones hold on the tree's side, for any season:
- A player's rank is one more than the number of players with higher totals, in the tree's answer
  to `rank`, `page` and `rivals` alike.
- A total is the sum of the player's best results that are neither expired nor struck out, so the
  next best takes the place of one that goes. A ban that has ended or a strike that's been undone
  makes no difference to it, though a submission that was refused during the ban doesn't count.
- A result is expired exactly when it's at least `--window` days old, so it never comes back.
- A banned player is on no page, is nobody's rival and lowers nobody's rank. Their own rank and
  rivals are answered as banned, and nobody else's are.
- A ban lasts exactly until it's lifted or, if it has DAYS, is at least that many days old.
- `results` lists each of the player's accepted results once, in the order and with the marks given
  above. Those that are `counted` add up to their total, and they're in the standings exactly when
  they have one.
- A submission adds just its result, a strike or its undoing changes just the result that it names, a
  `ban` or `unban` changes just that player's ban, and a refused change does nothing.
- A change is refused exactly when it reuses an id, is a banned player's submission, goes back a day,
  names a result or a player that isn't there, repeats a strike or a ban, or undoes one that isn't in
  force. The refusal has the right reason.
- The pages, read in turn, show each ranked player once, by total and then by name, with or without
  `--whole-ties`. Each has the next `--page-size` players, or all who are left.
- With `--whole-ties`, anyone who ties with a player on a page is on that page too. Nobody else is
  added to a full page.
- `--whole-ties` changes nobody's rank, total or rivals: these rules are the same with it as without.
- A player's rivals are their neighbors in that order, and never include them.
- The tree's counts are right, and it stays balanced, whatever order results come in.

These hold for the comparison, whatever Go answers:
- Each side is opened once, with the options' `--best` and `--window`. Questions use their
  `--page-size`, `--whole-ties` and `--rivals`.
- A line that's accepted is run as it's written, and only a blank line or a comment is skipped. Each
  command reaches both sides once, before the next line is read.
- A well-formed command, with its numbers in range, can be rejected only for its characters.
- The two answers that are compared are the tree's, as above, and the one that came from Go for
  that same change or question.
- An audit compares the rank and the rivals of each player that the tree ranks, the results of each
  that it knows, and every page up to and including the tree's first empty one.
- Each difference is printed, with its line's number, its change or question and both answers. Equal
  answers are never reported as a difference.
- If the two agree on a `rank`, `page`, `rivals` or `results` line, that answer is printed, and
  nothing else.
- A change that both refuse for the same reason is printed with it. One that both make prints nothing.
- Whatever has been printed is written out before Go is asked another question.
- A season ends with 2 exactly when its input can't be read or a line is rejected. Otherwise it's
  played to the end of its input, and the last line has the true counts of answers and differences.
  It then ends with 0 if every pair of answers was equal, and with 1 if not.

## What's only tested
`stet test --scripts` runs the tests. Those of the whole program are in src/end_to_end/, by subject,
and the scripts in test/ try the built program.
- **Go.** Nothing is proved about leaderboard/, or src/legacy.go, which converts to and from it.
  They and the tree are tested against a plain model on generated seasons, and against each other on
  long ones.
- **The input.** Reading the command line, its defaults, the 2 for a bad option and splitting the
  input into lines are only tested. So are the limits on numbers, and which characters get a line
  rejected.
- **A file that changes.** The proofs are about the lines that were read, which can be part old and
  part new. The warning is only tested.
- **The words.** It's proved which answers and counts are printed, and that a difference's report
  begins with DIFFERENCE and its line. Turning the rest into text, such as tables, marks and reasons,
  is only tested. So are an audit's count, and the exit codes for lost output. That names and ids are
  shown exactly is tested with every character, and the padding with names of drawn widths.
- **Crashes.** It isn't proved that a run finishes. Any index or sum that the compiler can't show
  to be safe is checked at run time. If such a check fails, or Go crashes, the run stops with a panic,
  and never with 0.

## Edge cases
### Lines
Every line, even a comment, has to be UTF-8. Lines are separated by LF or CR LF, and one with any other
line break in the middle, such as a bare CR, is rejected. So is a word with a control character in it,
or a text direction override, embedding or isolate. A last line with no line end is played like any
other, with no warning.

### Names and ids
Names and ids are compared exactly, so Ann isn't ann, and they're printed as they were submitted. The
invisible direction marks U+200E, U+200F and U+061C are ordinary characters in them, and take no width
in a table. In a number or a command's own word, such a mark makes a bad line.

A name or an id can be any length. One that's more than 64 columns wide doesn't count toward its
column's width: it's printed in full with no padding, and moves only the rest of its own row to the right.

### A file that changes during a run
A file is read only as far as its length when the run began, so lines that are added later aren't
played. If a run reaches the end of an ordinary file that's named on the command line, and the file
is gone or replaced, or its length or its time of last change isn't what it was at the start, it
prints this on standard error. The output and the exit code are the same as without it.

    rank-shadow: warning: the file changed during the run, so these answers may not be for the file as it is now

That check has limits:
- It doesn't compare contents. It misses an edit that keeps the length and the time: one that puts
  the time back, as `cp -p` can, one within a tick of the disk's clock after the change before it, and
  some writes through a memory mapping. A mere `touch` does get the warning.
- It's made once, at the end. A run that a bad line or a signal stops first gives no warning. One whose
  file shrinks before it has all been read does, and then ends with 2 and "it's busy".
- Standard input isn't checked, even after `< FILE`, and nor is a named pipe.

## How long it takes
- A million results from 100,000 players take 10 to 30 seconds and 230 MB, plus Go's own memory. At
  that size Go adds 0.1 s to each question.
- An audit asks Go for each player's rank and rivals, so its time grows with the square of the
  players, and it has no time limit. For 3,000 players it takes 10 seconds if they have one result
  each, and 2 minutes if they have 30.
- A change takes time in proportion to `--best`. A ban, a strike and an appeal for each of 100,000
  players take about 4 seconds in all.
- With `--whole-ties`, a page is found by stepping through those before it, which adds about 0.03 s for
  page 100,000. A page with a tie of a million players takes about 15 seconds, with their submissions.
