# Reviews

## 2027-01-07, at 7e49525: no bug found
Tried on the built program:
- **The rules.** 3,000 generated seasons printed the same bytes as a separate model, written in Python
  from README.md and the tickets. They mixed every kind of line, with and without `--whole-ties`, and
  had long ties, totals of 0, each option at 1 and at its limit, and days up to the last possible one.
- **Text.** Names that look like commands, comments or output; emoji, wide and right-to-left names; a
  2 MB name and a 128 MB comment; a byte-order mark, odd line ends, odd numbers and bad options.
- **Files.** The same season twice, a link, the program piped into itself or appending to its own
  input, a full disk, and a file that's replaced, emptied, added to or rewritten during a run.
- **Go and signals.** Killing Go ends the run with 101, and stalling it for 15 s only delays the
  answers. Ctrl-C, a slow reader and input that pauses for 70 s all behaved.
- **Size.** A million results from 100,000 players, from one player and in one tie each took 11 to
  15 s. 300,000 bans and appeals of one player took 4 s.

### For the owner to decide
None of these breaks a rule, but each could hurt a user.
1. **Should a run say that its file changed meanwhile?** A file, even one given by `<`, is read only as
   far as its length at the start. `rank p2`, or a bad line, appended during an audit was never read,
   and the run ended with 0 and no warning. So a difference late in a live season could be missed.
   A file rewritten in place at the same length is played as part old, part new: with every player
   renamed from p… to k… during the audit, it printed `rank k1: unranked` and ended with 0, where the new
   file alone gives 99999. Replacing it by a rename is safe, and emptying it ends the run with 2.
2. **Is an audit quick enough for a real season?** Its time grows with the results as well as the
   players, since Go goes through them all for each question. For 3,000 players it took 12 s with one
   result each, 2 minutes with one a day for a month, and nearly 3 minutes after a year, printing nothing
   meanwhile. The full audit is settled, but README.md's figure was the first of these.
3. **Should one name be able to stop a season?** A name with an invisible direction mark (U+200E or
   U+200F), as pasted Hebrew or Arabic can have, ends the run with 2 and "a word has a control
   character in it". Nothing after it is played. It could be refused like any other change instead.
4. **Should a last line with no line end get a warning?** A file cut short in the middle of
   `submit a ann 950` is accepted as `submit a ann 9`, and the run ends with 0.

## 2027-01-07, at 084a9db: one small bug
### The bug: `results` can print an id that isn't the result's
It takes an id that begins with a byte-order mark (U+FEFF). A user gets one by making `submit` lines
from a spreadsheet's CSV export, whose first field begins with that mark.

    printf 'submit \357\273\277r1 ann 900\nsubmit r2 bo 70\nresults ann\ndisqualify r1\npage 1\n' | tmp/main

- **The right answer.** The submission is accepted with the mark as part of its id, so `results` should
  list that id. README.md says that it lists the accepted results, and moderators take ids from it.
- **What it did.** It listed `r1` without the mark, as `| cat -A` shows. `disqualify r1`, with the id
  just as printed, was "refused, as there's no such result", and ann stayed first on 900. The run
  ended with 0. With the mark in the id, the strike works.
- **It can strike the wrong result.** If bo's id is a plain `r1`, the same line silently strikes that.
- **Only the first row is affected.** Once ann has a higher result, the id is printed with its mark.

### What else was tried
- **Real differences.** 13 faults were planted in a copy of the Go module, one at a time. Eight gave
  wrong answers, such as in ranks, ties, expiry, bans and strikes, and each was reported and ended with 1.
  A panic, an exit with 0, a name that isn't UTF-8 and an unknown mark each ended with 101. Go's own
  printing stayed out of the report.
- **Every character** above the space, at both ends of a name and of an id. 175 are rejected with 2:
  controls, line breaks, direction marks and 128 for private use. All the rest but U+FEFF print exactly.
  Two seasons that each begin with a byte-order mark, joined by `cat`, stop with 2 at the join.
- **Input and output.** A terminal, a named pipe, /dev/stdin, a part-read file, closed descriptors,
  pipes that don't block, input a byte at a time, a socket that's reset, and odd file names.
- **Running it.** By a link on the PATH, renamed or without main.foreign (a clear message, and 2), with
  no environment, on one core, 12 at once, under nohup, and stopped and resumed. Go ends when it's killed.
- **Options at size.** Audits of 3,000 players with `--rivals` at its limit, or with `--whole-ties
  --page-size 1`, took 13 to 21 s. A million results from 100 players with `--best 1000` took 3 minutes,
  which is the cost of having no running total, and that is settled.

### For the owner to decide
Names of any length and look were settled before there were bans or whole ties. Each now matters more.
1. **Should a banned player be able to come back under a name that looks the same?** After `ban ann`, a
   submission from `ann` followed by a zero-width space (U+200B) is accepted. Page 1 then shows what
   reads as `1  ann  950`, while `rank ann` says banned and `ban ann` is refused as already banned.
2. **Should one long name be able to swell a whole tie?** With `--whole-ties`, a page has no limit, and
   each row is padded to the longest name. With 20,000 players on 0 and one 100 KB name among them, a
   half-megabyte season printed 2 GB for `page 1`, and used 5.8 GB of memory.
