# Reviews

## 2027-01-07, at 7e49525: no bug found
Tried on the built program:
- **The rules.** 3,000 generated seasons printed the same bytes as a separate model, written in Python
  from README.md and the tickets. They mixed every kind of line, with and without `--whole-ties`, and
  had long ties, totals of 0, each option at 1 and at its limit, and days up to the last possible one.
- **Text.** Names that look like commands, comments or output; emoji, wide and right-to-left names; a
  2 MB name and a 128 MB comment; a byte-order mark, odd line ends, odd numbers and bad options.
- **Files.** The same season twice, a link, the program piped into itself or appending to its own
  input, a full disk, and a file that's replaced, emptied, added to or rewritten during a run.
- **Go and signals.** Killing Go ends the run with 101, and stalling it for 15 s only delays the
  answers. Ctrl-C, a slow reader and input that pauses for 70 s all behaved.
- **Size.** A million results from 100,000 players, from one player and in one tie each took 11 to
  15 s. 300,000 bans and appeals of one player took 4 s.

### For the owner to decide
None of these breaks a rule, but each could hurt a user.
1. **Should a run say that its file changed meanwhile?** A file, even one given by `<`, is read only as
   far as its length at the start. `rank p2`, or a bad line, appended during an audit was never read,
   and the run ended with 0 and no warning. So a difference late in a live season could be missed.
   A file rewritten in place at the same length is played as part old, part new: with every player
   renamed from p… to k… during the audit, it printed `rank k1: unranked` and ended with 0, where the new
   file alone gives 99999. Replacing it by a rename is safe, and emptying it ends the run with 2.
2. **Is an audit quick enough for a real season?** Its time grows with the results as well as the
   players, since Go goes through them all for each question. For 3,000 players it took 12 s with one
   result each, 2 minutes with one a day for a month, and nearly 3 minutes after a year, printing nothing
   meanwhile. The full audit is settled, but README.md's figure was the first of these.
3. **Should one name be able to stop a season?** A name with an invisible direction mark (U+200E or
   U+200F), as pasted Hebrew or Arabic can have, ends the run with 2 and "a word has a control
   character in it". Nothing after it is played. It could be refused like any other change instead.
4. **Should a last line with no line end get a warning?** A file cut short in the middle of
   `submit a ann 950` is accepted as `submit a ann 9`, and the run ends with 0.
