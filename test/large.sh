#!/bin/sh
# Plays long seasons on the built program, $PROGRAM. It exits with 0 only if Go agreed throughout.
set -eu

# 200,000 results from 20,000 players over 100 days, with many ties. One in 20 is disqualified.
awk 'BEGIN {
  srand(1)
  for (i = 0; i < 200000; i++) {
    if (i % 2000 == 0) print "day", i / 2000
    print "submit r" i, "p" int(rand() * 20000), int(rand() * 100)
    if (i % 20 == 19) print "disqualify r" int(rand() * i)
    if (i % 20000 == 19999) print "rank p" int(rand() * 20000) "\nrivals p7\npage 2"
  }
}' | "$PROGRAM" > out
test "$(tail -n 1 out)" = '210,130 answers compared, 0 differences'

# Each of 100,000 players beats the one before, which would make an unbalanced tree into a list.
# Then the pages show each of them once, in order, and a new day expires them all.
awk 'BEGIN {
  for (i = 1; i <= 100000; i++) print "submit r" i, "p" i, i
  for (page = 1; page <= 16; page++) print "page", page
  print "day 30\nrank p1"
}' | "$PROGRAM" --page-size 7000 > out
awk 'BEGIN { for (i = 100000; i >= 1; i--) print 100001 - i, "p" i, i }' > expected
awk '/^ / { print $1, $2, $3 }' out | cmp - expected
grep -qx 'rank p1: unranked' out

# One player has 2,000 of the highest score, and every option is at its limit.
most=1000000000
awk -v most=$most 'BEGIN {
  for (i = 0; i < 2000; i++) print "submit r" i, "ann", most
  print "page 1\npage", most "\naudit"
}' | "$PROGRAM" --best $most --window $most --page-size $most --rivals $most > out
grep -qx '    1  ann  2000000000000' out

# 200 players have about 15 eligible results each, with long ties, and are audited every ten days.
# Each plays daily, and only earlier days' results are disqualified, so all of them are ranked.
awk 'BEGIN {
  srand(2)
  for (day = 0; day < 40; day++) {
    print "day", day
    for (p = 0; p < 200; p++) print "submit r" (day * 200 + p), "p" p, int(rand() * 10)
    if (day > 0) for (i = 0; i < 50; i++) print "disqualify r" int(rand() * day * 200)
    if (day % 10 == 9) print "audit"
  }
}' | "$PROGRAM" --best 6 --window 15 --page-size 7 --rivals 9 > out
test "$(grep -cx 'audit: 630 answers compared, 0 differences' out)" = 4

# Each of 100,000 players is banned, the best for the shortest time, and meanwhile has a result
# struck out and reinstated. Half of the bans are lifted, and the rest end as the days go by, one
# at a time. This would take minutes if a day looked at every ban, or a list at every result.
awk 'BEGIN {
  n = 100000
  for (i = 1; i <= n; i++) print "submit r" i, "p" i, i
  for (i = 1; i <= n; i++) print "ban p" i, (n + 1 - i) "\ndisqualify r" i "\nreinstate r" i
  for (i = 1; i <= n; i++) print "results p" i "\nrank p" i
  for (i = 2; i <= n; i += 2) print "unban p" i
  for (day = 0; day <= n; day++) {
    print "day", day
    if (day % 50000 == 0) print "rank p2"
  }
}' | timeout 60 "$PROGRAM" --window $most > out
test "$(grep -c 'day 0  withheld$' out)" = 100000
test "$(grep -c ': banned$' out)" = 100000
printf 'rank p2: %s\n' banned 50000 75000 99999 > expected
grep '^rank p2:' out | cmp - expected

# 100,000 players tie in groups of 3,000, so each page of 7,000 runs on to 9,000. The pages still
# show each of them once, in order.
awk 'BEGIN {
  for (i = 0; i < 100000; i++) printf "submit r%d p%05d %d\n", i, i, 33 - int(i / 3000)
  for (page = 1; page <= 13; page++) print "page", page
}' | "$PROGRAM" --page-size 7000 --whole-ties > out
awk 'BEGIN {
  for (i = 0; i < 100000; i++) {
    if (i % 9000 == 0) print "page", i / 9000 + 1 ":"
    printf "%d p%05d %d\n", i - i % 3000 + 1, i, 33 - int(i / 3000)
  }
  print "page 13: nobody\n100,013 answers compared, 0 differences"
}' > expected
awk '{ $1 = $1; print }' out | cmp - expected

# Each of 100,000 players has a page of their own. Looking for a later page stops at the last one.
awk -v most=$most 'BEGIN {
  for (i = 1; i <= 100000; i++) print "submit r" i, "p" i, i
  print "page 100000\npage", most
}' | timeout 60 "$PROGRAM" --page-size 1 --whole-ties > out
printf '%s\n' 'page 100000:' '    100000  p1  1' "page $most: nobody" > expected
head -n 3 out | cmp - expected

# A name of 10,000 letters is in a tie with 20,000 others. It's printed in full, and swells no other
# row. Nor does such an id, among a player's 20,000 results.
long=$(awk 'BEGIN { for (i = 0; i < 10000; i++) printf "y" }')
awk -v long="$long" 'BEGIN {
  for (i = 0; i < 20000; i++) print "submit r" i, "p" i, 0
  print "submit last", long, "0\npage 1"
}' | "$PROGRAM" --whole-ties > out
test "$(wc -c < out)" -lt 1000000
test "$(wc -l < out)" = 20003
grep -qxF "    1  $long  0" out

awk -v long="$long" 'BEGIN {
  for (i = 0; i < 20000; i++) print "submit r" i, "ann", 0
  print "submit", long, "ann 0\nresults ann"
}' | "$PROGRAM" > out
test "$(wc -c < out)" -lt 1000000
test "$(wc -l < out)" = 20003
grep -qxF "    $long  0  day 0  spare" out
