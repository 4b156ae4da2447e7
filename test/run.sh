#!/bin/sh
# Runs the built program, $PROGRAM, with its Go half, and checks the output and the exit codes.
set -eu

printf 'submit r1 ann 50\r\nsubmit r2 bo 50\r\nrank bo' > season
"$PROGRAM" season > out
printf 'rank bo: 1\n3 answers compared, 0 differences\n' | diff - out

code=0
echo 'submit r1 ann' | "$PROGRAM" 2> err || code=$?
test "$code" = 2
grep -q 'line 1: expected submit ID PLAYER SCORE' err

# A report that can't be written isn't a success.
code=0
"$PROGRAM" season >&- 2> err || code=$?
test "$code" = 101

# Nor is one whose reader leaves early.
awk 'BEGIN { for (i = 0; i < 200000; i++) print "rank ann" }' > ranks
{ code=0; "$PROGRAM" ranks || code=$?; echo "$code" > code; } | head -n 1 > out
test "$(cat code)" = 141

# A question is answered as soon as it's asked, while the season is still open.
mkfifo questions answers
timeout 60 "$PROGRAM" < questions > answers &
exec 3> questions 4< answers
printf 'submit r1 ann 50\nrank ann\n' >&3
read -r answer <&4
test "$answer" = 'rank ann: 1'
exec 3>&-
wait $!

# What's been printed isn't held back during an audit, which would take many minutes at this size.
awk 'BEGIN { for (i = 1; i <= 30000; i++) print "submit r" i, "p" i, i; print "rank p1\naudit" }' > long
mkfifo report
timeout 30 "$PROGRAM" long > report &
read -r answer < report || answer='nothing'
kill $! || true
wait $! || true
echo "Before the audit ended, it printed: $answer"
test "$answer" = 'rank p1: 30000'
