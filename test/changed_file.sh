#!/bin/sh
# Changes a season's file while the built program, $PROGRAM, is playing it.
set -eu

echo 'rank-shadow: warning: the file changed during the run, so these answers may not be for the file as it is now' > warning
mkfifo report

# The answers are more than a pipe holds, so a run can't reach the end until they're read.
awk 'BEGIN { print "submit r1 p1 5"; for (i = 0; i < 20000; i++) print "rank p1" }' > original
touch -t 202001010000 original
"$PROGRAM" original > expected

# Runs the shell command $1 in the middle of the run $2, which has to end with 0 and print $3 on
# standard error. Its output has to be the original's.
during() {
  echo "$1, during $2"
  rm -f season
  cp -p original season
  timeout 60 sh -c "$2" > report 2> err &
  run=$!
  { read -r first; sh -c "$1"; echo "$first"; cat; } < report > out
  wait $run
  cmp out expected
  diff err "$3"
}

named='"$PROGRAM" season'
during 'echo rank p2 >> season' "$named" warning
during 'printf "submit r1 k1" | dd of=season conv=notrunc 2> /dev/null' "$named" warning
