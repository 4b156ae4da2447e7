#!/bin/sh
# Changes a season's file while the built program, $PROGRAM, is playing it.
set -eu

echo 'rank-shadow: warning: the file changed during the run, so these answers may not be for the file as it is now' > warning
mkfifo report

# The answers are more than a pipe holds, so a run can't reach the end until they're read.
awk 'BEGIN { print "submit r1 p1 5"; for (i = 0; i < 20000; i++) print "rank p1" }' > original
touch -t 202001010000 original
"$PROGRAM" original > expected

# Runs the shell command $1 in the middle of the run $2, which has to end with 0 and print $3 on
# standard error. Its output has to be the original's.
during() {
  echo "$1, during $2"
  rm -f season
  cp -p original season
  timeout 60 sh -c "$2" > report 2> err &
  run=$!
  { read -r first; sh -c "$1"; echo "$first"; cat; } < report > out
  wait $run
  cmp out expected
  diff err "$3"
}

named='"$PROGRAM" season'
during 'echo rank p2 >> season' "$named" warning
during 'printf "submit r1 k1" | dd of=season conv=notrunc 2> /dev/null' "$named" warning
during 'touch -t 201901010000 season' "$named" warning
during 'echo >> season; touch -r original season' "$named" warning
during 'rm season' "$named" warning
during 'cp -p original new; mv new season' "$named" warning

ln -s season link
during 'echo >> season' '"$PROGRAM" link' warning

# A warning that can't be written changes nothing else.
during 'echo >> season' "$named 2>&-" /dev/null

# There's none for a file that hasn't changed, for standard input or for a named pipe.
during 'cat season > /dev/null; chmod 400 season' "$named" /dev/null
during 'echo >> season' '"$PROGRAM" < season' /dev/null
during 'echo >> season' '"$PROGRAM" - < season' /dev/null
mkfifo pipe
during 'rm pipe; touch pipe' 'cat season > pipe & "$PROGRAM" pipe' /dev/null
