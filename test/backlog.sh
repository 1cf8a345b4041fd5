#!/bin/sh
# Runs missions that keep a million blocks on board for thousands of contacts through the built
# program, $PROGRAM.
set -eu

# Runs the mission on standard input. $2 has the observations home and $3 the blocks delivered, each
# in the old version and the new.
expect_quick() {
  timeout 30 "$PROGRAM" > report || { echo "$1: too slow, or failed"; exit 1; }
  tr -s ' ' < report > words
  grep -qxF " home $2" words && grep -qxF " delivered $3" words \
    || { echo "$1: wrong report"; tail -n 18 report; exit 1; }
}

awk 'BEGIN {
  print "area a 1000000"
  for (n = 0; n < 5000; n++) print "observe o" n " a " 1000 + n * 37 % 1000 "\ncontact north 1000"
}' | expect_quick 'a plain backlog' '1333 3661' '5000000 5000000'
