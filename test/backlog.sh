#!/bin/sh
# Runs missions that keep a million blocks on board for thousands of contacts through the built
# program, $PROGRAM.
set -eu

# Runs the mission on standard input. $2 has the observations home and $3 the blocks delivered, each
# in the old version and the new.
expect_quick() {
  timeout 30 "$PROGRAM" > report || { echo "$1: too slow, or failed"; exit 1; }
  tr -s ' ' < report > words
  grep -qxF " home $2" words && grep -qxF " delivered $3" words \
    || { echo "$1: wrong report"; tail -n 18 report; exit 1; }
}

awk 'BEGIN {
  print "area a 1000000"
  for (n = 0; n < 5000; n++) print "observe o" n " a " 1000 + n * 37 % 1000 "\ncontact north 1000"
}' | expect_quick 'a plain backlog' '1333 3661' '5000000 5000000'

awk 'BEGIN {
  print "area a 1000000"
  for (n = 0; n < 5000; n++) {
    print "observe o" n, "a", 1000 + n * 37 % 1000, (n % 11 ? "" : "protected"), (n % 3 ? "" : "within " 1 + n % 4)
    print "contact north 1000", (n % 13 == 5 ? "missed" : n % 2 ? "lose " 1 + n % 900 " 950-970" : "")
  }
}' | expect_quick 'protection, deadlines, missed passes and fades' '777 3328' '4059385 4564246'

awk 'BEGIN {
  print "area a 1000000\nobserve survey a 1000000"
  for (n = 0; n < 5000; n++) print "contact north 150 lose " 1 + n % 150
}' | expect_quick 'one large observation' '0 0' '370101 745000'

# Each observation is given up at its due contact, with a gap for each fade.
awk 'BEGIN {
  for (n = 0; n < 4; n++) print "area a" n, 250000
  for (n = 0; n < 5000; n++) {
    print "observe o" n, "a" n % 4, 2000 + n * 37 % 1000, "within 2"
    print "contact north 1000 lose 100-120 300 500-505 700 900-910"
  }
}' | expect_quick 'several areas that are full of gaps' '19 0' '1505124 4800000'

awk 'BEGIN {
  print "area a 1000000"
  for (n = 0; n < 5000; n++) {
    print "observe o" n, "a", 1000 + n * 37 % 1000, "protected"
    print "contact north 1000", (n % 4 ? "missed" : "")
  }
}' | expect_quick 'a protected backlog that turns blocks away' '800 800' '1250000 1250000'
