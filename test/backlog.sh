#!/bin/sh
# Runs missions that keep a million blocks on board for thousands of contacts through the built
# program, $PROGRAM.
set -eu
. "$(dirname "$0")/quick.sh"

awk 'BEGIN {
  print "area a 1000000"
  for (n = 0; n < 5000; n++) print "observe o" n " a " 1000 + n * 37 % 1000 "\ncontact north 1000"
}' | expect_quick 'a plain backlog' '' ' home 1333 3661' ' delivered 5000000 5000000'

awk 'BEGIN {
  print "area a 1000000"
  for (n = 0; n < 5000; n++) {
    print "observe o" n, "a", 1000 + n * 37 % 1000, (n % 11 ? "" : "protected"), (n % 3 ? "" : "within " 1 + n % 4)
    print "contact north 1000", (n % 13 == 5 ? "missed" : n % 2 ? "lose " 1 + n % 900 " 950-970" : "")
  }
}' | expect_quick 'protection, deadlines, missed passes and fades' '' \
  ' home 777 3328' ' delivered 4059385 4564246'

awk 'BEGIN {
  print "area a 1000000\nobserve survey a 1000000"
  for (n = 0; n < 5000; n++) print "contact north 150 lose " 1 + n % 150
}' | expect_quick 'one large observation' '' ' home 0 0' ' delivered 370101 745000'

# Each observation is given up at its due contact, with a gap for each fade.
awk 'BEGIN {
  for (n = 0; n < 4; n++) print "area a" n, 250000
  for (n = 0; n < 5000; n++) {
    print "observe o" n, "a" n % 4, 2000 + n * 37 % 1000, "within 2"
    print "contact north 1000 lose 100-120 300 500-505 700 900-910"
  }
}' | expect_quick 'several areas that are full of gaps' '' ' home 19 0' ' delivered 1505124 4800000'

awk 'BEGIN {
  print "area a 1000000"
  for (n = 0; n < 5000; n++) {
    print "observe o" n, "a", 1000 + n * 37 % 1000, "protected"
    print "contact north 1000", (n % 4 ? "missed" : "")
  }
}' | expect_quick 'a protected backlog that turns blocks away' '' \
  ' home 800 800' ' delivered 1250000 1250000'
