#!/bin/sh
# Runs the built program, $PROGRAM, with a cap on the memory of the C model's process.
set -eu

# A `;` separates the lines of the mission $1.
write_mission() { echo "$1" | tr ';' '\n' > mission; }

# With a cap of $1 MB, the file `mission` has to get the report that it gets with none.
expect_report() {
  "$PROGRAM" mission > expected
  STET_FOREIGN_MB=$1 "$PROGRAM" mission > out
  diff expected out
}

write_mission 'area a 4294967295; observe x a 3; contact north 3'
expect_report 200
write_mission 'area a 3; observe x a 3; resize a 4294967295; contact north 3'
expect_report 200
write_mission 'area a 10000000; observe x a 3; resize a 9000000'
expect_report 200
