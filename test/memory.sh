#!/bin/sh
# Runs the built program, $PROGRAM, with a cap on the memory of the C model's process.
set -eu

# A `;` separates the lines of the mission $1.
write_mission() { echo "$1" | tr ';' '\n' > mission; }

# With a cap of $1 MB, the file `mission` has to get the report that it gets with none.
expect_report() {
  "$PROGRAM" mission > expected
  STET_FOREIGN_MB=$1 "$PROGRAM" mission > out
  diff expected out
}

write_mission 'area a 4294967295; observe x a 3; contact north 3'
expect_report 200
write_mission 'area a 3; observe x a 3; resize a 4294967295; contact north 3'
expect_report 200
write_mission 'area a 10000000; observe x a 3; resize a 9000000'
expect_report 200

# However much room there is, and however it comes and goes, only what's in use takes memory.
awk 'BEGIN {
  for (n = 0; n < 10000; n++) {
    print "area a" n, (n % 2 ? "4294967295" : 2) "\nobserve x" n, "a" n, 3
    print "resize a" n, (n % 3 ? "4294967295" : 1000000 + n) "\nobserve y" n, "a" n, 3
  }
  print "contact north 4294967295 lose 2"
}' > mission
expect_report 50

no_memory="onboard: the (old|new) version was stopped: there isn't enough memory for the areas"

# With each cap, the file `mission` has to get its report, or else just the line about memory.
expect_report_or_refusal() {
  "$PROGRAM" mission > expected
  for cap in "$@"; do
    code=0
    STET_FOREIGN_MB=$cap "$PROGRAM" mission > out 2> err || code=$?
    case $code in
      0) cmp -s expected out && [ ! -s err ] ;;
      4) [ ! -s out ] && [ "$(wc -l < err)" -eq 1 ] && grep -Eqx "$no_memory" err ;;
      *) false ;;
    esac || { echo "exit code $code at $cap MB, for:"; head -n 3 mission | cut -c -60; cat err; exit 1; }
  done
}

write_mission 'area a 8000000; observe x a 8000000; resize a 1'
expect_report_or_refusal 200
write_mission 'area a 8000000; observe x a 8000000'
expect_report_or_refusal 200

# Each of these missions makes a different call need the most memory, and rising caps refuse it at
# different points. slow/every_cap.sh tries more.
caps=${CAPS:-21 24 28 32 40}
singles() { seq 300000 | sed 's/.*/observe o& a 1/'; }

seq 300000 | sed 's/.*/area a& 1/' > mission
expect_report_or_refusal $caps

seq 100000 | awk '{ print "area a" $1, 9 "\nobserve o" $1, "a" $1, 1 }' > mission
expect_report_or_refusal $caps

for ending in 'observe flood a 300000' 'resize a 1' 'contact north 300000'; do
  { echo 'area a 300000'; singles; echo "$ending"; } > mission
  expect_report_or_refusal $caps
done

write_mission 'area a 4000000; observe x a 4000000; contact north 4000000'
expect_report_or_refusal $caps

write_mission 'area a 600000; observe x a 600000'
echo 'contact north 600000 lose' $(seq 1 2 600000) >> mission
expect_report_or_refusal $caps
