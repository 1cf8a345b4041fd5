#!/bin/sh
# Runs a mission of a million blocks and 1,000 contacts through the built program, $PROGRAM.
set -eu

# Each orbit records 20 observations of 50 blocks, and one of them is protected. Every tenth pass is
# missed, so the areas fill up and wrap many times.
awk 'BEGIN {
  print "area science 5000"
  print "area health 2000"
  for (orbit = 0; orbit < 1000; orbit++) {
    for (n = 0; n < 20; n++) {
      print "observe o" orbit "-" n, (n % 4 ? "science" : "health"), 50, (n == 7 ? "protected" : "")
    }
    print "contact station", 1000, (orbit % 10 == 5 ? "missed" : "lose " 100 + orbit % 800 " 981-1000")
  }
}' > mission

"$PROGRAM" --observations --contacts mission > report

# The totals add up for each version, and the two lists account for the difference between them.
awk '
  function check(holds, what) { if (!holds) { print "wrong: " what; failed = 1 } }
  /^Only the new/ { list = "new" }
  /^Only the old/ { list = "old" }
  /^Totals/ { list = "" }
  /^o[0-9]/ && list { named[list]++ }
  /^observations made/ { getline; gained = $NF - $(NF - 1) }
  /^blocks recorded/ { check($(NF - 1) == 1000000 && $NF == 1000000, $0) }
  /^  (delivered|still waiting|lost)/ { old += $(NF - 1); new += $NF }
  /^  already delivered/ { check($(NF - 1) > 0 && $NF == 0, $0) }
  END {
    check(old == 1000000 && new == 1000000, "the blocks add up to " old " and " new)
    check(gained > 0 && named["new"] - named["old"] == gained, "the observations that are named")
    exit failed
  }
' report
