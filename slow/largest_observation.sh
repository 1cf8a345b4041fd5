#!/bin/sh
# Runs the largest observation that's allowed through the built program, $PROGRAM or tmp/main.
# It takes half a minute and nearly 9 GB of memory, so the gate leaves it out.
set -eu

report=$("${PROGRAM:-tmp/main}" --observations --timing <<END
area science 4
observe survey science 4294967295 within 4294967295
contact north 3
END
)

fates='3 delivered, 1 waiting, 4294967291 lost (overwritten)'
echo "$report" | tr -s ' ' | grep -xF "survey routine 4294967295 $fates $fates"
echo "$report" | tr -s ' ' | grep -xF 'survey routine 4294967295 lost lost'
