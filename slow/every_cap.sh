#!/bin/sh
# Runs test/memory.sh on the built program, $PROGRAM or tmp/main, with every cap from 20 to 56 MB.
# It takes a few minutes, so the gate tries only some.
set -eu

script=$(cd "$(dirname "$0")/../test" && pwd)/memory.sh
export PROGRAM="${PROGRAM:-$PWD/tmp/main}" CAPS="$(seq 20 56)"
scratch=$(mktemp -d)
trap 'rm -r "$scratch"' EXIT
cd "$scratch"
"$script"
