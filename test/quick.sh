# Shared by backlog.sh and speed.sh. It has no #! line, so it isn't run as a test itself.

# expect_quick TITLE OPTIONS LINE...
#
# Runs the mission on standard input through the built program, $PROGRAM, which has 30 seconds. Its
# report has to have each LINE, where a run of spaces counts as one.
expect_quick() {
  title=$1 options=$2
  shift 2
  timeout 30 "$PROGRAM" $options > report || { echo "$title: too slow, or failed"; exit 1; }
  tr -s ' ' < report > words
  for line in "$@"; do
    grep -qxF -- "$line" words || { echo "$title: no line '$line'"; tail -n 18 report; exit 1; }
  done
}
