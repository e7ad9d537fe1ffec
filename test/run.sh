#!/bin/sh
# Tests the output and exit codes of the built program, $PROGRAM. It runs in an empty folder.
set -eu

# Runs a command, saves what it prints in the files out and err, and checks its exit code.
expect_exit() {
  expected_code=$1
  shift
  code=0
  "$@" > out 2> err || code=$?
  if [ "$code" != "$expected_code" ]; then
    echo "$*: expected exit code $expected_code, but got $code: $(cat err)"
    exit 1
  fi
}

expect_text() {
  grep -qF -- "$2" "$1" || { echo "expected '$2' in $1, but got: $(cat "$1")"; exit 1; }
}

county="$(dirname "$0")/../examples/county.json"

expect_exit 0 "$PROGRAM" check "$county"
expect_text out '4,200 desktops, 8 departments'

expect_exit 0 "$PROGRAM" compare "$county"
expect_text out 'Soonest finish  '
mv out first
expect_exit 0 "$PROGRAM" compare "$county"
diff first out

# A seed has to give the same answer after a change as before it. These rows are in README.md.
expect_text out 'Big bang         2027-03-24         1,743      47,197        710            0                    1'
expect_text out 'Steady waves     2027-05-27           154       9,476        379            0                    0'
expect_text out 'IT pilot         2027-06-16           157       8,415        321            0                    0'
expect_text out 'Broad pilot      2027-05-28            36       4,788         51            0                    0'
expect_text out 'Backlog pause    2027-06-16           103       8,265        331           18                    0'
expect_text out 'Pilot and pause  2027-04-20            36       4,788         51            6                    0'

expect_exit 0 "$PROGRAM" play "$county" --plan 'Big bang' --run 2
expect_text out 'for blocking fault'

# These rows are in README.md too.
expect_exit 0 "$PROGRAM" forecast "$county" --plan 'Pilot and pause'
expect_text out 'Elections       2027-02-24  2027-03-04      2027-03-15         110'
expect_text out 'Social care     2027-04-05  2027-04-20      2027-04-30         775'
expect_text out 'Whole office    2027-02-24  2027-04-20      2027-04-30       4,788'

# README.md's examples run as shown. Its indented lines are either commands or what those print.
mkdir examples tmp
cp "$county" examples
ln -s "$PROGRAM" tmp/main
sed -n 's/^    //p' "$(dirname "$0")/../README.md" | grep -vx 'stet build' > shown
grep -E '^(tmp/main|sed) ' shown > commands
expect_exit 0 sh -e commands
if grep -vxF -f commands -f out shown; then
  echo "README.md shows those lines, but its commands don't print them"
  exit 1
fi

# Prints how many runs are late, for one office whose two applications are listed in this order.
late_runs() {
  guesses='"expected_faults": 1, "blocking_percent": 100, "daily_hit_percent": 20'
  cat > twins.json <<END
{"start": "2027-01-04", "weeks": 26, "technicians": {"hours_per_day": 8},
 "applications": [{"name": "$1", $guesses}, {"name": "$2", $guesses}],
 "departments": [{"name": "IT", "desktops": 5, "applications": ["A", "B"]},
                 {"name": "Tax", "desktops": 16, "applications": ["B"], "deadline": "2027-01-29"}],
 "plans": [{"name": "P", "wave_size": 21, "pilot": {"desktops": {"IT": 5}, "watch_days": 3}}]}
END
  "$PROGRAM" forecast twins.json --plan P --runs 100000 | tr -d , | grep -o 'late in [0-9]*' | tr -dc 0-9
}

# About one run in ten is late, so 400 is three standard deviations of the difference.
a_first=$(late_runs A B)
b_first=$(late_runs B A)
if [ $((a_first - b_first)) -gt 400 ] || [ $((b_first - a_first)) -gt 400 ]; then
  echo "late in $a_first runs with A listed first, but in $b_first with B first"
  exit 1
fi

expect_exit 2 "$PROGRAM" check missing
expect_text err 'no such file or folder'

expect_exit 3 sh -c '"$0" check "$1" > /dev/full' "$PROGRAM" "$county"
expect_text err 'output was lost'

expect_exit 0 "$PROGRAM" --help
expect_text out usage
