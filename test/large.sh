#!/bin/sh
# Runs an office of 100,000 desktops, 100 departments and 50 applications through each command.
set -eu

awk 'BEGIN {
  printf "{\"start\": \"2027-01-04\", \"weeks\": 156, \"technicians\": {\"hours_per_day\": 2000},"
  printf "\"applications\": ["
  for (i = 0; i < 50; i++)
    printf "%s{\"name\": \"App %d\", \"expected_faults\": 3, \"blocking_percent\": 30, \"daily_hit_percent\": 2}", (i ? "," : ""), i
  printf "], \"departments\": ["
  for (i = 0; i < 100; i++)
    printf "%s{\"name\": \"Unit %d\", \"desktops\": 1000, \"counters\": 500, \"applications\": [\"App 0\", \"App %d\"]}", (i ? "," : ""), i, 1 + i % 49
  printf "], \"plans\": [{\"name\": \"Quick\", \"wave_size\": 100000},"
  printf "{\"name\": \"Impatient\", \"wave_size\": 10, \"rush_from\": \"2027-06-01\"},"
  printf "{\"name\": \"Wary\", \"wave_size\": 2000, \"pause\": {\"backlog_above\": 500}}]}"
}' > large.json

"$PROGRAM" check large.json > out
grep -q '^100,000 desktops' out

"$PROGRAM" play large.json --plan Quick > out
grep -q '^Finish  *20' out

"$PROGRAM" play large.json --plan Impatient > out
grep -q '^2027-05-31 .*  rushed 4d' out
grep -q '^Finish  *20' out

"$PROGRAM" compare large.json --runs 20 > out
grep -q '^Smallest backlog  *Wary' out

"$PROGRAM" play large.json --plan Quick --department 'Unit 99' > out
grep -q '^Finish  *20' out

"$PROGRAM" forecast large.json --plan Wary --runs 20 > out
grep -q '^Unit 99  *20' out

# The rest tries each of the limits. This takes the weeks, desktops, expected faults and hit percent.
office() {
  cat > limit.json <<END
{"start": "2027-01-04", "weeks": $1, "technicians": {"hours_per_day": 100000},
 "applications": [{"name": "App", "expected_faults": $3, "blocking_percent": 30, "daily_hit_percent": $4}],
 "departments": [{"name": "All", "desktops": $2, "applications": ["App"]}],
 "plans": [{"name": "Quick", "wave_size": 1000000}]}
END
}

office 2600 100 1000 0.001
"$PROGRAM" play limit.json --plan Quick > out
grep -q '^2076-10-26' out

office 52 1000000 3 2
"$PROGRAM" compare limit.json --runs 2 > out
grep -q '^Soonest finish  *Quick' out
"$PROGRAM" forecast limit.json --plan Quick --runs 2 > out
grep -q '^All  *2027-01-04  20' out

office 8 10 1 5
"$PROGRAM" compare limit.json --runs 100000 > out
grep -q '^100,000 runs of each plan' out
"$PROGRAM" forecast limit.json --plan Quick --runs 100000 > out
grep -q '^Quick: 100,000 runs' out

# This takes the number of departments, which have one desktop each.
departments() {
  awk -v count="$1" 'BEGIN {
    printf "{\"start\": \"2027-03-01\", \"weeks\": 1, \"technicians\": {\"hours_per_day\": 600},"
    printf "\"applications\": [], \"departments\": ["
    for (i = 1; i <= count; i++)
      printf "%s{\"name\": \"D%d\", \"desktops\": 1, \"applications\": []}", (i > 1 ? "," : ""), i
    printf "], \"plans\": [{\"name\": \"Quick\", \"wave_size\": %d}]}", count
  }' > limit.json
}

# Departments times runs is just 10,000,000.
departments 1000
"$PROGRAM" forecast limit.json --plan Quick --runs 10000 > out
grep -q '^D1000  *2027-03-01' out

# compare has no such limit.
departments 101
"$PROGRAM" compare limit.json --runs 100000 > out
grep -q '^Fewest hours lost  Quick  best or tied in 100,000 of 100,000 runs$' out
