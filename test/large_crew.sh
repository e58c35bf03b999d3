#!/bin/sh
# Wraps a crew of 3,000, far more than a real set has, through the built program.
set -eu

awk 'BEGIN {
  print "first call: 07:00\ngrace: 5m"
  for (person = 0; person < 3000; person++) {
    if (person % 30 == 0) printf "Unit %d: rest 10h, walk 20m\n", person / 30
    printf "  Person %d\n", person
  }
}' > crew

# Everyone leaves between 18:00 and 23:59, and then one department's time is moved past midnight.
awk 'BEGIN {
  for (person = 0; person < 3000; person++)
    printf "person %d %02d:%02d\n", person, 18 + int(person / 60) % 6, person % 60
  print "unit 99 00:46 walk\ny\ndone"
}' > entries

"$PROGRAM" crew < entries > out

expect_line() {
  tr -s ' ' < out | grep -qxF -- "$1" || { echo "no line says: $1"; exit 1; }
}

expect_line ' Person 5 out 18:05 counts as 18:00 call 04:00 tomorrow'
expect_line ' Person 6 out 18:06 counts as 18:15 call 04:15 tomorrow'
expect_line 'Whole crew: earliest call 10:00 tomorrow. Everyone is out.'
expect_line ' Person 2999 out 00:46 tomorrow + 20m walk counts as 01:15 tomorrow call 11:15 tomorrow'
test "$(tail -n 1 out)" = 'Whole crew: earliest call 11:15 tomorrow. Everyone is out.'

# The same wrap under a plan, with the last department pushed.
{ echo 'plan 09:45'; echo 'push unit 99'; sed '$d' entries; echo plan; } > planned_entries
"$PROGRAM" crew < planned_entries > out

expect_line ' Unit 99: out by 23:50, or 23:30 walking'
expect_line ' due 11:15 tomorrow, pushed by 1h30m'
expect_line ' Person 351: FORCED by 15m'
test "$(grep -c ': FORCED by' out)" = 72
test "$(tail -n 1 out)" = 'Plan 09:45 tomorrow: 72 forced, 30 pushed. Earliest general call 10:00 tomorrow, set by Person 351 and 71 more.'

# The same again, with a longer rest for every other person, including each department's first.
sed '/Person .*[02468]$/s/$/, rest 12h/' crew > rested_crew
"$PROGRAM" rested_crew < planned_entries > out

expect_line 'Unit 0 (rest 10h, walk 20m)'
expect_line ' Unit 0: out by 23:50, or 23:30 walking'
expect_line ' Person 0: out by 21:50, or 21:30 walking'
test "$(grep -c ': out by' out)" = 1600
expect_line ' Person 5 out 18:05 counts as 18:00 call 04:00 tomorrow'
expect_line ' Person 6 (rest 12h) out 18:06 counts as 18:15 call 06:15 tomorrow'
expect_line 'Whole crew: earliest call 13:15 tomorrow. Everyone is out.'
