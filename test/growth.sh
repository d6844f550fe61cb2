#!/bin/sh
set -eu
# Runs the built program, $PROGRAM, on scenarios in which each tablet holds a great deal. Each takes
# a second or two, and would take minutes if the planner's time grew much faster than the load.

# A worker has ten visits a day, and an appointment at each of nine hours.
awk -v workers=10 -v buildings=5000 'BEGIN {
  print "{\"first_day\": \"2027-04-01\", \"last_day\": \"2027-06-30\", \"workers\": ["
  for (w = 0; w < workers; w++) {
    printf "%s{\"name\": \"W%d\", \"languages\": [\"English\"], ", (w ? "," : ""), w
    print "\"capacity\": 1000000, \"visits_per_day\": 10}"
  }
  print "], \"buildings\": ["
  for (b = 0; b < buildings; b++) {
    printf "%s{\"name\": \"B%d\", \"addresses\": [{\"language\": \"English\", ", (b ? "," : ""), b
    slot = int(b / workers)
    day = int(slot / 9)
    printf "\"appointment\": {\"date\": \"2027-%02d-%02d\", \"hour\": %d}}]}\n",
      4 + int(day / 30), 1 + day % 30, 9 + slot % 9
  }
  print "]}"
}' > diaries.json

timeout 30 "$PROGRAM" diaries.json > out
grep -qx 'Households counted: 5000 of 5000' out
