#!/bin/sh
set -eu
# Runs the built program, $PROGRAM, on scenarios in which each tablet holds a great deal. Each takes
# a second or two, and would take minutes if the planner's time grew much faster than the load.

# Arguments: a name, the workers, their other fields, the buildings, the units in each, whether each
# address has an appointment (1) or phones on the first day for one (2), and how many households
# should be counted in the 91 days. A last one, if any, is the date on which a supervisor hands every
# building to W0.
try() {
  awk -v workers="$2" -v fields="$3" -v buildings="$4" -v units="$5" -v is_booked="$6" \
    -v hand_on="${8-}" -v capacity="$capacity" 'BEGIN {
    print "{\"first_day\": \"2027-04-01\", \"last_day\": \"2027-06-30\", \"workers\": ["
    for (w = 0; w < workers; w++) {
      printf "%s{\"name\": \"W%d\", \"languages\": [\"English\"], \"capacity\": %d, %s}\n",
        (w ? "," : ""), w, capacity, fields
    }
    print "], \"buildings\": ["
    for (b = 0; b < buildings; b++) {
      printf "%s{\"name\": \"B%d\", ", (b ? "," : ""), b
      if (hand_on) printf "\"hand_to\": {\"date\": \"%s\", \"worker\": \"W0\"}, ", hand_on
      printf "\"addresses\": ["
      for (u = 0; u < units; u++) {
        printf "%s{\"unit\": \"%d\", \"language\": \"English\", \"home_percent\": 100", (u ? "," : ""), u
        if (is_booked) {
          # Each worker has one at each of nine hours a day.
          slot = int(b / workers) * units + u
          day = int(slot / 9)
          if (is_booked == 2) day = 1 + day % 89
          booking = sprintf("\"appointment\": {\"date\": \"2027-%02d-%02d\", \"hour\": %d}",
            4 + int(day / 30), 1 + day % 30, 9 + slot % 9)
          if (is_booked == 2) booking = "\"phone_calls\": [{\"date\": \"2027-04-01\", " booking "}]"
          printf ", %s", booking
        }
        printf "}"
      }
      print "]}"
    }
    print "]}"
  }' > scenario.json

  timeout 30 "$PROGRAM" scenario.json | grep -q "^Households counted: $7 of " ||
    { echo "$1: too slow, or the wrong count"; failed=1; }
}

failed=0
capacity=1000000
try "long diaries" 10 '"visits_per_day": 10' 5000 1 1 5000
try "buildings full of appointments" 10 '"visits_per_day": 10' 100 50 1 5000
try "long lists" 2 '"visits_per_day": 1' 16000 1 0 182
try "long lists and days off" 2 '"visits_per_day": 1, "days_off": ["2027-04-06", "9999-12-31"]' \
  16000 1 0 180
try "towers" 4 '"visits_per_day": 100' 4 8000 0 32000
try "a tower of appointments, half of them impossible" 1 '"visits_per_day": 100, "last_hour": 13' \
  1 810 1 810
try "a morning of calls to a tower" 1 '"visits_per_day": 100' 1 4000 2 4000
try "a long list that's handed over" 2 '"visits_per_day": 1' 16000 1 0 91 2027-04-01
try "a long list that's recalled for a request" 2 '"visits_per_day": 1' 16000 1 0 92 2027-04-02
try "a long diary that's handed over" 1 '"visits_per_day": 10' 810 1 1 810 2027-04-01
capacity=12000
try "a long wait for room" 1 '"visits_per_day": 1' 24000 1 0 91 2027-04-01
exit "$failed"
