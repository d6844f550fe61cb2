#!/bin/sh
set -eu
# Runs the built program, $PROGRAM, on scenarios in which each tablet holds a great deal. Each takes
# a second or two, and would take minutes if the planner's time grew much faster than the load.

# Writes a census of 91 days to scenario.json. Each argument is NAME=VALUE, and those in brackets
# have that default:
#   workers (1), visits_per_day (1), capacity (1000000), last_hour (17)
#   days_off (none)      JSON dates, with commas between them
#   buildings (1), units (1) in each
#   appointments (none)  "prebooked" if every address has one, or "phoned" if it asks on day 1
#   request_on (none)    the date on which a supervisor asks for every building to go to W0
write_scenario() {
  awk '
    BEGIN { workers = visits_per_day = buildings = units = 1; capacity = 1000000; last_hour = 17 }

    # Each worker has one at each of nine hours a day.
    function appointment(building, unit,    slot, day, field) {
      slot = int(building / workers) * units + unit
      day = int(slot / 9)
      if (appointments == "phoned") day = 1 + day % 89
      field = sprintf("\"appointment\": {\"date\": \"2027-%02d-%02d\", \"hour\": %d}",
        4 + int(day / 30), 1 + day % 30, 9 + slot % 9)
      if (appointments == "prebooked") return field
      return "\"phone_calls\": [{\"date\": \"2027-04-01\", " field "}]"
    }

    END {
      print "{\"first_day\": \"2027-04-01\", \"last_day\": \"2027-06-30\", \"workers\": ["
      for (w = 0; w < workers; w++) {
        printf "%s{\"name\": \"W%d\", \"languages\": [\"English\"], ", (w ? "," : ""), w
        printf "\"capacity\": %d, \"visits_per_day\": %d, ", capacity, visits_per_day
        printf "\"last_hour\": %d, \"days_off\": [%s]}\n", last_hour, days_off
      }
      print "], \"buildings\": ["
      for (b = 0; b < buildings; b++) {
        printf "%s{\"name\": \"B%d\", ", (b ? "," : ""), b
        if (request_on) printf "\"hand_to\": {\"date\": \"%s\", \"worker\": \"W0\"}, ", request_on
        printf "\"addresses\": ["
        for (u = 0; u < units; u++) {
          printf "%s{\"unit\": \"%d\", \"language\": \"English\", ", (u ? "," : ""), u
          if (appointments) printf "%s, ", appointment(b, u)
          printf "\"home_percent\": 100}"
        }
        print "]}"
      }
      print "]}"
    }
  ' "$@" /dev/null > scenario.json
}

failed=0

# Runs that scenario. The arguments are how many households it should count, and its name.
expect_counted() {
  timeout 30 "$PROGRAM" scenario.json | grep -q "^Households counted: $1 of " ||
    { echo "$2: too slow, or the wrong count"; failed=1; }
}

write_scenario workers=10 visits_per_day=10 buildings=5000 appointments=prebooked
expect_counted 5000 "long diaries"

write_scenario workers=10 visits_per_day=10 buildings=100 units=50 appointments=prebooked
expect_counted 5000 "buildings full of appointments"

write_scenario workers=2 buildings=16000
expect_counted 182 "long lists"

write_scenario workers=2 buildings=16000 days_off='"2027-04-06", "9999-12-31"'
expect_counted 180 "long lists and days off"

write_scenario workers=4 visits_per_day=100 buildings=4 units=8000
expect_counted 32000 "towers"

write_scenario visits_per_day=100 last_hour=13 units=810 appointments=prebooked
expect_counted 810 "a tower of appointments, half of them impossible"

write_scenario visits_per_day=100 units=4000 appointments=phoned
expect_counted 4000 "a morning of calls to a tower"

write_scenario workers=2 buildings=16000 request_on=2027-04-01
expect_counted 91 "a long list that's handed over"

write_scenario workers=2 buildings=16000 request_on=2027-04-02
expect_counted 92 "a long list that's recalled for a request"

write_scenario visits_per_day=10 buildings=810 appointments=prebooked request_on=2027-04-01
expect_counted 810 "a long diary that's handed over"

write_scenario capacity=12000 buildings=24000 request_on=2027-04-01
expect_counted 91 "a long wait for room"

exit "$failed"
