#!/bin/sh
set -eu
# Runs the built program, $PROGRAM, on a city, and checks its printout. It runs in an empty folder.

# 100 workers, and 8,000 buildings with 1 to 5 addresses each. One address in ten has an appointment.
awk -v workers=100 -v buildings=8000 'BEGIN {
  print "{\"first_day\": \"2027-04-01\", \"last_day\": \"2027-06-30\","
  print "\"network\": {\"loss_percent\": 15, \"duplicate_percent\": 10, \"delay_percent\": 20},"
  print "\"workers\": ["
  for (w = 0; w < workers; w++) {
    printf "%s{\"name\": \"W%d\", \"neighborhood\": \"N%d\", \"languages\": [\"English\"%s], ",
      (w ? "," : ""), w, w, (w % 3 ? "" : ", \"Spanish\"")
    printf "\"capacity\": 60, \"visits_per_day\": %d, \"online_percent\": %d}\n",
      3 + w % 13, 25 + w % 7 * 10
  }
  print "], \"buildings\": ["
  for (b = 0; b < buildings; b++) {
    printf "%s{\"name\": \"B%d\", \"neighborhood\": \"N%d\", \"addresses\": [", (b ? "," : ""), b, b % workers
    for (u = 0; u <= b % 5; u++) {
      printf "%s{\"unit\": \"%d\", \"language\": \"%s\"", (u ? "," : ""), u, (++n % 17 ? "English" : "Spanish")
      if (n % 10 == 0) {
        k = n / 10
        printf ", \"appointment\": {\"date\": \"2027-%02d-%02d\", \"hour\": %d}", 4 + k % 3, 1 + k % 29, 9 + k % 7
        printf "2027-%02d-%02d B%d %d\n", 4 + k % 3, 1 + k % 29, b, u > "appointments"
      }
      printf "}"
    }
    print "]}"
  }
  print "]}"
}' > city.json

"$PROGRAM" city.json > out

# No building is printed on two active lists on one day, and no caseload is over its capacity.
awk '
  /^Day / { split("", listed); days++ }
  /^  W[0-9]+ / && $4 > 60 { print "over capacity: " $0; exit 1 }
  /^  W[0-9]+ .* B[0-9]+ #|^     +B[0-9]+ #/ {
    match($0, /B[0-9]+/)
    if (listed[substr($0, RSTART, RLENGTH)]++) { print "listed twice on day " days ": " $0; exit 1 }
    rows++
  }
  END { if (rows < 10000) { print "only " rows " rows were checked"; exit 1 } }
' out

# Every address is either counted or listed as lacking an answer.
counted=$(awk '/^Households counted:/ { print $3 }' out)
total=$(awk '/^Households counted:/ { print $5 }' out)
lacking=$(sed '/^Appointments not kept: /,$d' out | grep -c '^  B[0-9]* #[0-9]*: ')
test "$total" = "$(grep -o '"unit"' city.json | grep -c .)"
test "$((counted + lacking))" = "$total"

# The staff is large enough to reach every address.
if grep ': not visited$' out; then exit 1; fi

# Prints each appointment that had no visit on its day. "undelivered" means that its building had
# been assigned, but the orders hadn't got through to the tablet.
missed_appointments() {
  "$PROGRAM" "$1" --details > details
  awk '
    FILENAME == "appointments" { booked[$1] = booked[$1] " " $2 "#" $3; unchecked++; next }
    /^Day / { date = $3; split("", listed); split("", visited) }
    /^  (Assigned|Recalled|Released|Expired): / { latest[substr($2, 1, length($2) - 1)] = $1 }
    /^  W[0-9]|^     / && match($0, /B[0-9]+/) { listed[substr($0, RSTART, RLENGTH)] }
    /^  Visit: / { visited[$2 $3] }
    /^  Lacking / {
      for (at = split(booked[date], addresses); at > 0; at--) {
        unchecked--
        if ((addresses[at] ",") in visited) continue
        building = substr(addresses[at], 1, index(addresses[at], "#") - 1)
        is_undelivered = latest[building] == "Assigned:" && !(building in listed)
        print date, addresses[at], (is_undelivered ? "undelivered" : "unexplained")
      }
    }
    END { if (unchecked) print unchecked " appointments were not checked" }
  ' appointments details
}

# Only the network's faults make anyone miss an appointment. Being offline doesn't.
missed_appointments city.json > missed
if grep -v ' undelivered$' missed; then exit 1; fi

# They cost at most 200 of the 2,400 appointments.
misses=$(wc -l < missed)
if [ "$misses" -gt 200 ]; then echo "$misses appointments were missed"; exit 1; fi

# The results list exactly those misses.
awk '{ print $1, $2 }' missed | sort > expected
sed '1,/^Appointments not kept: /d' out | awk '{ sub(":", "", $2); print $3, $1 $2 }' | sort |
  diff expected -

# With no faults, none is missed.
sed '/^"network"/d' city.json > reliable.json
missed_appointments reliable.json > missed
if grep . missed || grep ': not visited' details; then exit 1; fi

# The city again, where each household in unit 1 phones for an appointment, and each in unit 2 phones
# its answer. Every call is printed, and an appointment is listed unless an interview came on its day.
awk '{
  day = 1 + NR % 20
  call = sprintf("\"phone_calls\": [{\"date\": \"2027-04-%02d\", ", day)
  asked = sprintf("{\"date\": \"2027-04-%02d\", \"hour\": %d}", day + 1 + NR % 7, 8 + NR % 11)
  sub(/"unit": "1", /, "&" call "\"appointment\": " asked "}], ")
  sub(/"unit": "2", /, "&" call "\"residents\": 2}], ")
  print
}' city.json > calls.json
timeout 60 "$PROGRAM" calls.json --details > out
test "$(grep -c '^  Booked: \|^  Refused: ' out)" = "$(grep -c '"unit": "1"' calls.json)"
test "$(grep -c '^  Phoned: ' out)" = "$(grep -c '"unit": "2"' calls.json)"
awk '
  /^  Booked: / { booked[$2 $3 $6 $8]; bookings++ }
  /^  Visit: .* resident/ { interviewed[$2 $3 substr($4, 1, 10)] }
  /^  B[0-9]+ #1: 2027.*, (moved|not needed|missed)$/ {
    sub(":", ",", $2); sub(",", "", $5)
    if ($6 != "moved") listed[$1 $2 $3 $5]++
  }
  END {
    if (bookings < 1000) { print "only " bookings " bookings were checked"; exit 1 }
    for (one in booked) {
      is_kept = substr(one, 1, index(one, ",") + 10) in interviewed
      if (listed[one] + is_kept != 1) { print one " is not kept or listed once"; exit 1 }
    }
  }
' out

# The city again, where a supervisor asks for every building in the first four weeks. Each request
# has one reply a day until it's settled. No building is assigned while its request waits, or recalled
# for overload while it stays, and no tablet is over capacity.
awk '/"addresses"/ {
  asked = sprintf("{\"date\": \"2027-04-%02d\", \"worker\": \"W%d\"}", 1 + NR % 28, NR * 7 % 100)
  sub(/"addresses"/, "\"hand_to\": " asked ", &")
} { print }' city.json > requests.json
timeout 60 "$PROGRAM" requests.json > out
awk '
  function fail(why) { print why " on " date ": " $0; exit 1 }
  FILENAME == "requests.json" {
    if (split($0, field, "\"") > 19 && field[10] == "hand_to") due[field[4] ","] = field[14]
    next
  }
  /^Day / {
    date = $3
    for (building in due) if (due[building] <= date) unanswered++
  }
  /^  (Handed|Not handed): |^  Waiting: .*, for / { unanswered-- }
  /^  Lacking / && unanswered { fail("not one reply for each request") }
  /^  W[0-9]+ / && $4 > 60 { fail("over capacity") }
  /^  Assigned: / && ($2 in due) && due[$2] <= date { fail("assigned while its request waits") }
  /^  Handed: / { delete due[$2]; staying[$2]; handed++ }
  /^  Not handed: / { delete due[$3] }
  /^  Recalled: .* overloaded$/ && ($2 in staying) { fail("recalled for overload") }
  /^  (Recalled|Expired): / { delete staying[$2] }
  END { if (handed < 4000) { print "only " handed " buildings were handed over"; exit 1 } }
' requests.json out
