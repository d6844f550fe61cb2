#!/bin/sh
set -eu
# The city on a network that loses, repeats and delays messages.
. "$(dirname "$0")/city.sh"

write_city
"$PROGRAM" city.json > out

# No building is printed on two active lists on one day, and no caseload is over its capacity.
awk -v capacity="$capacity" '
  /^Day / { split("", listed); days++ }
  /^  W[0-9]+ / && $4 > capacity { print "over capacity: " $0; exit 1 }
  /^  W[0-9]+ .* B[0-9]+ #|^     +B[0-9]+ #/ {
    match($0, /B[0-9]+/)
    if (listed[substr($0, RSTART, RLENGTH)]++) { print "listed twice on day " days ": " $0; exit 1 }
    rows++
  }
  END { if (rows < 10000) { print "only " rows " rows were checked"; exit 1 } }
' out

# Every address is either counted or listed as lacking an answer.
counted=$(awk '/^Households counted:/ { print $3 }' out)
total=$(awk '/^Households counted:/ { print $5 }' out)
lacking=$(sed '/^Appointments not kept: /,$d' out | grep -c '^  B[0-9]* #[0-9]*: ')
test "$total" = "$(grep -o '"unit"' city.json | grep -c .)"
test "$((counted + lacking))" = "$total"

# The staff is large enough to reach every address.
if grep ': not visited$' out; then exit 1; fi

# Only the network's faults make anyone miss an appointment. Being offline doesn't.
"$PROGRAM" city.json --details > details
missed_appointments details > missed
if grep -v ' undelivered$' missed; then exit 1; fi

# They cost at most 200 of the 2,400 appointments.
misses=$(wc -l < missed)
if [ "$misses" -gt 200 ]; then echo "$misses appointments were missed"; exit 1; fi

# The results list exactly those misses.
awk '{ print $1, $2 }' missed | sort > expected
sed '1,/^Appointments not kept: /d' out | awk '{ sub(":", "", $2); print $3, $1 $2 }' | sort |
  diff expected -
