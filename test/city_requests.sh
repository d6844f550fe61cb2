#!/bin/sh
set -eu
# The city, where a supervisor asks for every building.
. "$(dirname "$0")/city.sh"

write_city requests=yes
timeout 60 "$PROGRAM" city.json > out

# Each request has one reply a day until it's settled. No building is assigned while its request
# waits, or recalled for overload while it stays, and no tablet is over capacity.
awk -v capacity="$capacity" '
  function fail(why) { print why " on " date ": " $0; exit 1 }
  FILENAME == "requests" { due[$2 ","] = $1; next }  # A printed name ends in a comma.
  /^Day / {
    date = $3
    for (building in due) if (due[building] <= date) unanswered++
  }
  /^  (Handed|Not handed): |^  Waiting: .*, for / { unanswered-- }
  /^  Lacking / && unanswered { fail("not one reply for each request") }
  /^  W[0-9]+ / && $4 > capacity { fail("over capacity") }
  /^  Assigned: / && ($2 in due) && due[$2] <= date { fail("assigned while its request waits") }
  /^  Handed: / { delete due[$2]; staying[$2]; handed++ }
  /^  Not handed: / { delete due[$3] }
  /^  Recalled: .* overloaded$/ && ($2 in staying) { fail("recalled for overload") }
  /^  (Recalled|Expired): / { delete staying[$2] }
  END { if (handed < 4000) { print "only " handed " buildings were handed over"; exit 1 } }
' requests out
