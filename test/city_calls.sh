#!/bin/sh
set -eu
# The city, where thousands of households phone the help line.
. "$(dirname "$0")/city.sh"

write_city calls=yes
timeout 60 "$PROGRAM" city.json --details > out

# Every call is printed.
test "$(grep -c '^  Booked: \|^  Refused: ' out)" = "$(grep -c '"unit": "1"' city.json)"
test "$(grep -c '^  Phoned: ' out)" = "$(grep -c '"unit": "2"' city.json)"

# A booked appointment is listed, unless an interview came on its day.
awk '
  /^  Booked: / { booked[$2 $3 $6 $8]; bookings++ }
  /^  Visit: .* resident/ { interviewed[$2 $3 substr($4, 1, 10)] }
  /^  B[0-9]+ #1: 2027.*, (moved|not needed|missed)$/ {
    sub(":", ",", $2); sub(",", "", $5)
    if ($6 != "moved") listed[$1 $2 $3 $5]++
  }
  END {
    if (bookings < 1000) { print "only " bookings " bookings were checked"; exit 1 }
    for (one in booked) {
      is_kept = substr(one, 1, index(one, ",") + 10) in interviewed
      if (listed[one] + is_kept != 1) { print one " is not kept or listed once"; exit 1 }
    }
  }
' out
