#!/bin/sh
set -eu
# With no faults, no appointment in the city is missed, and every address is visited.
. "$(dirname "$0")/city.sh"

write_city network=perfect
"$PROGRAM" city.json --details > details
missed_appointments details > missed
if grep . missed || grep ': not visited' details; then exit 1; fi
