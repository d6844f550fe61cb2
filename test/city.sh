# What the city_*.sh scripts share. Each of those runs the built program, $PROGRAM, in an empty
# folder, and checks its printout.

capacity=60

# Writes city.json: 100 workers, and 8,000 buildings with 1 to 5 addresses each. One address in ten
# has an appointment, and the file `appointments` lists those, as "DATE BUILDING UNIT". These
# arguments change it:
#   network=perfect  No message is lost, repeated or delayed, though tablets are still often offline.
#   calls=yes        Each household in unit 1 phones for an appointment, and in unit 2 its answer.
#   requests=yes     A supervisor asks for every building in the first four weeks. The file
#                    `requests` lists those, as "DATE BUILDING".
write_city() {
  awk -v workers=100 -v buildings=8000 -v capacity="$capacity" '
    function april(day) { return sprintf("2027-04-%02d", day) }

    function print_worker(w) {
      printf "%s{\"name\": \"W%d\", \"neighborhood\": \"N%d\", \"languages\": [\"English\"%s], ",
        (w ? "," : ""), w, w, (w % 3 ? "" : ", \"Spanish\"")
      printf "\"capacity\": %d, \"visits_per_day\": %d, \"online_percent\": %d}\n",
        capacity, 3 + w % 13, 25 + w % 7 * 10
    }

    function print_building(b,    mix, date, u) {
      mix = b + 105  # An arbitrary number, which spreads out the requests and calls.
      printf "%s{\"name\": \"B%d\", \"neighborhood\": \"N%d\", ", (b ? "," : ""), b, b % workers
      if (requests) {
        date = april(1 + mix % 28)
        printf "\"hand_to\": {\"date\": \"%s\", \"worker\": \"W%d\"}, ", date, mix * 7 % workers
        print date, "B" b > "requests"
      }
      printf "\"addresses\": ["
      for (u = 0; u <= b % 5; u++) {
        printf "%s{\"unit\": \"%d\", ", (u ? "," : ""), u
        if (calls && (u == 1 || u == 2)) print_call(u, mix)
        printf "\"language\": \"%s\"", (++addresses % 17 ? "English" : "Spanish")
        if (addresses % 10 == 0) print_appointment(b, u, addresses / 10)
        printf "}"
      }
      print "]}"
    }

    function print_call(u, mix,    day, asked) {
      day = 1 + mix % 20
      asked = sprintf("{\"date\": \"%s\", \"hour\": %d}", april(day + 1 + mix % 7), 8 + mix % 11)
      printf "\"phone_calls\": [{\"date\": \"%s\", %s}], ",
        april(day), (u == 1 ? "\"appointment\": " asked : "\"residents\": 2")
    }

    function print_appointment(b, u, nth,    date) {
      date = sprintf("2027-%02d-%02d", 4 + nth % 3, 1 + nth % 29)
      printf ", \"appointment\": {\"date\": \"%s\", \"hour\": %d}", date, 9 + nth % 7
      print date, "B" b, u > "appointments"
    }

    END {
      print "{\"first_day\": \"2027-04-01\", \"last_day\": \"2027-06-30\","
      if (network != "perfect") {
        print "\"network\": {\"loss_percent\": 15, \"duplicate_percent\": 10, \"delay_percent\": 20},"
      }
      print "\"workers\": ["
      for (w = 0; w < workers; w++) print_worker(w)
      print "], \"buildings\": ["
      for (b = 0; b < buildings; b++) print_building(b)
      print "]}"
    }
  ' "$@" /dev/null > city.json
}

# Reads the file that has a printout with --details, and prints each appointment that had no visit
# on its day. "undelivered" means that its building had been assigned, but the orders hadn't got
# through to the tablet.
missed_appointments() {
  awk '
    FILENAME == "appointments" { booked[$1] = booked[$1] " " $2 "#" $3; unchecked++; next }
    /^Day / { date = $3; split("", listed); split("", visited) }
    /^  (Assigned|Recalled|Released|Expired): / { latest[substr($2, 1, length($2) - 1)] = $1 }
    /^  W[0-9]|^     / && match($0, /B[0-9]+/) { listed[substr($0, RSTART, RLENGTH)] }
    /^  Visit: / { visited[$2 $3] }
    /^  Lacking / {
      for (at = split(booked[date], addresses); at > 0; at--) {
        unchecked--
        if ((addresses[at] ",") in visited) continue
        building = substr(addresses[at], 1, index(addresses[at], "#") - 1)
        is_undelivered = latest[building] == "Assigned:" && !(building in listed)
        print date, addresses[at], (is_undelivered ? "undelivered" : "unexplained")
      }
    }
    END { if (unchecked) print unchecked " appointments were not checked" }
  ' appointments "$1"
}
