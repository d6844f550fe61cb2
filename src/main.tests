// These tests run the real main on a simulated machine.
import server/scenarios { CommandResult, run_command, start_command, write_file }

const handover: [u8] = embed "../examples/handover.json"
const handover_output: [u8] = embed "../examples/handover.txt"
const riverside: [u8] = embed "../examples/riverside.json"
const golden: [(Str, Str)] = embed "../test/golden/"

fn with_tool(scene: fn()) {
  scenarios.run(main, autostart: false, () => {
    write_file("handover", handover)
    write_file("riverside", riverside)
    scene()
  })
}

fn golden_file(path: Str) -> Str {
  (_, contents) = golden.first_where(((name, _)) => name == path) else panic("no golden {path}")
  contents
}

// Runs test/golden/NAME.json, and expects exactly NAME.txt to be printed.
fn expect_golden(name: Str, options: Str = "") {
  with_tool(() => {
    write_file("census.json", golden_file("{name}.json"))
    expect run_command("census.json {options}")
      == CommandResult { stdout: golden_file("{name}.txt") }
  })
}

test "a silent tablet's building moves on, and its late records are reconciled" with scenarios {
  with_tool(() => {
    expect run_command("handover") == CommandResult { stdout: handover_output.utf8_lossy() }
  })
}

test "--details lists each day's visits and unanswered addresses" with scenarios {
  with_tool(() => {
    expect run_command("handover --details").stdout.contains("""
        Visit: 12 Elm St #3, 2027-04-08, Ben found 2 residents
        Lacking an answer at the office this morning: 2
          12 Elm St #3
          3 Oak Rd
      """)
  })
}

test "a seed repeats a run, and another changes it" with scenarios {
  with_tool(() => {
    first = run_command("riverside --seed 8").stdout
    expect first.contains(", from Ana, who is overloaded\n") and first.contains("  Released: ")
    expect first.contains("  4 Crest Ave #2: no worker speaks its language\n")
    expect run_command("riverside --seed 8").stdout == first
    expect run_command("riverside --seed 9").stdout != first
    expect run_command("riverside --seed 2") == run_command("riverside")  // That's its own seed.
  })
}

fn one_day(workers: Str, buildings: Str) -> Text {
  dates = `"first_day": "9999-12-31", "last_day": "9999-12-31"`
  "\{{dates}, \"workers\": [{workers}], \"buildings\": [{buildings}]}"
}

test "an appointment that nobody can keep is shown to the supervisor" with scenarios {
  ana = `{"name": "Ana", "languages": ["English"], "capacity": 9, "visits_per_day": 9}`
  at_dawn = `{"language": "English", "appointment": {"date": "9999-12-31", "hour": 5}}`
  with_tool(() => {
    write_file("dawn", one_day(ana, `{"name": "1 Elm St", "addresses": [` + at_dawn + "]}"))
    output = run_command("dawn").stdout
    expect output.contains("  Cancelled: 1 Elm St, appointment on 9999-12-31 at 5:00\n")
    expect output.ends_with("not kept: 1\n  1 Elm St: 9999-12-31 at 5:00, cancelled\n")
  })
}

test "an appointment is kept from a worker's first hour to their last" with scenarios {
  hour = each(11, 12, 20, 21)
  dalia = `
    {"name": "Dalia", "languages": ["English"], "capacity": 9, "visits_per_day": 9,
     "first_hour": 12, "last_hour": 20}
    `
  appointment = `{"date": "9999-12-31", "hour": ` + "{hour}}"
  booked = `{"language": "English", "home_percent": 0, "appointment": ` + "{appointment}}"
  with_tool(() => {
    write_file("late", one_day(dalia, `{"name": "1 Elm St", "addresses": [` + booked + "]}"))
    output = run_command("late").stdout
    is_in_hours = hour is 12 | 20
    expect output.contains("  Assigned: 1 Elm St, to Dalia\n")
    expect output.contains("  Cancelled: 1 Elm St, ") == not is_in_hours
    expect output.contains("Households counted: 1 of 1\n") == is_in_hours
  })
}

test "an appointment that's weeks away doesn't keep a nearer one off the tablet" with scenarios {
  with_tool(() => {
    write_file(
      "weeks",
      `
        {"first_day": "2027-04-01", "last_day": "2027-04-30",
         "workers": [{"name": "Ana", "languages": ["English"], "capacity": 2, "visits_per_day": 2}],
         "buildings": [
           {"name": "1 Elm St", "addresses": [{"language": "English", "home_percent": 100}]},
           {"name": "2 Elm St", "addresses": [
             {"unit": "A", "language": "English", "appointment": {"date": "2027-04-10", "hour": 10}},
             {"unit": "B", "language": "English", "home_percent": 100}]},
           {"name": "3 Elm St", "addresses": [
             {"language": "English", "appointment": {"date": "2027-04-30", "hour": 10}}]}]}
        `,
    )
    output = run_command("weeks --details").stdout
    expect output.contains("  Visit: 2 Elm St #A, 2027-04-10, ")
    expect output.contains("  Visit: 3 Elm St, 2027-04-30, ")
    expect output.contains("Households counted: 4 of 4\n")
  })
}

// Ana calls for ten days on a household that's never home.
fn never_home(settings: Str, online_percent: Int = 100) -> Text {
  write_file(
    "away",
    """
      \{"first_day": "2027-04-01", "last_day": "2027-04-10", {settings},
      "workers": [\{"name": "Ana", "languages": ["English"], "capacity": 1, "visits_per_day": 1,
        "online_percent": {online_percent}}],
      "buildings": [\{"name": "1 Elm St", "addresses": [\{"language": "English", "home_percent": 0}]}]}
      """,
  )
  run_command("away").stdout
}

test "the calls stop at max_visits, or when the lease can't be renewed" with scenarios {
  with_tool(() => {
    expect never_home(`"max_visits": 9`).contains("  1 Elm St: nobody home at 9 visits\n")
    expect never_home(`"lease_days": 2`).contains("  1 Elm St: nobody home at 6 visits\n")

    offline = never_home(`"lease_days": 2`, online_percent: 0)
    expect offline.contains("  1 Elm St: nobody home at 2 visits\n")
    expect offline.count("  offline  ") == 9

    lossy = never_home(`"lease_days": 2, "network": {"loss_percent": 100}`)
    expect lossy.contains("  1 Elm St: nobody home at 2 visits\n")
    expect lossy.count("  online  ") == 10
  })
}

test "the census ends the day that the office hears of its last address closing" with scenarios {
  with_tool(() => {
    output = never_home(`"max_visits": 3`)
    expect output.contains("Day 4, ") and not output.contains("Day 5, ")
  })
}

test "the census waits for a call that's still to come" with scenarios {
  with_tool(() => {
    write_file(
      "call",
      `
        {"first_day": "2027-04-01", "last_day": "2027-04-10", "workers": [],
         "buildings": [{"name": "Elm", "addresses": [{"language": "English", "phone_calls": [
           {"date": "2027-04-04", "residents": 2}, {"date": "2027-04-01", "residents": 1}]}]}]}
        `,
    )
    output = run_command("call").stdout
    expect output.contains("Day 4, 2027-04-04\n  Phoned: Elm, 2 residents\n  Conflict: ")
    expect not output.contains("Day 5, ")
    expect output.contains("""
        Elm
          2027-04-01, the household phoned in 1 resident (counted)
          2027-04-04, the household phoned in 2 residents
      """)
  })
}

test "a census may have no workers, or no addresses" with scenarios {
  with_tool(() => {
    write_file("empty", one_day("", ""))
    expect run_command("empty").stdout.contains("Households counted: 0 of 0\n")
    write_file("idle", one_day("", `{"name": "1 Elm St", "addresses": [{"language": "Hmong"}]}`))
    expect run_command("idle").stdout.contains("Households counted: 0 of 1\n")
  })
}

test "a bad scenario exits with 1, and a missing one with 2" with scenarios {
  with_tool(() => {
    write_file("twice", handover.replace("Ben", "Ana"))
    expect run_command("twice")
      == CommandResult { exit_code: 1, stderr: "census: the worker Ana is listed twice\n" }
    expect run_command("x")
      == CommandResult { exit_code: 2, stderr: "census: \"x\": no such file or folder\n" }
    expect run_command("").exit_code == 2
  })
}

test "a reader that goes away ends the tool with 141" with scenarios {
  with_tool(() => {
    process = start_command("handover")
    process.close_output()
    expect process.wait_for_exit(1m) == 141
  })
}

// `printout` is all that's printed, but for the last newline.
fn expect_printout(census: Str, printout: Str, options: Str = "") {
  with_tool(() => {
    write_file("census.json", census)
    expect run_command("census.json {options}") == CommandResult { stdout: "{printout}\n" }
  })
}

test "a call that asks for a time on its own day is refused, naming the address" with scenarios {
  with_tool(() => {
    write_file(
      "census.json",
      `
        {"first_day": "2027-04-05", "last_day": "2027-04-08", "misreport_percent": 0,
         "workers": [
           {"name": "Ana", "languages": ["English"], "capacity": 6, "visits_per_day": 1}],
         "buildings": [
           {"name": "Elm", "addresses": [
             {"unit": "1", "language": "English", "home_percent": 0},
             {"unit": "2", "language": "English", "home_percent": 0,
              "phone_calls": [
                {"date": "2027-04-06", "appointment": {"date": "2027-04-06", "hour": 15}}]}]}]}
        `,
    )
    complaint =
      "the call from Elm #2 on 2027-04-06 asks for an appointment that isn't on a later day"
    expect run_command("census.json")
      == CommandResult { exit_code: 1, stderr: "census: {complaint}\n" }
  })
}

test "a request for no worker, or after the census, is refused, naming the building"
    with scenarios {
  (hand_to, complaint) = each(
    (`{"date": "2027-04-06", "worker": "Cy"}`, "Elm to Cy names no worker"),
    (`{"date": "2027-04-08", "worker": "Ana"}`, "Elm to Ana is outside the days of the census"),
  )
  census = `
    {"first_day": "2027-04-05", "last_day": "2027-04-07", "misreport_percent": 0,
     "workers": [{"name": "Ana", "languages": ["English"], "capacity": 6, "visits_per_day": 1}],
     "buildings": [
       {"name": "Oak", "addresses": [{"unit": "1", "language": "English", "home_percent": 100}]},
       {"name": "Elm", "hand_to": HAND_TO,
        "addresses": [{"unit": "1", "language": "English", "home_percent": 100}]}]}
    `
  with_tool(() => {
    write_file("census.json", census.replace("HAND_TO", hand_to))
    expect run_command("census.json")
      == CommandResult { exit_code: 1, stderr: "census: the request to hand {complaint}\n" }
  })
}

test "a building waits for its named worker's report, and goes to nobody else" with scenarios {
  expect_printout(
    `
      {"first_day": "2027-04-05", "last_day": "2027-04-09", "misreport_percent": 0,
       "lease_days": 2,
       "workers": [
         {"name": "Ana", "languages": ["English"], "capacity": 6, "visits_per_day": 1,
          "neighborhood": "Docks", "outages": [{"first": "2027-04-06", "last": "2027-04-09"}]},
         {"name": "Ben", "languages": ["English"], "capacity": 6, "visits_per_day": 2,
          "outages": [{"first": "2027-04-07", "last": "2027-04-07"}]},
         {"name": "Cy", "languages": ["English"], "capacity": 6, "visits_per_day": 4}],
       "buildings": [
         {"name": "Elm", "neighborhood": "Docks",
          "hand_to": {"date": "2027-04-07", "worker": "Ben"},
          "addresses": [
            {"unit": "1", "language": "English", "home_percent": 100},
            {"unit": "2", "language": "English", "home_percent": 100},
            {"unit": "3", "language": "English", "home_percent": 100},
            {"unit": "4", "language": "English", "home_percent": 100}]}]}
      `,
    """
      Day 1, 2027-04-05
        Assigned: Elm, to Ana
        Worker  Tablet  Lease ends  Open  Visits  Answers  Active list
        Ana     online  2027-04-06     4       1        1  Elm #1 #2 #3 #4
        Ben     online  2027-04-06     0       0        0  -
        Cy      online  2027-04-06     0       0        0  -
        Lacking an answer at the office this morning: 4

      Day 2, 2027-04-06
        Recalled: Elm, from Ana, who is overloaded
        Worker  Tablet   Lease ends  Open  Visits  Answers  Active list
        Ana     offline  2027-04-06     3       1        1  Elm #2 #3 #4
        Ben     online   2027-04-07     0       0        0  -
        Cy      online   2027-04-07     0       0        0  -
        Lacking an answer at the office this morning: 4

      Day 3, 2027-04-07
        Expired: Elm, from Ana
        Waiting: Elm, for Ben
        Worker  Tablet   Lease ends  Open  Visits  Answers  Active list
        Ana     offline  expired        0       0        0  -
        Ben     offline  2027-04-07     0       0        0  -
        Cy      online   2027-04-08     0       0        0  -
        Lacking an answer at the office this morning: 4

      Day 4, 2027-04-08
        Handed: Elm, to Ben
        Worker  Tablet   Lease ends  Open  Visits  Answers  Active list
        Ana     offline  expired        0       0        0  -
        Ben     online   2027-04-09     4       2        2  Elm #1 #2 #3 #4
        Cy      online   2027-04-09     0       0        0  -
        Lacking an answer at the office this morning: 4

      Day 5, 2027-04-09
        Worker  Tablet   Lease ends  Open  Visits  Answers  Active list
        Ana     offline  expired        0       0        0  -
        Ben     online   2027-04-09     2       2        2  Elm #3 #4
        Cy      online   2027-04-09     0       0        0  -
        Lacking an answer at the office this morning: 2

      The tablets are handed in
        Late record: Elm #1, 2027-04-05, Ana found 2 residents
        Late record: Elm #2, 2027-04-06, Ana found 2 residents

      Households counted: 4 of 4
      Residents counted: 8

      Still lacking an answer: 0

      Conflicting interviews for a supervisor: 0

      Appointments not kept: 0
      """,
  )
}

test "a request is dropped if the worker can't interview anyone left" with scenarios {
  expect_printout(
    `
      {"first_day": "2027-04-05", "last_day": "2027-04-07", "misreport_percent": 0,
       "workers": [
         {"name": "Ana", "languages": ["English", "Spanish"], "capacity": 6, "visits_per_day": 1,
          "neighborhood": "Docks"},
         {"name": "Ben", "languages": ["English"], "capacity": 6, "visits_per_day": 1}],
       "buildings": [
         {"name": "Elm", "neighborhood": "Docks",
          "hand_to": {"date": "2027-04-05", "worker": "Ben"},
          "addresses": [
            {"unit": "1", "language": "Spanish", "home_percent": 100},
            {"unit": "2", "language": "Spanish", "home_percent": 100}]},
         {"name": "Oak", "hand_to": {"date": "2027-04-06", "worker": "Ana"},
          "addresses": [
            {"unit": "1", "language": "Somali", "home_percent": 100,
             "phone_calls": [{"date": "2027-04-06", "residents": 4}]}]}]}
      `,
    """
      Day 1, 2027-04-05
        Not handed: Elm, to Ben, who can't interview anyone left there
        Assigned: Elm, to Ana
        Waiting: Oak, as no worker speaks its languages
        Worker  Tablet  Lease ends  Open  Visits  Answers  Active list
        Ana     online  2027-04-07     2       1        1  Elm #1 #2
        Ben     online  2027-04-07     0       0        0  -
        Lacking an answer at the office this morning: 3

      Day 2, 2027-04-06
        Phoned: Oak #1, 4 residents
        Not handed: Oak, to Ana, who can't interview anyone left there
        Worker  Tablet  Lease ends  Open  Visits  Answers  Active list
        Ana     online  2027-04-07     1       1        1  Elm #2
        Ben     online  2027-04-07     0       0        0  -
        Lacking an answer at the office this morning: 1

      Day 3, 2027-04-07
        Worker  Tablet  Lease ends  Open  Visits  Answers  Active list
        Ana     online  2027-04-07     0       0        0  -
        Ben     online  2027-04-07     0       0        0  -
        Lacking an answer at the office this morning: 0

      The tablets are handed in

      Households counted: 3 of 3
      Residents counted: 8

      Still lacking an answer: 0

      Conflicting interviews for a supervisor: 0

      Appointments not kept: 0
      """,
  )
}

test "a request doesn't keep the census from ending early" with scenarios {
  expect_printout(
    `
      {"first_day": "2027-04-05", "last_day": "2027-04-10", "misreport_percent": 0,
       "workers": [
         {"name": "Ana", "languages": ["English"], "capacity": 6, "visits_per_day": 1},
         {"name": "Ben", "languages": ["English"], "capacity": 6, "visits_per_day": 1}],
       "buildings": [
         {"name": "Elm", "hand_to": {"date": "2027-04-09", "worker": "Ben"},
          "addresses": [
            {"unit": "1", "language": "English", "home_percent": 100}]}]}
      `,
    """
      Day 1, 2027-04-05
        Assigned: Elm, to Ana
        Worker  Tablet  Lease ends  Open  Visits  Answers  Active list
        Ana     online  2027-04-10     1       1        1  Elm #1
        Ben     online  2027-04-10     0       0        0  -
        Lacking an answer at the office this morning: 1

      Day 2, 2027-04-06
        Worker  Tablet  Lease ends  Open  Visits  Answers  Active list
        Ana     online  2027-04-10     0       0        0  -
        Ben     online  2027-04-10     0       0        0  -
        Lacking an answer at the office this morning: 0

      The tablets are handed in

      Households counted: 1 of 1
      Residents counted: 2

      Still lacking an answer: 0

      Conflicting interviews for a supervisor: 0

      Appointments not kept: 0
      """,
  )
}

test "a building is handed to the named worker, and may be recalled for language" with scenarios {
  expect_printout(
    `
      {"first_day": "2027-04-05", "last_day": "2027-04-08", "misreport_percent": 0,
       "workers": [
         {"name": "Ana", "languages": ["English", "Spanish"], "capacity": 6, "visits_per_day": 2,
          "neighborhood": "Docks"},
         {"name": "Ben", "languages": ["English"], "capacity": 6, "visits_per_day": 2}],
       "buildings": [
         {"name": "Oak",
          "addresses": [
            {"unit": "1", "language": "English", "home_percent": 100},
            {"unit": "2", "language": "English", "home_percent": 100}]},
         {"name": "Elm", "neighborhood": "Docks",
          "hand_to": {"date": "2027-04-05", "worker": " ben"},
          "addresses": [
            {"unit": "1", "language": "English", "home_percent": 100},
            {"unit": "2", "language": "Spanish", "home_percent": 100}]},
         {"name": "Ash", "hand_to": {"date": "2027-04-05", "worker": "Ana"},
          "addresses": [
            {"unit": "1", "language": "English", "home_percent": 100}]}]}
      `,
    """
      Day 1, 2027-04-05
        Handed: Elm, to Ben
        Handed: Ash, to Ana
        Assigned: Oak, to Ana
        Worker  Tablet  Lease ends  Open  Visits  Answers  Active list
        Ana     online  2027-04-08     3       2        2  Oak #1 #2
                                                           Ash #1
        Ben     online  2027-04-08     2       1        1  Elm #1 #2
        Lacking an answer at the office this morning: 5

      Day 2, 2027-04-06
        Recalled: Elm, from Ben, who can't interview those left
        Worker  Tablet  Lease ends  Open  Visits  Answers  Active list
        Ana     online  2027-04-08     1       1        1  Ash #1
        Ben     online  2027-04-08     0       0        0  -
        Lacking an answer at the office this morning: 2

      Day 3, 2027-04-07
        Released: Elm, from Ben
        Assigned: Elm, to Ana
        Worker  Tablet  Lease ends  Open  Visits  Answers  Active list
        Ana     online  2027-04-08     1       1        1  Elm #2
        Ben     online  2027-04-08     0       0        0  -
        Lacking an answer at the office this morning: 1

      Day 4, 2027-04-08
        Worker  Tablet  Lease ends  Open  Visits  Answers  Active list
        Ana     online  2027-04-08     0       0        0  -
        Ben     online  2027-04-08     0       0        0  -
        Lacking an answer at the office this morning: 0

      The tablets are handed in

      Households counted: 5 of 5
      Residents counted: 10

      Still lacking an answer: 0

      Conflicting interviews for a supervisor: 0

      Appointments not kept: 0
      """,
  )
}

test "a handed building isn't recalled for overload, though the worker's others are"
    with scenarios {
  expect_printout(
    `
      {"first_day": "2027-04-05", "last_day": "2027-04-08", "misreport_percent": 0,
       "workers": [
         {"name": "Ana", "languages": ["English"], "capacity": 8, "visits_per_day": 1,
          "neighborhood": "Docks"},
         {"name": "Ben", "languages": ["English"], "capacity": 6, "visits_per_day": 3}],
       "buildings": [
         {"name": "Oak", "neighborhood": "Docks",
          "addresses": [
            {"unit": "1", "language": "English", "home_percent": 100},
            {"unit": "2", "language": "English", "home_percent": 100},
            {"unit": "3", "language": "English", "home_percent": 100}]},
         {"name": "Elm", "neighborhood": "Docks",
          "hand_to": {"date": "2027-04-06", "worker": "Ana"},
          "addresses": [
            {"unit": "1", "language": "English", "home_percent": 100},
            {"unit": "2", "language": "English", "home_percent": 100},
            {"unit": "3", "language": "English", "home_percent": 100}]}]}
      `,
    """
      Day 1, 2027-04-05
        Assigned: Oak, to Ana
        Assigned: Elm, to Ana
        Worker  Tablet  Lease ends  Open  Visits  Answers  Active list
        Ana     online  2027-04-08     6       1        1  Oak #1 #2 #3
                                                           Elm #1 #2 #3
        Ben     online  2027-04-08     0       0        0  -
        Lacking an answer at the office this morning: 6

      Day 2, 2027-04-06
        Handed: Elm, to Ana
        Recalled: Oak, from Ana, who is overloaded
        Worker  Tablet  Lease ends  Open  Visits  Answers  Active list
        Ana     online  2027-04-08     3       1        1  Elm #1 #2 #3
        Ben     online  2027-04-08     0       0        0  -
        Lacking an answer at the office this morning: 5

      Day 3, 2027-04-07
        Released: Oak, from Ana
        Assigned: Oak, to Ben
        Worker  Tablet  Lease ends  Open  Visits  Answers  Active list
        Ana     online  2027-04-08     2       1        1  Elm #2 #3
        Ben     online  2027-04-08     2       2        2  Oak #2 #3
        Lacking an answer at the office this morning: 4

      Day 4, 2027-04-08
        Worker  Tablet  Lease ends  Open  Visits  Answers  Active list
        Ana     online  2027-04-08     1       1        1  Elm #3
        Ben     online  2027-04-08     0       0        0  -
        Lacking an answer at the office this morning: 1

      The tablets are handed in

      Households counted: 6 of 6
      Residents counted: 12

      Still lacking an answer: 0

      Conflicting interviews for a supervisor: 0

      Appointments not kept: 0
      """,
  )
}

test "a handed building expires like any other" with scenarios {
  expect_printout(
    `
      {"first_day": "2027-04-05", "last_day": "2027-04-09", "misreport_percent": 0,
       "lease_days": 2,
       "workers": [
         {"name": "Ana", "languages": ["English"], "capacity": 6, "visits_per_day": 3},
         {"name": "Ben", "languages": ["English"], "capacity": 6, "visits_per_day": 1,
          "outages": [{"first": "2027-04-06", "last": "2027-04-07"}]}],
       "buildings": [
         {"name": "Elm", "hand_to": {"date": "2027-04-05", "worker": "Ben"},
          "addresses": [
            {"unit": "1", "language": "English", "home_percent": 100},
            {"unit": "2", "language": "English", "home_percent": 100},
            {"unit": "3", "language": "English", "home_percent": 100},
            {"unit": "4", "language": "English", "home_percent": 100}]}]}
      `,
    """
      Day 1, 2027-04-05
        Handed: Elm, to Ben
        Worker  Tablet  Lease ends  Open  Visits  Answers  Active list
        Ana     online  2027-04-06     0       0        0  -
        Ben     online  2027-04-06     4       1        1  Elm #1 #2 #3 #4
        Lacking an answer at the office this morning: 4

      Day 2, 2027-04-06
        Worker  Tablet   Lease ends  Open  Visits  Answers  Active list
        Ana     online   2027-04-07     0       0        0  -
        Ben     offline  2027-04-06     3       1        1  Elm #2 #3 #4
        Lacking an answer at the office this morning: 4

      Day 3, 2027-04-07
        Expired: Elm, from Ben
        Assigned: Elm, to Ana
        Worker  Tablet   Lease ends  Open  Visits  Answers  Active list
        Ana     online   2027-04-08     4       3        3  Elm #1 #2 #3 #4
        Ben     offline  expired        0       0        0  -
        Lacking an answer at the office this morning: 4

      Day 4, 2027-04-08
        Late record: Elm #1, 2027-04-05, Ben found 2 residents
        Late record: Elm #2, 2027-04-06, Ben found 2 residents
        Worker  Tablet  Lease ends  Open  Visits  Answers  Active list
        Ana     online  2027-04-09     1       1        1  Elm #4
        Ben     online  2027-04-09     0       0        0  -
        Lacking an answer at the office this morning: 1

      Day 5, 2027-04-09
        Worker  Tablet  Lease ends  Open  Visits  Answers  Active list
        Ana     online  2027-04-09     0       0        0  -
        Ben     online  2027-04-09     0       0        0  -
        Lacking an answer at the office this morning: 0

      The tablets are handed in

      Households counted: 4 of 4
      Residents counted: 8

      Still lacking an answer: 0

      Conflicting interviews for a supervisor: 0

      Appointments not kept: 0
      """,
  )
}

test "a building that's recalled for a request is handed over ahead of another" with scenarios {
  expect_printout(
    `
      {"first_day": "2027-04-01", "last_day": "2027-04-04", "misreport_percent": 0,
       "workers": [
         {"name": "Ana", "languages": ["English"], "capacity": 2, "visits_per_day": 1,
          "neighborhood": "North"},
         {"name": "Ben", "languages": ["English"], "capacity": 2, "visits_per_day": 1,
          "neighborhood": "South"}],
       "buildings": [
         {"name": "Fir",
          "addresses": [
            {"unit": "1", "language": "English", "home_percent": 0},
            {"unit": "2", "language": "English", "home_percent": 0}]},
         {"name": "Oak", "hand_to": {"date": "2027-04-03", "worker": "Ben"},
          "addresses": [
            {"unit": "1", "language": "English", "home_percent": 0},
            {"unit": "2", "language": "English", "home_percent": 0}]},
         {"name": "Elm", "neighborhood": "North",
          "hand_to": {"date": "2027-04-02", "worker": "Ben"},
          "addresses": [
            {"unit": "1", "language": "English", "home_percent": 0},
            {"unit": "2", "language": "English", "home_percent": 0,
             "appointment": {"date": "2027-04-03", "hour": 10}}]},
         {"name": "Ash", "neighborhood": "South",
          "addresses": [
            {"language": "English", "home_percent": 100}]}]}
      `,
    """
      Day 1, 2027-04-01
        Assigned: Elm, to Ana
        Assigned: Ash, to Ben
        Waiting: 2 buildings, until a suitable worker connects and has room
        Worker  Tablet  Lease ends  Open  Visits  Answers  Active list
        Ana     online  2027-04-04     2       1        0  Elm #1 #2
        Ben     online  2027-04-04     1       1        1  Ash
        Lacking an answer at the office this morning: 7

      Day 2, 2027-04-02
        Recalled: Elm, from Ana, at a supervisor's request
        Waiting: Elm, for Ben
        Assigned: Fir, to Ana
        Waiting: 1 building, until a suitable worker connects and has room
        Worker  Tablet  Lease ends  Open  Visits  Answers  Active list
        Ana     online  2027-04-04     2       1        0  Fir #1 #2
        Ben     online  2027-04-04     0       0        0  -
        Lacking an answer at the office this morning: 6

      Day 3, 2027-04-03
        Released: Elm, from Ana
        Waiting: Oak, for Ben
        Handed: Elm, to Ben
        Worker  Tablet  Lease ends  Open  Visits  Answers  Active list
        Ana     online  2027-04-04     2       1        0  Fir #1 #2
        Ben     online  2027-04-04     2       1        1  Elm #1 #2
        Lacking an answer at the office this morning: 6

      Day 4, 2027-04-04
        Waiting: Oak, for Ben
        Worker  Tablet  Lease ends  Open  Visits  Answers  Active list
        Ana     online  2027-04-04     2       1        0  Fir #1 #2
        Ben     online  2027-04-04     1       1        0  Elm #1
        Lacking an answer at the office this morning: 5

      The tablets are handed in

      Households counted: 2 of 7
      Residents counted: 4

      Still lacking an answer: 5
        Fir #1: nobody home at 2 visits
        Fir #2: nobody home at 1 visit
        Oak #1: not visited
        Oak #2: not visited
        Elm #1: nobody home at 2 visits

      Conflicting interviews for a supervisor: 0

      Appointments not kept: 0
      """,
  )
}

test "two buildings aren't recalled for one of a worker's hours" with scenarios {
  expect_printout(
    `
      {"first_day": "2027-04-01", "last_day": "2027-04-03", "misreport_percent": 0,
       "workers": [
         {"name": "Ana", "languages": ["English", "Spanish"], "capacity": 1, "visits_per_day": 1},
         {"name": "Cy", "languages": ["English", "Spanish"], "capacity": 1, "visits_per_day": 1},
         {"name": "Ben", "languages": ["English"], "capacity": 2, "visits_per_day": 1}],
       "buildings": [
         {"name": "Elm", "hand_to": {"date": "2027-04-02", "worker": "Ben"},
          "addresses": [
            {"language": "English", "home_percent": 0,
             "appointment": {"date": "2027-04-03", "hour": 10}}]},
         {"name": "Oak", "hand_to": {"date": "2027-04-02", "worker": "Ben"},
          "addresses": [
            {"language": "English", "home_percent": 0,
             "appointment": {"date": "2027-04-03", "hour": 10}}]},
         {"name": "Ash", "addresses": [{"language": "Spanish", "home_percent": 0}]},
         {"name": "Fir", "addresses": [{"language": "Spanish", "home_percent": 0}]}]}
      `,
    """
      Day 1, 2027-04-01
        Assigned: Elm, to Ana
        Assigned: Oak, to Cy
        Waiting: 2 buildings, until a suitable worker connects and has room
        Worker  Tablet  Lease ends  Open  Visits  Answers  Active list
        Ana     online  2027-04-03     1       0        0  Elm
        Cy      online  2027-04-03     1       0        0  Oak
        Ben     online  2027-04-03     0       0        0  -
        Lacking an answer at the office this morning: 4

      Day 2, 2027-04-02
        Recalled: Elm, from Ana, at a supervisor's request
        Waiting: Elm, for Ben
        Waiting: Oak, for Ben
        Assigned: Ash, to Ana
        Waiting: 1 building, until a suitable worker connects and has room
        Worker  Tablet  Lease ends  Open  Visits  Answers  Active list
        Ana     online  2027-04-03     1       1        0  Ash
        Cy      online  2027-04-03     1       0        0  Oak
        Ben     online  2027-04-03     0       0        0  -
        Lacking an answer at the office this morning: 4

      Day 3, 2027-04-03
        Released: Elm, from Ana
        Handed: Elm, to Ben
        Waiting: Oak, for Ben
        Waiting: 1 building, until a suitable worker connects and has room
        Worker  Tablet  Lease ends  Open  Visits  Answers  Active list
        Ana     online  2027-04-03     1       1        0  Ash
        Cy      online  2027-04-03     1       1        1  Oak
        Ben     online  2027-04-03     1       1        1  Elm
        Lacking an answer at the office this morning: 4

      The tablets are handed in

      Households counted: 2 of 4
      Residents counted: 4

      Still lacking an answer: 2
        Ash: nobody home at 2 visits
        Fir: not visited

      Conflicting interviews for a supervisor: 0

      Appointments not kept: 0
      """,
  )
}

test "a request is dropped for a silent worker who has no working days left" with scenarios {
  expect_printout(
    `
      {"first_day": "2027-04-01", "last_day": "2027-04-08", "misreport_percent": 0,
       "workers": [
         {"name": "Ben", "languages": ["English"], "capacity": 10, "visits_per_day": 1,
          "days_off": ["2027-04-02", "2027-04-03", "2027-04-04", "2027-04-05", "2027-04-06",
          "2027-04-07", "2027-04-08"], "outages": [{"first": "2027-04-02", "last": "2027-04-08"}]},
         {"name": "Ana", "languages": ["English"], "capacity": 10, "visits_per_day": 1,
          "neighborhood": "North", "days_off": ["2027-04-03", "2027-04-04", "2027-04-05",
          "2027-04-06", "2027-04-07", "2027-04-08"]},
         {"name": "Cy", "languages": ["English"], "capacity": 10, "visits_per_day": 1}],
       "buildings": [
         {"name": "Elm", "neighborhood": "North",
          "hand_to": {"date": "2027-04-02", "worker": "Ben"},
          "addresses": [
            {"unit": "1", "language": "English", "home_percent": 100},
            {"unit": "2", "language": "English", "home_percent": 100},
            {"unit": "3", "language": "English", "home_percent": 100},
            {"unit": "4", "language": "English", "home_percent": 100}]}]}
      `,
    """
      Day 1, 2027-04-01
        Assigned: Elm, to Ana
        Worker  Tablet  Lease ends  Open  Visits  Answers  Active list
        Ben     online  2027-04-07     0       0        0  -
        Ana     online  2027-04-07     4       1        1  Elm #1 #2 #3 #4
        Cy      online  2027-04-07     0       0        0  -
        Lacking an answer at the office this morning: 4

      Day 2, 2027-04-02
        Not handed: Elm, to Ben, who has no working days left
        Recalled: Elm, from Ana, who is overloaded
        Worker  Tablet   Lease ends  Open  Visits  Answers  Active list
        Ben     offline  2027-04-07     0       0        0  -
        Ana     online   2027-04-08     0       0        0  -
        Cy      online   2027-04-08     0       0        0  -
        Lacking an answer at the office this morning: 3

      Day 3, 2027-04-03
        Released: Elm, from Ana
        Assigned: Elm, to Cy
        Worker  Tablet   Lease ends  Open  Visits  Answers  Active list
        Ben     offline  2027-04-07     0       0        0  -
        Ana     online   2027-04-08     0       0        0  -
        Cy      online   2027-04-08     3       1        1  Elm #2 #3 #4
        Lacking an answer at the office this morning: 3

      Day 4, 2027-04-04
        Worker  Tablet   Lease ends  Open  Visits  Answers  Active list
        Ben     offline  2027-04-07     0       0        0  -
        Ana     online   2027-04-08     0       0        0  -
        Cy      online   2027-04-08     2       1        1  Elm #3 #4
        Lacking an answer at the office this morning: 2

      Day 5, 2027-04-05
        Worker  Tablet   Lease ends  Open  Visits  Answers  Active list
        Ben     offline  2027-04-07     0       0        0  -
        Ana     online   2027-04-08     0       0        0  -
        Cy      online   2027-04-08     1       1        1  Elm #4
        Lacking an answer at the office this morning: 1

      Day 6, 2027-04-06
        Worker  Tablet   Lease ends  Open  Visits  Answers  Active list
        Ben     offline  2027-04-07     0       0        0  -
        Ana     online   2027-04-08     0       0        0  -
        Cy      online   2027-04-08     0       0        0  -
        Lacking an answer at the office this morning: 0

      The tablets are handed in

      Households counted: 4 of 4
      Residents counted: 8

      Still lacking an answer: 0

      Conflicting interviews for a supervisor: 0

      Appointments not kept: 0
      """,
  )
}

// --- Appointments that are cancelled or missed ---

test "an impossible appointment is cancelled, and its building is visited" with scenarios {
  expect_golden("appointments/impossible")
}

test "an appointment stands only if one worker could keep it with the earlier ones" with scenarios {
  expect_golden("appointments/stands_with_earlier_ones")
}

test "a missed appointment is listed, even if the household answers later" with scenarios {
  expect_golden("appointments/missed")
}

// --- Which worker has a building ---

test "a worker who is off for the whole census gets no building" with scenarios {
  expect_golden("workers/off_throughout")
}

test "a building moves on once its worker has no working days left" with scenarios {
  expect_golden("workers/no_working_days_left")
}

test "a worker keeps a building for the last day" with scenarios {
  expect_golden("workers/last_day")
}

test "a building isn't recalled for a quicker colleague who speaks to less of it" with scenarios {
  expect_golden("workers/language_outranks_speed")
}

// --- Room that's made, saved or kept ---

test "a dormant building isn't recalled for one that its worker couldn't take" with scenarios {
  expect_golden("room/not_made_in_vain")
}

test "room is made for a near appointment, though a silent tablet has room" with scenarios {
  expect_golden("room/made_despite_silent_tablet")
}

test "room is saved for a near appointment with the worker who is in touch" with scenarios {
  expect_golden("room/saved_with_worker_in_touch")
}

test "no room is saved for a building that can't fit by its appointment" with scenarios {
  expect_golden("room/not_saved_too_late")
}

test "room is saved if it comes the day before the appointment" with scenarios {
  expect_golden("room/saved_just_in_time")
}

test "a near appointment gets the room that's kept for a waiting request" with scenarios {
  expect_golden("room/kept_but_taken_by_appointment")
}

// --- The help line ---

test "a phoned answer conflicts like any other, and makes an appointment needless" with scenarios {
  expect_golden("helpline/conflicting_answer", options: "--details")
}

test "an answer frees the room that a booking then needs" with scenarios {
  expect_golden("helpline/answer_frees_room")
}

test "a cancelled appointment is booked again, and a refusal leaves one standing" with scenarios {
  expect_golden("helpline/booked_again", options: "--details")
}

test "a tablet that hasn't heard of a booking goes by what it has" with scenarios {
  expect_golden("helpline/tablet_not_told", options: "--details")
}

test "a closed case can't book, but can still phone its answer" with scenarios {
  expect_golden("helpline/closed_case")
}

test "a building moves for a booking that's two days away, but not for tomorrow's" with scenarios {
  expect_golden("helpline/recall_for_booking")
}

test "no building moves from a silent tablet, past a neighbor or to a full one" with scenarios {
  expect_golden("helpline/no_recall_for_booking")
}
