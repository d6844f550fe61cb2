// These tests run the real main on a simulated machine. They're grouped by subject, and so are
// the scenarios and whole printouts in test/golden/.
import server/scenarios { CommandResult, run_command, start_command, write_file }

const expiry: [u8] = embed "../examples/expiry.json"
const expiry_output: [u8] = embed "../examples/expiry.txt"
const riverside: [u8] = embed "../examples/riverside.json"
const golden: [(Str, Str)] = embed "../test/golden/"

fn with_tool(scene: fn()) {
  scenarios.run(main, autostart: false, () => {
    write_file("expiry", expiry)
    write_file("riverside", riverside)
    scene()
  })
}

fn golden_file(path: Str) -> Str {
  (_, contents) = golden.first_where(((name, _)) => name == path) else panic("no golden {path}")
  contents
}

// Runs test/golden/NAME.json, and expects exactly NAME.txt to be printed.
fn expect_golden(name: Str, options: Str = "") {
  with_tool(() => {
    write_file("census.json", golden_file("{name}.json"))
    expect run_command("census.json {options}")
      == CommandResult { stdout: golden_file("{name}.txt") }
  })
}

fn one_day(workers: Str, buildings: Str) -> Text {
  dates = `"first_day": "9999-12-31", "last_day": "9999-12-31"`
  "\{{dates}, \"workers\": [{workers}], \"buildings\": [{buildings}]}"
}

// --- The command and its scenario ---

test "--details lists each day's visits and unanswered addresses" with scenarios {
  with_tool(() => {
    expect run_command("expiry --details").stdout.contains("""
        Visit: 12 Elm St #3, 2027-04-08, Ben found 2 residents
        Lacking an answer at the office this morning: 2
          12 Elm St #3
          3 Oak Rd
      """)
  })
}

test "--details lists an address with no unit beside its building's others" with scenarios {
  expect_golden("command/details_without_unit", options: "--details --seed 5")
}

test "a seed repeats a run, and another changes it" with scenarios {
  with_tool(() => {
    first = run_command("riverside --seed 8").stdout
    expect first.contains(", from Ana, who is overloaded\n") and first.contains("  Released: ")
    expect first.contains("  4 Crest Ave #2: no worker speaks its language\n")
    expect run_command("riverside --seed 8").stdout == first
    expect run_command("riverside --seed 9").stdout != first
    expect run_command("riverside --seed 2") == run_command("riverside")  // That's its own seed.
  })
}

test "a census may have no workers, or no addresses" with scenarios {
  with_tool(() => {
    write_file("empty", one_day("", ""))
    expect run_command("empty").stdout.contains("Households counted: 0 of 0\n")
    write_file("idle", one_day("", `{"name": "1 Elm St", "addresses": [{"language": "Hmong"}]}`))
    expect run_command("idle").stdout.contains("Households counted: 0 of 1\n")
  })
}

test "a bad scenario exits with 1, and a missing one with 2" with scenarios {
  with_tool(() => {
    write_file("twice", expiry.replace("Ben", "Ana"))
    expect run_command("twice")
      == CommandResult { exit_code: 1, stderr: "census: the worker Ana is listed twice\n" }
    expect run_command("x")
      == CommandResult { exit_code: 2, stderr: "census: \"x\": no such file or folder\n" }
    expect run_command("missing.json") == CommandResult {
      exit_code: 2,
      stderr: "census: \"missing.json\": no such file or folder\n",
    }

    expect run_command("").exit_code == 2
  })
}

test "a call that asks for a time on its own day is refused, naming the address" with scenarios {
  with_tool(() => {
    write_file(
      "census.json",
      `
        {"first_day": "2027-04-05", "last_day": "2027-04-08", "misreport_percent": 0,
         "workers": [
           {"name": "Ana", "languages": ["English"], "capacity": 6, "visits_per_day": 1}],
         "buildings": [
           {"name": "Elm", "addresses": [
             {"unit": "1", "language": "English", "home_percent": 0},
             {"unit": "2", "language": "English", "home_percent": 0,
              "phone_calls": [
                {"date": "2027-04-06", "appointment": {"date": "2027-04-06", "hour": 15}}]}]}]}
        `,
    )
    complaint =
      "the call from Elm #2 on 2027-04-06 asks for an appointment that isn't on a later day"
    expect run_command("census.json")
      == CommandResult { exit_code: 1, stderr: "census: {complaint}\n" }
  })
}

test "a request for no worker, or after the census, is refused, naming the building"
    with scenarios {
  (hand_to, complaint) = each(
    (`{"date": "2027-04-06", "worker": "Cy"}`, "Elm to Cy names no worker"),
    (`{"date": "2027-04-08", "worker": "Ana"}`, "Elm to Ana is outside the days of the census"),
  )
  census = `
    {"first_day": "2027-04-05", "last_day": "2027-04-07", "misreport_percent": 0,
     "workers": [{"name": "Ana", "languages": ["English"], "capacity": 6, "visits_per_day": 1}],
     "buildings": [
       {"name": "Oak", "addresses": [{"unit": "1", "language": "English", "home_percent": 100}]},
       {"name": "Elm", "hand_to": HAND_TO,
        "addresses": [{"unit": "1", "language": "English", "home_percent": 100}]}]}
    `
  with_tool(() => {
    write_file("census.json", census.replace("HAND_TO", hand_to))
    expect run_command("census.json")
      == CommandResult { exit_code: 1, stderr: "census: the request to hand {complaint}\n" }
  })
}

test "a reader that goes away ends the tool with 141" with scenarios {
  with_tool(() => {
    process = start_command("expiry")
    process.close_output()
    expect process.wait_for_exit(1m) == 141
  })
}

// --- Leases, and the end of the census ---

test "a silent tablet's building moves on, and its late records are reconciled" with scenarios {
  with_tool(() => {
    expect run_command("expiry") == CommandResult { stdout: expiry_output.utf8_lossy() }
  })
}

test "if nothing gets through, work stops with the first lease and is handed in" with scenarios {
  expect_golden("leases/nothing_gets_through")
}

// For ten days, Ana visits a household that's never home.
fn never_home(settings: Str, online_percent: Int = 100) -> Text {
  write_file(
    "away",
    """
      \{"first_day": "2027-04-01", "last_day": "2027-04-10", {settings},
      "workers": [\{"name": "Ana", "languages": ["English"], "capacity": 1, "visits_per_day": 1,
        "online_percent": {online_percent}}],
      "buildings": [\{"name": "1 Elm St", "addresses": [\{"language": "English", "home_percent": 0}]}]}
      """,
  )
  run_command("away").stdout
}

test "the visits stop at max_visits, or when the lease can't be renewed" with scenarios {
  with_tool(() => {
    expect never_home(`"max_visits": 9`).contains("  1 Elm St: nobody home at 9 visits\n")
    expect never_home(`"lease_days": 2`).contains("  1 Elm St: nobody home at 6 visits\n")

    offline = never_home(`"lease_days": 2`, online_percent: 0)
    expect offline.contains("  1 Elm St: nobody home at 2 visits\n")
    expect offline.count("  offline  ") == 9

    lossy = never_home(`"lease_days": 2, "network": {"loss_percent": 100}`)
    expect lossy.contains("  1 Elm St: nobody home at 2 visits\n")
    expect lossy.count("  online  ") == 10
  })
}

test "the census ends the day that the office hears of its last address closing" with scenarios {
  with_tool(() => {
    output = never_home(`"max_visits": 3`)
    expect output.contains("Day 4, ") and not output.contains("Day 5, ")
  })
}

test "the census waits for a call that's still to come" with scenarios {
  with_tool(() => {
    write_file(
      "call",
      `
        {"first_day": "2027-04-01", "last_day": "2027-04-10", "workers": [],
         "buildings": [{"name": "Elm", "addresses": [{"language": "English", "phone_calls": [
           {"date": "2027-04-04", "residents": 2}, {"date": "2027-04-01", "residents": 1}]}]}]}
        `,
    )
    output = run_command("call").stdout
    expect output.contains("Day 4, 2027-04-04\n  Phoned: Elm, 2 residents\n  Conflict: ")
    expect not output.contains("Day 5, ")
    expect output.contains("""
        Elm
          2027-04-01, the household phoned in 1 resident (counted)
          2027-04-04, the household phoned in 2 residents
      """)
  })
}

// --- Appointments that are kept, cancelled or missed ---

test "an appointment that nobody can keep is shown to the supervisor" with scenarios {
  ana = `{"name": "Ana", "languages": ["English"], "capacity": 9, "visits_per_day": 9}`
  at_dawn = `{"language": "English", "appointment": {"date": "9999-12-31", "hour": 5}}`
  with_tool(() => {
    write_file("dawn", one_day(ana, `{"name": "1 Elm St", "addresses": [` + at_dawn + "]}"))
    output = run_command("dawn").stdout
    expect output.contains("  Cancelled: 1 Elm St, appointment on 9999-12-31 at 5:00\n")
    expect output.ends_with("not kept: 1\n  1 Elm St: 9999-12-31 at 5:00, cancelled\n")
  })
}

test "an appointment is kept from a worker's first hour to their last" with scenarios {
  hour = each(11, 12, 20, 21)
  dalia = `
    {"name": "Dalia", "languages": ["English"], "capacity": 9, "visits_per_day": 9,
     "first_hour": 12, "last_hour": 20}
    `
  appointment = `{"date": "9999-12-31", "hour": ` + "{hour}}"
  booked = `{"language": "English", "home_percent": 0, "appointment": ` + "{appointment}}"
  with_tool(() => {
    write_file("late", one_day(dalia, `{"name": "1 Elm St", "addresses": [` + booked + "]}"))
    output = run_command("late").stdout
    is_in_hours = hour is 12 | 20
    expect output.contains("  Assigned: 1 Elm St, to Dalia\n")
    expect output.contains("  Cancelled: 1 Elm St, ") == not is_in_hours
    expect output.contains("Households counted: 1 of 1\n") == is_in_hours
  })
}

test "an impossible appointment is cancelled, and its building is visited" with scenarios {
  expect_golden("appointments/impossible")
}

test "an appointment stands only if one worker could keep it with the earlier ones" with scenarios {
  expect_golden("appointments/stands_with_earlier_ones")
}

test "a missed appointment is listed, even if the household answers later" with scenarios {
  expect_golden("appointments/missed")
}

test "an appointment that's weeks away doesn't keep a nearer one off the tablet" with scenarios {
  with_tool(() => {
    write_file(
      "weeks",
      `
        {"first_day": "2027-04-01", "last_day": "2027-04-30",
         "workers": [{"name": "Ana", "languages": ["English"], "capacity": 2, "visits_per_day": 2}],
         "buildings": [
           {"name": "1 Elm St", "addresses": [{"language": "English", "home_percent": 100}]},
           {"name": "2 Elm St", "addresses": [
             {"unit": "A", "language": "English", "appointment": {"date": "2027-04-10", "hour": 10}},
             {"unit": "B", "language": "English", "home_percent": 100}]},
           {"name": "3 Elm St", "addresses": [
             {"language": "English", "appointment": {"date": "2027-04-30", "hour": 10}}]}]}
        `,
    )
    output = run_command("weeks --details").stdout
    expect output.contains("  Visit: 2 Elm St #A, 2027-04-10, ")
    expect output.contains("  Visit: 3 Elm St, 2027-04-30, ")
    expect output.contains("Households counted: 4 of 4\n")
  })
}

// --- Which worker has a building ---

test "a worker who is off for the whole census gets no building" with scenarios {
  expect_golden("workers/off_throughout")
}

test "a building moves on once its worker has no working days left" with scenarios {
  expect_golden("workers/no_working_days_left")
}

test "a worker keeps a building for the last day" with scenarios {
  expect_golden("workers/last_day")
}

test "a building isn't recalled for a quicker colleague who speaks to less of it" with scenarios {
  expect_golden("workers/language_outranks_speed")
}

test "a day of silence counts as a day's delay in choosing a worker" with scenarios {
  expect_golden("workers/silence_counts_as_delay")
}

// --- Room that's made, saved or kept ---

test "room is made for a building with no appointment, and no other takes it" with scenarios {
  expect_golden("room/made_without_appointment")
}

test "a dormant building isn't recalled for one that its worker couldn't take" with scenarios {
  expect_golden("room/not_made_in_vain")
}

test "room is made for a near appointment, though a silent tablet has room" with scenarios {
  expect_golden("room/made_despite_silent_tablet")
}

test "room is saved for a near appointment with the worker who is in touch" with scenarios {
  expect_golden("room/saved_with_worker_in_touch")
}

test "no room is saved for a building that can't fit by its appointment" with scenarios {
  expect_golden("room/not_saved_too_late")
}

test "room is saved if it comes the day before the appointment" with scenarios {
  expect_golden("room/saved_just_in_time")
}

test "a near appointment gets the room that's kept for a waiting request" with scenarios {
  expect_golden("room/kept_but_taken_by_appointment")
}

// --- The help line ---

test "a phoned answer conflicts like any other, and makes an appointment needless" with scenarios {
  expect_golden("helpline/conflicting_answer", options: "--details")
}

test "an answer frees the room that a booking then needs" with scenarios {
  expect_golden("helpline/answer_frees_room")
}

test "a cancelled appointment is booked again, and a refusal leaves one standing" with scenarios {
  expect_golden("helpline/booked_again", options: "--details")
}

test "a tablet that hasn't heard of a booking goes by what it has" with scenarios {
  expect_golden("helpline/tablet_not_told", options: "--details")
}

test "a closed case can't book, but can still phone its answer" with scenarios {
  expect_golden("helpline/closed_case")
}

test "a building moves for a booking that's two days away, but not for tomorrow's" with scenarios {
  expect_golden("helpline/recall_for_booking")
}

test "no building moves from a silent tablet, past a neighbor or to a full one" with scenarios {
  expect_golden("helpline/no_recall_for_booking")
}

// --- Supervisors' requests ---

test "a building waits for its named worker's report, and goes to nobody else" with scenarios {
  expect_golden("requests/waits_for_report")
}

test "a request is dropped if the worker can't interview anyone left" with scenarios {
  expect_golden("requests/dropped_for_language")
}

test "a request is dropped for a worker who lacks the hours or the room" with scenarios {
  expect_golden("requests/dropped_for_hours_or_room")
}

test "a request is dropped for a silent worker who has no working days left" with scenarios {
  expect_golden("requests/dropped_for_no_working_days")
}

test "a request doesn't keep the census from ending early" with scenarios {
  expect_golden("requests/census_ends_early")
}

test "a building is handed to the named worker, and may be recalled for language" with scenarios {
  expect_golden("requests/handed_then_recalled")
}

test "a handed building isn't recalled for overload, though the worker's others are"
    with scenarios {
  expect_golden("requests/safe_from_overload")
}

test "a handed building expires like any other" with scenarios {
  expect_golden("requests/handed_then_expired")
}

test "a building that's recalled for a request is handed over ahead of another" with scenarios {
  expect_golden("requests/recalled_goes_first")
}

test "two buildings aren't recalled for one of a worker's hours" with scenarios {
  expect_golden("requests/one_recall_for_an_hour")
}

test "of two recalled buildings, the earlier appointment's is handed over first" with scenarios {
  expect_golden("requests/earliest_appointment_first")
}

test "a recall for one request frees its holder's hour for the next" with scenarios {
  expect_golden("requests/recall_frees_an_hour")
}
