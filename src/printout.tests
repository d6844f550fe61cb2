// The pages are compared with ones that are worked out from plain lists of visits and calls.
import random
import ./cases { Day, Outcome }
import ./messages { Report }
import ./simulation { Simulation }
import ./towns { addresses_of, booked_up_town, rough_town, with_calls, without_impossible }

// Every town's census starts on 2027-04-01.
fn date(day: Day) -> Text { "2027-04-{day.zero_pad(2)}" }

fn name(address: Address) -> Text { "B{address.building} #{address.unit}" }

fn found(visit: Visit) -> Text {
  what = match visit.outcome {
    :nobody_home => "nobody home"
    :interview(1) => "1 resident"
    :interview(residents) => "{residents} residents"
  }

  "{date(visit.day)}, W{visit.worker} found {what}"
}

// A call that the office announced.
data Taken { address: Address, day: Day, outcome: CallOutcome }

data Answer { day: Day, residents: Size, is_phoned: Bool, text: Text }

// Earliest first.
fn answers_at(address: Address, visits: [Visit], calls: [Taken]) -> List<Answer> {
  phoned = calls.filter(call => call.address == address).filter_map(call => {
    :answered(residents) = call.outcome else return none
    count = if residents == 1 { "1 resident" } else { "{residents} residents" }
    text = "{date(call.day)}, the household phoned in {count}"
    Answer { day: call.day, residents, is_phoned: true, text }
  })

  at_the_door = visits.filter(visit => visit.address == address).filter_map(visit => {
    :interview(residents) = visit.outcome else return none
    Answer { day: visit.day, residents, is_phoned: false, text: found(visit) }
  })

  (phoned + at_the_door).sorted_by(answer => answer.day)
}

fn unanswered(town: Scenario, visits: [Visit], calls: [Taken]) -> List<Address> {
  addresses_of(town).filter(address => answers_at(address, visits, calls).is_empty())
}

fn unanswered_line(town: Scenario, address: Address, visits: [Visit], calls: [Taken]) -> Text {
  case = town.buildings[address.building].cases[address.unit]
  knocks = visits.count(visit => visit.address == address)
  history = match knocks {
    _ if town.workers.all(worker => not worker.languages.has(case.language)) =>
      "no worker speaks its language"
    0 => "not visited"
    1 => "nobody home at 1 visit"
    else => "nobody home at {knocks} visits"
  }

  latest = endings(town, address, visits, calls)
    .filter_map(((at, ending)) => if ending == "missed" { at } else { none })
    .max_by(at => at.day)
  missed = latest.map(at => ", appointment on {date(at.day)} at {at.hour}:00 missed")
  "  {name(address)}: {history}{missed else ""}\n"
}

fn appointment_at(town: Scenario, address: Address) -> Appointment? {
  town.buildings[address.building].cases[address.unit].prebooked
}

// Every appointment that the household asked for, in order, and how it ended.
fn endings(
  town: Scenario,
  address: Address,
  visits: [Visit],
  calls: [Taken],
) -> List<(Appointment, Text)> {
  var asked = List<(Appointment, Text)>()
  if appointment_at(town, address) is some(booked) {
    stands = appointment_at(without_impossible(town), address) is not none
    asked.push((booked, if stands { "booked" } else { "cancelled" }))
  }

  for call in calls.filter(call => call.address == address) {
    if call.outcome is :refused(at, _) { asked.push((at, "refused")) }
    :booked(at) = call.outcome else continue
    for edit earlier in asked {
      if earlier.1 == "booked" and earlier.0.day >= call.day { earlier.1 = "moved" }
    }

    asked.push((at, "booked"))
  }

  answers = answers_at(address, visits, calls)
  asked.map(
    ((at, ending)) => (at, if ending == "booked" { ending_of(at, answers) } else { ending })
  )
}

fn ending_of(booked: Appointment, answers: [Answer]) -> Text {
  that_day = answers.filter(answer => answer.day == booked.day)
  if that_day.any(answer => not answer.is_phoned) { return "kept" }
  if answers.any(answer => answer.day < booked.day) { return "not needed" }
  if that_day.any(answer => answer.is_phoned) { "not needed" } else { "missed" }
}

// Every appointment that's asked for is either kept on its day or has one of these lines.
fn not_kept_lines(town: Scenario, visits: [Visit], calls: [Taken]) -> List<Text> {
  addresses_of(town).flat_map(address => {
    endings(town, address, visits, calls)
      .filter(((_, ending)) => ending != "kept")
      .map(((at, ending)) => "  {name(address)}: {date(at.day)} at {at.hour}:00, {ending}\n")
  })
}

fn expected_results(town: Scenario, visits: [Visit], calls: [Taken] = []) -> Text {
  var households = 0, residents = 0, conflicts = List<Text>()
  for address in addresses_of(town) {
    answers = answers_at(address, visits, calls)
    first = answers.first() else continue
    households += 1
    residents += first.residents
    if answers.all(answer => answer.residents == first.residents) { continue }
    others = answers[1..].map(answer => "    {answer.text}\n")
    conflicts.push("  {name(address)}\n    {first.text} (counted)\n{others.join("")}")
  }

  lacking =
    unanswered(town, visits, calls).map(address => unanswered_line(town, address, visits, calls))
  not_kept = not_kept_lines(town, visits, calls)
  """
    Households counted: {households} of {addresses_of(town).size}
    Residents counted: {residents}

    Still lacking an answer: {lacking.size}
    {lacking.join("")}
    Conflicting interviews for a supervisor: {conflicts.size}
    {conflicts.join("")}
    Appointments not kept: {not_kept.size}
    {not_kept.join("")}
    """
}

// A line for each building, such as "B0 #1 #2".
fn building_lines(town: Scenario, addresses: [Address]) -> List<Text> {
  var lines = List<Text>()
  for building in 0..town.buildings.size {
    here = addresses.filter(address => address.building == building)
    if here.size > 0 {
      lines.push("B{building}" + here.map(one => " #{one.unit}").join(""))
    }
  }

  lines
}

// The rest of a day's page after its events, with the spaces that line it up taken out.
fn expected_day(
  town: Scenario,
  log: DayLog,
  filed: [Visit],
  calls: [Taken],
  has_details: Bool,
) -> List<Text> {
  var lines: List<Text> = ["Worker Tablet Lease ends Open Visits Answers Active list"]
  for id, caseload in log.caseloads {
    Caseload { was_online, expires, addresses, visits } = caseload
    tablet = if was_online { "online" } else { "offline" }
    lease = if expires < log.day { "expired" } else { date(min(expires, town.last_day)) }
    answers = visits.count(visit => visit.outcome != :nobody_home)
    list = building_lines(town, addresses)
    counts = "{addresses.size} {visits.size} {answers}"
    lines.push("W{id} {tablet} {lease} {counts} {list.first() else "-"}")
    if list.size > 1 { lines.extend(list[1..]) }
  }

  if has_details {
    for visit in log.caseloads.flat_map(caseload => caseload.visits) {
      lines.push("Visit: {name(visit.address)}, {found(visit)}")
    }
  }

  lacking = unanswered(town, filed, calls)
  lines.push("Lacking an answer at the office this morning: {lacking.size}")
  if has_details { lines.append(building_lines(town, lacking)) }
  lines
}

fn from_table_on(page: Str) -> List<Text> {
  lines = page.trim().lines().map(line => line.words().list().join(" "))
  start = lines.find_where(line => line.starts_with("Worker ")) else panic("there's always a table")
  copy lines[start..]
}

test "the pages show each caseload, each unanswered address and the final count" (seed: Int) {
  town = each(rough_town(seed), booked_up_town(seed))
  check_pages(each(town, with_calls(town)))
}

fn check_pages(town: Scenario) {
  var run = Simulation(town), made = List<Visit>(), calls = List<Taken>()
  while not run.is_over() {
    log = run.run_day()
    for event in log.events {
      if event is :called(address, outcome) { calls.push(Taken { address, day: log.day, outcome }) }
    }

    filed = made.filter(visit => run.office.case(visit.address).visits.has(visit))
    has_details = log.day % 3 == 0
    expect from_table_on(day_page(town, run.office, log, has_details))
      == expected_day(town, log, filed, calls, has_details)
    made.append(log.caseloads.flat_map(caseload => caseload.visits))
  }

  events = run.hand_in()
  expect results_page(town, run.office, events).cut_text("\n\n").1
    == expected_results(town, made, calls)
}

test "the first page begins with each cancellation, and no other page has one" (seed: Int) {
  town = booked_up_town(seed)
  standing = without_impossible(town)
  cancelled = addresses_of(town).filter_map(address => {
    booked = try appointment_at(town, address)
    if appointment_at(standing, address) is not none { return none }
    "  Cancelled: {name(address)}, appointment on {date(booked.day)} at {booked.hour}:00\n"
  })

  var run = Simulation(town), pages = ""
  for _ in 1..=2 {
    log = run.run_day()
    pages.add(day_page(town, run.office, log, false))
  }

  expect pages.starts_with("Day 1, 2027-04-01\n" + cancelled.join(""))
  expect pages.count("Cancelled") == cancelled.size
}

fn office_with(town: Scenario, visits: [Visit]) -> Office {
  var office = Office(town.workers, town.buildings, town.lease_days, town.last_day)
  _ = office.receive(Report { worker: 0, date: 30, following: 0, visits })
  office
}

// Real runs seldom interview a household three times, so these histories are made up.
test "every conflicting household is listed, with all its interviews" (seed: Int) {
  town = rough_town(seed)
  var rng = random.new(seed), visits = List<Visit>()
  for address in addresses_of(town) {
    for day in 1..=rng.between(0, 9) {
      outcome: Outcome = if rng.chance(0.3) { :nobody_home } else { :interview(rng.between(0, 2)) }
      visits.push(Visit { address, day, worker: rng.between(0, town.workers.size - 1), outcome })
    }
  }

  rng.shuffle(edit visits)
  expect results_page(town, office_with(town, visits), [])
    == "The tablets are handed in\n\n" + expected_results(town, visits)
}

fn one_building() -> Scenario {
  scenario.read(`
    {"first_day": "2027-04-01", "last_day": "2027-04-09", "max_visits": 1,
     "workers": [{"name": "Ana", "languages": ["English"], "capacity": 1, "visits_per_day": 1}],
     "buildings": [{"name": "1 Elm St", "addresses": [
       {"language": "English"}, {"unit": "A", "language": "English"}]}]}
    `)
}

test "an address that closed without an interview still lacks an answer" {
  town = one_building()
  address = Address { building: 0, unit: 1 }
  office = office_with(town, [Visit { address, day: 1, worker: 0, outcome: :nobody_home }])
  expect not office.case(address).is_open()
  expect day_page(town, office, DayLog { day: 2, events: [], caseloads: [] }, true)
    .ends_with("  Lacking an answer at the office this morning: 2\n    1 Elm St and #A\n\n")
}

test "each of the night's events is printed, unless it's routine" {
  town = one_building()
  events: List<Event> = [
    :returned(ledger.Return { building: 0, worker: 0, cause: :released }),
    :replied(0, 0, :dropped(:no_working_days)),
    :replied(0, 0, :dropped(:appointments)),
    :replied(0, 0, :dropped(:room)),
    :replied(0, 0, :waiting),
    :moved(:recall(0, 0, :finished)),
    :moved(:recall(0, 0, :language)),
    :moved(:recall(0, 0, :room)),
    :moved(:recall(0, 0, :request)),
    :moved(:wait(0, :unavailable)),
    :moved(:wait(0, :language)),
    :moved(:wait(0, :too_large)),
    :moved(:wait(0, :appointments)),
    :moved(:wait(0, :unavailable)),
  ]
  page = day_page(town, office_with(town, []), DayLog { day: 2, events, caseloads: [] }, false)
  expect page.cut_text("\n  Worker ").0 == """
    Day 2, 2027-04-02
      Released: 1 Elm St, from Ana
      Not handed: 1 Elm St, to Ana, who has no working days left
      Not handed: 1 Elm St, to Ana, who can't keep its appointments
      Not handed: 1 Elm St, to Ana, who has no room for it
      Waiting: 1 Elm St, for Ana
      Recalled: 1 Elm St, from Ana, who can't interview those left
      Recalled: 1 Elm St, from Ana, who needs the room before its appointments
      Recalled: 1 Elm St, from Ana, at a supervisor's request
      Waiting: 1 Elm St, as no worker speaks its languages
      Waiting: 1 Elm St, as it's over the capacity of all who could interview there
      Waiting: 1 Elm St, as nobody can keep all its appointments
      Waiting: 2 buildings, until a suitable worker connects and has room
    """
}
