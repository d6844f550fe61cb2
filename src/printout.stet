// What the command prints: a page for each day, and the results.
import unicode
import ./cases {
  Address, Appointment, BuildingId, CallOutcome, Case, Fate, Interview, Refusal, Visit, WorkerId,
}
import ./earmarks { Hindrance, Reply }
import ./ledger { Cause }
import ./office { Event, Office }
import ./planner { Move, Obstacle, Reason }
import ./scenario { Scenario }
import ./simulation { Caseload, DayLog }

pub fn day_page(scenario: Scenario, office: Office, log: DayLog, has_details: Bool) -> Text {
  var page = "Day {log.day}, {scenario.date(log.day)}\n"
  if log.day == 1 { page.add(indented(cancellation_lines(scenario, office))) }
  page.add(indented(event_lines(scenario, log.events)))
  queued = log.events.count(event => event is :moved(:wait(_, :unavailable)))
  if queued > 0 {
    page.add(
      "  Waiting: {queued.with_noun("building", "buildings")}, until a suitable worker connects and has room\n"
    )
  }

  page.add(indented(caseload_table(scenario, log).lines().map(line => Text(line))))
  if has_details {
    visits = log.caseloads.flat_map(caseload => caseload.visits)
    page.add(indented(visits.map(visit => "Visit: {visit_text(scenario, visit)}")))
  }

  lacking = addresses_where(office, case => not case.is_answered())
  page.add("  Lacking an answer at the office this morning: {lacking.size}\n")
  if has_details { page.add(indented(by_building(scenario, lacking), 4)) }
  page + "\n"
}

// `events` are what came of handing the tablets in.
pub fn results_page(scenario: Scenario, office: Office, events: [Event]) -> Text {
  var page = "The tablets are handed in\n" + indented(event_lines(scenario, events))

  all_cases = office.buildings.flat_map(building => building.cases)
  tally = cases.tally(all_cases)
  page.add("\nHouseholds counted: {tally.households} of {all_cases.size}\n")
  page.add("Residents counted: {tally.residents}\n")

  lacking = addresses_where(office, case => not case.is_answered())
  page.add("\nStill lacking an answer: {lacking.size}\n")
  for address in lacking {
    page.add("  {scenario.label(address)}: {why_lacking(scenario, office.case(address))}\n")
  }

  conflicts = addresses_where(office, case => case.has_conflict())
  page.add("\nConflicting interviews for a supervisor: {conflicts.size}\n")
  for address in conflicts {
    page.add("  {scenario.label(address)}\n")
    page.add(indented(interview_lines(scenario, office.case(address)), 4))
  }

  lapses = office.lapses()
  page.add("\nAppointments not kept: {lapses.size}\n")
  for (address, lapse) in lapses {
    time = time_text(scenario, lapse.appointment)
    page.add("  {scenario.label(address)}: {time}, {fate_text(lapse.fate)}\n")
  }

  page
}

fn indented(lines: [Text], spaces: Size = 2) -> Text {
  lines.map(line => " ".repeat(spaces) + line + "\n").join("")
}

fn addresses_where(office: Office, is_wanted: fn(Case) -> Bool) -> List<Address> {
  var addresses = List<Address>()
  for id, building in office.buildings {
    for unit, case in building.cases {
      if is_wanted(case) { addresses.push(Address { building: id, unit }) }
    }
  }

  addresses
}

// A line for each building, such as "12 Elm St #1A #2B".
fn by_building(scenario: Scenario, addresses: [Address]) -> List<Text> {
  var lines = List<Text>()
  for group in addresses.chunks_by(address => address.building) {
    names = scenario.names[group[0].building]
    units =
      group.map(address => if names.units[address.unit] is some(unit) { " #{unit}" } else { "" })
    has_main_door = units.size > 1 and units.any(unit => unit.is_empty())
    lines.push(names.name + (if has_main_door { " and" } else { "" }) + units.join(""))
  }

  lines
}

fn caseload_table(scenario: Scenario, log: DayLog) -> Text {
  var rows: List<List<Text>> = [
    ["Worker", "Tablet", "Lease ends", "Open", "Visits", "Answers", "Active list"],
  ]
  for id, caseload in log.caseloads {
    for at, line in active_lines(scenario, caseload) {
      cells = if at == 0 { summary(scenario, id, log) } else { List.filled(6, Text("")) }
      rows.push(cells + [line])
    }
  }

  unicode.format_table(rows, [:left, :left, :left, :right, :right, :right])
}

fn active_lines(scenario: Scenario, caseload: Caseload) -> List<Text> {
  if caseload.addresses.is_empty() { ["-"] } else { by_building(scenario, caseload.addresses) }
}

fn summary(scenario: Scenario, id: WorkerId, log: DayLog) -> List<Text> {
  caseload = log.caseloads[id]

  // Handing a tablet in ends its lease.
  lease_end = scenario.date(min(caseload.expires, scenario.last_day))
  [
    scenario.workers[id].name,
    if caseload.was_online { "online" } else { "offline" },
    if caseload.expires < log.day { "expired" } else { "{lease_end}" },
    "{caseload.addresses.size}",
    "{caseload.visits.size}",
    "{caseload.visits.count(visit => visit.is_interview())}",
  ]
}

fn cancellation_lines(scenario: Scenario, office: Office) -> List<Text> {
  office.lapses().filter_map(((address, lapse)) => {
    if lapse.fate is not :cancelled { return none }
    "Cancelled: {scenario.label(address)}, appointment on {time_text(scenario, lapse.appointment)}"
  })
}

fn event_lines(scenario: Scenario, events: [Event]) -> List<Text> {
  events.filter_map(event => match event {
    :late(visit) => "Late record: {visit_text(scenario, visit)}"
    :conflict(address) => "Conflict: the interviews at {scenario.label(address)} disagree"
    :returned(back) => {
      (building, worker) = (scenario.names[back.building].name, scenario.workers[back.worker].name)
      "{cause_text(back.cause)}: {building}, from {worker}"
    }
    :called(address, outcome) => call_text(scenario, address, outcome)
    :replied(building, worker, reply) => reply_text(scenario, building, worker, reply)
    :moved(move) => move_text(scenario, move)
  })
}

fn call_text(scenario: Scenario, address: Address, outcome: CallOutcome) -> Text {
  place = scenario.label(address)
  match outcome {
    :answered(residents) => "Phoned: {place}, {residents_text(residents)}"
    :booked(asked) => "Booked: {place}, appointment on {time_text(scenario, asked)}"
    :refused(asked, why) =>
      "Refused: {place}, appointment on {time_text(scenario, asked)}, {refusal_text(why)}"
  }
}

table refusal_text(refusal: Refusal) -> Str {
  :closed      => "as its case is closed"
  :nobody_able => "as nobody can keep it"
}

fn reply_text(scenario: Scenario, building: BuildingId, worker: WorkerId, reply: Reply) -> Text {
  (place, name) = (scenario.names[building].name, scenario.workers[worker].name)
  match reply {
    :handed => "Handed: {place}, to {name}"
    :waiting => "Waiting: {place}, for {name}"
    :dropped(why) => "Not handed: {place}, to {name}, {hindrance_text(why)}"
  }
}

table hindrance_text(hindrance: Hindrance) -> Str {
  :language        => "who can't interview anyone left there"
  :no_working_days => "who has no working days left"
  :appointments    => "who can't keep its appointments"
  :room            => "who has no room for it"
}

table cause_text(cause: Cause) -> Str {
  :released => "Released"
  :expired  => "Expired"
}

fn move_text(scenario: Scenario, move: Move) -> Text? {
  match move {
    :assign(building, worker) =>
      "Assigned: {scenario.names[building].name}, to {scenario.workers[worker].name}"
    :recall(building, worker, reason) => {
      why = try reason_text(reason)
      "Recalled: {scenario.names[building].name}, from {scenario.workers[worker].name}, {why}"
    }
    :wait(building, obstacle) =>
      "Waiting: {scenario.names[building].name}, {try obstacle_text(obstacle)}"
  }
}

// Taking a finished building off a tablet isn't news.
table reason_text(reason: Reason) -> Str? {
  :overloaded      => "who is overloaded"
  :no_working_days => "who has no working days left"
  :language        => "who can't interview those left"
  :room            => "who needs the room before its appointments"
  :appointment     => "who can't keep its new appointment"
  :request         => "at a supervisor's request"
  :finished        => none
}

// Most of a city may be waiting for a worker, so those buildings are only counted.
table obstacle_text(obstacle: Obstacle) -> Str? {
  :language     => "as no worker speaks its languages"
  :too_large    => "as it's over the capacity of all who could interview there"
  :appointments => "as nobody can keep all its appointments"
  :unavailable  => none
}

fn visit_text(scenario: Scenario, visit: Visit) -> Text {
  found = match visit.outcome {
    :nobody_home => "nobody home"
    :interview(residents) => residents_text(residents)
  }

  worker = scenario.workers[visit.worker].name
  "{scenario.label(visit.address)}, {scenario.date(visit.day)}, {worker} found {found}"
}

fn residents_text(residents: Size) -> Text { residents.with_noun("resident", "residents") }

fn interview_text(scenario: Scenario, interview: Interview) -> Text {
  source = match interview.worker {
    some(id) => "{scenario.workers[id].name} found"
    none => "the household phoned in"
  }

  "{scenario.date(interview.day)}, {source} {residents_text(interview.residents)}"
}

fn interview_lines(scenario: Scenario, case: Case) -> List<Text> {
  counted = case.counted_interview()
  case.interviews().map(interview => {
    interview_text(scenario, interview) + if counted == interview { " (counted)" } else { "" }
  })
}

fn why_lacking(scenario: Scenario, case: Case) -> Text {
  history = if not scenario.workers.any(worker => worker.speaks(case.language)) {
    "no worker speaks its language"
  } else if case.visits.is_empty() {
    "not visited"
  } else {
    "nobody home at {case.visits.size.with_noun("visit", "visits")}"
  }

  // The latest appointment wasn't moved, and one that's kept always ends in an interview.
  booked = case.appointment() else return history
  "{history}, appointment on {time_text(scenario, booked)} missed"
}

table fate_text(fate: Fate) -> Str {
  :cancelled  => "cancelled"
  :refused    => "refused"
  :moved      => "moved"
  :not_needed => "not needed"
  :missed     => "missed"
}

fn time_text(scenario: Scenario, appointment: Appointment) -> Text {
  "{scenario.date(appointment.day)} at {appointment.hour}:00"
}
