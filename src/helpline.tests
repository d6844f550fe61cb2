// Whole censuses whose households ring, beside a slow model of the help line. The model keeps its
// own list of calls, and only asks the office which visits it has and who holds what.
import ./cases { Address, Appointment, Call, CallOutcome, Case, Day, WorkerId }
import ./ledger { Ledger }
import ./network { Faults }
import ./office { Event, Office }
import ./planner { Reason }
import ./scenario { Scenario }
import ./simulation { DayLog, Simulation }
import ./towns {
  addresses_of, could_keep, expect_one_list_each, hurried_town, invent_town, max_visits, rough_town,
  with_calls, with_requests, without_impossible, works_from,
}

// `town` has only the appointments that stand.
type Model { town: Scenario, taken: Map<Address, List<(Day, CallOutcome)>> = Map() }

fn Model.outcomes(self, address: Address, through: Day) -> List<CallOutcome> {
  calls = @taken.get(address) else return []
  calls.filter(call => call.0 <= through).map(call => call.1)
}

fn Model.has_phoned(self, address: Address, through: Day) -> Bool {
  @outcomes(address, through).any(outcome => outcome is :answered(_))
}

fn Model.appointment(self, address: Address, through: Day) -> Appointment? {
  var latest = @town.buildings[address.building].cases[address.unit].prebooked
  for outcome in @outcomes(address, through) {
    if outcome is :booked(appointment) { latest = appointment }
  }

  latest
}

fn Model.is_open(self, office: Office, address: Address) -> Bool {
  visits = office.case(address).visits
  not @has_phoned(address, office.ledger.today)
    and visits.size < max_visits
    and visits.all(visit => visit.outcome == :nobody_home)
}

fn Model.coming(self, office: Office, address: Address) -> Appointment? {
  latest = try @appointment(address, office.ledger.today)
  if @is_open(office, address) and latest.day >= office.ledger.today { latest } else { none }
}

// Whether the worker could have the buildings, if the caller's appointment were the one asked for.
fn Model.could_hold(
  self,
  office: Office,
  id: WorkerId,
  is_held: fn(Size) -> Bool,
  booking: (Address, Appointment)? = none,
) -> Bool {
  open =
    addresses_of(@town).filter(address => is_held(address.building) and @is_open(office, address))
  booked = open.map(address => {
    language = @town.buildings[address.building].cases[address.unit].language
    if booking is some((caller, asked)) and caller == address { return Case(language, asked, 1) }
    Case(language, @coming(office, address), 1)
  })

  open.size <= @town.workers[id].capacity and could_keep(@town.workers[id], booked)
}

// What should come of the call. `last_night` is the ledger before the night's reports.
fn Model.events(
  self,
  call: Call,
  office: Office,
  last_night: Ledger,
  holders: [WorkerId?],
) -> List<Event> {
  (address, contacts) = (call.address, office.ledger.contacts)
  asked = match call.purpose {
    :answer(residents) => return [:called(address, :answered(residents))]
    :appointment(asked) => asked
  }

  if not @is_open(office, address) { return [:called(address, :refused(asked, :closed))] }
  able = List.filled_by(@town.workers.size, id => id).filter(id => {
    contacts[id].expires >= call.day
      and @could_hold(
        office,
        id,
        one => one == address.building or holders[one] == id,
        (address, asked),
      )
  })

  booked = Event.called(address, :booked(asked))
  refused = Event.called(address, :refused(asked, :nobody_able))
  if able.is_empty() { return [refused] }
  holder = holders[address.building] else return [booked]
  if able.has(holder) { return [booked] }

  has_booked_neighbor = addresses_of(@town).any(other => {
    other.building == address.building and other != address and @coming(office, other) is not none
  })

  has_reported = contacts[holder].heard > last_night.contacts[holder].heard
  if not has_reported or has_booked_neighbor or asked.day - call.day < 2 { return [refused] }
  reason: Reason = if works_from(@town, holder, call.day) { :appointment } else { :no_working_days }
  [booked, :moved(:recall(address.building, holder, reason))]
}

// Takes the day's calls, and expects the office to have said the same of them, in the same order.
fn Model.take_calls(edit self, office: Office, last_night: Ledger, log: DayLog) {
  var holders: List<WorkerId?> = last_night.custody.map(custody => {
    if custody is :held(id) and office.ledger.contacts[id].expires >= log.day { id } else { none }
  })

  var expected = List<Event>()
  for call in @town.calls.filter(call => call.day == log.day) {
    for event in @events(call, office, last_night, holders) {
      if event is :called(address, outcome) {
        @taken.get_or_insert(address, []).push((log.day, outcome))
      } else {
        holders[call.address.building] = none
      }

      expected.push(event)
    }
  }

  events = log.events.filter(event => event is not :late(_) | :conflict(_) | :returned(_))
  expect events.first_items(expected.size) == expected
  expect not events[expected.size..].any(
    event => event is :called(_, _) | :moved(:recall(_, _, :appointment))
  )
}

// Rule 7. `first_serials` has the serial of each day's first lease.
fn check_tablets(model: Model, run: Simulation, log: DayLog, first_serials: [Size]) {
  for id, caseload in log.caseloads {
    tablet = run.stations[id].tablet
    sent = first_serials.count(serial => serial <= tablet.lease.serial)
    for address in caseload.addresses {
      expect not model.has_phoned(address, sent)
      known = model.appointment(address, sent)
      expect tablet.case(address).appointment() == known

      // The worker goes by what the tablet has, and the household by its latest appointment.
      booked = known else continue
      visit = caseload.visits.first_where(visit => visit.address == address)
      if booked.day > log.day { expect visit is none }
      if booked.day != log.day { continue }
      is_home = visit?.is_interview() else panic("a listed appointment gets a visit")
      if model.appointment(address, log.day) == booked {
        expect is_home
      } else if model.town.households[address.building][address.unit].home_percent == 0 {
        expect not is_home
      }
    }
  }
}

// Rule 1.
fn check_holders(model: Model, office: Office, log: DayLog) {
  _ = expect_one_list_each(log)
  for id in 0..log.caseloads.size {
    expect model.could_hold(office, id, building => office.ledger.custody[building] == :held(id))
  }
}

fn run_checked(town: Scenario) -> List<Event> {
  var run = Simulation(town), model = Model { town: without_impossible(town) }
  var first_serials = List<Size>(), events = List<Event>()
  while not run.is_over() {
    last_night = run.office.ledger
    first_serials.push(last_night.next_serial)
    log = run.run_day()
    model.take_calls(run.office, last_night, log)
    check_tablets(model, run, log, first_serials)
    check_holders(model, run.office, log)
    events.extend(log.events)
  }

  expect events.count(event => event is :called(_, _)) == town.calls.size
  events
}

test "calls are judged as the model does, and hold whatever the network does" (seed: Int) {
  town = each(rough_town(seed), hurried_town(seed), invent_town(seed, Faults {}, 100))
  _ = run_checked(with_calls(each(town, with_requests(town))))
}

test "the towns that ring have every outcome of a call" {
  var events = List<Event>()
  for seed in 0..600 { events.append(run_checked(with_calls(rough_town(seed)))) }
  expect events.count(event => event is :called(_, :answered(_))) > 500
  expect events.count(event => event is :called(_, :booked(_))) > 500
  expect events.count(event => event is :called(_, :refused(_, :closed))) > 500
  expect events.count(event => event is :called(_, :refused(_, :nobody_able))) > 500
  expect events.count(event => event is :moved(:recall(_, _, :appointment))) > 50
}
