// Whole censuses in invented towns. The rules in NOTES.md are checked from outside, against the
// scenario and the visits that were really made.
import ./cases { Appointment, Case }
import ./towns {
  addresses_of, booked_up_town, expect_one_list_each, hurried_town, invent_town, max_visits,
  rough_town, with_requests, with_small_tablets, without_impossible, works_from,
}
import ./workers { Needs, Worker, Workload }

fn Scenario.case(self, address: Address) -> read Case {
  @buildings[address.building].cases[address.unit]
}

fn residents_heard(visits: [Visit]) -> List<Size> {
  visits.filter_map(visit => if visit.outcome is :interview(count) { count } else { none })
}

fn is_settled(address: Address, visits: [Visit]) -> Bool {
  here = visits.filter(visit => visit.address == address)
  here.size >= max_visits or residents_heard(here).size > 0
}

// Rules 1 and 2. Here and below, `made` has the visits of earlier days, in order.
fn check_lists(town: Scenario, log: DayLog, made: [Visit]) {
  holders = expect_one_list_each(log)
  for caseload in log.caseloads {
    expect caseload.visits.all(visit => caseload.addresses.has(visit.address))
  }

  for address in addresses_of(town) {
    holder = holders.get(address.building) else continue
    expect log.caseloads[holder].addresses.has(address) or is_settled(address, made)
  }
}

// Rule 1: an appointment that stands and is on a list can be kept, and on its day it is.
fn check_appointments(town: Scenario, log: DayLog) {
  for id, caseload in log.caseloads {
    worker = town.workers[id]
    expect caseload.addresses.size <= worker.capacity
    expect caseload.visits.size <= worker.visits_per_day
    var diary = Set<Appointment>()
    for address in caseload.addresses {
      booked = town.case(address).prebooked else continue
      if booked.day < log.day { continue }
      expect diary.add(booked) and worker.languages.has(town.case(address).language)
      expect booked.hour <= worker.last_hour and not worker.days_off.has(booked.day)
      interviewed = caseload.visits.any(visit => visit.address == address and visit.is_interview())
      expect interviewed == (booked.day == log.day)
    }
  }
}

// Rule 3. Leases from `first_serial` on were issued last night.
fn check_histories(run: Simulation, log: DayLog, made: [Visit], first_serial: Size) {
  for event in log.events {
    :returned(returned) = event else continue
    if returned.cause is :expired { continue }
    for visit in made {
      if visit.worker == returned.worker and visit.address.building == returned.building {
        expect run.office.case(visit.address).visits.has(visit)
      }
    }
  }

  for id, station in run.stations {
    if station.tablet.lease.serial < first_serial { continue }
    for address in log.caseloads[id].addresses {
      carried = station.tablet.case(address).visits
      expect run.office.case(address).visits.all(visit => carried.has(visit))
    }
  }
}

// Rules 4 and 5.
fn check_count(town: Scenario, office: Office, made: [Visit]) {
  var expected = cases.Tally { households: 0, residents: 0 }
  for address in addresses_of(town) {
    visits = made.filter(visit => visit.address == address)
    expect office.case(address).visits.sorted_by(visit => visit.day) == visits
    answers = residents_heard(visits)
    expect office.case(address).has_conflict() == (Set.of(answers).size > 1)
    expected.residents += answers.first() else continue
    expected.households += 1
  }

  expect cases.tally(office.buildings.flat_map(building => building.cases)) == expected
}

// A worker with no working day left gets no building, and keeps none that there's time to recall.
fn check_leavers(town: Scenario, ledger: Ledger, log: DayLog) {
  for event in log.events {
    if event is :moved(:assign(_, id)) { expect works_from(town, id, log.day) }
  }

  for custody in ledger.custody {
    if custody is :held(id) {
      expect works_from(town, id, log.day) or log.day == town.last_day
    }
  }
}

// How many of the building's open addresses the worker could interview.
fn spoken(worker: Worker, building: Building) -> Int {
  building.cases.count(case => case.is_open() and worker.languages.has(case.language))
}

// A building is only recalled if there's a day left to move it. For overload, there has to be a
// colleague who could do as much there afterwards.
fn check_recalls(town: Scenario, office: Office, log: DayLog) {
  for event in log.events {
    :moved(:recall(id, holder, reason)) = event else continue
    expect log.day < town.last_day
    if reason is not :overloaded { continue }
    building = office.buildings[id]
    expect List.filled_by(town.workers.size, other => other).any(other => {
      other != holder
        and works_from(town, other, log.day + 1)
        and spoken(town.workers[other], building) >= spoken(town.workers[holder], building)
    })
  }
}

data History { events: List<Event> = [], visits: List<Visit> = [] }

fn run_checked(town: Scenario) -> History {
  standing = without_impossible(town)
  var run = Simulation(town), history = History {}
  while not run.is_over() {
    first_serial = run.office.ledger.next_serial
    log = run.run_day()
    check_lists(town, log, history.visits)
    check_appointments(standing, log)
    check_histories(run, log, history.visits, first_serial)
    check_leavers(town, run.office.ledger, log)
    check_recalls(town, run.office, log)
    history.events.extend(log.events)
    history.visits.append(log.caseloads.flat_map(caseload => caseload.visits))
  }

  history.events.append(run.hand_in())
  check_count(town, run.office, history.visits)
  history
}

test "the rules hold on a bad network" (seed: Int) { _ = run_checked(rough_town(seed)) }

test "the rules hold when time is short and workers leave" {
  _ = run_checked(hurried_town(each(0..500)))
}

test "the rules hold whatever supervisors ask for" (seed: Int) {
  _ = run_checked(with_requests(each(rough_town(seed), hurried_town(seed), booked_up_town(seed))))
}

test "the invented towns have releases, expiries, late records and conflicts" {
  var events = List<Event>()
  for seed in 0..200 { events.append(run_checked(rough_town(seed)).events) }
  expect events.count(event => event is :moved(:recall(_, _, :overloaded))) > 50
  expect events.count(event => event is :returned(back) and back.cause is :released) > 50
  expect events.count(event => event is :returned(back) and back.cause is :expired) > 50
  expect events.count(event => event is :late(_)) > 50
  expect events.count(event => event is :conflict(_)) > 10
}

test "the rules hold when nothing gets through" (seed: Int) {
  town = invent_town(seed, Faults { loss_percent: 100 }, 100)
  expect run_checked(town).visits.all(visit => visit.day <= town.lease_days)
}

test "on a perfect network nobody is interviewed twice" (seed: Int) {
  interviews =
    run_checked(invent_town(seed, Faults {}, 100)).visits.filter(visit => visit.is_interview())
  expect Set.of(interviews.map(visit => visit.address)).size == interviews.size
}

test "given time, every address that a worker can interview is settled" (seed: Int) {
  var town = each(rough_town(seed), with_requests(rough_town(seed)))
  town.last_day = 400
  town.lease_days += 6
  for edit worker in town.workers { worker.capacity = max(worker.capacity, 4) }
  made = run_checked(town).visits
  for address in addresses_of(town) {
    is_spoken = town.workers.any(worker => worker.languages.has(town.case(address).language))
    expect is_settled(address, made) == is_spoken
  }
}

test "a census runs as if its impossible appointments had never been booked" (seed: Int) {
  town = each(rough_town(seed), booked_up_town(seed))
  expect run_checked(town) == run_checked(without_impossible(town))
}

test "a building's own appointments never keep it at the office" (seed: Int) {
  var town = booked_up_town(seed)
  town.buildings.truncate(1)
  file = town.buildings[0].cases
  is_workable = town.workers.any(worker => {
    worker.capacity >= file.size and file.any(case => worker.languages.has(case.language))
  })

  var run = Simulation(town)
  expect run.run_day().caseloads.any(caseload => caseload.addresses.size > 0) == is_workable
}

// Whether the worker has no visit to make, today or within a lease, while a building that they
// could take instead is on nobody's list. One whose own appointments are all distant can wait.
fn is_idle_beside(
  town: Scenario,
  office: Office,
  log: DayLog,
  id: WorkerId,
  building: Size,
) -> Bool {
  (worker, caseload) = (town.workers[id], log.caseloads[id])
  listed = caseload.addresses.map(address => copy town.case(address))
  waiting = office.buildings[building].cases
  (held, needs) = (Needs.of(listed, log.day), Needs.of(waiting, log.day))
  near = log.day + town.lease_days
  caseload.visits.is_empty()
    and not worker.days_off.has(log.day)
    and held.bookings.all(booking => booking.appointment.day > near)
    and log.caseloads.all(other => other.addresses.all(address => address.building != building))
    and (needs.first_appointment_day() else 0) <= near
    and needs.spoken_by(worker) > 0
    and needs.open() <= worker.capacity
    and Workload(worker).can_keep(Needs.of(listed + waiting, log.day))
}

// Tablets seldom get stuck, so this tries many towns, with little room on each tablet.
test "on a perfect network nobody stays idle while work that they could do waits" {
  town = with_small_tablets(invent_town(each(0..1000), Faults {}, 100), smallest: 1)
  standing = without_impossible(town)
  var run = Simulation(town), idle_days = Map<(WorkerId, Size), Int>()
  while not run.is_over() {
    log = run.run_day()

    // A worker may be keeping room for a building that's on its way from a colleague.
    if log.events.any(event => event is :moved(:recall(_, _, :language | :overloaded))) { continue }
    for id in 0..town.workers.size {
      for building in 0..town.buildings.size {
        edit days = idle_days.get_or_insert((id, building), 0)
        days = if is_idle_beside(standing, run.office, log, id, building) { days + 1 } else { 0 }
        expect days <= 2
      }
    }
  }
}

// Whether the building has a near appointment, and could fit by then if the worker finished all
// that they may: everything but the addresses that are booked from that day to the end of a lease.
fn may_fit_in_time(worker: Worker, held: [Case], waiting: [Case], today: Day, near: Day) -> Bool {
  first = waiting.filter_map(case => case.upcoming_appointment(today)?.day).min() else return false
  staying =
    held.count(case => case.upcoming_appointment(first) is some(booked) and booked.day <= near)
  first <= near and staying + waiting.count(case => case.is_open()) <= worker.capacity
}

// Unlike the test above, this one has the workers who are busy or have near appointments too.
test "on a perfect network a worker only goes without a building for one that may fit in time" {
  town = with_small_tablets(invent_town(each(0..1000), Faults {}, 100), smallest: 1)
  var run = Simulation(town)
  while not run.is_over() {
    log = run.run_day()

    // Room may be kept for a building on its way from a colleague, or be on its way itself.
    if log.events.any(event => event is :moved(:recall(_, _, why)) and why != :finished) {
      continue
    }

    (ledger, files) = (run.office.ledger, run.office.buildings.map(building => copy building.cases))
    var waiting = List<List<Case>>()
    for building, custody in ledger.custody {
      if custody is :free { waiting.push(files[building]) }
    }

    for id, worker in town.workers {
      held = ledger.held_by(id)
      var workload = Workload(worker)
      for building in held {
        workload.add_within_limits(Needs.of(files[building], log.day))
      }

      goes_without = works_from(town, id, log.day) and waiting.any(file => {
        needs = Needs.of(file, log.day)
        needs.spoken_by(worker) > 0 and workload.has_room(needs) and workload.can_keep(needs)
      })

      // Room may have been saved before the rest of that night's buildings were placed.
      earlier = held
        .filter(building => not log.events.has(:moved(:assign(building, id))))
        .flat_map(building => files[building])
      near = log.day + town.lease_days
      expect not goes_without
        or waiting.any(file => may_fit_in_time(worker, earlier, file, log.day, near))
    }
  }
}

// The tests above would show little if the faults only went one way.
test "after the first day, neither reports nor orders get past a fault or to an offline tablet" {
  (faults, online_percent, reports_waiting, orders_waiting) = each(
    (Faults { loss_percent: 100 }, 100, 0, 0),
    (Faults { delay_percent: 100 }, 100, 1, 1),
    (Faults { delay_percent: 100, duplicate_percent: 100 }, 100, 2, 2),
    (Faults {}, 0, 0, 1),
  )
  town = Scenario { ..invent_town(1, faults, online_percent), lease_days: 5 }
  var run = Simulation(town)
  _ = run.run_day()
  leases = run.stations.map(station => station.tablet.lease)
  expect leases.all(lease => lease.expires == 5)

  _ = run.run_day()
  for id, station in run.stations {
    expect run.office.ledger.contacts[id].heard == 1 and station.tablet.lease == leases[id]
    expect station.uplink.parcels.size == reports_waiting
    expect station.downlink.parcels.size == orders_waiting
  }
}

test "a caseload has the tablet's own expiry date, though a later lease is on its way" {
  faults = Faults { delay_percent: 100, max_delay_days: 1 }
  town = Scenario { ..invent_town(1, faults, 100), lease_days: 5 }
  var run = Simulation(town)
  for _ in 1..=2 { _ = run.run_day() }
  expect run.run_day().caseloads.all(caseload => caseload.expires == 5)
  expect run.office.ledger.contacts.all(contact => contact.expires == 6)
}
