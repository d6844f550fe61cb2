// Runs the office and the tablets a day at a time. They share nothing but the messages that the
// network lets through, and the date.
part proofs/simulation

import random { Rng }
import ./cases { Address, Day, Visit, WorkerId, file_continues, has_calls_of, never_goes_back }
import ./ledger { Lease, Ledger, Serial }
import ./messages { Files, Orders, Report }
import ./network { Channel, Faults }
import ./office {
  Building, Event, Office, all_continue, are_filed_by_address, are_vetted, is_on_file, is_taken,
}
import ./scenario { Scenario }
import ./tablet { Tablet, files_continue, is_open_in }

// One worker's day.
pub data Caseload {
  was_online: Bool,
  expires: Day,
  addresses: List<Address>,  // The active list, before the first visit.
  visits: List<Visit>,
}

pub data DayLog { day: Day, events: List<Event>, caseloads: List<Caseload> }

// A tablet, with the messages on their way to and from it.
pub data Station { tablet: Tablet, uplink: Channel<Report>, downlink: Channel<Orders> }

pub type Simulation {
  scenario: read Scenario,
  pub readonly office: Office,
  pub readonly stations: List<Station>,
  rng: Rng,
  opened: ProofOnly<List<Building>>,              // The office's files before the first day.
  made: ProofOnly<List<Visit>> = proof_only([]),  // Every visit that a worker has made.
  mornings: ProofOnly<List<Morning>> = proof_only([]),
}
  // The workers, dates, languages and appointments are the scenario's, less those that don't stand.
  claim identical(@office.workers, @scenario.workers)
  claim @office.ledger.last_day == @scenario.last_day
  claim are_vetted(@opened, @scenario.buildings, @scenario.workers)
  claim all_continue(@office.when_last_free, @opened)

  // The ledger knows of every building that a tablet may be working on.
  claim @stations.size == @office.ledger.contacts.size
  claim every id, station in @stations { is_accounted_for(station, id, @office.ledger) }

  // A building's history travels with it, out to a tablet and back.
  claim every station in @stations { is_briefed(station, @office) }
  claim every id, station in @stations { releases_with_history(station, id, @office) }

  // No visit is lost. It's at the office, or still on its tablet.
  claim every visit in @made {
    is_on_file(@office.buildings, visit)
      or (visit.worker < @stations.size
        and @stations[visit.worker].tablet.unacknowledged.has(visit))
  }
  claim every id, station in @stations { acknowledges_truly(station, id, @office) }
  claim are_dated_by(@stations, @office.ledger, @office.ledger.today + 1)

  // No two visits look alike, so none is mistaken for a copy of another.
  claim @made.all_distinct(visit => visit)
  claim every visit in @made { visit.day <= @office.ledger.today }

  // The office gains no visit that wasn't made, and files none under another address.
  claim every visit: Visit {
    if is_on_file(@office.buildings, visit) {
      @made.has(visit) or is_on_file(@scenario.buildings, visit)
    }
  }
  claim if are_filed_by_address(@scenario.buildings) { are_filed_by_address(@office.buildings) }
  claim every id, station in @stations { carries_only(station, id, @made) }

  // No call is lost. Each is on file from its day on.
  claim every call in @scenario.calls {
    if 1 <= call.day <= @office.ledger.today { is_taken(@office.buildings, call, call.day) }
  }

  // No call is undone. Orders sent since a morning have its calls, as does a tablet that took them.
  claim every morning in @mornings { all_continue(@office.buildings, morning.buildings) }
  claim every station in @stations { is_told_of_calls(station, @mornings, @office.buildings) }

pub fn Simulation.new(scenario: Scenario) -> Simulation {
  office = Office(scenario.workers, scenario.buildings, scenario.lease_days, scenario.last_day)
  Simulation {
    scenario,
    opened: proof_only(office.buildings),
    office,
    stations: List.filled_by(scenario.workers.size, id => Station {
      tablet: Tablet(id, scenario.workers[id]),
      uplink: Channel(),
      downlink: Channel(),
    }),
    rng: random.new(scenario.seed),
  }
}

// The census ends on its last day, or as soon as the office knows that nothing is open and no
// call is still to come.
pub fn Simulation.is_over(self) -> Bool {
  claim every call in @scenario.calls {
    if result and 1 <= call.day <= @scenario.last_day {
      is_taken(@office.buildings, call, call.day)
    }
  }

  @office.ledger.today >= @scenario.last_day
    or (@office.buildings.all(building => building.cases.all(case => not case.is_open()))
      and @scenario.calls.all(call => call.day <= @office.ledger.today))
}

// Runs a night's messages, the morning's calls, and then the day's work.
pub fn Simulation.run_day(edit self) -> DayLog {
  // No two tablets have the same address on their lists, or even addresses in the same building.
  claim every i, first in result.caseloads {
    every j, second in result.caseloads {
      i == j or every a in first.addresses {
        every b in second.addresses { a.building != b.building }
      }
    }
  }

  // A building's open addresses are listed together.
  claim result.caseloads.size == @stations.size and every id, caseload in result.caseloads {
    is_whole(caseload, @stations[id].tablet, result.day)
  }

  // A worker has the appointments, calls and visits that the office had when it assigned each
  // building on their list.
  claim every id, caseload in result.caseloads {
    every address in caseload.addresses {
      has_history(@stations[id].tablet.files, address.building, @office)
    }
  }

  // After a release, that's every visit that the last worker made there.
  claim every event in result.events {
    if event is :returned(back) and back.cause is :released {
      every visit in old @made {
        if visit.worker == back.worker and visit.address.building == back.building {
          is_on_file(@office.when_last_free, visit)
        }
      }
    }
  }

  // The visits that mustn't be lost are the ones in the day's log, and each is to a listed address.
  claim every caseload in result.caseloads {
    every visit in caseload.visits { caseload.addresses.has(visit.address) }
  }

  claim @made == old @made + result.caseloads.flat_map(caseload => caseload.visits)

  // A tablet that follows orders sent since some morning lists nobody who had phoned an answer by
  // then, and has no appointment that had been replaced by then. It never goes back to older
  // orders.
  claim @mornings
    == old @mornings
      + [Morning { first_serial: old @office.ledger.next_serial, buildings: @office.buildings }]
  claim every id, caseload in result.caseloads {
    heeds_calls(caseload.addresses, @stations[id].tablet, @mornings)
      and @stations[id].tablet.lease.serial >= (old @stations)[id].tablet.lease.serial
  }

  today = @office.ledger.today + 1

  // The tablets are loaded at the office for the first day, with no network in between.
  faults = if today == 1 { Faults {} } else { @scenario.faults }
  online = @scenario.coverage.map(coverage => today == 1 or coverage.connects(today, edit @rng))

  var events = List<Event>()
  for id in 0..@stations.size {
    invariant every event in events { event is :late(_) | :conflict(_) }

    events.append(@upload(id, today, online[id], faults))
  }

  spec before = @office
  events.append(@office.start_day(@scenario.calls.filter(call => call.day == today)))
  spec morning = Morning {
    first_serial: old @office.ledger.next_serial,
    buildings: @office.buildings,
  }

  prove every station in @stations {
    is_told_of_calls(station, @mornings + [morning], @office.buildings)
  } by {
    older_orders_still_do(station, @mornings, before.buildings, morning)
  }

  @mornings = proof_only(@mornings + [morning])
  for id in 0..@stations.size { @download(id, today, online[id], faults) }

  var caseloads = List<Caseload>()
  for id in 0..@stations.size {
    invariant caseloads.size == id and are_dated_by(@stations, @office.ledger, @office.ledger.today)

    // A building is in one worker's custody at most, which is why no two lists can share it.
    invariant every worker, caseload in caseloads {
      is_in_custody(caseload, worker, @office.ledger)
    }

    caseloads.push(@work(id, online[id]))
  }

  DayLog { day: today, events, caseloads }
}

// The office is always online, so a delayed report may reach it while the tablet isn't.
fn Simulation.upload(
  edit self,
  id: WorkerId,
  today: Day,
  is_online: Bool,
  faults: Faults,
) -> List<Event> {
  proved require today == @office.ledger.today + 1
  claim @office.ledger.today == old @office.ledger.today
  claim every other, station in @stations {
    station.tablet.lease == (old @stations)[other].tablet.lease
  }

  claim every event in result { event is :late(_) | :conflict(_) }

  edit station = @stations[id]
  if is_online {
    station.uplink.send(station.tablet.report(today), today, faults, edit @rng)
  }

  var events = List<Event>()
  for report in station.uplink.collect(today) {
    // These keep the proof quick.
    invariant @office.ledger.honors(old @office.ledger)

    prove report.worker == id and report.following <= station.tablet.lease.serial

    events.append(@office.receive(report))
  }

  events
}

fn Simulation.download(edit self, id: WorkerId, today: Day, is_online: Bool, faults: Faults) {
  proved require are_dated_by(@stations, @office.ledger, @office.ledger.today)
  claim are_dated_by(@stations, @office.ledger, @office.ledger.today)
  claim every other, station in @stations {
    station.tablet.lease.serial >= (old @stations)[other].tablet.lease.serial
  }

  edit station = @stations[id]
  if @office.orders(id) is some(orders) {
    prove has_histories(orders.files, orders.lease, @office)
    prove has_calls(orders.files, orders.lease, @mornings, @office.buildings)
    station.downlink.send(orders, today, faults, edit @rng)
  }

  prove is_briefed(station, @office)
  if not is_online { return }
  for orders in station.downlink.collect(today) {
    invariant has_histories(station.tablet.files, station.tablet.lease, @office)
    invariant has_calls(station.tablet.files, station.tablet.lease, @mornings, @office.buildings)

    prove has_histories(orders.files, orders.lease, @office)
    prove has_calls(orders.files, orders.lease, @mornings, @office.buildings)
    station.tablet.receive(orders)
  }
}

fn Simulation.work(edit self, id: WorkerId, was_online: Bool) -> Caseload {
  proved require are_dated_by(@stations, @office.ledger, @office.ledger.today)
  proved require every visit in @made { visit.day < @office.ledger.today or visit.worker < id }
  claim every visit in result.visits {
    visit.day == @office.ledger.today and visit.worker == id and result.addresses.has(visit.address)
  }

  claim are_dated_by(@stations, @office.ledger, @office.ledger.today)
  claim identical(@office, old @office) and is_in_custody(result, id, @office.ledger)
  claim is_leased(result, @stations[id].tablet.lease, @office.ledger)
  claim is_whole(result, @stations[id].tablet, @office.ledger.today)
  claim heeds_calls(result.addresses, @stations[id].tablet, @mornings)
  claim @stations[id].tablet.lease == (old @stations)[id].tablet.lease
  claim every other, station in @stations {
    other == id or identical(station, (old @stations)[other])
  }

  claim @made == old @made + result.visits

  today = @office.ledger.today
  edit tablet = @stations[id].tablet
  addresses = tablet.active_list(today)
  route = tablet.route(today)
  var visits = List<Visit>()
  for at, address in route {
    invariant visits.size == at and every done, visit in visits { visit.address == route[done] }
    invariant tablet.unacknowledged == (old @stations)[id].tablet.unacknowledged + visits
    invariant has_histories(tablet.files, tablet.lease, @office)
    invariant files_continue(tablet.files, (old @stations)[id].tablet.files)

    // The household knows its latest appointment, though the tablet may not.
    has_appointment = tablet.case(address).upcoming_appointment(today) is some(booked)
      and @office.case(address).appointment() == booked
    household = @scenario.households[address.building][address.unit]
    visits.push(tablet.record(address, today, household.answer(has_appointment, edit @rng)))
  }

  prove has_calls(tablet.files, tablet.lease, @mornings, @office.buildings)
  proof list_heeds_calls(
    addresses,
    (old @stations)[id].tablet,
    tablet,
    @mornings,
    @office.buildings,
  )
  @made = proof_only(@made + visits)
  Caseload { was_online, expires: tablet.lease.expires, addresses, visits }
}

// When the census is over, the tablets come back to the office, which reads what they still hold.
pub fn Simulation.hand_in(edit self) -> List<Event> {
  // The office ends up with every visit that was made.
  claim every visit in @made { is_on_file(@office.buildings, visit) }

  date = @office.ledger.today + 1
  var events = List<Event>()
  for id, station in @stations {
    invariant every done in @stations[..id] {
      every visit in done.tablet.unacknowledged { is_on_file(@office.buildings, visit) }
    }

    events.append(@office.receive(station.tablet.report(date)))
  }

  events
}
