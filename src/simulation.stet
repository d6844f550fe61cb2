// Runs the office and the tablets a day at a time. They share nothing but the messages that the
// network lets through, and the date.
import random { Rng }
import ./cases { Address, Day, Visit, WorkerId }
import ./ledger { Ledger }
import ./messages { Orders, Report }
import ./network { Channel, Faults }
import ./office { Event, Office }
import ./scenario { Scenario }
import ./tablet { Tablet }

// One worker's day.
pub data Caseload {
  was_online: Bool,
  expires: Day,
  addresses: List<Address>,  // The active list, before the first visit.
  visits: List<Visit>,
}

pub data DayLog { day: Day, events: List<Event>, caseloads: List<Caseload> }

// A tablet, with the messages on their way to and from it.
pub data Station { tablet: Tablet, uplink: Channel<Report>, downlink: Channel<Orders> }

pub type Simulation {
  scenario: read Scenario,
  pub readonly office: Office,
  pub readonly stations: List<Station>,
  rng: Rng,
}
  claim @stations.size == @office.ledger.contacts.size
  claim every id, station in @stations { is_accounted_for(station, id, @office.ledger) }

// The ledger backs every lease that the tablet has or may yet get, and the office never hears of a
// release that the tablet hasn't made.
spec fn is_accounted_for(station: Station, id: Int, ledger: Ledger) -> Bool {
  lease = station.tablet.lease
  lease.worker == id
    and ledger.backs(lease)
    and ledger.contacts[id].following <= lease.serial
    and (every parcel in station.uplink.parcels {
      parcel.message.worker == id and parcel.message.following <= lease.serial
    })
    and (every parcel in station.downlink.parcels {
      parcel.message.lease.worker == id and ledger.backs(parcel.message.lease)
    })
}

pub fn Simulation.new(scenario: Scenario) -> Simulation {
  Simulation {
    scenario,
    office: Office(scenario.workers, scenario.buildings, scenario.lease_days),
    stations: List.filled_by(scenario.workers.size, id => Station {
      tablet: Tablet(id, scenario.workers[id]),
      uplink: Channel(),
      downlink: Channel(),
    }),
    rng: random.new(scenario.seed),
  }
}

// The census ends on its last day, or as soon as the office knows that nothing is open.
pub fn Simulation.is_over(self) -> Bool {
  @office.ledger.today >= @scenario.last_day
    or @office.buildings.all(building => building.cases.all(case => not case.is_open()))
}

// Runs a night's messages, and then the day's work.
pub fn Simulation.run_day(edit self) -> DayLog {
  // No two tablets have the same address on their lists, or even addresses in the same building.
  claim every i, first in result.caseloads {
    every j, second in result.caseloads {
      i == j or every a in first.addresses {
        every b in second.addresses { a.building != b.building }
      }
    }
  }

  today = @office.ledger.today + 1

  // The tablets are loaded at the office for the first day, with no network in between.
  faults = if today == 1 { Faults {} } else { @scenario.faults }
  online = @scenario.coverage.map(coverage => today == 1 or coverage.connects(today, edit @rng))

  var events = List<Event>()
  for id in 0..@stations.size { events.append(@upload(id, today, online[id], faults)) }
  events.append(@office.start_day())
  for id in 0..@stations.size { @download(id, today, online[id], faults) }

  var caseloads = List<Caseload>()
  for id in 0..@stations.size {
    invariant caseloads.size == id
    invariant every worker, caseload in caseloads {
      is_in_custody(caseload, worker, @office.ledger)
    }

    caseloads.push(@work(id, online[id]))
  }

  DayLog { day: today, events, caseloads }
}

// The office is always online, so a delayed report may reach it while the tablet isn't.
fn Simulation.upload(
  edit self,
  id: WorkerId,
  today: Day,
  is_online: Bool,
  faults: Faults,
) -> List<Event> {
  edit station = @stations[id]
  if is_online {
    station.uplink.send(station.tablet.report(today), today, faults, edit @rng)
  }

  var events = List<Event>()
  for report in station.uplink.collect(today) { events.append(@office.receive(report)) }
  events
}

fn Simulation.download(edit self, id: WorkerId, today: Day, is_online: Bool, faults: Faults) {
  edit station = @stations[id]
  if @office.orders(id) is some(orders) { station.downlink.send(orders, today, faults, edit @rng) }
  if not is_online { return }
  for orders in station.downlink.collect(today) { station.tablet.receive(orders) }
}

spec fn is_in_custody(caseload: Caseload, id: Int, ledger: Ledger) -> Bool {
  every address in caseload.addresses {
    address.building < ledger.custody.size and ledger.custody[address.building].worker() == id
  }
}

fn Simulation.work(edit self, id: WorkerId, was_online: Bool) -> Caseload {
  claim identical(@office, old @office) and is_in_custody(result, id, @office.ledger)

  today = @office.ledger.today
  edit tablet = @stations[id].tablet
  addresses = tablet.active_list(today)
  var visits = List<Visit>()
  for address in tablet.route(today) {
    has_appointment = tablet.case(address).upcoming_appointment(today) is not none
    household = @scenario.households[address.building][address.unit]
    visits.push(tablet.record(address, today, household.answer(has_appointment, edit @rng)))
  }

  Caseload { was_online, expires: tablet.lease.expires, addresses, visits }
}

// When the census is over, the tablets come back to the office, which reads what they still hold.
pub fn Simulation.hand_in(edit self) -> List<Event> {
  date = @office.ledger.today + 1
  var events = List<Event>()
  for station in @stations { events.append(@office.receive(station.tablet.report(date))) }
  events
}
