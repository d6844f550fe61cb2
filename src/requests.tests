// Whole censuses with supervisors' requests, beside a slow model of NOTES.md's rule for them. The
// model keeps its own record of who has what, from the events. It only asks the office for its
// files, and for the dates of the tablets' reports.
import ./cases { Address, Case, Day, WorkerId }
import ./earmarks { Hindrance, Reply }
import ./ledger { Contact }
import ./network { Faults }
import ./office { Event, Office }
import ./scenario { Scenario }
import ./simulation { DayLog, Simulation }
import ./towns {
  booked_up_town, could_keep, crowded_town, hurried_town, invent_town, rough_town, with_calls,
  with_requests, works_from,
}

type Place = office | holder(WorkerId) | leaving(WorkerId)
type Stage = pending | recalled | staying | over

type Model { town: Scenario, places: List<Place>, stages: List<Stage>, contacts: List<Contact> }

// The building's open addresses, each with its coming appointment.
fn open_at(office: Office, building: Size) -> List<Case> {
  office.buildings[building].cases
    .filter(case => case.is_open())
    .map(case => Case(case.language, case.upcoming_appointment(office.ledger.today), 1))
}

fn Model.named(self, building: Size) -> WorkerId? { @town.buildings[building].request?.worker }

// Whether the building was recalled for this worker, and takes its turn before the other.
fn Model.goes_before(self, office: Office, building: Size, other: Size, id: WorkerId) -> Bool {
  if @stages[building] is not :recalled or @named(building) != id { return false }
  @stages[other] is not :recalled or rank(office, building) < rank(office, other)
}

fn rank(office: Office, building: Size) -> (Int, Size) {
  hours =
    open_at(office, building).filter_map(case => case.prebooked.map(at => at.day * 24 + at.hour))
  (hours.min() else Int.max_value(), building)
}

// What the office should say of the request. `queued` addresses already wait for its worker,
// besides those that were recalled for them.
fn Model.events(self, office: Office, building: Size, id: WorkerId, queued: Int) -> List<Event> {
  (worker, today, place) = (@town.workers[id], office.ledger.today, @places[building])
  here = open_at(office, building)
  var load = copy here
  for other, where_it_is in @places {
    is_theirs = where_it_is == :holder(id) or @goes_before(office, other, building, id)
    if other != building and is_theirs { load.append(open_at(office, other)) }
  }

  heard = office.ledger.contacts[id].heard
  is_reachable = heard > @contacts[id].heard and heard + @town.lease_days > today
  is_able = load.size <= worker.capacity and could_keep(worker, load)
  first_booked = here.filter_map(case => case.prebooked?.day).min()
  is_near = first_booked is some(day) and day - today <= @town.lease_days
  reply: Reply = match place {
    _ if not here.any(case => worker.languages.has(case.language)) => :dropped(:language)
    _ if not works_from(@town, id, today) => :dropped(:no_working_days)
    _ if place != :holder(id) and not is_reachable => :waiting
    :holder(holder) => if holder == id { :handed } else { :waiting }
    _ if is_able and (place == :office or place == :leaving(id)) => :handed
    _ if not could_keep(worker, load) => :dropped(:appointments)
    _ if not is_able and (here.size > worker.capacity or is_near) => :dropped(:room)
    else => :waiting
  }

  replied = Event.replied(building, id, reply)
  :holder(holder) = place else return [replied]
  is_recalled = holder != id
    and reply == :waiting
    and is_reachable
    and is_able
    and works_from(@town, id, today + 1)
    and load.size + queued <= worker.capacity
    and first_booked != today
  if not is_recalled { return [replied] }
  has_left = not works_from(@town, holder, today)
  [:moved(:recall(building, holder, if has_left { :no_working_days } else { :request })), replied]
}

fn Model.is_waiting(self, building: Size, today: Day) -> Bool {
  @stages[building] is :pending | :recalled
    and @town.buildings[building].request is some(asked)
    and asked.day <= today
}

fn Model.take_away(edit self, building: Size, place: Place) {
  @places[building] = place
  if @stages[building] is :staying { @stages[building] = :over }
}

// This checks rules 8 and 9 too.
fn Model.follow(edit self, event: Event, today: Day) {
  match event {
    :returned(back) => @take_away(back.building, :office)
    :moved(:recall(building, holder, reason)) => {
      if reason is :overloaded {
        expect @stages[building] is not :staying and not @is_waiting(building, today)
      }

      @take_away(building, :leaving(holder))
    }
    :moved(:assign(building, worker)) => {
      expect not @is_waiting(building, today)
      @places[building] = :holder(worker)
    }
    :moved(:wait(building, _)) => expect not @is_waiting(building, today)
    :replied(building, worker, :handed) => {
      @places[building] = :holder(worker)
      @stages[building] = :staying
    }
    :replied(building, _, :dropped(_)) => @stages[building] = :over
    :replied(_, _, :waiting) | :late(_) | :conflict(_) | :called(_, _) => {}
  }
}

// No request is taken before the buildings that were recalled for its worker.
fn Model.take_requests(edit self, office: Office, today: Day) -> List<Event> {
  var left = List.filled_by(@places.size, building => building)
  left.retain(building => @is_waiting(building, today))
  var told = @places.map(_ => List<Event>()), queued = List.filled(@town.workers.size, Int(0))
  while not left.is_empty() {
    var building = left[0]
    id = @named(building) else panic("it's waiting")
    for other in left {
      if @goes_before(office, other, building, id) { building = other }
    }

    left.retain(other => other != building)
    told[building] = @events(office, building, id, queued[id])
    for event in told[building] { @follow(event, today) }
    if told[building][0] is :moved(_) { @stages[building] = :recalled }
    if @stages[building] is :pending and @places[building] is not :holder(_) {
      queued[id] += open_at(office, building).size
    }
  }

  told.flat_map(events => events)
}

// The requests come in the scenario's order, after the calls and before anything that's planned.
fn Model.check_day(edit self, office: Office, log: DayLog) {
  var at = 0
  if log.events.find_last_where(event => event is not :moved(_) | :replied(_, _, _)) is some(last) {
    is_for_call = log.events[last] is :called(address, :booked(_))
      and log.events.get(last + 1) is some(:moved(:recall(building, holder, reason)))
      and building == address.building
      and reason is :appointment | :no_working_days
    at = last + if is_for_call { 2 } else { 1 }
  }

  for event in log.events[..at] { @follow(event, log.day) }
  expected = @take_requests(office, log.day)
  expect log.events[at..].first_items(expected.size) == expected
  for event in log.events[at + expected.size..] {
    expect event is :moved(move) and move is not :recall(_, _, :request)
    @follow(event, log.day)
  }

  @contacts = office.ledger.contacts
}

// Each building that's handed over is in that day's orders, which a perfect network delivers.
fn check_delivery(run: Simulation, log: DayLog) {
  for event in log.events {
    :replied(building, id, :handed) = event else continue
    is_recalled = log.events.has(:moved(:recall(building, id, :room)))
    expect run.stations[id].tablet.lease.buildings.has(building) != is_recalled
  }
}

fn run_checked(town: Scenario) -> List<Event> {
  var run = Simulation(town), events = List<Event>()
  var model = Model {
    town,
    places: town.buildings.map(_ => Place.office),
    stages: town.buildings.map(_ => Stage.pending),
    contacts: run.office.ledger.contacts,
  }

  while not run.is_over() {
    log = run.run_day()
    model.check_day(run.office, log)
    if town.faults == (Faults {}) and town.coverage.all(one => one.online_percent == 100) {
      check_delivery(run, log)
    }

    events.extend(log.events)
  }

  events
}

test "requests are taken as the model does, whatever the network does" (seed: Int) {
  town = each(
    rough_town(seed),
    hurried_town(seed),
    booked_up_town(seed),
    invent_town(seed, Faults {}, 100),
  )
  _ = run_checked(with_requests(each(town, with_calls(town))))
}

test "requests are taken as the model does, when they compete for one worker" {
  var town = crowded_town(each(0..500))
  town.faults.loss_percent = each(0, 30)
  _ = run_checked(with_calls(town))
}

test "the towns with requests have every reply" {
  var events = List<Event>()
  for seed in 0..500 {
    for town in [rough_town(seed), with_calls(hurried_town(seed))] {
      events.append(run_checked(with_requests(town)))
    }
  }

  replies = events.filter_map(event => if event is :replied(_, _, reply) { reply } else { none })
  expect replies.count(reply => reply is :handed) > 500
  expect replies.count(reply => reply is :waiting) > 500
  for why in Hindrance.all { expect replies.count(reply => reply == :dropped(why)) > 10 }
  expect events.count(event => event is :moved(:recall(_, _, :request))) > 50
}

test "a request has no effect before its date" (seed: Int) {
  plain = with_calls(rough_town(seed))
  var town = with_requests(plain)
  for edit building in town.buildings {
    if edit building.request is some(asked) { asked.day += 4 }
  }

  first = town.buildings.filter_map(building => building.request?.day).min() else town.last_day
  var run = Simulation(town), plain_run = Simulation(plain)
  for _ in 1..first {
    expect run.run_day() == plain_run.run_day() and run.is_over() == plain_run.is_over()
  }
}

// Only the planner may get in the way, by placing a near appointment ahead of a building with none.
test "on a perfect network, no request takes the place of a building that's recalled for one" {
  var near_recalls = 0
  for seed in 0..3000 {
    town = crowded_town(seed)
    var run = Simulation(town), due = List<Event>(), expecting = List<(Address, Day)>()
    while not run.is_over() {
      log = run.run_day()
      expect due.all(event => log.events.has(event))
      due.clear()
      for event in log.events {
        :moved(:recall(building, _, :request)) = event else continue
        id = town.buildings[building].request?.worker else panic("it's requested")
        first = first_appointment(run.office, building)
        if first is some((unit, day)) and day <= log.day + town.lease_days {
          expecting.push((Address { building, unit }, day))
          near_recalls += 1
        } else if log.events.any(other => other is :moved(:assign(_, taker)) and taker == id) {
          continue
        }

        due.push(:replied(building, id, :handed))
      }

      visited = log.caseloads.flat_map(caseload => caseload.visits.map(visit => visit.address))
      expect expecting.all(((address, day)) => day != log.day or visited.has(address))
    }
  }

  expect near_recalls > 50
}

// The unit that has the building's next appointment, and its day.
fn first_appointment(office: Office, building: Size) -> (Size, Day)? {
  var booked = List<(Size, Day)>()
  for unit, case in office.buildings[building].cases {
    if case.upcoming_appointment(office.ledger.today) is some(at) { booked.push((unit, at.day)) }
  }

  booked.min_by(((_, day)) => day)
}
