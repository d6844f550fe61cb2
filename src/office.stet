// The rules that the office follows. Each night it reads the reports that have come, starts the
// new day, takes the morning's phone calls and supervisors' requests, and sends out orders.
part helpline, requests, workloads
part proofs/helpline, proofs/office, proofs/requests, proofs/workloads

import ./appointments { cancel_impossible, is_vetted }
import ./cases {
  Address, Appointment, BuildingId, Call, CallOutcome, CallRecord, Case, Day, Lapse, Purpose,
  Refusal, Visit, WorkerId, file_continues,
}
import ./earmarks { Earmark, Reply, Request, requests_in_turn }
import ./ledger { Custody, Lease, LeaseDays, Ledger, Return }
import ./messages { Files, Orders, Report }
import ./planner { Move, Reason, assigns, is_working, planned_amount, recalls, will_hold }
import ./sites { Site, has_near_appointment }
import ./workers {
  Booking, Demand, Needs, Worker, Workload, asks_for, can_meet, is_keepable,
  keepable_means_demands_met, takes,
}

pub data Building { neighborhood: Text?, cases: List<Case>, request: Request? = none }

// What a supervisor is told.
pub type Event =
  | late(Visit)  // It arrived after its building had left that worker.
  | conflict(Address)
  | returned(Return)
  | called(Address, CallOutcome)
  | replied(building: BuildingId, worker: WorkerId, Reply)
  | moved(Move)

pub type Office {
  pub readonly workers: List<Worker>,
  pub readonly buildings: List<Building>,
  pub readonly ledger: Ledger,
  pub readonly earmarks: List<Earmark>,  // One for each building.
  in_touch: Set<WorkerId> = Set(),  // Those who have sent a new report since the last day started.

  // The buildings as they stood on the last night that each was free to be assigned.
  pub readonly when_last_free: ProofOnly<List<Building>>,
}
  claim @ledger.contacts.size == @workers.size
  claim @ledger.custody.size == @buildings.size and all_continue(@buildings, @when_last_free)
  claim are_within_limits(@workers, @buildings, @ledger)
  claim @earmarks.size == @buildings.size

// Each worker has room for all that they hold, and can keep all its appointments.
spec fn are_within_limits(workers: [Worker], buildings: [Building], ledger: Ledger) -> Bool {
  every id, worker in workers {
    every demand: Demand {
      can_meet(worker, demand, held_amount(buildings, ledger, id, demand))
    }
  }
}

// How many of the addresses in the worker's buildings make the demand.
spec fn held_amount(buildings: [Building], ledger: Ledger, worker: Int, demand: Demand) -> Int {
  range_list(0, buildings.size).sum(building => {
    if not ledger.holds(worker, building) { return 0 }
    buildings[building].cases.count(case => asks_for(case, demand, ledger.today))
  })
}

pub spec fn all_continue(buildings: [Building], earlier: [Building]) -> Bool {
  buildings.size == earlier.size
    and every id, building in buildings { file_continues(building.cases, earlier[id].cases) }
}

pub spec fn are_vetted(buildings: [Building], booked: [Building], workers: [Worker]) -> Bool {
  buildings.size == booked.size
    and every id, building in buildings { is_vetted(building.cases, booked[id].cases, workers) }
}

pub fn Office.new(
  workers: [Worker],
  booked: [Building],
  lease_days: LeaseDays,
  last_day: Day,
) -> Office {
  claim are_vetted(result.buildings, booked, workers)
  claim every id, building in booked {
    result.earmarks[id]
      == if building.request is some(asked) { Earmark.requested(asked) } else { Earmark.unmarked }
  }

  var buildings = copy booked
  for edit building in buildings { cancel_impossible(edit building.cases, workers) }
  ledger = Ledger(buildings.size, workers.size, lease_days, last_day)
  earmarks = booked.map(building => Earmark(building.request))
  Office { workers, buildings, ledger, earmarks, when_last_free: proof_only(buildings) }
}

pub fn Office.case(self, address: Address) -> read Case {
  @buildings[address.building].cases[address.unit]
}

// The appointments that weren't kept, by address and then in the order asked.
pub fn Office.lapses(self) -> List<(Address, Lapse)> {
  claim result.all_distinct(pair => (pair.0, pair.1.turn))
  claim every address: Address {
    every lapse: Lapse {
      result.has((address, lapse)) == has_lapse(@buildings, address, lapse)
    }
  }

  var lapses = List<(Address, Lapse)>()
  for building in 0..@buildings.size {
    for unit, case in @buildings[building].cases {
      for turn in 0..case.calls.size + 1 {
        invariant lists_lapses_before(lapses, @buildings, building, unit, turn)

        if case.lapse(turn) is some(lapse) { lapses.push((Address { building, unit }, lapse)) }
      }
    }
  }

  lapses
}

pub spec fn has_lapse(buildings: [Building], address: Address, lapse: Lapse) -> Bool {
  Address { building, unit } = address
  building < buildings.size
    and unit < buildings[building].cases.size
    and buildings[building].cases[unit].lapse(lapse.turn) == lapse
}

pub spec fn is_on_file(buildings: [Building], visit: Visit) -> Bool {
  Address { building, unit } = visit.address
  building < buildings.size
    and unit < buildings[building].cases.size
    and buildings[building].cases[unit].visits.has(visit)
}

// No case has a visit to some other address.
pub spec fn are_filed_by_address(buildings: [Building]) -> Bool {
  every id, building in buildings {
    every unit, case in building.cases {
      every visit in case.visits { visit.address.building == id and visit.address.unit == unit }
    }
  }
}

// Every visit is kept, whoever holds its building now.
pub fn Office.receive(edit self, report: Report) -> List<Event> {
  claim every visit: Visit {
    is_on_file(@buildings, visit) == (is_on_file(old @buildings, visit) or report.visits.has(visit))
  }

  claim every event in result { event is :late(_) | :conflict(_) }
  claim @earmarks == old @earmarks
  claim all_continue(@buildings, old @buildings)
  claim if are_filed_by_address(old @buildings) { are_filed_by_address(@buildings) }
  claim @ledger.honors(old @ledger) and @ledger.today == old @ledger.today
  claim every id, contact in @ledger.contacts {
    contact.following == (old @ledger).contacts[id].following
      or (id == report.worker and contact.following == report.following)
  }

  claim every id, contact in @ledger.contacts {
    earlier = (old @ledger).contacts[id].heard
    contact.heard == if id == report.worker { max(earlier, report.date) } else { earlier }
  }

  if report.date > @ledger.contacts[report.worker].heard { _ = @in_touch.add(report.worker) }
  @ledger.hear(report.worker, report.date, report.following)

  var events = List<Event>()
  for at, visit in report.visits {
    invariant every other: Visit {
      is_on_file(@buildings, other)
        == (is_on_file(old @buildings, other) or report.visits[..at].has(other))
    }

    address = visit.address
    edit case = @buildings[address.building].cases[address.unit]
    had_conflict = case.has_conflict()
    if not case.record(visit) { continue }
    if @ledger.custody[address.building].worker() != visit.worker { events.push(:late(visit)) }
    if case.has_conflict() and not had_conflict { events.push(:conflict(address)) }
  }

  proof stays_within_limits(old self, @buildings, @ledger)
  events
}

// `calls` are the new day's.
pub fn Office.start_day(edit self, calls: [Call] = []) -> List<Event> {
  claim @ledger.honors(old @ledger) and @ledger.contacts == old @ledger.contacts
  claim @ledger.today == old @ledger.today + 1

  // Every call is filed, and nothing else in the files changes.
  claim every call in calls { is_taken(@buildings, call, @ledger.today) }
  claim adds_only_calls(@buildings, old @buildings)
  claim every visit: Visit {
    is_on_file(@buildings, visit) == is_on_file(old @buildings, visit)
  }

  // A building goes to a new worker with all that the office knows of it. One that's handed back
  // during its recall has no new worker.
  claim every id, building in @buildings {
    every worker: WorkerId {
      if @ledger.holds(worker, id) and not (old @ledger).holds(worker, id) {
        @when_last_free[id].cases == building.cases
          or ((old @ledger).custody[id].worker() == worker
            and announces_handover(result, id, worker))
      }
    }
  }

  // A worker with no working day left gets no building, and keeps none before the last day.
  claim every building in 0..@buildings.size {
    every worker: WorkerId {
      if @ledger.holds(worker, building) and not is_working(@workers, worker, @ledger) {
        @ledger.today >= @ledger.last_day and (old @ledger).holds(worker, building)
      }
    }
  }

  // A request stands until the supervisor is told that it's handed over or dropped. From its date
  // until then, nobody else gets the building.
  claim every id, earmark in old @earmarks {
    if earmark is :requested(asked) | :recalled(asked) and not announces_drop(result, id) {
      if announces_handover(result, id, asked.worker) {
        @earmarks[id] == :handed(asked.worker)
      } else {
        @earmarks[id] == earmark
          or (asked.day <= @ledger.today and @earmarks[id] == :recalled(asked))
      }
    }
  }

  claim every id, earmark in old @earmarks {
    if earmark is :requested(asked) | :recalled(asked)
        and asked.day <= @ledger.today
        and not announces_drop(result, id) {
      (every worker: WorkerId {
        if @ledger.holds(worker, id) { worker == asked.worker or (old @ledger).holds(worker, id) }
      }) and every event in result { not (event is :moved(:assign(given, _)) and given == id) }
    }
  }

  // No request waits for a worker who has no working day left.
  claim every earmark in @earmarks {
    if earmark is :requested(asked) | :recalled(asked) and asked.day <= @ledger.today {
      is_working(@workers, asked.worker, @ledger)
    }
  }

  // A building stays marked as handed over until it's recalled or expires, and so long as it is, it
  // isn't recalled for overload.
  claim every id, earmark in old @earmarks {
    if earmark is :handed(worker)
        and (old @ledger).holds(worker, id)
        and @ledger.is_leased(worker)
        and @ledger.holds(worker, id) {
      @earmarks[id] == earmark
    }
  }

  claim every event in result {
    if event is :moved(:recall(id, worker, :overloaded)) {
      id < @earmarks.size
        and (old @earmarks)[id] != :handed(worker)
        and @earmarks[id] != :handed(worker)
    }
  }

  // A release is only announced once it has been reported.
  claim every event in result {
    if event is :returned(back) and back.cause is :released {
      (old @ledger).has_release(back)
        and @when_last_free[back.building].cases == @buildings[back.building].cases
    }
  }

  // A new recall can't be answered by a report that has already been sent.
  claim every id, custody in @ledger.custody {
    if custody is :recalled(recall) {
      custody == (old @ledger).custody[id] or recall.first_serial >= (old @ledger).next_serial
    }
  }

  // What goes to a new worker only grows, and stays as it is while a tablet may have the building.
  claim all_continue(@when_last_free, old @when_last_free)
  claim every lease: Lease {
    if (old @ledger).backs(lease) and @ledger.is_live(lease) {
      every building in lease.buildings {
        identical(@when_last_free[building], (old @when_last_free)[building])
      }
    }
  }

  returns = @ledger.start_day()
  proof stays_within_limits(old self, @buildings, @ledger)
  var sites = @buildings.map(building => site_of(building, @ledger.today))
  unfinished = returns.filter(returned => sites[returned.building].needs.open() > 0)
  called = @take_calls(calls, edit sites)
  @when_last_free = proof_only(
    range_list(0, @buildings.size).map(id => {
      if @ledger.custody[id] is :free { @buildings[id] } else { @when_last_free[id] }
    })
  )

  end_earmarks(edit @earmarks, @ledger)
  replies = @take_requests(sites)

  moves = planner.plan(@ledger, @workers, sites, @in_touch, @earmarks)
  spec before = @ledger
  for at, move in moves {
    invariant @ledger.custody.size == before.custody.size and every id, custody in @ledger.custody {
      custody == before.custody[id] or before.custody[id] is :free or custody is :recalled(_)
    }

    invariant every building in 0..@buildings.size {
      every worker: WorkerId {
        if @ledger.holds(worker, building) { will_hold(before, moves[..at], building, worker) }
      }
    }

    invariant every id, custody in @ledger.custody {
      custody == before.custody[id]
        or (before.is_free(id) and assigns(moves[..at], id))
        or (not before.is_free(id) and recalls(moves[..at], id))
    }

    carry_out(edit @ledger, move)
  }

  prove every id in 0..@workers.size {
    every demand: Demand {
      held_amount(@buildings, @ledger, id, demand)
        <= planned_amount(before, sites, moves, id, demand)
    }
  }

  @in_touch.clear()

  spec told = replies
  events = unfinished.map(returned => Event.returned(returned))
    + called
    + replies
    + moves.map(move => Event.moved(move))
  prove every id in 0..@buildings.size {
    announces_drop(events, id) == announces_drop(told, id) and every worker: WorkerId {
      announces_handover(events, id, worker) == announces_handover(told, id, worker)
    }
  }

  events
}

// Having no working days left outranks any other reason.
fn Office.recall_notice(self, building: BuildingId, holder: WorkerId, reason: Reason) -> Event {
  has_left = @workers[holder].has_left(@ledger.today, @ledger.last_day)
  :moved(:recall(building, holder, if has_left { :no_working_days } else { reason }))
}

fn site_of(building: Building, today: Day) -> Site {
  claim describes(result, building, today)

  Site { neighborhood: building.neighborhood, needs: Needs.of(building.cases, today) }
}

fn carry_out(edit ledger: Ledger, move: Move) {
  proved require match move {
    :assign(building, _) => ledger.is_free(building)
    :recall(building, worker, _) =>
      ledger.holds(worker, building) and ledger.today < ledger.last_day
    :wait(_, _) => true
  }

  match move {
    :assign(building, worker) => ledger.assign(building, worker)
    :recall(building, _, _) => ledger.recall(building)
    :wait(_, _) => {}
  }
}

// Returns none for a tablet that has been silent for so long that a lease would be no use to it.
pub fn Office.orders(edit self, worker: WorkerId) -> Orders? {
  claim @ledger.honors(old @ledger) and @ledger.contacts == old @ledger.contacts
  claim @ledger.today == old @ledger.today and @earmarks == old @earmarks
  claim if result is some(orders) {
    orders.lease.worker == worker
      and @ledger.backs(orders.lease)
      and orders.heard == @ledger.contacts[worker].heard
  }

  claim @ledger.next_serial >= old @ledger.next_serial
  claim if result is some(orders) { orders.lease.serial >= old @ledger.next_serial }

  // The lease lists exactly the buildings that the worker holds.
  claim (result is not none) == @ledger.has_current_lease(worker)
  claim if result is some(orders) {
    every building: BuildingId {
      orders.lease.buildings.has(building) == @ledger.holds(worker, building)
    }
  }

  // Each building goes out whole, with its appointments and every visit that the office knows of.
  claim if result is some(orders) {
    every building in orders.lease.buildings {
      orders.files.get(building) == @buildings[building].cases
    }
  }

  if not @ledger.has_current_lease(worker) { return none }
  lease = @ledger.issue(worker)
  var files = Files()
  for building in lease.buildings { files[building] = @buildings[building].cases }

  Orders { lease, files, heard: @ledger.contacts[worker].heard }
}
