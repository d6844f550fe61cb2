// How the office takes households' phone calls. It goes by its own files, and a tablet only learns
// of a call from its next orders.
part of office

// A recalled building takes a night to come back, so a booking that moves it needs this much
// notice.
const days_to_move = 2

// `sites` say what each building asks of its worker, and are kept up to date for the planner.
fn Office.take_calls(edit self, calls: [Call], edit sites: List<Site>) -> List<Event> {
  proved require @has_sites(sites)
  claim @has_sites(sites)
  claim every call in calls { is_taken(@buildings, call, @ledger.today) }
  claim adds_only_calls(@buildings, old @buildings) and only_recalls(@ledger, old @ledger)
  claim every event in result { is_about_a_call(event) }

  if calls.is_empty() { return [] }
  var holdings = List.filled_by(@workers.size, id => @ledger.held_by(id))
  var events = List<Event>()
  for call in calls {
    invariant @has_sites(sites) and @has_holdings(holdings)
    invariant adds_only_calls(@buildings, old @buildings) and only_recalls(@ledger, old @ledger)

    building = call.address.building
    match call.purpose {
      :answer(residents) => events.append(@take_answer(call.address, residents))
      :appointment(asked) => {
        verdict = @judge(call.address, asked, sites, holdings)
        events.append(@take_booking(call.address, asked, verdict))
        if verdict is :refuse(_) { continue }
        if verdict is :book_and_recall(holder) { holdings[holder] = @ledger.held_by(holder) }
      }
    }

    sites[building] = site_of(@buildings[building], @ledger.today)
  }

  events
}

fn Office.take_answer(edit self, address: Address, residents: Size) -> List<Event> {
  claim adds_call(@buildings, old @buildings, address, CallRecord {
    day: @ledger.today,
    outcome: :answered(residents),
  })

  claim every event in result { is_about_a_call(event) }

  edit case = @buildings[address.building].cases[address.unit]
  had_conflict = case.has_conflict()
  case.record_call(CallRecord { day: @ledger.today, outcome: :answered(residents) })

  var events: List<Event> = [:called(address, :answered(residents))]
  if case.has_conflict() and not had_conflict { events.push(:conflict(address)) }

  // Unlike a booking, an answer only lightens a worker's load, so it needs no judging.
  proof stays_within_limits(old self, @buildings, @ledger)
  events
}

type Verdict = book | book_and_recall(holder: WorkerId) | refuse(Refusal)

fn Office.take_booking(
  edit self,
  address: Address,
  asked: Appointment,
  verdict: Verdict,
) -> List<Event> {
  proved require right_verdict(self, address, asked) == verdict
  claim adds_call(@buildings, old @buildings, address, CallRecord {
    day: @ledger.today,
    outcome: outcome_of(verdict, asked),
  })

  claim only_recalls(@ledger, old @ledger)
  claim every id, custody in @ledger.custody {
    if id == address.building and verdict is :book_and_recall(holder) {
      custody is :recalled(_) and (old @ledger).holds(holder, id)
    } else {
      custody == (old @ledger).custody[id]
    }
  }

  // A refusal changes nothing that the building asks of its worker.
  claim if verdict is :refuse(_) {
    every demand: Demand {
      @buildings[address.building].cases.count(case => asks_for(case, demand, @ledger.today))
        == (old @buildings)[address.building].cases.count(
          case => asks_for(case, demand, @ledger.today)
        )
    }
  }

  claim every event in result { is_about_a_call(event) }

  outcome = outcome_of(verdict, asked)
  edit case = @buildings[address.building].cases[address.unit]
  case.record_call(CallRecord { day: @ledger.today, outcome })
  var events: List<Event> = [:called(address, outcome)]
  if verdict is :book_and_recall(holder) {
    @ledger.recall(address.building)
    events.push(@recall_notice(address.building, holder, :appointment))
  }

  prove are_within_limits(@workers, @buildings, @ledger) by {
    if verdict is :refuse(_) {
      stays_within_limits(old self, @buildings, @ledger)
    } else {
      booking_is_within_limits(old self, @buildings, @ledger, address, asked)
    }
  }

  events
}

fn outcome_of(verdict: Verdict, asked: Appointment) -> CallOutcome {
  match verdict {
    :book | :book_and_recall(_) => :booked(asked)
    :refuse(why) => :refused(asked, why)
  }
}

// `holdings` has the buildings that each worker holds.
fn Office.judge(
  self,
  address: Address,
  asked: Appointment,
  sites: [Site],
  holdings: [List<BuildingId>],
) -> Verdict {
  proved require @has_sites(sites), @has_holdings(holdings)
  claim right_verdict(self, address, asked) == result

  case = @case(address)
  if not case.is_open() { return :refuse(:closed) }

  // The new appointment goes first, since it's the likeliest to rule a worker out.
  building = address.building
  neighbors = neighbors_bookings(@buildings[building].cases, address.unit, @ledger.today)
  diary = [Booking { appointment: asked, language: case.language }] + neighbors
  prove every demand: Demand {
    amount_if_booked(self, address, asked, demand) == amount_with(sites[building], diary, demand)
  }

  var if_anyone_is_able = Verdict.book
  if @ledger.custody[building] is :held(holder) {
    if @is_able(holder, holdings[holder], building, diary, sites) { return :book }
    can_move = @in_touch.has(holder)
      and neighbors.is_empty()
      and asked.day >= @ledger.today + days_to_move
      and @ledger.can_recall()
    if not can_move { return :refuse(:nobody_able) }
    if_anyone_is_able = :book_and_recall(holder)
  }

  for worker, held in holdings {
    if @is_able(worker, held, building, diary, sites) { return if_anyone_is_able }
  }

  :refuse(:nobody_able)
}

// The coming appointments of the building's other households.
fn neighbors_bookings(file: [Case], unit: Size, today: Day) -> List<Booking> {
  proved require unit < file.size
  claim result.is_empty() == not has_booked_neighbor(file, unit, today)
  claim every demand: Demand {
    demand is :room
      or result.count(booking => takes(booking, demand))
        == file.count(case => asks_for(case, demand, today))
          - Int(asks_for(file[unit], demand, today))
  }

  var bookings = List<Booking>()
  for other, case in file {
    invariant every demand: Demand {
      demand is :room
        or bookings.count(booking => takes(booking, demand))
          == file[..other].count(one => asks_for(one, demand, today))
            - Int(unit < other and asks_for(file[unit], demand, today))
    }

    if other != unit and case.upcoming_appointment(today) is some(appointment) {
      bookings.push(Booking { appointment, language: case.language })
    }
  }

  bookings
}

// Whether the worker could have the building with the ones that they hold, if `diary` were all its
// coming appointments.
fn Office.is_able(
  self,
  id: WorkerId,
  held: [BuildingId],
  building: BuildingId,
  diary: [Booking],
  sites: [Site],
) -> Bool {
  proved require @has_sites(sites), lists_held(held, @ledger, id), building < sites.size
  claim id < @workers.size
  claim result
    == (@ledger.contacts[id].expires >= @ledger.today and every demand: Demand {
      can_meet(
        @workers[id],
        demand,
        amount_elsewhere(self, id, building, demand) + amount_with(sites[building], diary, demand),
      )
    })

  worker = @workers[id]
  open = held.sum(other => if other == building { 0 } else { sites[other].needs.open() })
  prove every demand: Demand {
    held.sum(other => amount_unless(self, other, building, demand))
      == amount_elsewhere(self, id, building, demand)
  } by {
    held_list_adds_up(self, id, held, building, demand)
  }

  prove open == held.sum(other => amount_unless(self, other, building, :room))
  prove open + sites[building].needs.open()
    == amount_elsewhere(self, id, building, :room) + amount_with(sites[building], diary, :room)
  if not @ledger.has_current_lease(id) or open + sites[building].needs.open() > worker.capacity {
    return false
  }

  var kept = List<Booking>()
  for at, other in held {
    invariant every demand: Demand {
      demand is :room
        or kept.count(booking => takes(booking, demand))
          == held[..at].sum(done => amount_unless(self, done, building, demand))
    }

    if other != building { kept.extend(sites[other].needs.bookings) }
  }

  prove every demand: Demand {
    can_meet(worker, demand, kept.count(booking => takes(booking, demand)))
  } by {
    held_amount_splits(self, id, building, demand)
  }

  proof keepable_means_demands_met(worker, kept)
  proof keepable_means_demands_met(worker, kept + diary)
  worker.can_keep_beside(kept, diary)
}
