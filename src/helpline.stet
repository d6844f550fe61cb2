// How the office takes households' phone calls. It goes by its own files, and a tablet only learns
// of a call from its next orders.
part of office

// A recalled building takes a night to come back, so a booking that moves it needs this much
// notice.
const days_to_move = 2

// `sites` say what each building asks of its worker, and are kept up to date for the planner.
fn Office.take_calls(edit self, calls: [Call], edit sites: List<Site>) -> List<Event> {
  proved require @has_sites(sites)
  claim @has_sites(sites)
  claim every call in calls { is_taken(@buildings, call, @ledger.today) }
  claim adds_only_calls(@buildings, old @buildings) and only_recalls(@ledger, old @ledger)
  claim every event in result { is_about_a_call(event) }

  if calls.is_empty() { return [] }
  var workloads = @workloads(sites), events = List<Event>()
  groups = calls.chunks_by(call => call.address.building)
  prove every call in calls {
    any group in groups { group.has(call) }
  }

  for at, group in groups {
    invariant every done in groups[..at] {
      every call in done { is_taken(@buildings, call, @ledger.today) }
    }

    events.append(@take_calls_from(group[0].address.building, group, edit sites, edit workloads))
  }

  events
}

fn Office.take_calls_from(
  edit self,
  building: BuildingId,
  calls: [Call],
  edit sites: List<Site>,
  edit workloads: List<Workload>,
) -> List<Event> {
  proved require @has_sites(sites), @has_workloads(workloads, -1)
  proved require every call in calls { call.address.building == building }
  claim @has_sites(sites) and @has_workloads(workloads, -1)
  claim every call in calls { is_taken(@buildings, call, @ledger.today) }
  claim adds_only_calls(@buildings, old @buildings) and only_recalls(@ledger, old @ledger)
  claim every event in result { is_about_a_call(event) }

  // The calls may change what the building asks, or recall it, so no workload has it meanwhile.
  proof building_adds_its_share(self, building)
  if @ledger.custody[building] is :held(holder) { workloads[holder].remove(sites[building].needs) }
  var events = List<Event>()
  for call in calls {
    invariant @has_sites(sites) and @has_workloads(workloads, building)
    invariant adds_only_calls(@buildings, old @buildings) and only_recalls(@ledger, old @ledger)

    events.append(@take_call(call, edit sites, workloads))
  }

  proof building_adds_its_share(self, building)
  if @ledger.custody[building] is :held(holder) { workloads[holder].add(sites[building].needs) }
  events
}

// Here and in `judge`, the workloads leave out the caller's building.
fn Office.take_call(
  edit self,
  call: Call,
  edit sites: List<Site>,
  workloads: [Workload],
) -> List<Event> {
  proved require @has_sites(sites), @has_workloads(workloads, call.address.building)
  claim @has_sites(sites) and @has_workloads(workloads, call.address.building)
  claim is_taken(@buildings, call, @ledger.today)
  claim adds_only_calls(@buildings, old @buildings) and only_recalls(@ledger, old @ledger)
  claim every event in result { is_about_a_call(event) }

  events = match call.purpose {
    :answer(residents) => @take_answer(call.address, residents)
    :appointment(asked) => {
      verdict = @judge(call.address, asked, sites, workloads)
      told = @take_booking(call.address, asked, verdict)
      if verdict is :refuse(_) { return told }
      told
    }
  }

  building = call.address.building
  sites[building] = site_of(@buildings[building], @ledger.today)
  events
}

fn Office.take_answer(edit self, address: Address, residents: Size) -> List<Event> {
  claim adds_call(@buildings, old @buildings, address, CallRecord {
    day: @ledger.today,
    outcome: :answered(residents),
  })

  claim every event in result { is_about_a_call(event) }

  edit case = @buildings[address.building].cases[address.unit]
  had_conflict = case.has_conflict()
  case.record_call(CallRecord { day: @ledger.today, outcome: :answered(residents) })

  var events: List<Event> = [:called(address, :answered(residents))]
  if case.has_conflict() and not had_conflict { events.push(:conflict(address)) }

  // Unlike a booking, an answer only lightens a worker's load, so it needs no judging.
  proof stays_within_limits(old self, @buildings, @ledger)
  events
}

type Verdict = book | book_and_recall(holder: WorkerId) | refuse(Refusal)

fn Office.take_booking(
  edit self,
  address: Address,
  asked: Appointment,
  verdict: Verdict,
) -> List<Event> {
  proved require right_verdict(self, address, asked) == verdict
  claim adds_call(@buildings, old @buildings, address, CallRecord {
    day: @ledger.today,
    outcome: outcome_of(verdict, asked),
  })

  claim only_recalls(@ledger, old @ledger)
  claim every id, custody in @ledger.custody {
    if id == address.building and verdict is :book_and_recall(holder) {
      custody is :recalled(_) and (old @ledger).holds(holder, id)
    } else {
      custody == (old @ledger).custody[id]
    }
  }

  // A refusal changes nothing that the building asks of its worker.
  claim if verdict is :refuse(_) {
    every demand: Demand {
      @buildings[address.building].cases.count(case => asks_for(case, demand, @ledger.today))
        == (old @buildings)[address.building].cases.count(
          case => asks_for(case, demand, @ledger.today)
        )
    }
  }

  claim every event in result { is_about_a_call(event) }

  outcome = outcome_of(verdict, asked)
  edit case = @buildings[address.building].cases[address.unit]
  case.record_call(CallRecord { day: @ledger.today, outcome })
  var events: List<Event> = [:called(address, outcome)]
  if verdict is :book_and_recall(holder) {
    @ledger.recall(address.building)
    events.push(@recall_notice(address.building, holder, :appointment))
  }

  prove are_within_limits(@workers, @buildings, @ledger) by {
    if verdict is :refuse(_) {
      stays_within_limits(old self, @buildings, @ledger)
    } else {
      booking_is_within_limits(old self, @buildings, @ledger, address, asked)
    }
  }

  events
}

fn outcome_of(verdict: Verdict, asked: Appointment) -> CallOutcome {
  match verdict {
    :book | :book_and_recall(_) => :booked(asked)
    :refuse(why) => :refused(asked, why)
  }
}

fn Office.judge(
  self,
  address: Address,
  asked: Appointment,
  sites: [Site],
  workloads: [Workload],
) -> Verdict {
  proved require @has_sites(sites), @has_workloads(workloads, address.building)
  claim right_verdict(self, address, asked) == result

  case = @case(address)
  if not case.is_open() { return :refuse(:closed) }

  // The new appointment goes first, since it's the likeliest to rule a worker out.
  building = address.building
  open = sites[building].needs.open()
  neighbors = neighbors_bookings(@buildings[building].cases, address.unit, @ledger.today)
  diary = [Booking { appointment: asked, language: case.language }] + neighbors
  prove every demand: Demand {
    amount_if_booked(self, address, asked, demand) == amount_with(open, diary, demand)
  }

  proof workloads_are_workable(self, workloads, building)

  var if_anyone_is_able = Verdict.book
  if @ledger.custody[building] is :held(holder) {
    if @is_able(holder, workloads[holder], open, diary) { return :book }
    can_move = @in_touch.has(holder)
      and neighbors.is_empty()
      and asked.day >= @ledger.today + days_to_move
      and @ledger.can_recall()
    if not can_move { return :refuse(:nobody_able) }
    if_anyone_is_able = :book_and_recall(holder)
  }

  for worker, workload in workloads {
    if @is_able(worker, workload, open, diary) { return if_anyone_is_able }
  }

  :refuse(:nobody_able)
}

// The coming appointments of the building's other households.
fn neighbors_bookings(file: [Case], unit: Size, today: Day) -> List<Booking> {
  proved require unit < file.size
  claim result.is_empty() == not has_booked_neighbor(file, unit, today)
  claim every demand: Demand {
    demand is :room
      or result.count(booking => takes(booking, demand))
        == file.count(case => asks_for(case, demand, today))
          - Int(asks_for(file[unit], demand, today))
  }

  var bookings = List<Booking>()
  for other, case in file {
    invariant every demand: Demand {
      demand is :room
        or bookings.count(booking => takes(booking, demand))
          == file[..other].count(one => asks_for(one, demand, today))
            - Int(unit < other and asks_for(file[unit], demand, today))
    }

    if other != unit and case.upcoming_appointment(today) is some(appointment) {
      bookings.push(Booking { appointment, language: case.language })
    }
  }

  bookings
}
