// How the office takes households' phone calls. It goes by its own files, and a tablet only learns
// of a call from its next orders.
part of office

// A recalled building takes a night to come back, so a booking that moves it needs this much
// notice.
const days_to_hand_over = 2

// `sites` say what each building asks of its worker, and are kept up to date for the planner.
fn Office.take_calls(edit self, calls: [Call], edit sites: List<Site>) -> List<Event> {
  if calls.is_empty() { return [] }
  var holdings = List.filled_by(@workers.size, id => @ledger.held_by(id))
  var events = List<Event>()
  for call in calls {
    building = call.address.building
    match call.purpose {
      :answer(residents) => events.append(@take_answer(call.address, residents))
      :appointment(asked) => {
        verdict = @judge(call.address, asked, sites, holdings)
        events.append(@take_request(call.address, asked, verdict))
        if verdict is :refuse(_) { continue }
        if verdict is :book_and_recall(holder) { holdings[holder] = @ledger.held_by(holder) }
      }
    }

    sites[building] = site_of(@buildings[building], @ledger.today)
  }

  events
}

fn Office.take_answer(edit self, address: Address, residents: Size) -> List<Event> {
  edit case = @buildings[address.building].cases[address.unit]
  had_conflict = case.has_conflict()
  case.record_call(CallRecord { day: @ledger.today, outcome: :answered(residents) })

  var events: List<Event> = [:called(address, :answered(residents))]
  if case.has_conflict() and not had_conflict { events.push(:conflict(address)) }
  events
}

type Verdict = book | book_and_recall(holder: WorkerId) | refuse(Refusal)

fn Office.take_request(
  edit self,
  address: Address,
  asked: Appointment,
  verdict: Verdict,
) -> List<Event> {
  outcome: CallOutcome = match verdict {
    :book | :book_and_recall(_) => :booked(asked)
    :refuse(why) => :refused(asked, why)
  }

  edit case = @buildings[address.building].cases[address.unit]
  case.record_call(CallRecord { day: @ledger.today, outcome })
  var events: List<Event> = [:called(address, outcome)]
  if verdict is :book_and_recall(holder) {
    has_left = @workers[holder].last_working_day(@ledger.last_day) < @ledger.today
    @ledger.recall(address.building)
    events.push(
      :moved(
        :recall(address.building, holder, if has_left { :no_working_days } else { :appointment })
      )
    )
  }

  events
}

// `holdings` has the buildings that each worker holds.
fn Office.judge(
  self,
  address: Address,
  asked: Appointment,
  sites: [Site],
  holdings: [List<BuildingId>],
) -> Verdict {
  case = @case(address)
  if not case.is_open() { return :refuse(:closed) }

  // The new appointment goes first, since it's the likeliest to rule a worker out.
  building = address.building
  neighbors = neighbors_bookings(@buildings[building].cases, address.unit, @ledger.today)
  diary = [Booking { appointment: asked, language: case.language }] + neighbors
  var if_anyone_is_able = Verdict.book
  if @ledger.custody[building] is :held(holder) {
    if @is_able(holder, holdings[holder], building, diary, sites) { return :book }
    can_move = @in_touch.has(holder)
      and neighbors.is_empty()
      and asked.day >= @ledger.today + days_to_hand_over
      and @ledger.can_recall()
    if not can_move { return :refuse(:nobody_able) }
    if_anyone_is_able = :book_and_recall(holder)
  }

  for worker, held in holdings {
    if @is_able(worker, held, building, diary, sites) { return if_anyone_is_able }
  }

  :refuse(:nobody_able)
}

// The coming appointments of the building's other households.
fn neighbors_bookings(file: [Case], unit: Size, today: Day) -> List<Booking> {
  var bookings = List<Booking>()
  for other, case in file {
    if other != unit and case.upcoming_appointment(today) is some(appointment) {
      bookings.push(Booking { appointment, language: case.language })
    }
  }

  bookings
}

// Whether the worker could have the building with the ones that they hold, if `diary` were all its
// coming appointments.
fn Office.is_able(
  self,
  id: WorkerId,
  held: [BuildingId],
  building: BuildingId,
  diary: [Booking],
  sites: [Site],
) -> Bool {
  worker = @workers[id]
  open = held.sum(other => if other == building { 0 } else { sites[other].needs.open() })
  if not @ledger.has_current_lease(id) or open + sites[building].needs.open() > worker.capacity {
    return false
  }

  var kept = List<Booking>()
  for other in held {
    if other != building { kept.extend(sites[other].needs.bookings) }
  }

  worker.can_keep_beside(kept, diary)
}
