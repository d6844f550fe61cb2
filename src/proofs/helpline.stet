// The terms of the help line's claims, and why a booking keeps every worker within their limits.
part of office

spec fn has_address(buildings: [Building], address: Address) -> Bool {
  address.building < buildings.size and address.unit < buildings[address.building].cases.size
}

// Whether the call is in its household's case, dated that day, with what it said.
pub spec fn is_taken(buildings: [Building], call: Call, day: Day) -> Bool {
  has_address(buildings, call.address)
    and any record in buildings[call.address.building].cases[call.address.unit].calls {
      record.day == day and is_outcome_of(record.outcome, call.purpose)
    }
}

spec fn is_outcome_of(outcome: CallOutcome, purpose: Purpose) -> Bool {
  match outcome {
    :answered(residents) => purpose == :answer(residents)
    :booked(asked) | :refused(asked, _) => purpose == :appointment(asked)
  }
}

// The files are the earlier ones, with one more call at this address.
spec fn adds_call(
  buildings: [Building],
  earlier: [Building],
  address: Address,
  record: CallRecord,
) -> Bool {
  has_address(earlier, address)
    and adds_only_calls(buildings, earlier)
    and every id, building in buildings {
      (id == address.building or building.cases == earlier[id].cases)
        and every unit, case in building.cases {
          before = earlier[id].cases[unit]
          if id == address.building and unit == address.unit {
            case.calls == before.calls + [record]
          } else {
            case == before
          }
        }
    }
}

spec fn adds_only_calls(buildings: [Building], earlier: [Building]) -> Bool {
  all_continue(buildings, earlier) and every id, building in buildings {
    every unit, case in building.cases { case.visits == earlier[id].cases[unit].visits }
  }
}

spec fn is_about_a_call(event: Event) -> Bool {
  event is :called(_, _) | :conflict(_) | :moved(:recall(_, _, :appointment | :no_working_days))
}

// All that a call may do to the ledger is to recall a building.
spec fn only_recalls(ledger: Ledger, earlier: Ledger) -> Bool {
  ledger.honors(earlier)
    and ledger.contacts == earlier.contacts
    and ledger.today == earlier.today
    and ledger.last_day == earlier.last_day
    and ledger.next_serial == earlier.next_serial
    and ledger.custody.size == earlier.custody.size
    and every id, custody in ledger.custody {
      custody == earlier.custody[id]
        or (earlier.custody[id] is :held(holder)
          and custody is :recalled(recall)
          and recall.worker == holder
          and recall.first_serial == earlier.next_serial)
    }
}

// How many of the building's addresses would make the demand, with the new appointment in place of
// the household's own.
spec fn amount_if_booked(
  office: Office,
  address: Address,
  asked: Appointment,
  demand: Demand,
) -> Int {
  if not has_address(office.buildings, address) { return 0 }
  file = office.buildings[address.building].cases
  case = file[address.unit]
  file.count(other => asks_for(other, demand, office.ledger.today))
    - Int(asks_for(case, demand, office.ledger.today))
    + Int(demand is :room or takes(Booking { appointment: asked, language: case.language }, demand))
}

// The worker's lease is running, they have room for the building with those they hold, and they
// could keep all of those buildings' coming appointments.
spec fn is_able_for(office: Office, id: Int, address: Address, asked: Appointment) -> Bool {
  0 <= id < office.workers.size
    and id < office.ledger.contacts.size
    and office.ledger.contacts[id].expires >= office.ledger.today
    and every demand: Demand {
      can_meet(
        office.workers[id],
        demand,
        amount_elsewhere(office, id, address.building, demand)
          + amount_if_booked(office, address, asked, demand),
      )
    }
}

// The rule for bookings, in NOTES.md's order.
spec fn right_verdict(office: Office, address: Address, asked: Appointment) -> Verdict? {
  if not has_address(office.buildings, address) { return none }
  (file, today) = (office.buildings[address.building].cases, office.ledger.today)
  if not file[address.unit].is_open() { return :refuse(:closed) }
  if not any id in 0..office.workers.size { is_able_for(office, id, address, asked) } {
    return :refuse(:nobody_able)
  }

  :held(holder) = office.ledger.custody[address.building] else return :book
  if is_able_for(office, holder, address, asked) { return :book }
  can_move = office.in_touch.has(holder)
    and not has_booked_neighbor(file, address.unit, today)
    and asked.day >= today + 2
    and today < office.ledger.last_day
  if can_move { :book_and_recall(holder) } else { :refuse(:nobody_able) }
}

spec fn has_booked_neighbor(file: [Case], unit: Int, today: Day) -> Bool {
  any other, case in file {
    other != unit and case.is_open() and case.latest() is some(booked) and booked.day >= today
  }
}

// A booking asks no more of anyone but the building's holder, who was found able.
proof fn booking_is_within_limits(
  earlier: Office,
  buildings: [Building],
  ledger: Ledger,
  address: Address,
  asked: Appointment,
) {
  require adds_call(buildings, earlier.buildings, address, CallRecord {
    day: ledger.today,
    outcome: :booked(asked),
  })

  require earlier.buildings[address.building].cases[address.unit].is_open()
  require only_recalls(ledger, earlier.ledger)
  require every id in 0..earlier.workers.size {
    if ledger.holds(id, address.building) { is_able_for(earlier, id, address, asked) }
  }

  claim are_within_limits(earlier.workers, buildings, ledger)

  prove every id in 0..earlier.workers.size {
    every demand: Demand {
      can_meet(earlier.workers[id], demand, held_amount(buildings, ledger, id, demand))
    }
  } by {
    asks_after_booking(earlier, buildings, ledger, address, asked, id, demand)
    held_amount_splits(earlier, id, address.building, demand)
  }
}

proof fn asks_after_booking(
  earlier: Office,
  buildings: [Building],
  ledger: Ledger,
  address: Address,
  asked: Appointment,
  id: Int,
  demand: Demand,
) {
  require adds_call(buildings, earlier.buildings, address, CallRecord {
    day: ledger.today,
    outcome: :booked(asked),
  })

  require earlier.buildings[address.building].cases[address.unit].is_open()
  require only_recalls(ledger, earlier.ledger)
  claim held_amount(buildings, ledger, id, demand)
    <= amount_elsewhere(earlier, id, address.building, demand)
      + if ledger.holds(id, address.building) {
        amount_if_booked(earlier, address, asked, demand)
      } else {
        0
      }

  Address { building, unit } = address
  (file, before) = (buildings[building].cases, earlier.buildings[building].cases)
  prove file.count(case => asks_for(case, demand, ledger.today))
    <= amount_if_booked(earlier, address, asked, demand)
  sum_differs_at(
    range_list(0, buildings.size),
    building,
    other => if ledger.holds(id, other) {
      buildings[other].cases.count(case => asks_for(case, demand, ledger.today))
    } else {
      0
    },
    other => if ledger.holds(id, other) {
      amount_unless(earlier, other, building, demand)
    } else {
      0
    },
  )
}
