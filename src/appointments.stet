// Which appointments the office cancels before it assigns anything, so that one that can't be kept
// doesn't hold up the rest of its building.
import ./cases { Appointment, Case }
import ./workers { Booking, Worker, is_keepable, one_more_is_no_easier }

// An appointment that the scenario gives a household, as opposed to one that it phones for.
pub data Prebooking { unit: Size, booking: Booking }

// A building's appointments by date, then hour, then the scenario's order.
fn in_turn(file: [Case]) -> List<Prebooking> {
  claim every prebooking: Prebooking {
    result.has(prebooking) == is_prebooking_of(file, prebooking)
  }

  claim result.all_distinct(prebooking => prebooking.unit)
  claim every at in 1..result.size { comes_before(result[at - 1], result[at]) }

  var prebookings = List<Prebooking>()
  for unit, case in file {
    appointment = case.prebooked else continue
    prebookings.push(Prebooking { unit, booking: Booking { appointment, language: case.language } })
  }

  prebookings.sort_by(prebooking => {
    (prebooking.booking.appointment.day, prebooking.booking.appointment.hour, prebooking.unit)
  })

  prebookings
}

spec fn is_prebooking_of(file: [Case], prebooking: Prebooking) -> Bool {
  prebooking.unit < file.size
    and file[prebooking.unit].prebooked == prebooking.booking.appointment
    and file[prebooking.unit].language == prebooking.booking.language
}

spec fn comes_before(first: Prebooking, second: Prebooking) -> Bool {
  (a, b) = (first.booking.appointment, second.booking.appointment)
  a.day < b.day or (a.day == b.day and a.hour < b.hour) or (a == b and first.unit < second.unit)
}

// Whether some worker could hold this many addresses and keep the diary, given no other work.
spec fn is_possible(workers: [Worker], addresses: Int, diary: [Booking]) -> Bool {
  any worker in workers { worker.capacity >= addresses and is_keepable(worker, diary) }
}

// An appointment stands if it's possible together with those before it that stand.
spec fn standing(workers: [Worker], addresses: Int, prebookings: [Prebooking]) -> [Booking] {
  last = prebookings.last() else return []
  before = standing(workers, addresses, prebookings[..prebookings.size - 1])
  with_last = before + [last.booking]
  if is_possible(workers, addresses, with_last) { with_last } else { before }
}

spec fn stands(workers: [Worker], addresses: Int, prebookings: [Prebooking], at: Int) -> Bool {
  0 <= at < prebookings.size
    and is_possible(
      workers,
      addresses,
      standing(workers, addresses, prebookings[..at]) + [prebookings[at].booking],
    )
}

// Whether `file` is the booked one, with exactly those appointments cancelled that don't stand.
pub spec fn is_vetted(file: [Case], booked: [Case], workers: [Worker]) -> Bool {
  prebookings = in_turn(booked)
  file.size == booked.size
    and (every unit, case in booked { case.prebooked is not none or file[unit] == case })
    and every at, prebooking in prebookings {
      unit = prebooking.unit
      unit < booked.size
        and if stands(workers, booked.size, prebookings, at) {
          file[unit] == booked[unit]
        } else {
          file[unit].cancels(booked[unit])
        }
    }
}

pub fn cancel_impossible(edit file: List<Case>, workers: [Worker]) {
  claim is_vetted(file, old file, workers)
  claim file.size == (old file).size
    and every unit, case in file { case.visits == (old file)[unit].visits }

  prebookings = in_turn(file)

  // `able` has the workers who could hold the building and keep all that stands so far.
  var able = List.filled_by(workers.size, id => id), diary = List<Booking>()
  able.retain(id => workers[id].capacity >= file.size)
  for at, prebooking in prebookings {
    invariant diary == standing(workers, file.size, prebookings[..at])
    invariant every id: Size {
      able.has(id)
        == (id < workers.size
          and workers[id].capacity >= file.size
          and is_keepable(workers[id], diary))
    }

    invariant every turn, other in prebookings {
      if turn >= at or stands(workers, file.size, prebookings, turn) {
        file[other.unit] == (old file)[other.unit]
      } else {
        file[other.unit].cancels((old file)[other.unit])
      }
    }

    still_able = able.filter(id => workers[id].can_also_keep(diary, prebooking.booking))
    prove every id: Size {
      still_able.has(id)
        == (id < workers.size
          and workers[id].capacity >= file.size
          and is_keepable(workers[id], diary + [prebooking.booking]))
    } by {
      if id < workers.size {
        one_more_is_no_easier(workers[id], diary, prebooking.booking)
      }
    }

    prove still_able.is_empty() == not stands(workers, file.size, prebookings, at)
    if still_able.is_empty() {
      file[prebooking.unit].cancel_appointment()
    } else {
      able = still_able
      diary.push(prebooking.booking)
    }
  }
}
