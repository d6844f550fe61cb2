// Which appointments the office cancels before it assigns anything, so that one that can't be kept
// doesn't hold up the rest of its building.
import ./cases { Appointment, Case }
import ./workers { Booking, Worker, is_keepable, one_more_is_no_easier }

pub data Request { unit: Size, booking: Booking }

// A building's appointments by date, then hour, then the scenario's order.
fn in_turn(file: [Case]) -> List<Request> {
  claim every request: Request { result.has(request) == is_request_of(file, request) }
  claim result.all_distinct(request => request.unit)
  claim every at in 1..result.size { comes_before(result[at - 1], result[at]) }

  var requests = List<Request>()
  for unit, case in file {
    appointment = case.prebooked else continue
    requests.push(Request { unit, booking: Booking { appointment, language: case.language } })
  }

  requests.sort_by(request => {
    (request.booking.appointment.day, request.booking.appointment.hour, request.unit)
  })

  requests
}

spec fn is_request_of(file: [Case], request: Request) -> Bool {
  request.unit < file.size
    and file[request.unit].prebooked == request.booking.appointment
    and file[request.unit].language == request.booking.language
}

spec fn comes_before(first: Request, second: Request) -> Bool {
  (a, b) = (first.booking.appointment, second.booking.appointment)
  a.day < b.day or (a.day == b.day and a.hour < b.hour) or (a == b and first.unit < second.unit)
}

// Whether some worker could hold this many addresses and keep the diary, given no other work.
spec fn is_possible(workers: [Worker], addresses: Int, diary: [Booking]) -> Bool {
  any worker in workers { worker.capacity >= addresses and is_keepable(worker, diary) }
}

// An appointment stands if it's possible together with those before it that stand.
spec fn standing(workers: [Worker], addresses: Int, requests: [Request]) -> [Booking] {
  last = requests.last() else return []
  before = standing(workers, addresses, requests[..requests.size - 1])
  with_last = before + [last.booking]
  if is_possible(workers, addresses, with_last) { with_last } else { before }
}

spec fn stands(workers: [Worker], addresses: Int, requests: [Request], at: Int) -> Bool {
  0 <= at < requests.size
    and is_possible(
      workers,
      addresses,
      standing(workers, addresses, requests[..at]) + [requests[at].booking],
    )
}

// Whether `file` is the booked one, with exactly those appointments cancelled that don't stand.
pub spec fn is_vetted(file: [Case], booked: [Case], workers: [Worker]) -> Bool {
  requests = in_turn(booked)
  file.size == booked.size
    and (every unit, case in booked { case.prebooked is not none or file[unit] == case })
    and every at, request in requests {
      unit = request.unit
      unit < booked.size
        and if stands(workers, booked.size, requests, at) {
          file[unit] == booked[unit]
        } else {
          file[unit].cancels(booked[unit])
        }
    }
}

pub fn cancel_impossible(edit file: List<Case>, workers: [Worker]) {
  claim is_vetted(file, old file, workers)
  claim file.size == (old file).size
    and every unit, case in file { case.visits == (old file)[unit].visits }

  requests = in_turn(file)

  // `able` has the workers who could hold the building and keep all that stands so far.
  var able = List.filled_by(workers.size, id => id), diary = List<Booking>()
  able.retain(id => workers[id].capacity >= file.size)
  for at, request in requests {
    invariant diary == standing(workers, file.size, requests[..at])
    invariant every id: Size {
      able.has(id)
        == (id < workers.size
          and workers[id].capacity >= file.size
          and is_keepable(workers[id], diary))
    }

    invariant every turn, other in requests {
      if turn >= at or stands(workers, file.size, requests, turn) {
        file[other.unit] == (old file)[other.unit]
      } else {
        file[other.unit].cancels((old file)[other.unit])
      }
    }

    still_able = able.filter(id => workers[id].can_also_keep(diary, request.booking))
    prove every id: Size {
      still_able.has(id)
        == (id < workers.size
          and workers[id].capacity >= file.size
          and is_keepable(workers[id], diary + [request.booking]))
    } by {
      if id < workers.size { one_more_is_no_easier(workers[id], diary, request.booking) }
    }

    prove still_able.is_empty() == not stands(workers, file.size, requests, at)
    if still_able.is_empty() {
      file[request.unit].cancel_appointment()
    } else {
      able = still_able
      diary.push(request.booking)
    }
  }
}
