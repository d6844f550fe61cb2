// Which appointments the office cancels before it assigns anything, so that one that can't be kept
// doesn't hold up the rest of its building.
import ./cases { Case }
import ./workers { Booking, Worker, is_keepable }

pub data Request { unit: Size, booking: Booking }

// Appointments are taken by date, then hour, then the scenario's order.
fn Request.turn(self) -> (Int, Int, Int) {
  (@booking.appointment.day, @booking.appointment.hour, @unit)
}

pub fn cancel_impossible(edit file: List<Case>, workers: [Worker]) {
  var requests = List<Request>()
  for unit, case in file {
    appointment = case.appointment else continue
    requests.push(Request { unit, booking: Booking { appointment, language: case.language } })
  }

  // `able` has the workers who could hold the building and keep all that stands so far.
  var able = List.filled_by(workers.size, id => id), diary = List<Booking>()
  able.retain(id => workers[id].capacity >= file.size)
  for request in requests.sorted_by(request => request.turn()) {
    still_able = able.filter(id => workers[id].can_also_keep(diary, request.booking))
    if still_able.is_empty() {
      file[request.unit].cancel_appointment()
    } else {
      able = still_able
      diary.push(request.booking)
    }
  }
}
