// What a supervisor has asked for a building, how far that has got, and whose turn comes first.
import ./cases { BuildingId, Day, WorkerId }
import ./sites { Site }

// A supervisor's request to hand a building to this worker on this day: the scenario's `hand_to`.
pub data Request { day: Day, worker: WorkerId }

// `recalled` is a request that still waits, and for which the building has been taken from another
// worker. `handed` lasts until the building leaves that worker.
pub type Earmark = unmarked | requested(Request) | recalled(Request) | handed(WorkerId)

pub fn Earmark.new(request: Request?) -> Earmark {
  if request is some(asked) { :requested(asked) } else { :unmarked }
}

// The worker that the building waits for. A request has no effect before its day.
pub fn Earmark.awaits(self, today: Day) -> WorkerId? {
  if self is :requested(asked) | :recalled(asked) and asked.day <= today {
    asked.worker
  } else {
    none
  }
}

// Whether the supervisor has taken the choice of worker out of the planner's hands.
pub fn Earmark.is_in_force(self, today: Day) -> Bool {
  self is :handed(_) or @awaits(today) is not none
}

// Why a request is dropped: what the worker lacks, or can't keep.
pub type Hindrance = language | no_working_days | appointments | room

// What the supervisor is told of a request on a morning.
pub type Reply = handed | waiting | dropped(Hindrance)

// When a request is taken. Turns are compared field by field, and false comes before true.
data Turn {
  place: BuildingId,   // In the scenario's order.
  is_own_place: Bool,  // A recalled building borrows a place, and goes just ahead of its owner.

  // These two settle the order of the recalled buildings that share a place.
  lacks_appointment: Bool = false,
  first_appointment: (Day, Int) = (0, 0),  // Its day and hour.
}

Turn is Ordered

// The requests that are due, in the order that they take their turns. That's the
// scenario's, except that the buildings recalled for a worker go just before the first of that
// worker's requests, starting with the earliest appointment.
pub fn requests_in_turn(
  earmarks: [Earmark],
  sites: [Site],
  today: Day,
) -> List<(BuildingId, WorkerId)> {
  claim result.all_distinct(request => request.0)
  claim every request in result {
    request.0 < earmarks.size and earmarks[request.0].awaits(today) == request.1
  }

  claim every building, earmark in earmarks {
    if earmark.awaits(today) is some(worker) { result.has((building, worker)) }
  }

  var requests = List<(BuildingId, WorkerId)>(), first_requests = Map<WorkerId, BuildingId>()
  for building, earmark in earmarks {
    worker = earmark.awaits(today) else continue
    requests.push((building, worker))
    if not first_requests.has(worker) { first_requests[worker] = building }
  }

  requests.sort_by(((building, worker)) => {
    if earmarks[building] is not :recalled(_) {
      return Turn { place: building, is_own_place: true }
    }

    time = sites[building].needs.bookings
      .map(booking => (booking.appointment.day, Int(booking.appointment.hour)))
      .min()
    Turn {
      place: first_requests[worker],
      is_own_place: false,
      lacks_appointment: time is none,
      first_appointment: time else (0, 0),
    }
  })

  requests
}
