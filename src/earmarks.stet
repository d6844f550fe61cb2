// What a supervisor has asked for a building, and how far that has got.
import ./cases { Day, WorkerId }

// A supervisor's request to hand a building to this worker on this day: the scenario's `hand_to`.
pub data Request { day: Day, worker: WorkerId }

// `recalled` is a request that still waits, and for which the building has been taken from another
// worker. `handed` lasts until the building leaves that worker.
pub type Earmark = unmarked | requested(Request) | recalled(Request) | handed(WorkerId)

pub fn Earmark.new(request: Request?) -> Earmark {
  if request is some(asked) { :requested(asked) } else { :unmarked }
}

// The worker that the building waits for. A request has no effect before its day.
pub fn Earmark.awaits(self, today: Day) -> WorkerId? {
  if self is :requested(asked) | :recalled(asked) and asked.day <= today {
    asked.worker
  } else {
    none
  }
}

// Whether the supervisor has taken the choice of worker out of the planner's hands.
pub fn Earmark.is_in_force(self, today: Day) -> Bool {
  self is :handed(_) or @awaits(today) is not none
}

// Why a request is dropped: what the worker lacks, or can't keep.
pub type Hindrance = language | no_working_days | appointments | room

// What the supervisor is told of a request on a morning.
pub type Reply = handed | waiting | dropped(Hindrance)
