// What a supervisor has asked for a building.
import ./cases { Day, WorkerId }

// A request to hand a building to this worker on this day.
pub data HandTo { day: Day, worker: WorkerId }
