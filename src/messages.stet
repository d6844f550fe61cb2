// The two messages. Each says all that its sender has to say, so a later one makes up for any that
// were lost, and one that comes twice or out of order does no harm.
import ./cases { BuildingId, Case, Day, Visit, WorkerId }
import ./ledger { Lease, Serial }

// The cases of each building, by unit.
pub type Files = Map<BuildingId, List<Case>>

// From the office to a tablet.
pub data Orders {
  lease: Lease,
  files: Files,  // Every case in each of the lease's buildings.
  heard: Day,    // The office has all of this tablet's visits from before this day.
}

// From a tablet to the office. It releases every building that's not in the lease it's following.
// The visits travel with it, so a release never arrives ahead of the building's history.
pub data Report {
  worker: WorkerId,
  date: Day,  // It's sent before this day's work.
  following: Serial,
  visits: List<Visit>,  // All that the office hasn't acknowledged.
}
