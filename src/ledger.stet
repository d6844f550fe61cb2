// The office's record of which tablet may be working on which building.
//
// A tablet works only under a lease, which lists its buildings and has an expiry date. Each lease
// replaces the one before, so the office recalls a building by leaving it out of the next. The
// building isn't free until the tablet reports that it's following such a lease, which is the
// release, or until every lease that listed the building has expired.
import ./cases { BuildingId, Day, WorkerId }

// A later lease has a higher serial.
pub type Serial = Size

pub type LeaseDays = u32 where it >= 1

// It's good through the day that it expires.
pub data Lease { worker: WorkerId, serial: Serial, expires: Day, buildings: List<BuildingId> }

// What a tablet follows until it hears from the office.
pub fn Lease.empty(worker: WorkerId) -> Lease {
  Lease { worker, serial: 0, expires: 0, buildings: [] }
}

pub data Recall {
  worker: WorkerId,
  first_serial: Serial,  // Leases leave the building out from this one on.
  expires: Day,          // No lease that lists the building runs past this day.
}

pub type Custody = free | held(WorkerId) | recalled(Recall)

// The worker whose tablet may have the building.
pub fn Custody.worker(self) -> WorkerId? {
  match self {
    :free => none
    :held(worker) => worker
    :recalled(recall) => recall.worker
  }
}

// Whether no other worker's tablet may have the building.
pub fn Custody.is_clear_for(self, worker: WorkerId) -> Bool { self is :free or @worker() == worker }

// The latest that the office knows of a tablet: the date of its report, and the lease it followed.
pub data Contact { heard: Day = 0, following: Serial = 0, expires: Day = 0 }

pub type Cause = released | expired

// A building that has come back to the office.
pub data Return { building: BuildingId, worker: WorkerId, cause: Cause }

pub type Ledger {
  pub readonly lease_days: LeaseDays,
  pub readonly last_day: Day,  // The census ends then, if not before.
  pub readonly today: Day = 0,
  pub readonly next_serial: Serial = 1,
  pub readonly custody: List<Custody>,
  pub readonly contacts: List<Contact>,
  pub readonly leased_until: List<Day>,  // When each worker's latest lease expires.
}
  claim @leased_until.size == @contacts.size

// Whether it's safe for a tablet to be sent this lease, however late. Either the lease is dead,
// because it has expired or the tablet has moved past it, or its buildings are still that worker's.
pub spec fn Ledger.backs(self, lease: Lease) -> Bool {
  lease.worker < @contacts.size
    and lease.serial < @next_serial
    and lease.buildings.all_distinct(building => building)
    and lease.expires <= @contacts[lease.worker].expires
    and lease.expires <= @leased_until[lease.worker]
    and if @is_live(lease) {
      every building in lease.buildings {
        building < @custody.size and reserves(@custody[building], lease)
      }
    }
}

pub spec fn Ledger.is_live(self, lease: Lease) -> Bool {
  lease.worker < @contacts.size
    and lease.expires >= @today
    and lease.serial >= @contacts[lease.worker].following
}

pub spec fn Ledger.holds(self, worker: Int, building: Int) -> Bool {
  0 <= building < @custody.size and @custody[building] is :held(holder) and holder == worker
}

pub spec fn Ledger.is_leased(self, worker: Int) -> Bool {
  0 <= worker < @contacts.size and @contacts[worker].expires >= @today
}

pub spec fn Ledger.is_free(self, building: Int) -> Bool {
  0 <= building < @custody.size and @custody[building] is :free
}

// Whether a report that the worker follows the lease with this serial releases the building.
pub spec fn Ledger.releases(self, worker: Int, following: Int, building: Int) -> Bool {
  0 <= building < @custody.size
    and @custody[building] is :recalled(recall)
    and recall.worker == worker
    and following >= recall.first_serial
}

pub spec fn reserves(custody: Custody, lease: Lease) -> Bool {
  match custody {
    :free => false
    :held(worker) => worker == lease.worker
    :recalled(recall) => recall.worker == lease.worker
      and lease.serial < recall.first_serial
      and lease.expires <= recall.expires
  }
}

// No change to the ledger may go back on a lease, or revive one that's dead.
pub spec fn Ledger.honors(self, earlier: Ledger) -> Bool {
  @contacts.size == earlier.contacts.size and every lease: Lease {
    if earlier.backs(lease) {
      @backs(lease) and (earlier.is_live(lease) or not @is_live(lease))
    }
  }
}

pub fn Ledger.new(buildings: Size, workers: Size, lease_days: LeaseDays, last_day: Day) -> Ledger {
  Ledger {
    lease_days,
    last_day,
    custody: List.filled(buildings, Custody.free),
    contacts: List.filled(workers, Contact {}),
    leased_until: List.filled(workers, Day(0)),
  }
}

// Notes a tablet's report. Leases are counted from the date of the latest, so a silent tablet's run
// out. Reports may come twice or out of order, and none may take anything back.
pub fn Ledger.hear(edit self, worker: WorkerId, date: Day, following: Serial) {
  claim @honors(old self)

  edit contact = @contacts[worker]
  contact.heard = max(contact.heard, date)
  contact.following = max(contact.following, following)
  contact.expires = max(contact.expires, date + Int(@lease_days) - 1)
}

// Buildings are only freed here, between two days, so none changes hands during a day.
pub fn Ledger.start_day(edit self) -> List<Return> {
  claim @honors(old self) and @contacts == old @contacts and @today == old @today + 1
  claim every back in result { is_return(back, old self, self) }

  // A building stays where it is or comes back, and one that's held only does so by expiry.
  claim @custody.size == (old @custody).size and every id, earlier in old @custody {
    @custody[id] == earlier
      or (@custody[id] is :free and not (earlier is :held(worker) and @is_leased(worker)))
  }

  @today += 1
  var freed = List<Return>()
  for building in 0..@custody.size {
    returned = due_back(building, @custody[building], @contacts, @today) else continue
    @custody[building] = :free
    freed.push(returned)
  }

  freed
}

// The building is free now, and it's only called released if the office has heard so.
pub spec fn is_return(back: Return, earlier: Ledger, ledger: Ledger) -> Bool {
  back.building < ledger.custody.size
    and ledger.custody[back.building] is :free
    and (back.cause is :expired or earlier.has_release(back))
}

pub spec fn Ledger.has_release(self, back: Return) -> Bool {
  back.worker < @contacts.size
    and @releases(back.worker, @contacts[back.worker].following, back.building)
}

fn due_back(building: BuildingId, custody: Custody, contacts: [Contact], today: Day) -> Return? {
  match custody {
    :held(worker) if contacts[worker].expires < today => Return {
      building,
      worker,
      cause: :expired,
    }
    :recalled(recall) if contacts[recall.worker].following >= recall.first_serial => Return {
      building,
      worker: recall.worker,
      cause: :released,
    }
    :recalled(recall) if recall.expires < today => Return {
      building,
      worker: recall.worker,
      cause: :expired,
    }
    :free | :held(_) | :recalled(_) => none
  }
}

pub fn Ledger.has_current_lease(self, worker: WorkerId) -> Bool {
  @contacts[worker].expires >= @today
}

pub fn Ledger.held_by(self, worker: WorkerId) -> List<BuildingId> {
  claim result.all_distinct(building => building)
  claim every building: BuildingId { result.has(building) == @holds(worker, building) }

  var buildings = List<BuildingId>()
  for building, custody in @custody {
    if custody == :held(worker) { buildings.push(building) }
  }

  buildings
}

// A building that's being recalled can go straight back to the same worker.
pub fn Ledger.assign(edit self, building: BuildingId, worker: WorkerId) {
  require @custody[building].is_clear_for(worker)

  // So the check above never fails.
  proved require building < @custody.size and @custody[building].is_clear_for(worker)
  claim @honors(old self)

  @custody[building] = :held(worker)
}

// A recalled building is free the next day at the soonest, which is too late after the last.
pub fn Ledger.can_recall(self) -> Bool { @today < @last_day }

pub fn Ledger.recall(edit self, building: BuildingId) {
  proved require building < @custody.size and @custody[building] is :held(_)
  proved require @today < @last_day
  claim @honors(old self)

  :held(worker) = @custody[building] else panic("only a held building is recalled")

  // Tonight's report may have earned a longer lease, but that one won't list the building.
  expires = @leased_until[worker]
  @custody[building] = :recalled(Recall { worker, first_serial: @next_serial, expires })
}

pub fn Ledger.issue(edit self, worker: WorkerId) -> Lease {
  claim @honors(old self) and @backs(result) and result.worker == worker
  claim every building: BuildingId {
    result.buildings.has(building) == (@custody.get(building) == :held(worker))
  }

  buildings = @held_by(worker)
  serial = @next_serial
  @next_serial += 1
  expires = @contacts[worker].expires
  @leased_until[worker] = expires
  Lease { worker, serial, expires, buildings }
}
