// The rules that a tablet follows. It knows only what its orders told it and what its worker saw.
import ./cases {
  Address, BuildingId, Case, Day, Outcome, Visit, WorkerId, file_continues, has_calls_of,
}
import ./ledger { Lease }
import ./messages { Files, Orders, Report }
import ./workers { Worker }

pub type Tablet {
  pub readonly worker: Worker,
  pub readonly lease: Lease,
  pub readonly files: Files = Map(),

  // These outlast the lease that they were made under.
  pub readonly unacknowledged: List<Visit> = [],
}

pub fn Tablet.new(id: WorkerId, worker: Worker) -> Tablet {
  Tablet { worker, lease: Lease.empty(id) }
}

pub fn Tablet.case(self, address: Address) -> read Case { @files[address.building][address.unit] }

pub fn Tablet.report(self, today: Day) -> Report {
  claim result.visits == @unacknowledged and result.date == today
  claim result.worker == @lease.worker and result.following == @lease.serial

  Report { worker: @lease.worker, date: today, following: @lease.serial, visits: @unacknowledged }
}

pub fn Tablet.receive(edit self, take orders: Orders) {
  claim @lease
    == if (old orders).lease.serial > (old @lease).serial { (old orders).lease } else { old @lease }

  // A visit is only forgotten once the office says that it has that day's.
  claim every visit in old @unacknowledged {
    @unacknowledged.has(visit) or visit.day < (old orders).heard
  }

  claim every visit in @unacknowledged { (old @unacknowledged).has(visit) }

  // The worker has each building that was sent, with its appointments and its whole history. All
  // that's added is their own visits that the office may not have.
  claim if (old orders).lease.serial > (old @lease).serial {
    are_updated(@files, (old orders).files, @unacknowledged)
  } else {
    identical(self, old self)
  }

  // Going back to an older lease would undo a release.
  if orders.lease.serial <= @lease.serial { return }

  Orders { lease, files, heard } = take orders
  @lease = lease
  @files = files
  @unacknowledged.retain(visit => visit.day >= heard)
  for at, visit in @unacknowledged {
    invariant are_updated(@files, (old orders).files, @unacknowledged[..at])

    add_to_file(edit @files, visit)
  }
}

// Whether `files` are the earlier ones, with just those of the visits that belong in them added.
pub spec fn are_updated(files: Files, earlier: Files, visits: [Visit]) -> Bool {
  files_continue(files, earlier) and every address: Address {
    every visit: Visit {
      is_filed_at(files, address, visit)
        == (is_filed_at(earlier, address, visit)
          or (visits.has(visit) and visit.address == address and earlier.has(address.building)))
    }
  }
}

// A tablet adds visits to its files, and never a call.
pub spec fn files_continue(files: Files, earlier: Files) -> Bool {
  every building: BuildingId {
    files.has(building) == earlier.has(building)
      and if files.has(building) {
        file_continues(files[building], earlier[building])
          and has_calls_of(earlier[building], files[building])
      }
  }
}

pub spec fn is_filed_at(files: Files, address: Address, visit: Visit) -> Bool {
  files.get(address.building) is some(file)
    and address.unit < file.size
    and file[address.unit].visits.has(visit)
}

fn add_to_file(edit files: Files, visit: Visit) {
  claim are_updated(files, old files, [visit])

  if edit files.get(visit.address.building) is some(file) {
    _ = file[visit.address.unit].record(visit)
  }
}

// Every open address of the leased buildings. It empties by itself when the lease expires.
pub fn Tablet.active_list(self, today: Day) -> List<Address> {
  claim every address: Address {
    result.has(address)
      == (today <= @lease.expires
        and @lease.buildings.has(address.building)
        and is_open_in(@files[address.building], address.unit))
  }

  claim if @lease.buildings.all_distinct(building => building) {
    result.all_distinct(address => address)
  }

  if today > @lease.expires { return [] }
  var active = List<Address>()
  for building in @lease.buildings { active.append(open_addresses(building, @files[building])) }
  active
}

pub spec fn is_open_in(file: [Case], unit: Size) -> Bool {
  unit < file.size and file[unit].is_open()
}

fn open_addresses(building: BuildingId, file: [Case]) -> List<Address> {
  claim every address: Address {
    result.has(address) == (address.building == building and is_open_in(file, address.unit))
  }

  claim result.all_distinct(address => address)

  var addresses = List<Address>()
  for unit, case in file {
    if case.is_open() { addresses.push(Address { building, unit }) }
  }

  addresses
}

// The day's visits: appointments in order of their hours, and then the least visited addresses.
pub fn Tablet.route(self, today: Day) -> List<Address> {
  claim every address in result { @active_list(today).has(address) }
  claim if @lease.buildings.all_distinct(building => building) {
    result.all_distinct(address => address)
  }

  if @worker.days_off.has(today) { return [] }
  active = @active_list(today)
  var route = List<Address>()
  for at, address in active {
    invariant every earlier in route { active[..at].has(earlier) }
    invariant if active.all_distinct(one => one) { route.all_distinct(one => one) }

    if may_visit(@worker, @case(address), today) { route.push(address) }
  }

  route.sort_by(address => visit_order(@case(address), today))
  route.truncate(min(route.size, @worker.visits_per_day))
  route
}

// A household that has an appointment isn't disturbed before it.
fn may_visit(worker: Worker, case: Case, today: Day) -> Bool {
  if case.upcoming_appointment(today) is some(booked) and booked.day > today { return false }
  worker.speaks(case.language)
}

fn visit_order(case: Case, today: Day) -> (Int, Int) {
  if case.upcoming_appointment(today) is some(booked) {
    (0, booked.hour)
  } else {
    (1, case.visits.size)
  }
}

pub fn Tablet.record(edit self, address: Address, today: Day, outcome: Outcome) -> Visit {
  claim result == Visit { address, day: today, worker: @lease.worker, outcome }
  claim @unacknowledged == old @unacknowledged + [result]
  claim are_updated(@files, old @files, [result])

  visit = Visit { address, day: today, worker: @lease.worker, outcome }
  add_to_file(edit @files, visit)
  @unacknowledged.push(visit)
  visit
}
