// Decides each night who should have which building. It only proposes moves, and the ledger decides
// when a building is free to move.
import ./cases { BuildingId, WorkerId }
import ./ledger { Ledger }
import ./workers { Needs, Worker, Workload }

// A handover leaves a building idle for at least a day, so it has to save more than that.
const min_days_saved = 2

// Why a building is still at the office.
pub type Obstacle = language | too_large | appointments | no_room | out_of_touch

// Why a building is taken from a tablet. `language` is that its worker can't interview anyone left.
pub type Reason = overloaded | language | finished

pub type Move =
  | assign(building: BuildingId, worker: WorkerId)
  | recall(building: BuildingId, worker: WorkerId, Reason)
  | wait(building: BuildingId, Obstacle)

pub data Site { neighborhood: Text?, needs: Needs }

type Planner {
  ledger: read Ledger,
  sites: [Site],
  in_touch: read Set<WorkerId>,

  // These include the buildings that are set aside for a worker but can't be sent yet.
  workloads: List<Workload>,
  moves: List<Move> = [],
}

// `in_touch` has the workers whose tablets reported tonight. Only they get new buildings, since any
// other might sit on one unawares until its lease ran out.
pub fn plan(
  ledger: Ledger,
  workers: [Worker],
  sites: [Site],
  in_touch: Set<WorkerId>,
) -> List<Move> {
  var planner = Planner {
    ledger,
    sites,
    in_touch,
    workloads: workers.map(worker => Workload(worker)),
  }

  var unplaced = List<BuildingId>(), kept = List<(BuildingId, WorkerId)>()
  for building, site in sites {
    match ledger.custody[building] {
      :held(worker) if site.needs.open() == 0 =>
        planner.moves.push(:recall(building, worker, :finished))
      :held(worker) if site.needs.spoken_by(workers[worker]) == 0 => {
        planner.moves.push(:recall(building, worker, :language))
        unplaced.push(building)
      }
      :held(worker) => {
        planner.workloads[worker].add(site.needs)
        kept.push((building, worker))
      }
      :free | :recalled(_) => if site.needs.open() > 0 { unplaced.push(building) }
    }
  }

  // The hardest to place go first: the earliest appointments, and then the largest buildings.
  unplaced.sort_by(building => {
    needs = sites[building].needs
    (needs.first_appointment_day() else 0, -needs.open())
  })

  planner.place_all(unplaced.filter(building => sites[building].needs.bookings.size > 0))
  planner.place_all(unplaced.filter(building => sites[building].needs.bookings.is_empty()))
  planner.relieve(kept)
  planner.moves
}

// On the first day, workers fill up from their own neighborhoods before they take from any other.
fn Planner.place_all(edit self, buildings: [BuildingId]) {
  var others = List<BuildingId>()
  for building in buildings {
    local = if @ledger.today == 1 { @best(building, id => @is_local(id, building)) } else { none }
    if local is some(worker) { @give(building, worker) } else { others.push(building) }
  }

  for building in others { @place(building) }
}

fn Planner.is_local(self, worker: WorkerId, building: BuildingId) -> Bool {
  neighborhood = @sites[building].neighborhood
  neighborhood is not none and neighborhood == @workloads[worker].worker.neighborhood
}

// A building waits for the best worker to get in touch, unless that would risk an appointment.
fn Planner.place(edit self, building: BuildingId) {
  is_urgent = @sites[building].needs.bookings.size > 0
  at_hand = if is_urgent { @best(building, id => @in_touch.has(id)) } else { none }
  if (at_hand else @best(building, _ => true)) is some(worker) {
    @give(building, worker)
  } else {
    @hold_back(building, @obstacle(building))
  }
}

fn Planner.give(edit self, building: BuildingId, worker: WorkerId) {
  @workloads[worker].add(@sites[building].needs)
  if not @in_touch.has(worker) {
    @hold_back(building, :out_of_touch)
  } else if @ledger.custody[building] is :free {
    @moves.push(:assign(building, worker))
  }
}

fn Planner.hold_back(edit self, building: BuildingId, obstacle: Obstacle) {
  if @ledger.custody[building] is :free { @moves.push(:wait(building, obstacle)) }
}

// Recalls buildings from overloaded tablets, starting with those that they'd reach last. Each is
// set aside for a colleague, so that no more is recalled than the others can usefully take.
fn Planner.relieve(edit self, kept: [(BuildingId, WorkerId)]) {
  var left = @workloads.map(workload => Int(workload.open))
  for (building, holder) in reverse kept {
    needs = @sites[building].needs
    if @has_appointment_soon(needs) { continue }
    taker = @best(building, id => id != holder and @in_touch.has(id)) else continue
    worker = @workloads[holder].worker
    if needs.spoken_by(@workloads[taker].worker) < needs.spoken_by(worker) { continue }

    // What the office knows of the holder's load dates from its last report.
    finish = worker.free_from(@ledger.contacts[holder].heard, left[holder])
    if finish - @finish_with(taker, needs) < min_days_saved { continue }

    @moves.push(:recall(building, holder, :overloaded))
    @workloads[taker].add(needs)
    left[holder] -= needs.open()
    left[taker] += needs.open()
  }
}

// If its release is lost, a recalled building is on nobody's list for up to a whole lease.
fn Planner.has_appointment_soon(self, needs: Needs) -> Bool {
  needs.first_appointment_day() is some(day) and day <= @ledger.today + Int(@ledger.lease_days)
}

// Of those who can take the building, the one who can interview most of it, and then the one who
// would finish first. Each day of silence counts as a day's delay.
fn Planner.best(self, building: BuildingId, is_eligible: fn(WorkerId) -> Bool) -> WorkerId? {
  needs = @sites[building].needs
  var able = List<WorkerId>()
  for id, workload in @workloads {
    if is_eligible(id) and @ledger.has_current_lease(id) and can_take(workload, needs) {
      able.push(id)
    }
  }

  try able.min_by(id => {
    silence = @ledger.today - @ledger.contacts[id].heard
    (-needs.spoken_by(@workloads[id].worker), @finish_with(id, needs) + silence)
  })
}

fn can_take(workload: Workload, needs: Needs) -> Bool {
  workload.has_room(needs) and needs.spoken_by(workload.worker) > 0 and workload.can_keep(needs)
}

fn Planner.finish_with(self, worker: WorkerId, needs: Needs) -> Int {
  workload = @workloads[worker]
  workload.worker.free_from(@ledger.today, workload.open + needs.open())
}

// Asks more and more of the workers, and names the first demand that none of them meets.
fn Planner.obstacle(self, building: BuildingId) -> Obstacle {
  needs = @sites[building].needs
  var furthest = Obstacle.language
  for workload in @workloads {
    obstacle: Obstacle = if needs.spoken_by(workload.worker) == 0 {
      :language
    } else if needs.open() > workload.worker.capacity {
      :too_large
    } else if not workload.can_keep(needs) {
      :appointments
    } else if not workload.has_room(needs) {
      :no_room
    } else {
      :out_of_touch
    }

    if Int(obstacle) > Int(furthest) { furthest = obstacle }
  }

  furthest
}
