// Decides each night who should have which building. It only proposes moves, and the ledger decides
// when a building is free to move.
part recalls, room, proofs/planner

import ./cases { BuildingId, Day, WorkerId }
import ./earmarks { Earmark, requests_in_turn }
import ./ledger { Ledger }
import ./sites { Site, has_near_appointment, has_only_distant_appointments, is_dormant, is_near }
import ./workers {
  Demand, Needs, Worker, Workload, can_add_within_limits, can_meet, is_within_limits,
}

// Why a building is still at the office. Each is closer to being placed than the one before.
// `unavailable` is that those who could take it are full, out of touch or off for good.
pub type Obstacle = language | too_large | appointments | unavailable

// Why a building is taken from a tablet. `language` is that its worker can't interview anyone left,
// and `room` that it's dormant and in another building's way. `appointment` is the help line's: its
// worker can't keep one that has just been booked. `request` is a supervisor's, for another worker.
pub type Reason = overloaded | no_working_days | language | finished | room | appointment | request

pub type Move =
  | assign(building: BuildingId, worker: WorkerId)
  | recall(building: BuildingId, worker: WorkerId, Reason)
  | wait(building: BuildingId, Obstacle)

type Holding = (BuildingId, WorkerId)

type Planner {
  ledger: read Ledger,
  workers: [Worker],
  sites: [Site],
  in_touch: read Set<WorkerId>,
  earmarks: [Earmark],

  // These two are by worker, and are worked out once because every search asks. To take over a
  // building that's recalled tonight, a worker has to be in touch and work after today.
  has_left: List<Bool>,
  can_take_over: List<Bool>,

  // These include the buildings that are meant for a worker but can't be sent yet.
  workloads: List<Workload>,
  rooms: List<Room>,
  moves: List<Move>,
  loaded: ProofOnly<List<Holding>>,  // What has gone into the workloads.
}
  claim every workload in @workloads { workload.is_workable() }
  claim are_loaded_with(@workloads, @workers, @sites, @loaded)

  // Whatever a worker will hold tomorrow is in their workload.
  claim every building in 0..@sites.size {
    every worker: WorkerId {
      if will_hold(@ledger, @moves, building, worker) { @loaded.has((building, worker)) }
    }
  }
  claim are_allowed(@ledger, @moves)
  claim every id, has_left in @has_left { has_left != is_working(@workers, id, @ledger) }
  claim every id, can_take_over in @can_take_over {
    if can_take_over { is_working(@workers, id, @ledger) }
  }
  claim assigns_to_working(@ledger, @workers, @moves)
  claim spares_handed(@earmarks, @moves)
  claim every pair in @loaded {
    @ledger.today >= @ledger.last_day or is_working(@workers, pair.1, @ledger)
  }

// `in_touch` has the workers whose tablets reported tonight. Only they get new buildings, since any
// other might sit on one unawares until its lease ran out.
pub fn plan(
  ledger: Ledger,
  workers: [Worker],
  sites: [Site],
  in_touch: Set<WorkerId>,
  earmarks: [Earmark],
) -> List<Move> {
  proved require is_workable(ledger, workers, sites, [])
  claim is_workable(ledger, workers, sites, result)
  claim are_allowed(ledger, result)

  // The supervisor's requests are respected.
  claim spares_handed(earmarks, result)
  claim every building, earmark in earmarks {
    if earmark is :requested(asked) | :recalled(asked) and asked.day <= ledger.today {
      not assigns(result, building)
    }
  }

  // A worker with no working day left gets no building, and keeps none before the last day.
  claim assigns_to_working(ledger, workers, result)
  claim every building in 0..sites.size {
    every worker: WorkerId {
      if ledger.today < ledger.last_day and will_hold(ledger, result, building, worker) {
        is_working(workers, worker, ledger)
      }
    }
  }

  has_left = workers.map(worker => worker.has_left(ledger.today, ledger.last_day))
  Review { workloads, staying, moves, unplaced } = review(ledger, workers, sites, has_left)
  var planner = Planner {
    ledger,
    workers,
    sites,
    in_touch,
    earmarks,
    has_left,
    can_take_over: List.filled_by(workers.size, id => {
      in_touch.has(id) and workers[id].works_after(ledger.today, ledger.last_day)
    }),
    workloads,
    rooms: rooms_of(workers, staying, sites, ledger),
    moves,
    loaded: proof_only(staying),
  }

  planner.place_in_order(unplaced)
  if ledger.can_recall() { planner.relieve(staying) }
  prove every id in 0..workers.size {
    every demand: Demand {
      can_meet(workers[id], demand, planned_amount(ledger, sites, planner.moves, id, demand))
    }
  } by {
    plan_is_within_limits(planner, id, demand)
  }

  planner.moves
}

fn Planner.place_in_order(edit self, take unplaced: List<BuildingId>) {
  proved require unplaced.all_distinct(one => one)
  proved require every building: BuildingId { not assigns(@moves, building) }
  claim every building: BuildingId { recalls(@moves, building) == recalls(old @moves, building) }
  claim every building, earmark in @earmarks {
    if earmark.awaits(@ledger.today) is not none { not assigns(@moves, building) }
  }

  // A building that waits for a named worker goes to nobody else. Room is kept for it once the near
  // appointments are placed, or before them if it's at risk itself.
  requests = requests_in_turn(@earmarks, @sites, @ledger.today)
  unplaced.retain(building => @earmarks[building].awaits(@ledger.today) is none)

  // An address does nothing but take up room until its appointment, so buildings with none go ahead
  // of distant ones. Otherwise the earliest appointments go first, and then the largest buildings.
  unplaced.sort_by(building => {
    needs = @sites[building].needs
    (needs.first_appointment_day() else 0, -needs.open())
  })

  prove every building in unplaced { @earmarks[building].awaits(@ledger.today) is none }
  prove unplaced.all_distinct(one => one)
  near = unplaced.filter(building => @has_near_appointment(building))
  others = unplaced.filter(building => not @has_near_appointment(building))
  for (building, worker) in requests {
    if @is_at_risk(building) { @keep_room(building, worker) }
  }

  @place_all(near)
  for (building, worker) in requests {
    if not @is_at_risk(building) { @keep_room(building, worker) }
  }

  @place_all(others)
}

fn Planner.has_near_appointment(self, building: BuildingId) -> Bool {
  has_near_appointment(@sites[building].needs, @ledger)
}

// Whether it has a near appointment, and no holder to keep it.
fn Planner.is_at_risk(self, building: BuildingId) -> Bool {
  @ledger.custody[building] is not :held(_) and @has_near_appointment(building)
}

// On the first day, workers fill up from their own neighborhoods before they take from any other.
fn Planner.place_all(edit self, buildings: [BuildingId]) {
  proved require buildings.all_distinct(one => one)
  proved require every building in buildings { not assigns(@moves, building) }
  claim only_assigns(@moves, old @moves, buildings)

  var others = List<BuildingId>()
  for at, building in buildings {
    invariant only_assigns(@moves, old @moves, buildings[..at])
    invariant others.all_distinct(one => one)
    invariant every other in others { buildings[..at].has(other) and not assigns(@moves, other) }

    local = if @ledger.today == 1 { @best(building, id => @is_local(id, building)) } else { none }
    if local is some(worker) { @give(building, worker) } else { others.push(building) }
  }

  for at, building in others {
    invariant every later in at..others.size { not assigns(@moves, others[later]) }

    @place(building)
  }
}

fn Planner.is_local(self, worker: WorkerId, building: BuildingId) -> Bool {
  neighborhood = @sites[building].neighborhood
  neighborhood is not none and neighborhood == @workloads[worker].worker.neighborhood
}

// A building waits for the best worker to get in touch, unless that would risk an appointment.
fn Planner.place(edit self, building: BuildingId) {
  proved require not assigns(@moves, building)
  claim only_assigns(@moves, old @moves, [building])

  has_near = @has_near_appointment(building)
  at_hand = if has_near { @best(building, id => @in_touch.has(id)) } else { none }
  if at_hand is some(worker) {
    @give(building, worker)
    return
  }

  // Whatever room a silent tablet has, it may stay silent until the appointment has passed.
  is_room_coming = has_near and @make_or_save_room(building, :in_touch)
  if @best(building, _ => true) is some(worker) {
    @give(building, worker)
  } else {
    @hold_back(building, @obstacle(building))
    if not is_room_coming { _ = @make_or_save_room(building, :everyone) }
  }
}

fn Planner.add_to_workload(edit self, building: BuildingId, worker: WorkerId) {
  proved require @can_add_to_workload(building, worker)
  claim @loaded == old @loaded + [(building, worker)]

  // allow(slow-guard): it runs once for each building that's placed.
  @workloads[worker].add_within_limits(@sites[building].needs)
  @loaded = proof_only(@loaded + [(building, worker)])
}

fn Planner.give(edit self, building: BuildingId, worker: WorkerId) {
  proved require @can_add_to_workload(building, worker), not assigns(@moves, building)
  claim only_assigns(@moves, old @moves, [building])

  @add_to_workload(building, worker)
  if not @in_touch.has(worker) {
    @hold_back(building, :unavailable)
  } else if @ledger.custody[building] is :free {
    @moves.push(:assign(building, worker))
  }
}

fn Planner.hold_back(edit self, building: BuildingId, obstacle: Obstacle) {
  claim only_assigns(@moves, old @moves, [])

  if @ledger.custody[building] is :free { @moves.push(:wait(building, obstacle)) }
}

// Of those who can take the building, the one who can interview most of it, and then the one who
// would finish first. Each day of silence counts as a day's delay.
fn Planner.best(self, building: BuildingId, is_eligible: fn(WorkerId) -> Bool) -> WorkerId? {
  claim if result is some(worker) { @can_add_to_workload(building, worker) }

  needs = @sites[building].needs
  has_near = @has_near_appointment(building)
  var able = List<WorkerId>()
  for id, workload in @workloads {
    if @has_left[id] { continue }
    if @rooms[id].is_reserved and not has_near { continue }
    if is_eligible(id) and @ledger.has_current_lease(id) and can_take(workload, needs) {
      able.push(id)
    }
  }

  try able.min_by(id => {
    silence = @ledger.today - @ledger.contacts[id].heard
    (-needs.spoken_by(@workloads[id].worker), @finish_with(id, needs) + silence)
  })
}

fn can_take(workload: Workload, needs: Needs) -> Bool {
  workload.has_room(needs) and needs.spoken_by(workload.worker) > 0 and workload.can_keep(needs)
}

fn Planner.finish_with(self, worker: WorkerId, needs: Needs) -> Int {
  workload = @workloads[worker]
  workload.worker.free_from(@ledger.today, workload.open + needs.open())
}

// The obstacle of the worker who comes closest to taking the building.
fn Planner.obstacle(self, building: BuildingId) -> Obstacle {
  var closest = Obstacle.language
  for workload in @workloads {
    obstacle = obstacle_for(workload, @sites[building].needs) else Obstacle.unavailable
    if Int(obstacle) > Int(closest) { closest = obstacle }
    if closest is :unavailable { break }
  }

  closest
}

fn obstacle_for(workload: Workload, needs: Needs) -> Obstacle? {
  if needs.spoken_by(workload.worker) == 0 { return :language }
  if needs.open() > workload.worker.capacity { return :too_large }
  if not workload.can_keep(needs) { return :appointments }
  if not workload.has_room(needs) { return :unavailable }
  none
}
