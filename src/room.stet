// How the planner finds room for a building that has to wait. There are three ways:
// - Room is *made* by recalling dormant buildings.
// - Room is *saved* for a near appointment, as the worker finishes their other addresses.
// - Room is *kept* for a building whose request waits.
part of planner

// How one worker's room stands tonight.
data Room {
  dormant: Int = 0,   // How many of their open addresses are in dormant buildings.
  to_clear: Int = 0,  // How many of those have to be recalled.

  // Whether their room is spoken for, in any of the three ways. They then get no other building
  // tonight, unless it has a near appointment.
  is_reserved: Bool = false,
}

fn rooms_of(workers: [Worker], staying: [Holding], sites: [Site], ledger: Ledger) -> List<Room> {
  var rooms = List.filled(workers.size, Room {})
  for (building, holder) in staying {
    needs = sites[building].needs
    if is_dormant(needs, workers[holder], ledger) { rooms[holder].dormant += needs.open() }
  }

  rooms
}

type Among = in_touch | everyone

fn Planner.is_among(self, id: WorkerId, among: Among) -> Bool {
  among is :everyone or @in_touch.has(id)
}

// This and the next two return whether they reserved the room of one of those workers.
fn Planner.make_or_save_room(edit self, building: BuildingId, among: Among) -> Bool {
  needs = @sites[building].needs
  if has_only_distant_appointments(needs, @ledger) { return false }
  @make_room(needs, among) or (has_near_appointment(needs, @ledger) and @save_room(needs, among))
}

// Dormant buildings don't shrink, so waiting is no use to a building that can't fit beside them.
// They're recalled once nothing else is in its way.
fn Planner.make_room(edit self, needs: Needs, among: Among) -> Bool {
  for id in 0..@workloads.size {
    if not @is_among(id, among) { continue }
    @rooms[id].to_clear = @dormant_in_way(id, needs) else continue
    @rooms[id].is_reserved = true
    return true
  }

  false
}

// Without this, smaller buildings could fill each gap until the appointment had passed.
fn Planner.save_room(edit self, needs: Needs, among: Among) -> Bool {
  var full = List<WorkerId>()
  for id, workload in @workloads {
    if @rooms[id].is_reserved or not @is_among(id, among) { continue }
    is_full = obstacle_for(workload, needs) == :unavailable
    if is_full and @ledger.has_current_lease(id) and may_fit_in_time(workload, needs, @ledger) {
      full.push(id)
    }
  }

  roomiest = full.max_by(id => @workloads[id].room()) else return false
  @rooms[roomiest].is_reserved = true
  true
}

// Without this, other buildings could fill the named worker's tablet each night, and the request
// would wait for ever. If the building already fits, the rest of the tablet can still be filled.
fn Planner.keep_room(edit self, building: BuildingId, worker: WorkerId) {
  claim @moves == old @moves

  if not @can_take_over[worker] { return }
  needs = @sites[building].needs
  obstacle = obstacle_for(@workloads[worker], needs) else {
    @add_to_workload(building, worker)
    return
  }

  if obstacle is not :unavailable { return }
  if @dormant_in_way(worker, needs) is some(shortfall) { @rooms[worker].to_clear = shortfall }
  @rooms[worker].is_reserved = true
}

// How many of the worker's dormant addresses have to go, if they're all that's in the way.
fn Planner.dormant_in_way(self, id: WorkerId, needs: Needs) -> Int? {
  (workload, room) = (@workloads[id], @rooms[id])
  capacity = workload.worker.capacity
  shortfall = needs.open() - workload.room()
  if room.dormant + needs.open() <= capacity or shortfall > room.dormant { return none }
  if room.is_reserved or obstacle_for(workload, needs) != :unavailable { return none }
  shortfall
}

// An address with a near appointment takes up room through that day, as it's neither visited
// sooner nor recalled to make room.
fn may_fit_in_time(workload: Workload, needs: Needs, ledger: Ledger) -> Bool {
  first = needs.first_appointment_day() else return true
  still_open = workload.bookings.count(booking => {
    booking.appointment.day >= first and is_near(booking.appointment.day, ledger)
  })

  still_open + needs.open() <= workload.worker.capacity
}
