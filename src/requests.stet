// How the office takes supervisors' requests to hand a building to a named worker. A request
// overrules the planner's choice, but not a worker's limits or another tablet's lease.
part of office

// After a recall or an expiry, a building that was handed over is like any other.
fn end_earmarks(edit earmarks: List<Earmark>, ledger: Ledger) {
  for building, edit earmark in earmarks {
    if earmark is :handed(worker) and ledger.custody[building] != :held(worker) {
      earmark = :unmarked
    }
  }
}

// A worker's work, as the morning's requests so far have left it.
data Load {
  held: List<BuildingId>,
  room: Int,  // For more open addresses. It spares a full tablet the adding up for each request.
  queued: Int = 0,  // The open addresses that wait for this worker on nobody's list.
}

fn Office.load(self, worker: WorkerId, sites: [Site]) -> Load {
  held = @ledger.held_by(worker)
  room = @workers[worker].capacity - held.sum(building => sites[building].needs.open())
  Load { held, room }
}

fn Office.take_hand_tos(edit self, sites: [Site]) -> List<Event> {
  today = @ledger.today
  if @earmarks.all(earmark => earmark.awaits(today) is none) { return [] }
  var loads = List.filled_by(@workers.size, id => @load(id, sites)), events = List<Event>()
  for building in 0..@buildings.size {
    worker = @earmarks[building].awaits(today) else continue
    open = sites[building].needs.open()
    reply = @reply_to(building, worker, loads[worker], sites)
    match reply {
      :handed => {
        if @ledger.custody[building] is not :held(_) {
          @ledger.assign(building, worker)
          loads[worker].held.push(building)
          loads[worker].room -= open
        }

        @earmarks[building] = :handed(worker)
      }
      :dropped(_) => @earmarks[building] = :unmarked
      :waiting => {
        if @ledger.custody[building] is :held(holder)
            and @can_recall_for(building, worker, loads[worker], sites) {
          @ledger.recall(building)
          loads[holder].held.retain(other => other != building)
          loads[holder].room += open
          events.push(@recall_notice(building, holder, :request))
        }

        if @ledger.custody[building] is not :held(_) { loads[worker].queued += open }
      }
    }

    events.push(:replied(building, worker, reply))
  }

  events
}

fn Office.reply_to(self, building: BuildingId, id: WorkerId, load: Load, sites: [Site]) -> Reply {
  (worker, needs, custody) = (@workers[id], sites[building].needs, @ledger.custody[building])
  if needs.spoken_by(worker) == 0 { return :dropped(:language) }
  is_reachable = @in_touch.has(id) and @ledger.has_current_lease(id)
  if custody != :held(id) and not is_reachable { return :waiting }
  if worker.last_working_day(@ledger.last_day) < @ledger.today { return :dropped(:no_working_days) }

  // Waiting costs nothing while another worker carries on there.
  if custody is :held(holder) {
    return if holder == id { :handed } else { :waiting }
  }

  if needs.open() <= load.room and @is_able(id, load.held, building, needs.bookings, sites) {
    return if custody.is_clear_for(id) { :handed } else { :waiting }
  }

  // Nobody is working there, so it only waits for room that can come, with no appointment near.
  if not needs.bookings.is_empty() {
    diary = load.held.flat_map(other => sites[other].needs.bookings)
    if not worker.can_keep_beside(diary, needs.bookings) { return :dropped(:appointments) }
  }

  can_wait = needs.open() <= worker.capacity and not has_near_appointment(needs, @ledger)
  if can_wait { :waiting } else { :dropped(:room) }
}

// A recall stops the work there, so it's only made if the worker could take over tomorrow, and no
// household expects a visit today.
fn Office.can_recall_for(
  self,
  building: BuildingId,
  id: WorkerId,
  load: Load,
  sites: [Site],
) -> Bool {
  needs = sites[building].needs
  @ledger.can_recall()
    and @in_touch.has(id)
    and @workers[id].last_working_day(@ledger.last_day) > @ledger.today
    and needs.first_appointment_day() != @ledger.today
    and load.queued + needs.open() <= load.room
    and @is_able(id, load.held, building, needs.bookings, sites)
}
