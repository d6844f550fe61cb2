// How the office takes supervisors' requests to hand a building to a named worker. A request
// overrules the planner's choice, but not a worker's limits or another tablet's lease.
part of office

// After a recall or an expiry, a building that was handed over is like any other.
fn end_earmarks(edit earmarks: List<Earmark>, ledger: Ledger) {
  for building, edit earmark in earmarks {
    if earmark is :handed(worker) and ledger.custody[building] != :held(worker) {
      earmark = :unmarked
    }
  }
}

fn Office.take_hand_tos(edit self, sites: [Site]) -> List<Event> {
  today = @ledger.today
  if @earmarks.all(earmark => earmark.awaits(today) is none) { return [] }
  var holdings = List.filled_by(@workers.size, id => @ledger.held_by(id))
  var events = List<Event>()

  // For each worker, the open addresses so far that wait for them on nobody's list.
  var queued = List.filled(@workers.size, Int(0))
  for building in 0..@buildings.size {
    worker = @earmarks[building].awaits(today) else continue
    reply = @reply_to(building, worker, holdings[worker], sites)
    match reply {
      :handed => {
        if @ledger.custody[building] is not :held(_) {
          @ledger.assign(building, worker)
          holdings[worker].push(building)
        }

        @earmarks[building] = :handed(worker)
      }
      :dropped(_) => @earmarks[building] = :unmarked
      :waiting => {
        if @ledger.custody[building] is :held(holder)
            and @can_recall_for(building, worker, holdings[worker], queued[worker], sites) {
          @ledger.recall(building)
          events.push(@recall_notice(building, holder, :request))
          holdings[holder] = @ledger.held_by(holder)
        }

        if @ledger.custody[building] is not :held(_) {
          queued[worker] += sites[building].needs.open()
        }
      }
    }

    events.push(:replied(building, worker, reply))
  }

  events
}

// `held` has the buildings that the worker holds.
fn Office.reply_to(
  self,
  building: BuildingId,
  id: WorkerId,
  held: [BuildingId],
  sites: [Site],
) -> Reply {
  (worker, needs, custody) = (@workers[id], sites[building].needs, @ledger.custody[building])
  if needs.spoken_by(worker) == 0 { return :dropped(:language) }
  is_reachable = @in_touch.has(id) and @ledger.has_current_lease(id)
  if custody != :held(id) and not is_reachable { return :waiting }
  if worker.last_working_day(@ledger.last_day) < @ledger.today { return :dropped(:no_working_days) }

  // Waiting costs nothing while another worker carries on there.
  if custody is :held(holder) {
    return if holder == id { :handed } else { :waiting }
  }

  if @is_able(id, held, building, needs.bookings, sites) {
    return if custody.is_clear_for(id) { :handed } else { :waiting }
  }

  // Nobody is working there, so it only waits for room that can come, and if no appointment is
  // near.
  diary = held.flat_map(other => sites[other].needs.bookings)
  if not worker.can_keep_beside(diary, needs.bookings) { return :dropped(:appointments) }
  if needs.open() > worker.capacity or has_near_appointment(needs, @ledger) {
    return :dropped(:room)
  }

  :waiting
}

// A recall stops the work there, so it's only made if the worker could take over tomorrow, and no
// household expects a visit today.
fn Office.can_recall_for(
  self,
  building: BuildingId,
  id: WorkerId,
  held: [BuildingId],
  queued: Int,
  sites: [Site],
) -> Bool {
  (worker, needs) = (@workers[id], sites[building].needs)
  @ledger.can_recall()
    and @in_touch.has(id)
    and worker.last_working_day(@ledger.last_day) > @ledger.today
    and needs.first_appointment_day() != @ledger.today
    and @is_able(id, held, building, needs.bookings, sites)
    and held.sum(other => sites[other].needs.open()) + queued + needs.open() <= worker.capacity
}
