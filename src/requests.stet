// How the office takes supervisors' requests to hand a building to a named worker. A request
// overrules the planner's choice, but not a worker's limits or another tablet's lease.
part of office

// After a recall or an expiry, a building that was handed over is like any other.
fn end_earmarks(edit earmarks: List<Earmark>, ledger: Ledger) {
  claim earmarks.size == (old earmarks).size and every building, earmark in old earmarks {
    has_moved = earmark is :handed(worker) and not ledger.holds(worker, building)
    earmarks[building] == if has_moved { Earmark.unmarked } else { earmark }
  }

  for building, edit earmark in earmarks {
    if earmark is :handed(worker) and ledger.custody[building] != :held(worker) {
      earmark = :unmarked
    }
  }
}

fn Office.take_requests(edit self, sites: [Site]) -> List<Event> {
  proved require @has_sites(sites)
  claim only_obeys(self, old self)
  claim every id, earmark in @earmarks {
    follows_replies(earmark, (old @earmarks)[id], id, @ledger.today, result)
  }

  claim every earmark in @earmarks {
    if earmark.awaits(@ledger.today) is some(worker) { is_working(@workers, worker, @ledger) }
  }

  claim every event in result {
    if event is :replied(id, worker, :handed) { @ledger.holds(worker, id) }
  }

  claim every event in result {
    match event {
      :replied(id, worker, _) =>
        id < @earmarks.size and (old @earmarks)[id].awaits(@ledger.today) == worker
      else => event is :moved(:recall(_, _, :request | :no_working_days))
    }
  }

  today = @ledger.today
  requests = requests_in_turn(@earmarks, sites, today)
  if requests.is_empty() { return [] }

  // As the turns go by, a building that was recalled for a worker joins their workload, as if they
  // held it. `queued` counts the other open addresses that wait for each on nobody's list.
  var workloads = @workloads(sites), queued = List.filled(@workers.size, Int(0))
  var events = List<Event>()
  for at, (building, worker) in requests {
    // A workload never has less than its worker holds, so what fits beside it is safe to hand over.
    invariant @is_covered_by(workloads) and only_obeys(self, old self)
    invariant every id in 0..@buildings.size {
      has_turn(requests[..at], id)
        or (@earmarks[id] == (old @earmarks)[id]
          and @ledger.custody[id] == (old @ledger).custody[id])
    }

    invariant every request in requests[..at] {
      @earmarks[request.0] is :unmarked or is_working(@workers, request.1, old @ledger)
    }

    invariant every event in events {
      if event is :replied(id, worker, :handed) { @ledger.holds(worker, id) }
    }

    invariant every event in events {
      match event {
        :replied(id, worker, _) => id < @buildings.size
          and has_turn(requests[..at], id)
          and (old @earmarks)[id].awaits(today) == worker
        else => event is :moved(:recall(_, _, :request | :no_working_days))
      }
    }

    events.append(@take_request(building, worker, sites, edit workloads, edit queued[worker]))
  }

  events.sort_by(building_of)  // The supervisor is told in the scenario's order.
  events
}

fn building_of(event: Event) -> BuildingId {
  match event {
    :replied(building, _, _) | :moved(:recall(building, _, _)) => building
    else => panic("a request only leads to a recall and a reply")
  }
}

// Returns the reply, after the notice of any recall.
fn Office.take_request(
  edit self,
  building: BuildingId,
  worker: WorkerId,
  sites: [Site],
  edit workloads: List<Workload>,
  edit queued: Int,
) -> List<Event> {
  proved require @has_sites(sites), @is_covered_by(workloads)
  proved require building < sites.size and @earmarks[building].awaits(@ledger.today) == worker
  claim @is_covered_by(workloads) and only_obeys(self, old self)
  claim every id in 0..@buildings.size {
    id == building
      or (@earmarks[id] == (old @earmarks)[id] and @ledger.custody[id] == (old @ledger).custody[id])
  }

  claim follows_replies(
    @earmarks[building],
    (old @earmarks)[building],
    building,
    @ledger.today,
    result,
  )
  claim @earmarks[building] is :unmarked or is_working(@workers, worker, old @ledger)
  claim every event in result {
    match event {
      :replied(id, to, reply) => id == building
        and to == worker
        and (reply is not :handed or @ledger.holds(worker, building))
      else => event is :moved(:recall(_, _, :request | :no_working_days))
    }
  }

  needs = sites[building].needs
  reply = @reply_to(building, worker, needs, workloads[worker])
  var events = List<Event>()
  match reply {
    :handed => @hand_over(building, worker, needs, edit workloads)
    :dropped(_) => @earmarks[building] = :unmarked
    :waiting => {
      if @ledger.custody[building] is :held(holder)
          and @can_recall_for(worker, needs, workloads[worker], queued) {
        events.push(@recall_for_request(building, holder, needs, edit workloads))
      }

      if @earmarks[building] is :recalled(_) {
        workloads[worker].add(needs)
      } else if @ledger.custody[building] is not :held(_) {
        queued += needs.open()
      }
    }
  }

  events.push(:replied(building, worker, reply))
  events
}

fn Office.reply_to(
  self,
  building: BuildingId,
  id: WorkerId,
  needs: Needs,
  workload: Workload,
) -> Reply {
  claim id < @workers.size
  claim result is :dropped(_) or is_working(@workers, id, @ledger)
  claim if result is :handed {
    @ledger.custody[building].is_clear_for(id)
      and (@ledger.holds(id, building) or workload.can_meet_with(needs))
  }

  (worker, custody) = (@workers[id], @ledger.custody[building])
  if needs.spoken_by(worker) == 0 { return :dropped(:language) }
  if worker.has_left(@ledger.today, @ledger.last_day) { return :dropped(:no_working_days) }
  is_reachable = @in_touch.has(id) and @ledger.has_current_lease(id)
  if custody != :held(id) and not is_reachable { return :waiting }

  // Waiting costs nothing while another worker carries on there.
  if custody is :held(holder) {
    return if holder == id { :handed } else { :waiting }
  }

  if not workload.can_keep(needs) { return :dropped(:appointments) }
  if workload.has_room(needs) {
    return if custody.is_clear_for(id) { :handed } else { :waiting }
  }

  // Nobody is working there, so it only waits for room that can come, with no appointment near.
  can_wait = needs.open() <= worker.capacity and not has_near_appointment(needs, @ledger)
  if can_wait { :waiting } else { :dropped(:room) }
}

fn Office.hand_over(
  edit self,
  building: BuildingId,
  worker: WorkerId,
  needs: Needs,
  edit workloads: List<Workload>,
) {
  proved require building < @buildings.size and @ledger.custody[building].is_clear_for(worker)
  proved require @has_needs(building, needs), @is_covered_by(workloads), worker < workloads.size
  proved require @ledger.holds(worker, building) or workloads[worker].can_meet_with(needs)
  claim @is_covered_by(workloads)

  spec before = self
  if @ledger.custody[building] is not :held(_) {
    proof building_adds_its_share(before, building)
    prove before.could_hold(worker, building)
    @ledger.assign(building, worker)
    proof handover_is_within_limits(before, @ledger, building, worker)
    proof building_adds_its_share(self, building)
    workloads[worker].add(needs)
  }

  @earmarks[building] = :handed(worker)
}

// A recall stops the work there, so it's only made if the worker could take over tomorrow, and no
// household expects a visit today.
fn Office.can_recall_for(
  self,
  id: WorkerId,
  needs: Needs,
  workload: Workload,
  queued: Int,
) -> Bool {
  claim if result { @ledger.today < @ledger.last_day }

  @ledger.can_recall()
    and @in_touch.has(id)
    and @workers[id].works_after(@ledger.today, @ledger.last_day)
    and needs.first_appointment_day() != @ledger.today
    and @is_able(id, workload, queued + needs.open(), needs.bookings)
}

fn Office.recall_for_request(
  edit self,
  building: BuildingId,
  holder: WorkerId,
  needs: Needs,
  edit workloads: List<Workload>,
) -> Event {
  proved require @ledger.holds(holder, building), @ledger.today < @ledger.last_day
  proved require @has_needs(building, needs), @is_covered_by(workloads)
  claim @is_covered_by(workloads)

  spec before = self
  proof building_adds_its_share(before, building)
  workloads[holder].remove(needs)
  @ledger.recall(building)
  proof stays_within_limits(before, @buildings, @ledger)
  proof building_adds_its_share(self, building)
  if @earmarks[building] is :requested(asked) { @earmarks[building] = :recalled(asked) }
  @recall_notice(building, holder, :request)
}
