// How the office takes supervisors' requests to hand a building to a named worker. A request
// overrules the planner's choice, but not a worker's limits or another tablet's lease.
part of office

// After a recall or an expiry, a building that was handed over is like any other.
fn end_earmarks(edit earmarks: List<Earmark>, ledger: Ledger) {
  claim earmarks.size == (old earmarks).size and every building, earmark in old earmarks {
    has_left = earmark is :handed(worker) and not ledger.holds(worker, building)
    earmarks[building] == if has_left { Earmark.unmarked } else { earmark }
  }

  for building, edit earmark in earmarks {
    if earmark is :handed(worker) and ledger.custody[building] != :held(worker) {
      earmark = :unmarked
    }
  }
}

// A worker's work, as the morning's requests so far have left it. A building that was recalled for
// them counts in `room` and `diary` as if they held it.
data Load {
  held: List<BuildingId>,
  room: Int,  // For more open addresses. It spares a full tablet the adding up for each request.
  diary: List<Booking>,
  queued: Int = 0,  // The other open addresses that wait for this worker on nobody's list.
}

fn Office.load(self, worker: WorkerId, sites: [Site]) -> Load {
  claim lists_held(result.held, @ledger, worker)

  held = @ledger.held_by(worker)
  room = @workers[worker].capacity - held.sum(building => sites[building].needs.open())
  Load { held, room, diary: held.flat_map(building => sites[building].needs.bookings) }
}

fn Load.add(edit self, needs: Needs) {
  @room -= needs.open()
  @diary.extend(needs.bookings)
}

fn Load.remove(edit self, needs: Needs) {
  @room += needs.open()
  @diary.retain(booking => not needs.bookings.has(booking))
}

fn Office.take_requests(edit self, sites: [Site]) -> List<Event> {
  proved require @has_sites(sites)
  claim only_obeys(self, old self)
  claim every id, earmark in @earmarks {
    follows_replies(earmark, (old @earmarks)[id], id, @ledger.today, result)
  }

  claim every earmark in @earmarks {
    if earmark.awaits(@ledger.today) is some(worker) { is_working(@workers, worker, @ledger) }
  }

  claim every event in result {
    if event is :replied(id, worker, :handed) { @ledger.holds(worker, id) }
  }

  claim every event in result {
    match event {
      :replied(id, worker, _) =>
        id < @earmarks.size and (old @earmarks)[id].awaits(@ledger.today) == worker
      else => event is :moved(:recall(_, _, :request | :no_working_days))
    }
  }

  today = @ledger.today
  requests = requests_in_turn(@earmarks, sites, today)
  if requests.is_empty() { return [] }
  var loads = List.filled_by(@workers.size, id => @load(id, sites)), events = List<Event>()
  for at, (building, worker) in requests {
    invariant @has_loads(loads) and only_obeys(self, old self)
    invariant every id in 0..@buildings.size {
      has_turn(requests[..at], id)
        or (@earmarks[id] == (old @earmarks)[id]
          and @ledger.custody[id] == (old @ledger).custody[id])
    }

    invariant every request in requests[..at] {
      @earmarks[request.0] is :unmarked or is_working(@workers, request.1, old @ledger)
    }

    invariant every event in events {
      if event is :replied(id, worker, :handed) { @ledger.holds(worker, id) }
    }

    invariant every event in events {
      match event {
        :replied(id, worker, _) => id < @buildings.size
          and has_turn(requests[..at], id)
          and (old @earmarks)[id].awaits(today) == worker
        else => event is :moved(:recall(_, _, :request | :no_working_days))
      }
    }

    needs = sites[building].needs
    reply = @reply_to(building, worker, loads[worker], sites)
    spec before = self
    match reply {
      :handed => {
        if @ledger.custody[building] is not :held(_) {
          @ledger.assign(building, worker)
          proof handover_is_within_limits(before, @ledger, building, worker)
          loads[worker].held.push(building)
          loads[worker].add(needs)
        }

        @earmarks[building] = :handed(worker)
      }
      :dropped(_) => @earmarks[building] = :unmarked
      :waiting => {
        if @ledger.custody[building] is :held(holder)
            and @can_recall_for(building, worker, loads[worker], sites) {
          @ledger.recall(building)
          proof stays_within_limits(before, @buildings, @ledger)
          loads[holder].held.retain(other => other != building)
          loads[holder].remove(needs)
          events.push(@recall_notice(building, holder, :request))
          if @earmarks[building] is :requested(asked) { @earmarks[building] = :recalled(asked) }
        }

        if @earmarks[building] is :recalled(_) {
          loads[worker].add(needs)
        } else if @ledger.custody[building] is not :held(_) {
          loads[worker].queued += needs.open()
        }
      }
    }

    events.push(:replied(building, worker, reply))
  }

  // The supervisor is told in the scenario's order.
  events.sort_by(event => match event {
    :replied(building, _, _) | :moved(:recall(building, _, _)) => building
    else => panic("a request only leads to a recall and a reply")
  })

  events
}

fn Office.reply_to(self, building: BuildingId, id: WorkerId, load: Load, sites: [Site]) -> Reply {
  proved require @has_sites(sites), building < sites.size
  proved require if id < @workers.size { lists_held(load.held, @ledger, id) }
  claim id < @workers.size
  claim result is :dropped(_) or is_working(@workers, id, @ledger)
  claim if result is :handed {
    @ledger.custody[building].is_clear_for(id)
      and (@ledger.holds(id, building) or @could_hold(id, building))
  }

  (worker, needs, custody) = (@workers[id], sites[building].needs, @ledger.custody[building])
  if needs.spoken_by(worker) == 0 { return :dropped(:language) }
  if worker.has_left(@ledger.today, @ledger.last_day) { return :dropped(:no_working_days) }
  is_reachable = @in_touch.has(id) and @ledger.has_current_lease(id)
  if custody != :held(id) and not is_reachable { return :waiting }

  // Waiting costs nothing while another worker carries on there.
  if custody is :held(holder) {
    return if holder == id { :handed } else { :waiting }
  }

  if not worker.can_keep_beside(load.diary, needs.bookings) { return :dropped(:appointments) }
  if needs.open() <= load.room and @is_able_with(id, load.held, building, needs.bookings, sites) {
    return if custody.is_clear_for(id) { :handed } else { :waiting }
  }

  // Nobody is working there, so it only waits for room that can come, with no appointment near.
  can_wait = needs.open() <= worker.capacity and not has_near_appointment(needs, @ledger)
  if can_wait { :waiting } else { :dropped(:room) }
}

// A recall stops the work there, so it's only made if the worker could take over tomorrow, and no
// household expects a visit today.
fn Office.can_recall_for(
  self,
  building: BuildingId,
  id: WorkerId,
  load: Load,
  sites: [Site],
) -> Bool {
  proved require @has_sites(sites), building < sites.size, lists_held(load.held, @ledger, id)
  claim if result { @ledger.today < @ledger.last_day }

  needs = sites[building].needs
  @ledger.can_recall()
    and @in_touch.has(id)
    and @workers[id].works_after(@ledger.today, @ledger.last_day)
    and needs.first_appointment_day() != @ledger.today
    and load.queued + needs.open() <= load.room
    and @workers[id].can_keep_beside(load.diary, needs.bookings)
    and @is_able_with(id, load.held, building, needs.bookings, sites)
}

// Whether the worker could have the building with the ones that they hold, if `diary` were all its
// coming appointments.
fn Office.is_able_with(
  self,
  id: WorkerId,
  held: [BuildingId],
  building: BuildingId,
  diary: [Booking],
  sites: [Site],
) -> Bool {
  proved require @has_sites(sites), lists_held(held, @ledger, id), building < sites.size
  claim id < @workers.size
  claim result
    == (@ledger.contacts[id].expires >= @ledger.today and every demand: Demand {
      can_meet(
        @workers[id],
        demand,
        amount_elsewhere(self, id, building, demand)
          + amount_with(sites[building].needs.open(), diary, demand),
      )
    })

  worker = @workers[id]
  open = held.sum(other => if other == building { 0 } else { sites[other].needs.open() })
  prove every demand: Demand {
    held.sum(other => amount_unless(self, other, building, demand))
      == amount_elsewhere(self, id, building, demand)
  } by {
    held_list_adds_up(self, id, held, building, demand)
  }

  prove open == held.sum(other => amount_unless(self, other, building, :room))
  prove open + sites[building].needs.open()
    == amount_elsewhere(self, id, building, :room)
      + amount_with(sites[building].needs.open(), diary, :room)
  if not @ledger.has_current_lease(id) or open + sites[building].needs.open() > worker.capacity {
    return false
  }

  var kept = List<Booking>()
  for at, other in held {
    invariant every demand: Demand {
      demand is :room
        or kept.count(booking => takes(booking, demand))
          == held[..at].sum(done => amount_unless(self, done, building, demand))
    }

    if other != building { kept.extend(sites[other].needs.bookings) }
  }

  prove every demand: Demand {
    can_meet(worker, demand, kept.count(booking => takes(booking, demand)))
  } by {
    held_amount_splits(self, id, building, demand)
  }

  proof keepable_means_demands_met(worker, kept)
  proof keepable_means_demands_met(worker, kept + diary)
  worker.can_keep_beside(kept, diary)
}
