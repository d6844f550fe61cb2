// Which buildings the planner takes off the tablets. Those that are stuck go first. Once the
// waiting ones are placed, so do those that are in the way, or would be done sooner elsewhere.
part of planner

// A recall leaves a building idle for at least a day, so it has to save more than that.
const min_days_saved = 2

// How things stand once the buildings that are stuck have been recalled.
data Review {
  moves: List<Move>,           // Those recalls.
  staying: List<Holding>,      // The other buildings that are held.
  workloads: List<Workload>,   // What those ask of each worker.
  unplaced: List<BuildingId>,  // The unfinished buildings that need a worker.
}

fn review(ledger: Ledger, workers: [Worker], sites: [Site], has_left: [Bool]) -> Review {
  proved require is_workable(ledger, workers, sites, [])
  proved require every id, left in has_left { left != is_working(workers, id, ledger) }
  claim every workload in result.workloads { workload.is_workable() }
  claim are_loaded_with(result.workloads, workers, sites, result.staying)
  claim are_allowed(ledger, result.moves)
  claim every move in result.moves { move is :recall(_, _, why) and why is not :overloaded }
  claim result.unplaced.all_distinct(one => one)
  claim result.staying.all_distinct(pair => pair.0) and every pair in result.staying {
    ledger.holds(pair.1, pair.0)
      and not recalls(result.moves, pair.0)
      and (ledger.today >= ledger.last_day or is_working(workers, pair.1, ledger))
  }

  claim every building in 0..sites.size {
    every worker: WorkerId {
      if will_hold(ledger, result.moves, building, worker) {
        result.staying.has((building, worker))
      }
    }
  }

  var workloads = workers.map(worker => Workload(worker)), moves = List<Move>()
  var unplaced = List<BuildingId>(), staying = List<Holding>()
  for building, site in sites {
    invariant are_loaded_with(workloads, workers, sites, staying)
    invariant every id in 0..workers.size {
      every demand: Demand {
        loaded_amount(sites, staying, id, demand)
          <= range_list(0, building).sum(done => held_share(ledger, sites, id, demand, done))
      }
    }

    invariant every move in moves {
      move is :recall(taken, _, why) and taken < building and why is not :overloaded
    }

    invariant unplaced.all_distinct(one => one) and every one in unplaced { one < building }
    invariant staying.all_distinct(pair => pair.0) and every pair in staying {
      pair.0 < building and ledger.holds(pair.1, pair.0) and not recalls(moves, pair.0)
    }

    match ledger.custody[building] {
      :held(worker) => {
        why = why_stuck(site.needs, workers[worker], has_left[worker])
        if why is some(reason) and ledger.can_recall() {
          moves.push(:recall(building, worker, reason))
          if site.needs.open() > 0 { unplaced.push(building) }
          continue
        }

        prove every demand: Demand {
          if worker < workers.size {
            can_meet(
              workers[worker],
              demand,
              workloads[worker].amount(demand) + site.needs.amount(demand),
            )
          }
        } by {
          held_so_far(ledger, sites, worker, demand, building + 1)
        }

        proof can_add_within_limits(workloads[worker], site.needs)

        // allow(slow-guard): it runs once a night for each building.
        workloads[worker].add_within_limits(site.needs)
        staying.push((building, worker))
      }
      :free | :recalled(_) => if site.needs.open() > 0 { unplaced.push(building) }
    }
  }

  Review { moves, staying, workloads, unplaced }
}

// Why the holder can do no more at a building, if that's so.
fn why_stuck(needs: Needs, holder: Worker, has_left: Bool) -> Reason? {
  if needs.open() == 0 { return :finished }
  if has_left { return :no_working_days }
  if needs.spoken_by(holder) == 0 { return :language }
  none
}

// Recalls the dormant buildings that have to make room, and buildings from overloaded tablets,
// starting with those that they'd reach last. Each of the latter is added to a colleague's
// workload, so that no more is recalled than the others can usefully take.
fn Planner.relieve(edit self, staying: [Holding]) {
  proved require @ledger.today < @ledger.last_day, staying.all_distinct(pair => pair.0)
  proved require every pair in staying {
    @ledger.holds(pair.1, pair.0) and not recalls(@moves, pair.0)
  }

  claim every building: BuildingId { assigns(@moves, building) == assigns(old @moves, building) }

  var remaining = @workloads.map(workload => Int(workload.open))
  for at, (building, holder) in reverse staying {
    invariant every next in 0..at { not recalls(@moves, staying[next].0) }

    needs = @sites[building].needs
    if @rooms[holder].to_clear > 0 and is_dormant(needs, @workers[holder], @ledger) {
      @moves.push(:recall(building, holder, :room))
      @rooms[holder].to_clear -= needs.open()
      remaining[holder] -= needs.open()
    } else if @quicker_colleague(building, holder, remaining[holder]) is some(taker) {
      @moves.push(:recall(building, holder, :overloaded))
      @add_to_workload(building, taker)
      remaining[holder] -= needs.open()
      remaining[taker] += needs.open()
    }
  }
}

// Who should take the building, if its holder is overloaded with this many remaining addresses.
fn Planner.quicker_colleague(
  self,
  building: BuildingId,
  holder: WorkerId,
  remaining: Int,
) -> WorkerId? {
  claim if result is some(taker) {
    @can_add_to_workload(building, taker)
      and building < @earmarks.size
      and @earmarks[building] is not :handed(_)
  }

  if @has_near_appointment(building) or @earmarks[building].is_in_force(@ledger.today) {
    return none
  }

  taker = try @best(building, id => id != holder and @can_take_over[id])
  (needs, worker) = (@sites[building].needs, @workers[holder])
  if needs.spoken_by(@workers[taker]) < needs.spoken_by(worker) { return none }

  // What the office knows of the holder's load dates from its last report.
  finish = worker.free_from(@ledger.contacts[holder].heard, remaining)
  if finish - @finish_with(taker, needs) >= min_days_saved { taker } else { none }
}
