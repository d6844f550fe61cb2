// The terms of the planner's claims, and why a plan is within each worker's limits: it gives them
// only what went into their workload.
part of planner

// Whether the worker has a working day left in the census, counting today.
pub spec fn is_working(workers: [Worker], id: Int, ledger: Ledger) -> Bool {
  0 <= id < workers.size and workers[id].works_between(ledger.today, ledger.last_day)
}

spec fn assigns_to_working(ledger: Ledger, workers: [Worker], moves: [Move]) -> Bool {
  every move in moves {
    if move is :assign(_, worker) { is_working(workers, worker, ledger) }
  }
}

// No building is recalled for overload once it's handed over.
pub spec fn spares_handed(earmarks: [Earmark], moves: [Move]) -> Bool {
  every move in moves {
    if move is :recall(building, _, :overloaded) {
      building < earmarks.size and earmarks[building] is not :handed(_)
    }
  }
}

// Only a free building is assigned, only a held one is recalled, and none of them twice. Nothing is
// recalled on the last day.
pub spec fn are_allowed(ledger: Ledger, moves: [Move]) -> Bool {
  every at, move in moves {
    match move {
      :assign(building, _) => ledger.is_free(building) and not assigns(moves[..at], building)
      :recall(building, worker, _) => ledger.holds(worker, building)
        and not recalls(moves[..at], building)
        and ledger.today < ledger.last_day
      :wait(_, _) => true
    }
  }
}

pub spec fn assigns(moves: [Move], building: Int) -> Bool {
  any move in moves { move is :assign(given, _) and given == building }
}

pub spec fn recalls(moves: [Move], building: Int) -> Bool {
  any move in moves { move is :recall(taken, _, _) and taken == building }
}

// The later moves recall nothing more, and assign no other buildings than these.
spec fn only_assigns(moves: [Move], earlier: [Move], buildings: [BuildingId]) -> Bool {
  every building: BuildingId {
    recalls(moves, building) == recalls(earlier, building)
      and if assigns(moves, building) { assigns(earlier, building) or buildings.has(building) }
  }
}

spec fn Planner.can_add_to_workload(self, building: BuildingId, worker: WorkerId) -> Bool {
  worker < @workloads.size
    and building < @sites.size
    and is_working(@workers, worker, @ledger)
    and @workloads[worker].can_add(@sites[building].needs)
}

spec fn are_loaded_with(
  workloads: [Workload],
  workers: [Worker],
  sites: [Site],
  loaded: [Holding],
) -> Bool {
  workloads.size == workers.size and every id, workload in workloads {
    identical(workload.worker, workers[id]) and every demand: Demand {
      workload.amount(demand) == loaded_amount(sites, loaded, id, demand)
    }
  }
}

spec fn loaded_amount(sites: [Site], loaded: [Holding], worker: Int, demand: Demand) -> Int {
  loaded.sum(pair => if pair.1 == worker { amount_at(sites, pair.0, demand) } else { 0 })
}

pub spec fn amount_at(sites: [Site], building: Int, demand: Demand) -> Int {
  claim result >= 0

  if 0 <= building < sites.size { sites[building].needs.amount(demand) } else { 0 }
}

// Whether the worker holds the building once the moves are made.
pub spec fn will_hold(ledger: Ledger, moves: [Move], building: Int, worker: Int) -> Bool {
  (any move in moves {
    move is :assign(given, taker) and given == building and taker == worker
  }) or (ledger.holds(worker, building) and not recalls(moves, building))
}

// How many of the addresses that the worker will hold make the demand.
pub spec fn planned_amount(
  ledger: Ledger,
  sites: [Site],
  moves: [Move],
  worker: Int,
  demand: Demand,
) -> Int {
  range_list(0, sites.size).sum(building => {
    if will_hold(ledger, moves, building, worker) { amount_at(sites, building, demand) } else { 0 }
  })
}

pub spec fn is_workable(ledger: Ledger, workers: [Worker], sites: [Site], moves: [Move]) -> Bool {
  every id, worker in workers {
    every demand: Demand {
      can_meet(worker, demand, planned_amount(ledger, sites, moves, id, demand))
    }
  }
}

// What the building adds to the worker's workload, counted once however often it was loaded.
spec fn share(sites: [Site], loaded: [Holding], worker: Int, demand: Demand, building: Int) -> Int {
  is_loaded = any pair in loaded { pair.0 == building and pair.1 == worker }
  if is_loaded { amount_at(sites, building, demand) } else { 0 }
}

proof fn shares_add_up(sites: [Site], loaded: [Holding], worker: WorkerId, demand: Demand) {
  claim range_list(0, sites.size).sum(building => share(sites, loaded, worker, demand, building))
    <= loaded_amount(sites, loaded, worker, demand)

  if loaded.last() is some((last, _)) {
    before = loaded[..loaded.size - 1]
    shares_add_up(sites, before, worker, demand)
    if last < sites.size {
      sum_differs_at(
        range_list(0, sites.size),
        last,
        building => share(sites, loaded, worker, demand, building),
        building => share(sites, before, worker, demand, building),
      )
    }
  }
}

proof fn plan_is_within_limits(planner: Planner, id: WorkerId, demand: Demand) {
  require id < planner.workers.size
  claim can_meet(
    planner.workers[id],
    demand,
    planned_amount(planner.ledger, planner.sites, planner.moves, id, demand),
  )

  sites = planner.sites
  shares_add_up(sites, planner.loaded, id, demand)
  is_within_limits(planner.workloads[id], demand)
  prove planned_amount(planner.ledger, sites, planner.moves, id, demand)
    <= range_list(0, sites.size).sum(building => share(sites, planner.loaded, id, demand, building))
}

spec fn held_share(
  ledger: Ledger,
  sites: [Site],
  worker: Int,
  demand: Demand,
  building: Int,
) -> Int {
  if ledger.holds(worker, building) { amount_at(sites, building, demand) } else { 0 }
}

// Some of a worker's buildings ask no more than all of them do.
proof fn held_so_far(ledger: Ledger, sites: [Site], worker: WorkerId, demand: Demand, count: Int) {
  require 0 <= count <= sites.size
  claim range_list(0, count).sum(building => held_share(ledger, sites, worker, demand, building))
    <= planned_amount(ledger, sites, [], worker, demand)

  prove range_list(0, count).sum(building => held_share(ledger, sites, worker, demand, building))
    <= range_list(0, sites.size)
      .sum(building => held_share(ledger, sites, worker, demand, building))
}
