// Why a plan is within each worker's limits: it gives them only what went into their workload.
part of planner

// What the building adds to the worker's workload, counted once however often it was loaded.
spec fn share(sites: [Site], loaded: [Holding], worker: Int, demand: Demand, building: Int) -> Int {
  is_loaded = any pair in loaded { pair.0 == building and pair.1 == worker }
  if is_loaded { amount_at(sites, building, demand) } else { 0 }
}

proof fn shares_add_up(sites: [Site], loaded: [Holding], worker: WorkerId, demand: Demand) {
  claim range_list(0, sites.size).sum(building => share(sites, loaded, worker, demand, building))
    <= loaded_amount(sites, loaded, worker, demand)

  if loaded.last() is some((last, _)) {
    before = loaded[..loaded.size - 1]
    shares_add_up(sites, before, worker, demand)
    if last < sites.size {
      sum_differs_at(
        range_list(0, sites.size),
        last,
        building => share(sites, loaded, worker, demand, building),
        building => share(sites, before, worker, demand, building),
      )
    }
  }
}

proof fn plan_is_within_limits(planner: Planner, id: WorkerId, demand: Demand) {
  require id < planner.workers.size
  claim can_meet(
    planner.workers[id],
    demand,
    planned_amount(planner.ledger, planner.sites, planner.moves, id, demand),
  )

  sites = planner.sites
  shares_add_up(sites, planner.loaded, id, demand)
  is_within_limits(planner.workloads[id], demand)
  prove planned_amount(planner.ledger, sites, planner.moves, id, demand)
    <= range_list(0, sites.size).sum(building => share(sites, planner.loaded, id, demand, building))
}

spec fn held_share(
  ledger: Ledger,
  sites: [Site],
  worker: Int,
  demand: Demand,
  building: Int,
) -> Int {
  if ledger.holds(worker, building) { amount_at(sites, building, demand) } else { 0 }
}

// Some of a worker's buildings ask no more than all of them do.
proof fn held_so_far(ledger: Ledger, sites: [Site], worker: WorkerId, demand: Demand, count: Int) {
  require 0 <= count <= sites.size
  claim range_list(0, count).sum(building => held_share(ledger, sites, worker, demand, building))
    <= planned_amount(ledger, sites, [], worker, demand)

  prove range_list(0, count).sum(building => held_share(ledger, sites, worker, demand, building))
    <= range_list(0, sites.size)
      .sum(building => held_share(ledger, sites, worker, demand, building))
}
