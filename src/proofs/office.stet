part of office

// Visits, the passing days and buildings that come back only ever lighten a worker's load.
proof fn stays_within_limits(earlier: Office, buildings: [Building], ledger: Ledger) {
  require all_continue(buildings, earlier.buildings), ledger.today >= earlier.ledger.today
  require every building in 0..buildings.size {
    every worker: WorkerId {
      if ledger.holds(worker, building) { earlier.ledger.holds(worker, building) }
    }
  }

  claim are_within_limits(earlier.workers, buildings, ledger)

  prove every id in 0..earlier.workers.size {
    every demand: Demand {
      held_amount(buildings, ledger, id, demand)
        <= held_amount(earlier.buildings, earlier.ledger, id, demand)
    }
  } by {
    prove every building in 0..buildings.size {
      buildings[building].cases.count(case => asks_for(case, demand, ledger.today))
        <= earlier.buildings[building].cases.count(
          case => asks_for(case, demand, earlier.ledger.today)
        )
    } by {
      asks_no_more(
        buildings[building].cases,
        earlier.buildings[building].cases,
        demand,
        ledger.today,
        earlier.ledger.today,
      )
    }
  }
}

proof fn asks_no_more(file: [Case], earlier: [Case], demand: Demand, today: Day, then: Day) {
  require file_continues(file, earlier), today >= then
  claim file.count(case => asks_for(case, demand, today))
    <= earlier.count(case => asks_for(case, demand, then))

  if file.size > 0 {
    asks_no_more(file[..file.size - 1], earlier[..file.size - 1], demand, today, then)
  }
}

// Whether the list has each lapse from before this address once, and no other.
spec fn lists_lapses_before(
  lapses: [(Address, Lapse)],
  buildings: [Building],
  building: Int,
  unit: Int,
) -> Bool {
  lapses.all_distinct(pair => pair.0) and every address: Address {
    every lapse: Lapse {
      lapses.has((address, lapse))
        == (has_lapse(buildings, address, lapse)
          and (address.building < building
            or (address.building == building and address.unit < unit)))
    }
  }
}
