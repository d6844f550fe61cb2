part of office

// Visits, answers, the passing days and buildings that come back only ever lighten a worker's load.
proof fn stays_within_limits(earlier: Office, buildings: [Building], ledger: Ledger) {
  require all_continue(buildings, earlier.buildings), ledger.today >= earlier.ledger.today
  require every id, building in buildings {
    has_same_appointments(building.cases, earlier.buildings[id].cases)
  }

  require every building in 0..buildings.size {
    every worker: WorkerId {
      if ledger.holds(worker, building) { earlier.ledger.holds(worker, building) }
    }
  }

  claim are_within_limits(earlier.workers, buildings, ledger)

  prove every id in 0..earlier.workers.size {
    every demand: Demand {
      held_amount(buildings, ledger, id, demand)
        <= held_amount(earlier.buildings, earlier.ledger, id, demand)
    }
  } by {
    prove every building in 0..buildings.size {
      buildings[building].cases.count(case => asks_for(case, demand, ledger.today))
        <= earlier.buildings[building].cases.count(
          case => asks_for(case, demand, earlier.ledger.today)
        )
    } by {
      asks_no_more(
        buildings[building].cases,
        earlier.buildings[building].cases,
        demand,
        ledger.today,
        earlier.ledger.today,
      )
    }
  }
}

spec fn has_same_appointments(file: [Case], earlier: [Case]) -> Bool {
  file.size == earlier.size and every unit, case in file { case.latest() == earlier[unit].latest() }
}

proof fn asks_no_more(file: [Case], earlier: [Case], demand: Demand, today: Day, then: Day) {
  require file_continues(file, earlier), has_same_appointments(file, earlier), today >= then
  claim file.count(case => asks_for(case, demand, today))
    <= earlier.count(case => asks_for(case, demand, then))

  if file.size > 0 {
    asks_no_more(file[..file.size - 1], earlier[..file.size - 1], demand, today, then)
  }
}

// Whether the list has each lapse from before this turn at this address once, and no other.
spec fn lists_lapses_before(
  lapses: [(Address, Lapse)],
  buildings: [Building],
  building: Int,
  unit: Int,
  turn: Int,
) -> Bool {
  lapses.all_distinct(pair => (pair.0, pair.1.turn)) and every address: Address {
    every lapse: Lapse {
      lapses.has((address, lapse))
        == (has_lapse(buildings, address, lapse)
          and (address.building < building
            or (address.building == building and address.unit < unit)
            or (address.building == building and address.unit == unit and lapse.turn < turn)))
    }
  }
}
