// The terms that tie sites and workloads to the office's files.
part of office

spec fn describes(site: Site, building: Building, today: Day) -> Bool {
  every demand: Demand {
    site.needs.amount(demand) == building.cases.count(case => asks_for(case, demand, today))
  }
}

spec fn Office.has_sites(self, sites: [Site]) -> Bool {
  sites.size == @buildings.size
    and every id, site in sites { describes(site, @buildings[id], @ledger.today) }
}

// How many of the building's addresses make the demand, or 0 if it's the one that's left out.
// To leave none out, pass -1.
spec fn amount_unless(office: Office, building: Int, left_out: Int, demand: Demand) -> Int {
  claim result >= 0

  if building == left_out or not 0 <= building < office.buildings.size { return 0 }
  office.buildings[building].cases.count(case => asks_for(case, demand, office.ledger.today))
}

// How many addresses make the demand in the worker's buildings other than this one.
spec fn amount_elsewhere(office: Office, worker: Int, building: Int, demand: Demand) -> Int {
  range_list(0, office.buildings.size).sum(other => {
    if office.ledger.holds(worker, other) {
      amount_unless(office, other, building, demand)
    } else {
      0
    }
  })
}

// How many of these open addresses make the demand, if the diary is all their coming appointments.
spec fn amount_with(addresses: Int, diary: [Booking], demand: Demand) -> Int {
  if demand is :room { addresses } else { diary.count(booking => takes(booking, demand)) }
}

// Each workload is exactly what its worker holds, but for the building that's left out.
spec fn Office.has_workloads(self, workloads: [Workload], left_out: Int) -> Bool {
  workloads.size == @workers.size and every id, workload in workloads {
    identical(workload.worker, @workers[id]) and every demand: Demand {
      workload.amount(demand) == amount_elsewhere(self, id, left_out, demand)
    }
  }
}

proof fn held_amount_splits(office: Office, id: Int, building: BuildingId, demand: Demand) {
  require building < office.buildings.size
  claim held_amount(office.buildings, office.ledger, id, demand)
    == amount_elsewhere(office, id, building, demand)
      + if office.ledger.holds(id, building) {
        amount_unless(office, building, -1, demand)
      } else {
        0
      }

  sum_differs_at(
    range_list(0, office.buildings.size),
    building,
    other => if office.ledger.holds(id, other) {
      amount_unless(office, other, -1, demand)
    } else {
      0
    },
    other => if office.ledger.holds(id, other) {
      amount_unless(office, other, building, demand)
    } else {
      0
    },
  )
}

proof fn building_adds_its_share(office: Office, building: Int) {
  claim every id in 0..office.workers.size {
    every demand: Demand {
      amount_elsewhere(office, id, -1, demand)
        == amount_elsewhere(office, id, building, demand)
          + if office.ledger.holds(id, building) {
            amount_unless(office, building, -1, demand)
          } else {
            0
          }
    }
  } by {
    if 0 <= building < office.buildings.size { held_amount_splits(office, id, building, demand) }
  }
}

proof fn workloads_are_workable(office: Office, workloads: [Workload], left_out: BuildingId) {
  require office.has_workloads(workloads, left_out), left_out < office.buildings.size
  claim every id, workload in workloads { workload.is_workable() } by {
    prove every demand: Demand { can_meet(workload.worker, demand, workload.amount(demand)) } by {
      held_amount_splits(office, id, left_out, demand)
    }

    prove can_meet(workload.worker, :room, workload.amount(:room))
    keepable_means_demands_met(workload.worker, workload.bookings)
  }
}
