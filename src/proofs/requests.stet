// The terms of the claims about supervisors' requests, and why a handover keeps its worker within
// their limits.
part of office

// Each workload has all that its worker holds, and perhaps more.
spec fn Office.is_covered_by(self, workloads: [Workload]) -> Bool {
  workloads.size == @workers.size and every id, workload in workloads {
    identical(workload.worker, @workers[id]) and every demand: Demand {
      workload.amount(demand) >= amount_elsewhere(self, id, -1, demand)
    }
  }
}

spec fn Office.has_needs(self, building: Int, needs: Needs) -> Bool {
  every demand: Demand {
    needs.amount(demand) == amount_unless(self, building, -1, demand)
  }
}

spec fn has_turn(requests: [(BuildingId, WorkerId)], building: Int) -> Bool {
  any request in requests { request.0 == building }
}

spec fn announces_handover(events: [Event], building: Int, worker: Int) -> Bool {
  any event in events {
    event is :replied(id, to, :handed) and id == building and to == worker
  }
}

spec fn announces_drop(events: [Event], building: Int) -> Bool {
  any event in events { event is :replied(id, _, :dropped(_)) and id == building }
}

// An earmark only changes when its request is due, and only ends as the supervisor is told.
spec fn follows_replies(
  earmark: Earmark,
  earlier: Earmark,
  building: Int,
  today: Day,
  events: [Event],
) -> Bool {
  worker = earlier.awaits(today) else return earmark == earlier
  if announces_handover(events, building, worker) { return earmark == :handed(worker) }
  if announces_drop(events, building) { return earmark == :unmarked }
  earmark == earlier or (earlier is :requested(asked) and earmark == :recalled(asked))
}

// All that requests may do to the ledger is to recall a building, or to give one to the worker that
// it waits for, if they have a working day left and no other tablet may have it.
spec fn only_obeys(office: Office, earlier: Office) -> Bool {
  (ledger, before) = (office.ledger, earlier.ledger)
  ledger.honors(before)
    and ledger.contacts == before.contacts
    and ledger.today == before.today
    and ledger.last_day == before.last_day
    and ledger.next_serial == before.next_serial
    and ledger.custody.size == before.custody.size
    and every id, custody in ledger.custody {
      custody == before.custody[id]
        or (earlier.earmarks[id].awaits(ledger.today) is some(asked) and match custody {
          :free => false
          :held(worker) => worker == asked
            and before.custody[id].is_clear_for(worker)
            and is_working(earlier.workers, worker, before)
            and office.earmarks[id] == :handed(worker)
          :recalled(recall) =>
            before.custody[id] is :held(_) and recall.first_serial == before.next_serial
        })
    }
}

// The worker has room for the building beside their others, and can keep all their appointments.
spec fn Office.could_hold(self, id: Int, building: Int) -> Bool {
  0 <= id < @workers.size and every demand: Demand {
    can_meet(
      @workers[id],
      demand,
      amount_elsewhere(self, id, building, demand) + amount_unless(self, building, -1, demand),
    )
  }
}

proof fn handover_is_within_limits(
  earlier: Office,
  ledger: Ledger,
  building: BuildingId,
  worker: WorkerId,
) {
  require building < earlier.buildings.size, earlier.could_hold(worker, building)
  require ledger.today == earlier.ledger.today, ledger.custody.size == earlier.buildings.size
  require every id, custody in ledger.custody {
    custody == if id == building { Custody.held(worker) } else { earlier.ledger.custody[id] }
  }

  claim are_within_limits(earlier.workers, earlier.buildings, ledger)

  prove every id in 0..earlier.workers.size {
    every demand: Demand {
      can_meet(earlier.workers[id], demand, held_amount(earlier.buildings, ledger, id, demand))
    }
  } by {
    held_amount_splits(earlier, id, building, demand)
    sum_differs_at(
      range_list(0, earlier.buildings.size),
      building,
      other => if ledger.holds(id, other) { amount_unless(earlier, other, -1, demand) } else { 0 },
      other => if earlier.ledger.holds(id, other) {
        amount_unless(earlier, other, building, demand)
      } else {
        0
      },
    )
  }
}
