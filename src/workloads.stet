// What each worker holds by the office's files, and whether they could take more. The help line and
// supervisors' requests are both judged by this.
part of office

fn Office.workloads(self, sites: [Site]) -> List<Workload> {
  proved require @has_sites(sites)
  claim @has_workloads(result, -1)

  var workloads = @workers.map(worker => Workload(worker))
  for building, custody in @ledger.custody {
    invariant workloads.size == @workers.size and every id, workload in workloads {
      identical(workload.worker, @workers[id]) and every demand: Demand {
        workload.amount(demand) == range_list(0, building).sum(done => {
          if @ledger.holds(id, done) { amount_unless(self, done, -1, demand) } else { 0 }
        })
      }
    }

    if custody is :held(holder) { workloads[holder].add(sites[building].needs) }
  }

  workloads
}

// Whether the worker's lease is running, and they could take this many more open addresses, with
// these appointments, beside their workload.
fn Office.is_able(
  self,
  id: WorkerId,
  workload: Workload,
  addresses: Int,
  diary: [Booking],
) -> Bool {
  claim if workload.is_workable() and addresses >= 0 {
    result
      == (@ledger.is_leased(id) and every demand: Demand {
        can_meet(
          workload.worker,
          demand,
          workload.amount(demand) + amount_with(addresses, diary, demand),
        )
      })
  }

  proof keepable_means_demands_met(workload.worker, workload.bookings + diary)
  prove workload.amount(:room) + amount_with(addresses, diary, :room) == workload.open + addresses
  @ledger.has_current_lease(id)
    and addresses <= workload.room()
    and workload.worker.can_keep_beside(workload.bookings, diary)
}
