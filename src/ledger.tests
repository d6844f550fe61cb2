// It's day 1, and worker 0 holds the only building under a three-day lease.
fn first_day() -> (Ledger, Lease) {
  var ledger = Ledger(1, 2, 3, 30)
  ledger.hear(0, 1, 0)
  _ = ledger.start_day()
  ledger.assign(0, 0)
  lease = ledger.issue(0)
  (ledger, lease)
}

fn returned(cause: Cause) -> List<Return> { [Return { building: 0, worker: 0, cause }] }

test "a silent tablet keeps its building through the expiry date, and no longer" {
  var (ledger, lease) = first_day()
  expect lease.buildings == [0] and lease.expires == 3
  expect ledger.issue(1).buildings == []
  for _ in 2..=3 { expect ledger.start_day() == [] }
  expect ledger.start_day() == returned(:expired)
}

test "a report renews the lease, and a stale one doesn't shorten it" {
  var (ledger, lease) = first_day()
  ledger.hear(0, 2, lease.serial)
  ledger.hear(0, 1, 0)
  expect ledger.contacts[0] == Contact { heard: 2, following: lease.serial, expires: 4 }
}

test "a recalled building is free the day after its release" {
  var (ledger, _) = first_day()
  ledger.recall(0)
  without = ledger.issue(0)
  expect without.buildings == []
  ledger.hear(0, 2, without.serial)
  expect ledger.custody[0] is :recalled(_)
  expect ledger.start_day() == returned(:released)
}

test "a recall that never arrives ends at the old expiry date, though the tablet keeps reporting" {
  var (ledger, lease) = first_day()
  ledger.recall(0)
  for day in 2..=4 {
    _ = ledger.issue(0)
    ledger.hear(0, day, lease.serial)
    expect ledger.start_day() == if day == 4 { returned(:expired) } else { [] }
  }
}

test "an old release doesn't free a building that was handed back and recalled again" {
  var (ledger, _) = first_day()
  ledger.recall(0)
  release = ledger.issue(0).serial
  ledger.hear(0, 2, release)
  _ = ledger.start_day()
  ledger.assign(0, 0)
  _ = ledger.issue(0)
  ledger.recall(0)
  ledger.hear(0, 2, release)
  expect ledger.start_day() == []
}
