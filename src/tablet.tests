import ./cases { Appointment }

fn at(unit: Size) -> Address { Address { building: 7, unit } }

fn plain_case() -> Case { Case("English", none, 6) }

fn orders(serial: Size, file: [Case], heard: Day = 1) -> Orders {
  lease = Lease { worker: 0, serial, expires: heard + 2, buildings: [7] }
  Orders { lease, files: Map.of_pairs([(7, copy file)]), heard }
}

fn recall(serial: Size, heard: Day) -> Orders {
  Orders { lease: Lease { worker: 0, serial, expires: 9, buildings: [] }, files: Map(), heard }
}

fn tablet_with(file: [Case]) -> Tablet {
  var tablet = Tablet(0, Worker {
    name: "Ana",
    languages: ["English"],
    capacity: 9,
    visits_per_day: 2,
    days_off: [3],
  })

  tablet.receive(orders(1, file))
  tablet
}

test "the active list has the open addresses until the lease expires" {
  var tablet = tablet_with([plain_case(), plain_case()])
  _ = tablet.record(at(0), 1, :interview(2))
  expect tablet.active_list(3) == [at(1)]
  expect tablet.active_list(4) == []
}

test "orders that were overtaken don't bring back a released building" {
  var tablet = tablet_with([plain_case()])
  tablet.receive(recall(3, 1))
  tablet.receive(orders(2, [plain_case()]))
  expect tablet.active_list(1) == [] and tablet.report(2).following == 3
}

test "a visit is reported until it's acknowledged, even after its building has gone" {
  var tablet = tablet_with([plain_case()])
  first = tablet.record(at(0), 1, :nobody_home)
  second = tablet.record(at(0), 2, :nobody_home)
  tablet.receive(recall(2, 1))
  expect tablet.report(3).visits == [first, second]
  tablet.receive(recall(3, 2))
  expect tablet.report(3).visits == [second]
}

test "new orders don't reopen an address whose interview the office hasn't heard of" {
  var tablet = tablet_with([plain_case()])
  _ = tablet.record(at(0), 1, :interview(2))
  tablet.receive(orders(2, [plain_case()]))
  expect tablet.active_list(2) == []
}

test "the route has appointments first, and then the least visited addresses" {
  booked = Case("English", Appointment { day: 2, hour: 10 }, 6)
  var tablet =
    tablet_with([Case("Hmong", none, 6), plain_case(), booked, plain_case(), plain_case()])
  expect tablet.route(1) == [at(1), at(3)]
  for address in tablet.route(1) { _ = tablet.record(address, 1, :nobody_home) }
  expect tablet.route(2) == [at(2), at(4)]
  expect tablet.route(3) == []  // It's a day off.
}

test "the day's appointments are kept in order of their hours" {
  tablet = tablet_with([15, 10].map(hour => Case("English", Appointment { day: 1, hour }, 6)))
  expect tablet.route(1) == [at(1), at(0)]
}
