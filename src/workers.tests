fn ana() -> Worker {
  Worker {
    name: "Ana",
    languages: ["English", "Spanish"],
    capacity: 5,
    visits_per_day: 2,
    days_off: [3, 4],
  }
}

fn booked(times: [(Day, Hour)], language: Str = "English") -> Needs {
  Needs.of(times.map(((day, hour)) => Case(language, Appointment { day, hour }, 6)), 1)
}

test "an appointment needs the worker's language, hours and working day" {
  workload = Workload(ana())
  expect workload.can_keep(booked([(1, 9), (2, 17)], "Spanish"))
  expect not workload.can_keep(booked([(1, 9)], "Hmong"))
  expect not workload.can_keep(booked([each((1, 8), (1, 18), (3, 12))]))
}

test "nobody is booked twice at one hour, or for more than a day's visits" {
  var workload = Workload(ana())
  expect not workload.can_keep(booked([(1, 10), (1, 10)]))
  workload.add_within_limits(booked([(1, 10)]))
  expect not workload.can_keep(booked([(1, 10)]))
  expect workload.can_keep(booked([(1, 11), (2, 10)]))
  expect not workload.can_keep(booked([(1, 11), (1, 12)]))
}

test "an appointment that has passed asks nothing of the next worker" {
  needs = Needs.of([Case("Hmong", Appointment { day: 1, hour: 3 }, 6)], 2)
  expect needs.open() == 1 and Workload(ana()).can_keep(needs)
}

test "a building fits only if all its open addresses do" {
  var workload = Workload(ana())
  workload.add_within_limits(booked([(1, 10), (2, 10), (5, 10)]))
  expect workload.has_room(booked([(6, 10), (7, 10)]))
  expect not workload.has_room(booked([(6, 10), (7, 10), (8, 10)]))
}

test "days off put back the finish" {
  expect [0, 1, 4, 5].map(addresses => ana().free_from(1, addresses)) == [1, 2, 3, 6]
}

test "a worker finishes when they would by working through the calendar" (
  days_off: Set<u8>,
  from: u8,
  addresses: u8,
) {
  worker = Worker { ..ana(), days_off: days_off.map(day => Int(day)).sorted() }
  var day = Int(from), left = Int(addresses)
  while left > 0 {
    if not worker.days_off.has(day) { left -= worker.visits_per_day }
    day += 1
  }

  expect worker.free_from(from, addresses) == day
}

test "only days off at the very end bring the last working day forward" {
  expect [2, 3, 4, 5].map(last_day => ana().last_working_day(last_day)) == [2, 2, 2, 5]
}

test "a worker has left the day after their last working day" {
  expect [1, 2, 3].map(today => ana().works_after(today, 4)) == [true, false, false]
  expect [1, 2, 3].map(today => ana().has_left(today, 4)) == [false, false, true]
}

test "a building that's taken out frees its room and its hours, and no others" {
  (elm, oak) = (booked([(1, 10), (2, 10)]), booked([(5, 10)]))
  var workload = Workload(ana())
  for needs in [elm, oak] { workload.add(needs) }
  workload.remove(elm)
  expect workload.room() == 4 and workload.can_keep(elm) and not workload.can_keep(oak)
}
