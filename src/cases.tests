fn visit(day: Day, outcome: Outcome) -> Visit {
  Visit { address: Address { building: 0, unit: 0 }, day, worker: 0, outcome }
}

fn case_with(visits: [Visit]) -> Case {
  var case = Case("English", Appointment { day: 4, hour: 10 }, 3)
  for one in visits { _ = case.record(one) }
  case
}

test "a repeated record is kept once" {
  knock = visit(1, :nobody_home)
  expect case_with([knock, knock, knock]).visits == [knock]
}

test "a case closes at an interview, or after its last visit" {
  knocks = [visit(1, :nobody_home), visit(2, :nobody_home), visit(3, :nobody_home)]
  expect case_with(knocks[..2]).is_open()
  expect not case_with(knocks).is_open() and not case_with(knocks).is_answered()
  expect not case_with([visit(1, :interview(0))]).is_open()
}

test "an appointment is upcoming through its day, unless the household has answered" {
  expect case_with([]).upcoming_appointment(4) == Appointment { day: 4, hour: 10 }
  expect case_with([]).upcoming_appointment(5) is none
  expect case_with([visit(1, :interview(2))]).upcoming_appointment(2) is none
}

test "conflicting interviews are both kept, and the earlier counts even if it arrives late" {
  early = visit(2, :interview(3))
  late = visit(7, :interview(4))
  case = case_with(each([early, late], [late, early]))
  expect case.has_conflict() and case.visits.size == 2
  expect tally([case, case_with([])]) == Tally { households: 1, residents: 3 }
}

test "interviews that agree aren't a conflict" {
  case = case_with([visit(1, :nobody_home), visit(2, :interview(3)), visit(7, :interview(3))])
  expect not case.has_conflict()
  expect tally([case]) == Tally { households: 1, residents: 3 }
}

fn phoned(day: Day, residents: Size) -> CallRecord {
  CallRecord { day, outcome: :answered(residents) }
}

test "a phoned answer closes a case, and counts even if its visits have run out" {
  knocks = [visit(1, :nobody_home), visit(2, :nobody_home), visit(3, :nobody_home)]
  var case = case_with(knocks[..each(0, 3)])
  case.record_call(phoned(4, 0))
  expect not case.is_open() and case.upcoming_appointment(4) is none
  expect tally([case]) == Tally { households: 1, residents: 0 }
}

test "a phoned answer is earlier than a visit that day, and later than one the day before" {
  (day, counted) = each((1, 3), (2, 5), (3, 5))
  var case = case_with([visit(day, :interview(3))])
  case.record_call(phoned(2, 5))
  expect case.has_conflict() and tally([case]) == Tally { households: 1, residents: counted }
}

test "an appointment isn't needed after an answer, unless a worker interviews on its day anyway" {
  (visits, call, fate): (List<Visit>, Day, Fate?) = each(
    ([], 3, :not_needed),
    ([], 4, :not_needed),
    ([], 5, :missed),
    ([visit(3, :interview(2))], 5, :not_needed),
    ([visit(4, :nobody_home)], 5, :missed),
    ([visit(4, :interview(2))], 3, none),
  )
  var case = case_with(visits)
  case.record_call(phoned(call, 2))
  expect case.lapse(0)?.fate == fate
}

fn booking(day: Day, for_day: Day) -> CallRecord {
  CallRecord { day, outcome: :booked(Appointment { day: for_day, hour: 10 }) }
}

test "an appointment is moved by a booking up to its day, even if a worker interviews then" {
  (visits, call, fate): (List<Visit>, Day, Fate?) = each(
    ([], 4, :moved),
    ([], 5, :missed),
    ([visit(4, :interview(2))], 4, :moved),
    ([visit(4, :interview(2))], 5, none),
  )
  var case = case_with(visits)
  case.record_call(booking(call, 8))
  expect case.lapse(0)?.fate == fate
}

test "asking again for the same time moves the first appointment, and a refusal moves none" {
  var case = case_with([visit(4, :interview(2))])
  case.record_call(booking(2, 4))
  case.record_call(CallRecord {
    day: 3,
    outcome: :refused(Appointment { day: 4, hour: 22 }, :nobody_able),
  })

  expect case.lapse(0)?.fate == :moved and case.lapse(1) is none and case.lapse(2)?.fate == :refused
}
