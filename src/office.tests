import ./tablet { Tablet }

const ana = 0
const ben = 1

fn at(unit: Size) -> Address { Address { building: 0, unit } }

// An office and two tablets, whose messages the test carries by hand.
type Team { office: Office, tablets: List<Tablet> }

const last_day = 1000

// The days off of a worker who has left by that day.
fn gone_from(first: Day) -> List<Day> { List.filled_by(last_day - first + 1, at => first + at) }

fn Team.new(
  files: [List<Case>],
  anas_days_off: List<Day> = [],
  requests: [Request?] = [],
  lease_days: LeaseDays = 2,
) -> Team {
  workers = [ana, ben].map(id => Worker {
    name: "",
    languages: ["English"],
    capacity: 20,
    visits_per_day: 1,
    days_off: if id == ana { anas_days_off } else { [] },
  })

  var buildings = files.map(file => Building { neighborhood: none, cases: file })
  for id, asked in requests { buildings[id].request = asked }
  Team {
    office: Office(workers, buildings, lease_days, last_day),
    tablets: [Tablet(ana, workers[ana]), Tablet(ben, workers[ben])],
  }
}

fn Team.night(edit self, online: [WorkerId], calls: [Call] = []) -> List<Event> {
  today = @office.ledger.today + 1
  var events = List<Event>()
  for id in online { events.append(@office.receive(@tablets[id].report(today))) }
  events.append(@office.start_day(calls))
  for id in online {
    @tablets[id].receive(@office.orders(id) else panic("it just reported"))
  }

  events
}

fn plain_file(size: Size) -> List<Case> { List.filled(size, Case("English", none, 6)) }

test "after an expiry, the next worker gets the open addresses, their visits and appointments" {
  appointment = Appointment { day: 6, hour: 10 }
  var team = Team([plain_file(2) + [Case("English", appointment, 6)]])
  expect team.night([ana]) == [:moved(:assign(0, ana))]
  _ = team.tablets[ana].record(at(0), 1, :interview(2))
  knock = team.tablets[ana].record(at(1), 1, :nobody_home)
  expect team.night([ana, ben]) == [] and team.night([ben]) == []

  expect team.night([ben])
    == [:returned(Return { building: 0, worker: ana, cause: :expired }), :moved(:assign(0, ben))]
  expect team.tablets[ana].active_list(4) == [] and team.office.orders(ana) is none
  expect team.tablets[ben].active_list(4) == [at(1), at(2)]
  expect team.tablets[ben].case(at(1)).visits == [knock]
  expect team.tablets[ben].case(at(2)).prebooked == appointment
}

test "late records reach the next worker, and a conflicting one is kept and counted once" {
  var team = Team([plain_file(3)])
  _ = team.night([ana])
  first = team.tablets[ana].record(at(0), 1, :interview(2))
  other = team.tablets[ana].record(at(1), 2, :interview(1))
  for _ in 2..=3 { _ = team.night([ben]) }
  second = team.tablets[ben].record(at(0), 3, :interview(5))
  repeat = team.tablets[ana].report(4)

  expect team.night([ben, ana]) == [:late(first), :conflict(at(0)), :late(other)]
  expect team.office.receive(repeat) == []
  expect team.tablets[ben].active_list(4) == [at(2)]
  expect team.office.case(at(0)).visits == [second, first]
  expect cases.tally(team.office.buildings[0].cases) == cases.Tally { households: 2, residents: 3 }
}

test "a recalled building moves after its release, with the visits made up to then" {
  var team = Team([plain_file(2), plain_file(2)])
  _ = team.night([ana])

  // Ana's report arrives, but she doesn't get the recall, and works on.
  _ = team.office.receive(team.tablets[ana].report(2))
  expect team.night([ben]) == [:moved(:recall(1, ana, :overloaded))]
  address = Address { building: 1, unit: 0 }
  knock = team.tablets[ana].record(address, 2, :nobody_home)
  expect team.tablets[ben].active_list(2) == []

  team.tablets[ana].receive(team.office.orders(ana) else panic("her lease is current"))
  expect team.night([ana, ben])
    == [:returned(Return { building: 1, worker: ana, cause: :released }), :moved(:assign(1, ben))]
  expect team.tablets[ana].active_list(3) == [at(0), at(1)]
  expect team.tablets[ben].case(address).visits == [knock]
}

test "without a release, a recalled building moves the day after its last lease expires" {
  var team = Team([plain_file(2), plain_file(2)])
  _ = team.night([ana])
  expect team.tablets[ana].lease.expires == 2

  // Ana's report renews her lease, but not for the building that's recalled. Then she goes silent.
  expect team.night([ana, ben]) == [:moved(:recall(1, ana, :overloaded))]
  expect team.night([ben])
    == [:returned(Return { building: 1, worker: ana, cause: :expired }), :moved(:assign(1, ben))]
}

type Link = silent | orders_lost | connected

test "no building is kept from the others once every lease that listed it has expired" (
  nights: List<(Link, Link)>,
) {
  var team = Team(List.filled(6, plain_file(2)))
  var leased_until = List.filled(6, Int(0))
  for (anas, bens) in [(Link.connected, Link.silent)] + nights {
    links = [anas, bens]
    today = team.office.ledger.today + 1
    for id, link in links {
      if link is not :silent { _ = team.office.receive(team.tablets[id].report(today)) }
    }

    events = team.office.start_day()
    for id, link in links {
      orders = team.office.orders(id) else continue
      for building in orders.lease.buildings { leased_until[building] = orders.lease.expires }
      if link is :connected { team.tablets[id].receive(orders) }
    }

    // Buildings come back before the night's recalls are made, so those take until tomorrow.
    for building, custody in team.office.ledger.custody {
      is_new_recall = events.any(event => event is :moved(:recall(id, _, _)) and id == building)
      expect custody is :free or leased_until[building] >= today or is_new_recall
    }
  }
}

test "a conflict is announced once, however many interviews follow" {
  var team = Team([plain_file(1)])
  _ = team.night([ana])
  for day in 1..=3 { _ = team.tablets[ana].record(at(0), day, :interview(day)) }
  expect team.office.receive(team.tablets[ana].report(4)) == [:conflict(at(0))]
}

test "a tablet gets no new building on a night when it's silent, or only an old report comes" {
  var team = Team([plain_file(20), plain_file(20), plain_file(20)])
  stale = team.tablets[ana].report(1)
  expect team.night([ana, ben]).last() == :moved(:wait(2, :unavailable))

  // Ana's visits make room on her tablet, but the office only hears of them from that old report.
  visits = List.filled_by(20, unit => team.tablets[ana].record(at(unit), 1, :interview(2)))
  _ = team.office.receive(Report { ..stale, visits })
  expect team.night([ben]) == [:moved(:recall(0, ana, :finished)), :moved(:wait(2, :unavailable))]
  expect team.night([ana, ben]) == [:moved(:assign(2, ana))]
}

fn answer(address: Address, day: Day, residents: Size) -> Call {
  Call { address, day, purpose: :answer(residents) }
}

test "a phoned answer frees its room that morning" {
  var team = Team([plain_file(20), plain_file(1)])
  expect team.night([ana]) == [:moved(:assign(0, ana)), :moved(:wait(1, :unavailable))]
  expect team.night([ana], [answer(at(0), 2, 3)])
    == [:called(at(0), :answered(3)), :moved(:assign(1, ana))]
  expect not team.tablets[ana].active_list(2).has(at(0))
}

test "a conflict is announced right after the call that starts it" {
  var team = Team([plain_file(2)])
  expect team.night([], [answer(at(0), 1, 3)])[0] == :called(at(0), :answered(3))
  expect team.night([], [answer(at(0), 2, 4), answer(at(1), 2, 1)])
    == [:called(at(0), :answered(4)), :conflict(at(0)), :called(at(1), :answered(1))]
  expect team.night([], [answer(at(0), 3, 5)]) == [:called(at(0), :answered(5))]
}

test "an expiry is announced before the call that finishes its building" {
  var team = Team([plain_file(1)])
  _ = team.night([ana])
  _ = team.night([])
  expect team.night([ben], [answer(at(0), 3, 1)]) == [
    :returned(Return { building: 0, worker: ana, cause: :expired }),
    :called(at(0), :answered(1)),
  ]
}

test "orders from before a phoned answer don't list the household again" {
  var team = Team([plain_file(2)])
  _ = team.night([ana])
  stale = team.office.orders(ana) else panic("her lease is current")
  _ = team.night([], [answer(at(0), 2, 3)])
  expect team.tablets[ana].active_list(2) == [at(0), at(1)]

  team.tablets[ana].receive(team.office.orders(ana) else panic("her lease is current"))
  team.tablets[ana].receive(stale)
  expect team.tablets[ana].active_list(2) == [at(1)]
}

fn booking(address: Address, day: Day, asked: Appointment) -> Call {
  Call { address, day, purpose: :appointment(asked) }
}

fn time(day: Day, hour: Int) -> Appointment { Appointment { day, hour } }

fn booked_file(appointment: Appointment) -> List<Case> { [Case("English", appointment, 6)] }

fn door(building: BuildingId) -> Address { Address { building, unit: 0 } }

fn refused(address: Address, asked: Appointment) -> Event {
  :called(address, :refused(asked, :nobody_able))
}

test "a booking takes the place of the household's own, and a refusal leaves that standing" {
  var team = Team([booked_file(time(5, 10))])
  _ = team.night([ana])

  // Ana makes one visit a day, so she couldn't keep both.
  expect team.night([ana], [booking(at(0), 2, time(5, 11))])
    == [:called(at(0), :booked(time(5, 11)))]
  expect team.night([ana], [booking(at(0), 3, time(6, 22))]) == [refused(at(0), time(6, 22))]
  expect team.tablets[ana].case(at(0)).upcoming_appointment(3) == time(5, 11)
}

test "a booking has to fit the holder's other buildings, as that morning's calls have left them" {
  var team = Team([booked_file(time(5, 10)), plain_file(1), plain_file(1)])
  _ = team.night([ana])
  expect team.night([ana], [booking(door(1), 2, time(5, 11))]) == [refused(door(1), time(5, 11))]

  calls = [
    answer(door(0), 3, 2),
    booking(door(1), 3, time(5, 11)),
    booking(door(2), 3, time(5, 12)),
  ]
  expect team.night([ana], calls)[1..3]
    == [:called(door(1), :booked(time(5, 11))), refused(door(2), time(5, 12))]
}

test "a building at the office is booked only if someone with a lease has room for it" {
  var team = Team([plain_file(18), plain_file(3)])
  _ = team.night([ana])
  asked = time(9, 10)
  expect team.night([ana], [booking(door(1), 2, asked)])[0] == refused(door(1), asked)

  // Either Ben's lease starts, or an answer leaves Ana just enough room.
  (online, earlier): (List<WorkerId>, List<Call>) =
    each(([ben], []), ([ana], [answer(at(0), 3, 1)]))
  expect team.night(online, earlier + [booking(door(1), 3, asked)])
    .has(:called(door(1), :booked(asked)))
}

test "orders from before a booking don't bring the old appointment back" {
  var team = Team([booked_file(time(5, 10))])
  _ = team.night([ana])
  stale = team.office.orders(ana) else panic("her lease is current")
  _ = team.night([], [booking(at(0), 2, time(7, 9))])
  expect team.tablets[ana].case(at(0)).appointment() == time(5, 10)

  team.tablets[ana].receive(team.office.orders(ana) else panic("her lease is current"))
  team.tablets[ana].receive(stale)
  expect team.tablets[ana].case(at(0)).appointment() == time(7, 9)
}

test "a building is recalled at once for a booking, so the next call finds it held by nobody" {
  var team = Team([plain_file(2)], anas_days_off: [3, 4])
  _ = team.night([ana])
  expect team.night([ana, ben], [booking(at(0), 2, time(4, 10)), booking(at(1), 2, time(3, 10))])
    == [
      :called(at(0), :booked(time(4, 10))),
      :moved(:recall(0, ana, :appointment)),
      :called(at(1), :booked(time(3, 10))),
    ]
  expect team.tablets[ana].active_list(2) == [] and team.tablets[ben].active_list(2) == []

  _ = team.night([ana, ben])
  expect team.tablets[ben].route(3) == [at(1)] and team.tablets[ben].route(4) == [at(0)]
}

test "having no working days left outranks a new appointment as the reason for a recall" {
  var team = Team([plain_file(1)], anas_days_off: gone_from(2))
  _ = team.night([ana])
  expect team.night([ana, ben], [booking(at(0), 2, time(4, 10))])
    == [:called(at(0), :booked(time(4, 10))), :moved(:recall(0, ana, :no_working_days))]
}

test "a neighbor's appointment stops a recall through its day, and the caller's own doesn't" {
  (file, is_booked) = each(
    (plain_file(1) + booked_file(time(2, 10)), false),
    (plain_file(1) + booked_file(time(1, 10)), true),
    (booked_file(time(2, 10)) + plain_file(1), true),
  )
  var team = Team([file], anas_days_off: [4])
  _ = team.night([ana])
  events = team.night([ana, ben], [booking(at(0), 2, time(4, 10))])
  expect events.has(:called(at(0), :booked(time(4, 10)))) == is_booked
  expect events.has(:moved(:recall(0, ana, :appointment))) == is_booked
}

fn to(worker: WorkerId, day: Day) -> Request? { Request { day, worker } }

test "a request is dropped for a worker with no working day left, even a silent one" {
  var team = Team([plain_file(1)], anas_days_off: gone_from(1), requests: [to(ana, 1)])
  online: List<WorkerId> = each([ben], [ana, ben])
  expect team.night(online)
    == [:replied(0, ana, :dropped(:no_working_days)), :moved(:assign(0, ben))]
}

test "a request waits for a silent worker through their last working day, and no longer" {
  var team = Team([plain_file(1)], anas_days_off: gone_from(2), requests: [to(ana, 1)])
  expect team.night([ben]) == [:replied(0, ana, :waiting)]
  expect team.night([ben])
    == [:replied(0, ana, :dropped(:no_working_days)), :moved(:assign(0, ben))]
}

test "a request's languages are checked before its worker's working days" {
  var team = Team([[Case("Hmong", none, 6)]], anas_days_off: gone_from(1), requests: [to(ana, 1)])
  expect team.night([ben])[0] == :replied(0, ana, :dropped(:language))
}

test "a request is dropped if the worker can't keep its appointment beside those handed before" {
  files = List.filled(2, booked_file(time(9, 10)))
  var team = Team(files, requests: [to(ana, 1), to(ana, 1)])
  expect team.night([ana, ben]) == [
    :replied(0, ana, :handed),
    :replied(1, ana, :dropped(:appointments)),
    :moved(:assign(1, ben)),
  ]
}

test "a request waits for room, unless the building is too large or its appointment is near" {
  (file, reply) = each(
    (plain_file(20), Reply.waiting),
    (plain_file(21), Reply.dropped(:room)),
    (booked_file(time(4, 10)), Reply.waiting),
    (booked_file(time(3, 10)), Reply.dropped(:room)),
  )
  var team = Team([plain_file(20), file], requests: [to(ana, 1), to(ana, 1)])
  expect team.night([ana, ben])[..2] == [:replied(0, ana, :handed), :replied(1, ana, reply)]
}

test "a request is taken after the calls, so an answer makes room for it" {
  var team = Team([plain_file(20), plain_file(1)], requests: [to(ana, 1), to(ana, 1)])
  _ = team.night([ana, ben])
  expect team.night([ana], [answer(at(0), 2, 3)])
    == [:called(at(0), :answered(3)), :replied(1, ana, :handed)]
}

test "a request waits if the worker's report is too old to give them a lease" {
  var team = Team([plain_file(1)], requests: [to(ana, 3)])
  for _ in 1..=2 { _ = team.night([]) }
  _ = team.office.receive(team.tablets[ana].report(1))
  expect team.night([ben]) == [:replied(0, ana, :waiting)]
}

test "a worker who holds the building is handed it, even on a night when they're silent" {
  var team = Team([plain_file(1)], requests: [to(ana, 2)])
  expect team.night([ana]) == [:moved(:assign(0, ana))]
  expect team.night([]) == [:replied(0, ana, :handed)]
  expect team.night([ana]) == []
}

test "a handed building that expires and goes back to the same worker is like any other" {
  var team = Team([plain_file(2), plain_file(2)], requests: [none, to(ana, 1)])
  _ = team.night([ana])
  for _ in 2..=3 { _ = team.night([]) }
  expect team.night([ana]) == [:moved(:assign(0, ana)), :moved(:assign(1, ana))]
  expect team.night([ana, ben]) == [:moved(:recall(1, ana, :overloaded))]
}

test "a handed building is still recalled for a booking" {
  var team = Team([plain_file(1)], anas_days_off: [4], requests: [to(ana, 1)])
  _ = team.night([ana, ben])
  expect team.night([ana, ben], [booking(at(0), 2, time(4, 10))])
    .has(:moved(:recall(0, ana, :appointment)))
  expect team.night([ana, ben]).last() == :moved(:assign(0, ben))
}

fn recall_for_ben(building: BuildingId) -> List<Event> {
  [:moved(:recall(building, ana, :request)), :replied(building, ben, :waiting)]
}

test "another worker's building is recalled, and handed over with its visits after the release" {
  var team = Team([plain_file(2)], requests: [to(ben, 2)])
  _ = team.night([ana])
  knock = team.tablets[ana].record(at(0), 1, :nobody_home)
  expect team.night([ana, ben]) == recall_for_ben(0)
  expect team.tablets[ana].active_list(2) == [] and team.tablets[ben].active_list(2) == []

  expect team.night([ana, ben])
    == [:returned(Return { building: 0, worker: ana, cause: :released }), :replied(0, ben, :handed)]
  expect team.tablets[ben].case(at(0)).visits == [knock]
}

test "a silent holder's building is only handed over once its lease has expired" {
  var team = Team([plain_file(1)], requests: [to(ben, 2)])
  _ = team.night([ana])
  expect team.night([ben]) == recall_for_ben(0)
  expect team.tablets[ana].active_list(2) == [at(0)] and team.tablets[ben].active_list(2) == []
  expect team.night([ben])
    == [:returned(Return { building: 0, worker: ana, cause: :expired }), :replied(0, ben, :handed)]
}

test "the holder carries on while the named worker is silent, or there's an appointment that day" {
  (file, online): (List<Case>, List<WorkerId>) =
    each((plain_file(1), [ana]), (booked_file(time(2, 10)), [ana, ben]))
  var team = Team([file], requests: [to(ben, 2)])
  _ = team.night([ana])
  expect team.night(online) == [:replied(0, ben, :waiting)]
  expect team.tablets[ana].route(2) == [at(0)]
  expect team.night([ana, ben]) == recall_for_ben(0)
}

test "no more is recalled for a worker than they have room for" {
  files = [plain_file(10), plain_file(6), plain_file(4), plain_file(1)]
  var team = Team(files, requests: [to(ben, 1), to(ben, 2), to(ben, 2), to(ben, 2)])
  expect team.night([ana, ben])[0] == :replied(0, ben, :handed)
  expect team.night([ana, ben])[..5]
    == recall_for_ben(1) + recall_for_ben(2) + [Event.replied(3, ben, :waiting)]
}

test "of two buildings recalled for one worker, the earlier appointment goes first" {
  (first, second, handed) = each(
    (plain_file(1), plain_file(1), 0),
    (plain_file(1), booked_file(time(9, 10)), 1),
    (booked_file(time(9, 10)), booked_file(time(8, 11)), 1),
    (booked_file(time(8, 11)), booked_file(time(9, 10)), 0),
  )
  files = [plain_file(9) + first, plain_file(9) + second, booked_file(time(4, 10))]
  var team = Team(files, anas_days_off: [4], requests: [to(ben, 2), to(ben, 2)])
  _ = team.night([ana])

  // A near appointment then leaves Ben room for only one of them.
  expect team.night([ana, ben])
    == recall_for_ben(0) + recall_for_ben(1) + [Event.moved(:assign(2, ben))]
  expect team.night([ana, ben])[2..4]
    == [0, 1].map(id => Event.replied(id, ben, if id == handed { :handed } else { :waiting }))
}

test "a recalled building holds up the worker's other requests until its own is dropped" {
  files = [booked_file(time(9, 10)) + plain_file(19), plain_file(1)]
  var team = Team(files, requests: [to(ben, 3), to(ben, 2)], lease_days: 5)
  _ = team.night([ana])
  expect team.night([ben])[..2] == recall_for_ben(1)
  expect team.night([ben])[..2] == [:replied(0, ben, :waiting), :replied(1, ben, :waiting)]
  expect team.night([ben], [answer(door(1), 4, 2)])[1..3]
    == [:replied(0, ben, :handed), :replied(1, ben, :dropped(:language))]
}

test "having no working days left outranks a request as the reason for a recall" {
  var team = Team([plain_file(1)], anas_days_off: gone_from(2), requests: [to(ben, 2)])
  _ = team.night([ana])
  expect team.night([ana, ben])
    == [:moved(:recall(0, ana, :no_working_days)), :replied(0, ben, :waiting)]
}

test "a building that's being recalled from the named worker goes straight back to them" {
  var team = Team([plain_file(3), plain_file(3)], requests: [none, to(ana, 3)], lease_days: 7)
  _ = team.night([ana])
  expect team.night([ben]) == [:moved(:recall(1, ana, :overloaded))]
  expect team.night([ana]) == [:replied(1, ana, :handed)]
  expect team.tablets[ana].lease.buildings == [0, 1]
  expect team.night([ana]) == []
}
