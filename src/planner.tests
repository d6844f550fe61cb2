import random { Rng }
import ./cases { Appointment, Case }
import ./earmarks { Request }
import ./workers { Booking }

fn worker(capacity: Int, visits_per_day: Int, languages: List<Text> = ["English"]) -> Worker {
  Worker { name: "", languages, capacity, visits_per_day }
}

fn site(size: Size, language: Str = "English") -> Site {
  Site { neighborhood: none, needs: Needs.of(List.filled(size, Case(language, none, 6)), 1) }
}

// One of its addresses has an appointment at that time.
fn booked_site(day: Int, hour: Int, size: Size = 1) -> Site {
  booking = Booking { appointment: Appointment { day, hour }, language: "English" }
  Site { neighborhood: none, needs: Needs { ..site(size).needs, bookings: [booking] } }
}

fn requested(worker: WorkerId, day: Day = 1) -> Earmark { :requested(Request { day, worker }) }

// The plan for day 1, when every tablet has a five-day lease. `holders` and `earmarks` are those of
// the first buildings, and the rest are at the office and unmarked.
fn plan_for(
  workers: [Worker],
  sites: [Site],
  holders: [WorkerId?] = [],
  earmarks: [Earmark] = [],
  in_touch: [WorkerId] = [0, 1],
  last_day: Day = 30,
) -> List<Move> {
  var ledger = Ledger(sites.size, workers.size, 5, last_day)
  for id in 0..workers.size { ledger.hear(id, 1, 0) }
  _ = ledger.start_day()
  for building, holder in holders {
    if holder is some(id) { ledger.assign(building, id) }
  }

  marks = earmarks + List.filled(sites.size - earmarks.size, Earmark.unmarked)
  plan(ledger, workers, sites, Set.of(in_touch), marks)
}

test "a building goes to whoever would finish first, unless another speaks to more of it" {
  expect plan_for([worker(9, 1), worker(9, 4)], [site(4)]) == [:assign(0, 1)]

  mixed = Site {
    neighborhood: none,
    needs: Needs { languages: ["English", "Hmong"], bookings: [] },
  }

  expect plan_for([worker(9, 1, ["English", "Hmong"]), worker(9, 4)], [mixed]) == [:assign(0, 0)]
}

test "workers start in their own neighborhoods" {
  workers = [Worker { ..worker(4, 1), neighborhood: "Docks" }, worker(9, 4)]
  docks = Site { ..site(4), neighborhood: "Docks" }
  expect plan_for(workers, [docks, docks]) == [:assign(0, 0), :assign(1, 1)]
}

test "appointments at the same hour go to different workers, and get room before other work" {
  sites = [site(1), booked_site(2, 10), booked_site(2, 10)]
  expect plan_for([worker(1, 9), worker(1, 1)], sites)
    == [:assign(1, 0), :assign(2, 1), :wait(0, :unavailable)]
}

test "a building that nobody can take waits, and says why" {
  expect plan_for([worker(3, 1)], [site(1, "Hmong")]) == [:wait(0, :language)]
  expect plan_for([worker(3, 1)], [site(4)]) == [:wait(0, :too_large)]
  expect plan_for([worker(3, 1)], [booked_site(2, 22)]) == [:wait(0, :appointments)]
}

test "a building waits for a better worker to get in touch, unless it has an appointment" {
  workers = [Worker { ..worker(9, 1), days_off: [1] }, worker(9, 4)]
  expect plan_for(workers, [site(4)], in_touch: [0]) == [:wait(0, :unavailable)]
  expect plan_for(workers, [booked_site(2, 10)], in_touch: [0]) == [:assign(0, 0)]
}

test "an overloaded tablet loses only as much as evens things out" {
  sites = List.filled(4, site(2))
  expect plan_for([worker(9, 1), worker(9, 1)], sites, holders: [0, 0, 0, 0])
    == [:recall(3, 0, :overloaded), :recall(2, 0, :overloaded)]
  expect plan_for([worker(9, 4), worker(9, 4)], sites, holders: [0, 0, 0, 0]) == []
}

test "nothing is recalled for a colleague who is silent, full or short of a language" {
  (ana, sites) = (worker(9, 1), List.filled(4, site(2)))
  expect plan_for([ana, worker(9, 9)], sites, holders: [0, 0, 0, 0], in_touch: [0]) == []
  expect plan_for([ana, worker(1, 9)], sites, holders: [0, 0, 0, 0]) == []
  expect plan_for([ana, worker(9, 9, ["Hmong"])], sites, holders: [0, 0, 0, 0]) == []
}

test "a building isn't recalled if the move could run into its appointment" {
  workers = [worker(20, 1), worker(1, 9)]
  expect plan_for(workers, [site(9), booked_site(6, 10)], holders: [0, 0]) == []
  expect plan_for(workers, [site(9), booked_site(7, 10)], holders: [0, 0])
    == [:recall(1, 0, :overloaded)]
}

test "a building is recalled when its worker can do no more there" {
  expect plan_for([worker(9, 1)], [site(0), site(1, "Hmong")], holders: [0, 0])
    == [:recall(0, 0, :finished), :recall(1, 0, :language)]
}

fn off_from(first: Day, worker: Worker) -> Worker {
  Worker { ..worker, days_off: List.filled_by(31 - first, at => first + at) }
}

test "a building that only a worker who has left could take waits for a suitable worker" {
  expect plan_for([off_from(1, worker(9, 1))], [site(1)]) == [:wait(0, :unavailable)]
  expect plan_for([off_from(2, worker(9, 1))], [site(1)]) == [:assign(0, 0)]
}

test "having no working days left outranks the other reasons to recall an unfinished building" {
  workers = [off_from(1, worker(9, 1)), worker(9, 9)]
  expect plan_for(workers, [site(0), site(1, "Hmong"), site(4)], holders: [0, 0, 0], in_touch: [1])
    == [:recall(0, 0, :finished), :recall(1, 0, :no_working_days), :recall(2, 0, :no_working_days)]
}

test "a colleague counts in judging overload only if they have a working day after today" {
  (ana, leaver, sites) = (worker(9, 1), off_from(2, worker(9, 9)), [site(4)])
  expect plan_for([ana, leaver], sites, holders: [0]) == []
  expect plan_for([ana, off_from(3, worker(9, 9))], sites, holders: [0])
    == [:recall(0, 0, :overloaded)]

  // The quickest colleague is leaving, so the next one is judged instead.
  expect plan_for([ana, leaver, worker(9, 2)], sites, holders: [0], in_touch: [0, 1, 2])
    == [:recall(0, 0, :overloaded)]
  expect plan_for([ana, leaver, ana], sites, holders: [0], in_touch: [0, 1, 2]) == []
}

test "an appointment that's weeks away doesn't take the room of work that can be done now" {
  expect plan_for([worker(1, 1)], [booked_site(30, 10), site(1)])
    == [:assign(1, 0), :wait(0, :unavailable)]
}

test "room is saved up for a building whose appointment is near" {
  sites = [site(2), site(1), booked_site(4, 10, size: 3)]
  expect plan_for([worker(4, 1)], sites, holders: [0])
    == [:wait(2, :unavailable), :wait(1, :unavailable)]
}

test "no room is saved beside near appointments that are on or after the building's first" {
  (held_day, size, is_saved) =
    each((3, 4, true), (4, 4, false), (6, 4, false), (7, 4, true), (4, 3, true))
  sites = [booked_site(held_day, 10, size: 2), site(1), booked_site(4, 11, size)]
  expect plan_for([worker(4, 2)], sites, holders: [0])
    == [:wait(2, :unavailable), if is_saved { :wait(1, :unavailable) } else { :assign(1, 0) }]
}

test "room is saved with a fuller colleague, if it can't come in time with the roomiest" {
  sites = [booked_site(5, 10), site(3), booked_site(4, 10, size: 4), site(1), site(3)]
  expect plan_for([worker(4, 1), worker(4, 1)], sites, holders: [0, 1])
    == [:wait(2, :unavailable), :assign(4, 0), :wait(3, :unavailable)]
}

test "just enough dormant buildings are recalled for one that can't fit beside them" {
  sites = [booked_site(29, 10), booked_site(30, 10), site(3)]
  expect plan_for([worker(4, 1)], sites, holders: [0, 0])
    == [:wait(2, :unavailable), :recall(1, 0, :room)]
}

test "a building isn't recalled for room that will come anyway, or that wouldn't be enough" {
  sites = [booked_site(30, 10), site(1), site(each(3, 4))]
  expect plan_for([worker(4, 1)], sites, holders: [0, 0]) == [:wait(2, :unavailable)]
}

test "a building isn't recalled to make room for one that its worker couldn't take anyway" {
  (waiting, obstacle) = each(
    (site(4, "Hmong"), Obstacle.language),
    (booked_site(2, 22, size: 4), Obstacle.appointments),
  )
  expect plan_for([worker(4, 1)], [booked_site(30, 10), waiting], holders: [0])
    == [:wait(1, obstacle)]
}

test "a building isn't recalled for room if it has a near appointment, or other visits to make" {
  held = each(booked_site(6, 10), booked_site(30, 10, size: 2))
  expect plan_for([worker(4, 1)], [held, site(4)], holders: [0]) == [:wait(1, :unavailable)]
}

test "on the last day nothing is recalled, so every unfinished building keeps its room" {
  holder = each(worker(5, 1), off_from(1, worker(5, 1)))
  sites = [site(0), site(1, "Hmong"), site(4), site(1)]
  expect plan_for([holder, worker(9, 9)], sites, holders: [0, 0, 0], last_day: 1) == [:assign(3, 1)]
  expect plan_for([holder], sites, holders: [0, 0, 0], last_day: 1) == [:wait(3, :unavailable)]
}

test "a building is safe from overload from its request's day, and not before" {
  (earmark, recalled) = each((Earmark.handed(0), 0), (requested(2), 0), (requested(2, day: 2), 1))
  (workers, sites) = (List.filled(3, worker(9, 1)), [site(2), site(2)])
  expect plan_for(workers, sites, holders: [0, 0], earmarks: [:unmarked, earmark])
    == [:recall(recalled, 0, :overloaded)]
}

test "a handed building that's dormant still makes room" {
  sites = [booked_site(30, 10), site(4)]
  expect plan_for([worker(4, 1)], sites, holders: [0], earmarks: [:handed(0)])
    == [:wait(1, :unavailable), :recall(0, 0, :room)]
}

test "room is kept for a building whose request waits, and the rest of the tablet is filled" {
  sites = [site(1), site(2), site(1), site(1)]
  expect plan_for([worker(4, 1)], sites, holders: [0], earmarks: [:unmarked, requested(0)])
    == [:assign(2, 0), :wait(3, :unavailable)]
}

test "room is kept for a requested building that doesn't fit yet, but a near appointment still gets in" {
  sites = [site(2), site(3), site(1), booked_site(2, 10)]
  expect plan_for([worker(4, 1)], sites, holders: [0], earmarks: [:unmarked, requested(0)])
    == [:assign(3, 0), :wait(2, :unavailable)]
}

test "no room is kept for a requested building that could never fit, or on the last day" {
  (size, last_day) = each((5, 30), (2, 1), (3, 1))
  (sites, earmarks) = ([site(2), site(size), site(1)], [Earmark.unmarked, requested(0)])
  expect plan_for([worker(4, 1)], sites, holders: [0], earmarks: earmarks, last_day: last_day)
    == [:assign(2, 0)]
}

test "dormant buildings make way for a requested one" {
  (size, moves): (Size, List<Move>) = each((4, [:recall(0, 0, :room)]), (3, []))
  sites = [booked_site(30, 10), site(size)]
  expect plan_for([worker(4, 1)], sites, holders: [0], earmarks: [:unmarked, requested(0)]) == moves
}

// A crowded office on day 1, when appointments through day 6 are near. Each building is held by the
// worker in `holders`, or is at the office.
data Night {
  workers: List<Worker>,
  sites: List<Site>,
  holders: List<WorkerId?>,
  in_touch: List<WorkerId>,
  earmarks: List<Earmark>,
}

fn invent_site(edit rng: Rng) -> Site {
  file = List.filled_by(rng.between(1, 3), _ => {
    appointment = Appointment { day: rng.between(1, 12), hour: rng.between(10, 11) }
    Case("English", if rng.chance(0.6) { appointment } else { none }, 6)
  })

  Site { neighborhood: none, needs: Needs.of(file, 1) }
}

fn invent_night(seed: Int) -> Night {
  var rng = random.new(seed)
  workers = List.filled_by(3, _ => worker(rng.between(2, 5), rng.between(1, 2)))
  sites = List.filled_by(rng.between(4, 12), _ => invent_site(edit rng))
  var workloads = workers.map(one => Workload(one)), holders = List<WorkerId?>()
  for one in sites {
    id = rng.below(3)
    is_held = rng.chance(0.8) and can_take(workloads[id], one.needs)
    if is_held { workloads[id].add_within_limits(one.needs) }
    holders.push(if is_held { id } else { none })
  }

  in_touch: List<WorkerId> = rng.sample([0, 1, 2], rng.between(1, 3))
  Night { workers, sites, holders, in_touch, earmarks: List.filled(sites.size, Earmark.unmarked) }
}

fn Night.is_near(self, building: BuildingId) -> Bool {
  @sites[building].needs.bookings.any(booking => booking.appointment.day <= 6)
}

fn Night.remove(edit self, building: BuildingId) {
  @sites[building] = site(0)
  @holders[building] = none
}

// Who gets which building, and which are recalled to make room, among the workers in touch.
fn Night.placings(self) -> List<Move> {
  plan_for(@workers, @sites, @holders, @earmarks, @in_touch).filter(move => {
    move is :assign(_, id) | :recall(_, id, :room) and @in_touch.has(id)
  })
}

test "a silent tablet makes no difference to what's done for near appointments with the others" {
  var night = invent_night(each(0..3000))

  // Other buildings do wait for a silent worker, so they're put in a language that none speaks.
  for building, holder in night.holders {
    if holder is not none or night.is_near(building) { continue }
    night.sites[building] = site(night.sites[building].needs.open(), "Hmong")
  }

  var without_silent = copy night
  for id in 0..3 {
    if night.in_touch.has(id) { night.workers[id].languages.push("Hmong") }
    without_silent.workers[id] = if night.in_touch.has(id) {
      night.workers[id]
    } else {
      worker(1, 1, [])
    }
  }

  for building, holder in night.holders {
    if holder is some(id) and not night.in_touch.has(id) { without_silent.remove(building) }
  }

  expect night.placings() == without_silent.placings()
}

test "a near appointment gets all that it would if no request were waiting" {
  seed = each(0..3000)
  var night = invent_night(seed), without_requests = invent_night(seed)
  var rng = random.stream(seed, 1)
  for building, holder in without_requests.holders {
    // The one exception has a test of its own, below.
    if holder is none and night.is_near(building) { continue }
    worker = rng.below(3)
    if holder == worker { continue }
    night.earmarks[building] = requested(worker)
  }

  for building, holder in night.holders {
    if holder is none and not night.is_near(building) { without_requests.remove(building) }
  }

  placings = night.placings()
  expect without_requests.placings().all(move => placings.has(move))
}

test "a requested building keeps its room and hour from a near appointment only if it has one too" {
  (day, is_held, is_kept) = each((6, false, true), (7, false, false), (6, true, false))

  // The other building wants either the room or the hour.
  other = each(booked_site(2, 11, size: 4), booked_site(6, 10))
  (workers, sites) = ([worker(4, 2), worker(2, 1)], [booked_site(day, 10, size: 2), other])
  holders: List<WorkerId?> = if is_held { [1] } else { [] }
  moves = plan_for(workers, sites, holders, earmarks: [requested(0)], in_touch: [0])
  expect moves.has(:assign(1, 0)) != is_kept
}
