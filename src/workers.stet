// What a worker can take on.
part proofs/workers

import ./cases { Appointment, Case, Day, Hour }

pub type Positive = Int where it >= 1

pub type Days = List<Day> where every at in 1..it.size { it[at - 1] < it[at] }

pub data Worker {
  name: Text,
  languages: List<Text>,
  capacity: Positive,  // The most open addresses that the tablet may hold.
  visits_per_day: Positive,
  first_hour: Hour = 9,  // The first and last hours at which an appointment can start.
  last_hour: Hour = 17,
  days_off: Days = [],
  neighborhood: Text? = none,
}

pub fn Worker.speaks(self, language: Str) -> Bool { @languages.any(known => known == language) }

pub spec fn Worker.works_between(self, first: Int, last: Int) -> Bool {
  any day in first..=last { not @days_off.has(day) }
}

// The worker is off on every day after this one, through `last_day`.
fn Worker.last_working_day(self, last_day: Day) -> Day {
  claim every first: Day { (first <= result) == @works_between(first, last_day) }

  var last = last_day
  for day in reverse @days_off {
    if day < last { break }
    if day == last { last -= 1 }
  }

  last
}

// Whether the worker has no working day left in a census that ends on `last_day`, counting today.
pub fn Worker.has_left(self, today: Day, last_day: Day) -> Bool {
  claim result == not @works_between(today, last_day)

  @last_working_day(last_day) < today
}

pub fn Worker.works_after(self, today: Day, last_day: Day) -> Bool {
  @last_working_day(last_day) > today
}

// The day after the worker has visited this many addresses, starting on `from`.
pub fn Worker.free_from(self, from: Day, addresses: Int) -> Day {
  var end = from + addresses.ceil_div(@visits_per_day)
  for day in @days_off {
    if day >= end { break }
    if day >= from { end += 1 }
  }

  end
}

// The things that an open address may ask of its worker. The last three go with an appointment.
pub type Demand = room | hour(Appointment) | visit_on(Day) | language_of(Booking)

pub spec fn asks_for(case: Case, demand: Demand, today: Day) -> Bool {
  case.is_open()
    and (demand is :room
      or (case.latest() is some(booked)
        and booked.day >= today
        and takes(Booking { appointment: booked, language: case.language }, demand)))
}

pub spec fn takes(booking: Booking, demand: Demand) -> Bool {
  match demand {
    :room => false
    :hour(appointment) => booking.appointment == appointment
    :visit_on(day) => booking.appointment.day == day
    :language_of(other) => booking == other
  }
}

// Whether the worker can meet the demand for this many addresses at once.
pub spec fn can_meet(worker: Worker, demand: Demand, addresses: Int) -> Bool {
  addresses <= 0 or match demand {
    :room => addresses <= worker.capacity
    :hour(appointment) =>
      addresses == 1 and worker.first_hour <= appointment.hour <= worker.last_hour
    :visit_on(day) => addresses <= worker.visits_per_day and not worker.days_off.has(day)
    :language_of(booking) => worker.languages.has(booking.language)
  }
}

pub data Booking { appointment: Appointment, language: Text }

// What a building asks of whoever holds it.
pub data Needs {
  languages: List<Text>,  // One for each open address.
  bookings: List<Booking>,
}

// How many of the building's addresses make the demand.
pub spec fn Needs.amount(self, demand: Demand) -> Int {
  claim result >= 0

  if demand is :room { @languages.size } else { @bookings.count(booking => takes(booking, demand)) }
}

pub fn Needs.of(cases: [Case], today: Day) -> Needs {
  // No open address or appointment is missed, and none is made up.
  claim every demand: Demand {
    result.amount(demand) == cases.count(case => asks_for(case, demand, today))
  }

  var needs = Needs { languages: [], bookings: [] }
  for case in cases {
    if case.is_open() { needs.languages.push(case.language) }
    if case.upcoming_appointment(today) is some(appointment) {
      needs.bookings.push(Booking { appointment, language: case.language })
    }
  }

  needs
}

pub fn Needs.open(self) -> Size { @languages.size }

pub fn Needs.first_appointment_day(self) -> Day? {
  @bookings.map(booking => booking.appointment.day).min()
}

// How many of the open addresses the worker can interview.
pub fn Needs.spoken_by(self, worker: Worker) -> Size {
  @languages.count(language => worker.speaks(language))
}

// The work that a worker holds, with any that's meant for them. The planner never lets it pass
// their limits, but a building that was recalled for a request counts whether or not it still fits.
pub type Workload {
  pub readonly worker: Worker,
  pub readonly open: Size = 0,
  pub readonly bookings: List<Booking> = [],
}

pub spec fn Workload.is_workable(self) -> Bool {
  @open <= @worker.capacity and is_keepable(@worker, @bookings)
}

// Each appointment is in a language that the worker speaks, in working hours, at an hour of its
// own, and on a day that has no more of them than the worker can visit.
pub spec fn is_keepable(worker: Worker, bookings: [Booking]) -> Bool {
  every booking in bookings { is_keepable_in(worker, bookings, booking) }
}

spec fn is_keepable_in(worker: Worker, bookings: [Booking], booking: Booking) -> Bool {
  worker.languages.has(booking.language)
    and worker.first_hour <= booking.appointment.hour <= worker.last_hour
    and not worker.days_off.has(booking.appointment.day)
    and bookings.count(other => other.appointment == booking.appointment) == 1
    and bookings.count(other => other.appointment.day == booking.appointment.day)
      <= worker.visits_per_day
}

pub spec fn Workload.amount(self, demand: Demand) -> Int {
  if demand is :room { @open } else { @bookings.count(booking => takes(booking, demand)) }
}

// Whether the worker can meet each demand that the building makes, on top of the workload's.
pub spec fn Workload.can_meet_with(self, needs: Needs) -> Bool {
  every demand: Demand {
    needs.amount(demand) == 0 or can_meet(@worker, demand, @amount(demand) + needs.amount(demand))
  }
}

pub fn Workload.new(worker: Worker) -> Workload { Workload { worker } }

// How many more open addresses would fit.
pub fn Workload.room(self) -> Int { @worker.capacity - @open }

pub fn Workload.has_room(self, needs: Needs) -> Bool { needs.open() <= @room() }

pub fn Workload.can_keep(self, needs: Needs) -> Bool {
  claim if @is_workable() { result == is_keepable(@worker, @bookings + needs.bookings) }
  claim if result and needs.open() <= @worker.capacity - @open { @can_meet_with(needs) }

  @worker.can_keep_beside(@bookings, needs.bookings)
}

// Whether a worker who can keep the diary can keep these appointments too.
pub fn Worker.can_keep_beside(self, diary: [Booking], added: [Booking]) -> Bool {
  claim if is_keepable(self, diary) { result == is_keepable(self, diary + added) }

  // A clash has to involve a new appointment, so the old ones needn't be checked again.
  added.all(booking => fits(self, diary, added, booking))
}

// Whether a worker who can keep the diary can keep one more appointment.
pub fn Worker.can_also_keep(self, diary: [Booking], booking: Booking) -> Bool {
  claim is_keepable(self, diary + [booking]) == (is_keepable(self, diary) and result)

  fits(self, diary, [booking], booking)
}

fn fits(worker: Worker, kept: [Booking], added: [Booking], booking: Booking) -> Bool {
  appointment = booking.appointment
  worker.speaks(booking.language)
    and worker.first_hour <= appointment.hour <= worker.last_hour
    and not worker.days_off.has(appointment.day)
    and count_at(kept, appointment) + count_at(added, appointment) == 1
    and count_on(kept, appointment.day) + count_on(added, appointment.day) <= worker.visits_per_day
}

fn count_at(bookings: [Booking], appointment: Appointment) -> Size {
  bookings.count(booking => booking.appointment == appointment)
}

fn count_on(bookings: [Booking], day: Day) -> Size {
  bookings.count(booking => booking.appointment.day == day)
}

pub spec fn Workload.can_add(self, needs: Needs) -> Bool {
  @open + needs.open() <= @worker.capacity and is_keepable(@worker, @bookings + needs.bookings)
}

// Adds the building, whether or not it fits.
pub fn Workload.add(edit self, needs: Needs) {
  claim @open == old @open + needs.open() and @bookings == old @bookings + needs.bookings
  claim identical(@worker, old @worker)
  claim every demand: Demand {
    @amount(demand) == (old self).amount(demand) + needs.amount(demand)
  }

  @open += needs.open()
  @bookings.extend(needs.bookings)
}

pub fn Workload.add_within_limits(edit self, needs: Needs) {
  require @has_room(needs), @can_keep(needs)
  proved require @is_workable(), @can_add(needs)  // So the check above never fails.
  claim @is_workable() and identical(@worker, old @worker)
  claim every demand: Demand {
    @amount(demand) == (old self).amount(demand) + needs.amount(demand)
  }

  @add(needs)
}

// Takes out a building that was added.
pub fn Workload.remove(edit self, needs: Needs) {
  proved require every demand: Demand { needs.amount(demand) <= @amount(demand) }
  claim identical(@worker, old @worker)
  claim every demand: Demand {
    @amount(demand) == (old self).amount(demand) - needs.amount(demand)
  }

  // A building's bookings were added together, so most are found just before the last one was.
  var found = Int(@bookings.size)
  for at, booking in reverse needs.bookings {
    invariant every demand: Demand {
      @bookings.count(other => takes(other, demand))
        == (old @bookings).count(other => takes(other, demand))
          - needs.bookings[at..].count(other => takes(other, demand))
    }

    prove needs.amount(:language_of(booking)) <= (old self).amount(:language_of(booking))
    prove @bookings.has(booking)  // So the search never fails.
    found -= 1
    if @bookings.get(found) != booking {
      found = @bookings.find(booking) else panic("it was added")
    }

    @bookings.swap_remove(found)
  }

  @open -= needs.open()
}
