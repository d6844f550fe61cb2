// A workload's rules are worded by appointment, and a worker's limits by demand. Each implies the
// other.
part of workers

pub proof fn is_within_limits(workload: Workload, demand: Demand) {
  require workload.is_workable()
  claim can_meet(workload.worker, demand, workload.amount(demand))
}

pub proof fn can_add_within_limits(workload: Workload, needs: Needs) {
  require every demand: Demand {
    can_meet(workload.worker, demand, workload.amount(demand) + needs.amount(demand))
  }

  claim workload.can_add(needs)

  diary = workload.bookings + needs.bookings
  prove can_meet(workload.worker, :room, workload.amount(:room) + needs.amount(:room))
  prove every booking in diary { is_keepable_in(workload.worker, diary, booking) } by {
    keepable_by_demand(workload.worker, diary, booking)
  }
}

proof fn keepable_by_demand(worker: Worker, diary: [Booking], booking: Booking) {
  require diary.has(booking)
  require every demand: Demand {
    can_meet(worker, demand, diary.count(other => takes(other, demand)))
  }

  claim is_keepable_in(worker, diary, booking)

  appointment = booking.appointment
  same_language = diary.count(other => takes(other, :language_of(booking)))
  same_hour = diary.count(other => takes(other, :hour(appointment)))
  same_day = diary.count(other => takes(other, :visit_on(appointment.day)))
  prove same_language > 0 and can_meet(worker, :language_of(booking), same_language)
  prove same_hour > 0 and can_meet(worker, :hour(appointment), same_hour)
  prove same_day > 0 and can_meet(worker, :visit_on(appointment.day), same_day)
  prove same_hour == diary.count(other => other.appointment == appointment)
  prove same_day == diary.count(other => other.appointment.day == appointment.day)
}

pub proof fn one_more_is_no_easier(worker: Worker, diary: [Booking], booking: Booking) {
  claim if is_keepable(worker, diary + [booking]) { is_keepable(worker, diary) }
}

pub proof fn keepable_means_demands_met(worker: Worker, diary: [Booking]) {
  claim is_keepable(worker, diary) == every demand: Demand {
    can_meet(worker, demand, diary.count(booking => takes(booking, demand)))
  }

  if every demand: Demand {
    can_meet(worker, demand, diary.count(booking => takes(booking, demand)))
  } {
    prove every booking in diary { is_keepable_in(worker, diary, booking) } by {
      keepable_by_demand(worker, diary, booking)
    }
  }
}
