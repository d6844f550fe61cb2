// Why more history never brings back a replaced appointment.
part of cases

pub proof fn never_goes_back(case: Case, earlier: Case) {
  require case.continues(earlier)
  claim case.is_up_to_date_with(earlier)

  last_booked_is_no_earlier(case.calls, earlier.calls)
}

proof fn last_booked_is_no_earlier(calls: [CallRecord], earlier: [CallRecord]) {
  require earlier.is_prefix_of(calls)
  claim last_booked(calls) == last_booked(earlier) or any at, call in calls {
    at >= earlier.size and call.outcome is :booked(asked) and last_booked(calls) == asked
  }

  if calls.size > earlier.size {
    last_booked_is_no_earlier(calls[..calls.size - 1], earlier)
  } else {
    prove calls == earlier
  }
}
