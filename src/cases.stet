// A case is what's known about one household. The office and the tablets each keep their own copy,
// and add visits to it in whatever order the network delivers them.

// The first day of the census is day 1.
pub type Day = Int

// Workers and buildings go by their positions in the scenario.
pub type WorkerId = Size
pub type BuildingId = Size

pub data Address { building: BuildingId, unit: Size }

pub type Hour = Int where 0 <= it <= 23

// An appointment takes the whole hour.
pub data Appointment { day: Day, hour: Hour }

pub type Outcome = nobody_home | interview(residents: Size)

// A worker visits an address at most once a day, so two equal visits are copies of one record.
pub data Visit { address: Address, day: Day, worker: WorkerId, outcome: Outcome }

pub fn Visit.is_interview(self) -> Bool { @outcome is :interview(_) }

// What a household rings the help line for.
pub type Purpose = answer(residents: Size) | appointment(Appointment)

pub data Call { address: Address, day: Day, purpose: Purpose }

pub type Refusal = closed | nobody_able

pub type CallOutcome =
  | answered(residents: Size)
  | booked(Appointment)
  | refused(Appointment, Refusal)

// What came of a call.
pub data CallRecord { day: Day, outcome: CallOutcome }

// An answer that a worker took at the door, or that the household phoned in if there's no worker.
pub data Interview { day: Day, worker: WorkerId?, residents: Size }

pub type Case {
  pub readonly language: Text,
  pub readonly prebooked: Appointment?,  // The scenario's appointment, which a call may replace.
  pub readonly cancelled: Appointment? = none,  // It's only kept to tell the supervisor.
  pub readonly max_visits: Size,
  pub readonly visits: List<Visit> = [],
  pub readonly calls: List<CallRecord> = [],  // Only the office adds to these, in order.
}
  // No visit is recorded twice.
  claim every i in 0..@visits.size {
    every j in 0..i { @visits[i] != @visits[j] }
  }

pub fn Case.new(language: Str, appointment: Appointment?, max_visits: Size) -> Case {
  Case { language, prebooked: appointment, max_visits }
}

// Whether this is the earlier case as if it had never booked, but for the note that it had.
pub spec fn Case.cancels(self, earlier: Case) -> Bool {
  @prebooked is none
    and @cancelled == earlier.prebooked
    and @language == earlier.language
    and @max_visits == earlier.max_visits
    and @visits == earlier.visits
    and @calls == earlier.calls
}

pub fn Case.cancel_appointment(edit self) {
  claim @cancels(old self)

  @cancelled = @prebooked
  @prebooked = none
}

// Whether this is the same household's case, with the whole of the earlier one's history.
pub spec fn Case.continues(self, earlier: Case) -> Bool {
  @language == earlier.language
    and @prebooked == earlier.prebooked
    and @cancelled == earlier.cancelled
    and @max_visits == earlier.max_visits
    and earlier.visits.is_prefix_of(@visits)
    and earlier.calls.is_prefix_of(@calls)
}

// A file has the cases of one building, by unit.
pub spec fn file_continues(file: [Case], earlier: [Case]) -> Bool {
  file.size == earlier.size and every unit, case in file { case.continues(earlier[unit]) }
}

// Whether the file has all the earlier one's calls.
pub spec fn has_calls_of(file: [Case], earlier: [Case]) -> Bool {
  file.size == earlier.size
    and every unit, case in file { earlier[unit].calls.is_prefix_of(case.calls) }
}

// Returns false if the visit was already known.
pub fn Case.record(edit self, visit: Visit) -> Bool {
  claim result == not (old @visits).has(visit)
  claim @visits == if result { old @visits + [visit] } else { old @visits }
  claim @continues(old self) and @calls == old @calls

  if @visits.has(visit) { return false }
  @visits.push(visit)
  true
}

pub fn Case.record_call(edit self, call: CallRecord) {
  claim @calls == old @calls + [call] and @visits == old @visits
  claim @continues(old self)

  // Only a booking replaces an appointment.
  claim @latest() == if call.outcome is :booked(asked) { some(asked) } else { (old self).latest() }

  @calls.push(call)
}

pub spec fn Case.has_phoned_answer(self) -> Bool {
  any call in @calls { call.outcome is :answered(_) }
}

pub fn Case.is_answered(self) -> Bool {
  claim result == (@has_phoned_answer() or any visit in @visits { visit.outcome is :interview(_) })

  @visits.any(visit => visit.is_interview()) or @calls.any(call => call.outcome is :answered(_))
}

// Whether a worker should still visit here.
pub fn Case.is_open(self) -> Bool {
  claim result
    == (not @has_phoned_answer()
      and @visits.size < @max_visits
      and every visit in @visits { visit.outcome is :nobody_home })

  not @is_answered() and @visits.size < @max_visits
}

pub spec fn Case.latest(self) -> Appointment? { last_booked(@calls) else @prebooked }

spec fn last_booked(calls: [CallRecord]) -> Appointment? {
  last = try calls.last()
  if last.outcome is :booked(asked) { asked } else { last_booked(calls[..calls.size - 1]) }
}

// Whether the appointment is the earlier case's, or one that a later call booked.
pub spec fn Case.is_up_to_date_with(self, earlier: Case) -> Bool {
  @latest() == earlier.latest() or any at, call in @calls {
    at >= earlier.calls.size and call.outcome is :booked(asked) and @latest() == asked
  }
}

// More history never brings back a replaced appointment.
pub proof fn never_goes_back(case: Case, earlier: Case) {
  require case.continues(earlier)
  claim case.is_up_to_date_with(earlier)
}

// The household's latest appointment, even if it has passed.
pub fn Case.appointment(self) -> Appointment? {
  claim result == @latest()

  for call in reverse @calls {
    if call.outcome is :booked(appointment) { return appointment }
  }

  @prebooked
}

pub fn Case.upcoming_appointment(self, today: Day) -> Appointment? {
  appointment = try @appointment()
  if @is_open() and appointment.day >= today { appointment } else { none }
}

// Why an appointment wasn't kept.
pub type Fate = cancelled | refused | moved | not_needed | missed

// A household asks for appointments in turn. Turn 0 is the scenario's, and turn n is its nth call.
pub data Lapse { turn: Size, appointment: Appointment, fate: Fate }

spec fn Case.asked_at(self, turn: Int) -> Appointment? {
  if turn == 0 { return @cancelled else @prebooked }
  match (try @calls.get(turn - 1)).outcome {
    :booked(asked) | :refused(asked, _) => asked
    :answered(_) => none
  }
}

// How the appointment that was asked for at that turn, for that day, ended. The first that applies.
spec fn Case.ending(self, turn: Int, day: Int) -> Fate? {
  if turn == 0 and @cancelled is not none { return :cancelled }
  if @calls.get(turn - 1)?.outcome is some(:refused(_, _)) { return :refused }
  if any at, call in @calls {
    at >= turn and call.outcome is :booked(_) and call.day <= day
  } {
    return :moved
  }

  if any visit in @visits { visit.outcome is :interview(_) and visit.day == day } { return none }
  is_needless = (any visit in @visits { visit.outcome is :interview(_) and visit.day < day })
    or any call in @calls { call.outcome is :answered(_) and call.day <= day }
  if is_needless { :not_needed } else { :missed }
}

// Returns none if no appointment was asked for at that turn, or it was kept. A miss is only certain
// once the census is over and every visit is on file.
pub fn Case.lapse(self, turn: Size) -> Lapse? {
  claim if @asked_at(turn) is some(asked) { result?.fate == @ending(turn, asked.day) }
  claim if result is some(lapse) { lapse.turn == turn and @asked_at(turn) == lapse.appointment }

  if turn == 0 {
    if @cancelled is some(appointment) { return Lapse { turn, appointment, fate: :cancelled } }
    appointment = try @prebooked
    return Lapse { turn, appointment, fate: try @fate_of(appointment, @calls) }
  }

  match (try @calls.get(turn - 1)).outcome {
    :answered(_) => none
    :refused(appointment, _) => Lapse { turn, appointment, fate: :refused }
    :booked(appointment) => Lapse {
      turn,
      appointment,
      fate: try @fate_of(appointment, @calls[turn..]),
    }
  }
}

// What became of an appointment that was granted, or none if it was kept.
fn Case.fate_of(self, appointment: Appointment, later_calls: [CallRecord]) -> Fate? {
  day = appointment.day
  if later_calls.any(call => call.outcome is :booked(_) and call.day <= day) { return :moved }
  if @visits.any(visit => visit.is_interview() and visit.day == day) { return none }
  has_answered = @visits.any(visit => visit.is_interview() and visit.day < day)
    or @calls.any(call => call.outcome is :answered(_) and call.day <= day)
  if has_answered { :not_needed } else { :missed }
}

pub spec fn Case.has_interview(self, interview: Interview) -> Bool {
  Interview { day, worker, residents } = interview
  (any call in @calls {
    worker is none and call.day == day and call.outcome == :answered(residents)
  })
    or any visit in @visits {
      worker == visit.worker and visit.day == day and visit.outcome == :interview(residents)
    }
}

// The office takes the day's calls before anyone makes a visit.
spec fn is_earlier(first: Interview, second: Interview) -> Bool {
  first.day < second.day
    or (first.day == second.day and first.worker is none and second.worker is not none)
}

// The earliest comes first.
pub fn Case.interviews(self) -> List<Interview> {
  claim every interview: Interview { result.has(interview) == @has_interview(interview) }
  claim result.is_empty() == not @is_answered()
  claim every at, interview in result {
    every before in 0..at { not is_earlier(interview, result[before]) }
  }

  var interviews = List<Interview>()
  for call in @calls {
    if call.outcome is :answered(residents) {
      interviews.push(Interview { day: call.day, worker: none, residents })
    }
  }

  for visit in @visits {
    if visit.outcome is :interview(residents) {
      interviews.push(Interview { day: visit.day, worker: visit.worker, residents })
    }
  }

  interviews.sort_by(interview => (interview.day, interview.worker is not none))
  interviews
}

// The one interview that counts. It's the earliest, so the order of arrival makes no difference.
pub fn Case.counted_interview(self) -> Interview? {
  claim (result is not none) == @is_answered()
  claim if result is some(counted) {
    @has_interview(counted) and every other: Interview {
      if @has_interview(other) { not is_earlier(other, counted) }
    }
  }

  @interviews().first()
}

// Whether a supervisor has to look at this household.
pub fn Case.has_conflict(self) -> Bool {
  claim result == any a: Interview {
    any b: Interview {
      @has_interview(a) and @has_interview(b) and a.residents != b.residents
    }
  }

  interviews = @interviews()
  interviews.any(interview => interview.residents != interviews[0].residents)
}

pub data Tally { households: Int, residents: Int }

pub fn tally(cases: [Case]) -> Tally {
  // A household counts once, however many times it was interviewed.
  claim result.households == cases.count(case => case.is_answered())
  claim result.residents == cases.sum(case => case.counted_interview()?.residents else 0)

  Tally {
    households: cases.count(case => case.is_answered()),
    residents: cases.sum(case => case.counted_interview()?.residents else 0),
  }
}
