# Notes

## Open questions about the spec
- **Should a useless building give up its room on the last day?** It doesn't, since nothing is
  recalled then. So one where the worker can't interview anyone may keep another off the tablet.

## Rules that must always hold
1. No address is on two tablets' active lists on the same day, whatever the network does.
2. A building's open addresses move together.
3. A building only goes to someone who has room for it and can keep its appointments that stand.
4. The next worker gets the appointments, and every visit that the office has heard of. After a
   release, that's all of the previous worker's visits.
5. No visit is lost or recorded twice, however late it arrives.
6. Each household counts once, and conflicting interviews are all kept for a supervisor.
7. Every appointment in the scenario is either kept on its day or listed once as not kept.
8. No appointment is cancelled except by the rule below.
9. No building is assigned to a worker with no working day left.

## Other rules
- Tablets are loaded at the office on the first day and handed in after the last, so neither needs
  the network, and an outage doesn't apply to either.
- Before it assigns anything, the office takes each building's appointments by date, hour and
  scenario order. One stands if some worker whose capacity holds the whole building could keep it,
  with those that already stand there, given no other work. Otherwise it's cancelled, and the
  household is treated as if it had never booked. Other buildings and the network play no part.
- An address is open until its first interview, or until it has had `max_visits` without one.
- The census ends early once the office knows that no address is open.
- A lease runs for `lease_days` from the date of the tablet's latest report that the office has.
  After that the worker does nothing, even if nobody else could take the work or its appointments.
  The tablets' calendars are taken to be right.
- A lease that's too short for the network isn't refused. If a report and the orders that answer it
  always take `lease_days` or longer, all work stops after the first lease.
- Only a tablet whose report came that night gets new buildings.
- On the first day, workers fill up from their own neighborhoods. After that, a building goes to
  whoever speaks to most of its open households, and then to whoever would finish first. Language
  outranks time for as long as that worker has a working day left.
- A building waits for that worker to connect, unless it has an appointment within `lease_days`.
  Such a building is placed first, has room saved for it, and isn't recalled for overload. One whose
  appointments are further off is placed last. If its orders are then lost or late, that may cost
  an appointment.
- A tablet is overloaded if the colleague in touch who is best placed to take one of its buildings
  speaks to as much of it, and would still finish at least two days sooner. Only colleagues with a
  working day after today count. Capacity is a hard limit, so no tablet is ever over it.
- A building is also recalled when its worker can't interview anyone who is left there.
- A worker has no working day left if they're off on every remaining day of the census, today
  included. Their unfinished buildings are recalled, whether or not anyone else could take them, and
  that reason outranks the others. A building that only such workers could take is counted as
  waiting for a suitable worker.
- Nothing is recalled on the last day, for any reason.
- A building is dormant if its worker can only wait there for appointments beyond `lease_days`.
  Dormant buildings are recalled when one with a near appointment, or with none, could never fit
  beside them, and nothing else is in its way.
- Other work isn't rearranged to save an appointment. One is missed if the only worker who could keep
  it is full of other work, or has another at that hour, even one that a colleague could take.
- A building that has more open addresses than any suitable worker's capacity stays at the office.
- A worker keeps the day's appointments first, and then calls where there have been fewest visits.
- A household isn't visited before its appointment, which lasts an hour, and is always home for it.
  If the appointment is missed, it gets ordinary visits.
- An appointment that stood is missed if it had no interview on its day, going by all records once
  the tablets are handed in. A cancelled one is listed as cancelled, even if a visit came that day.
- An interview records the number of residents, which may be 0. Two conflict if the numbers differ.
  The earliest counts, whichever reaches the office first, and all are listed for the supervisor.
  The program has no way to enter the supervisor's ruling.
- Names, units, languages and neighborhoods match whatever their case, and whatever spaces are
  around or between their words. Any other difference counts, so "1A" and "1 A" are two units.
- A scenario is refused if it lists a worker, a building or an address twice, has an unknown field,
  or has an appointment outside the census.
