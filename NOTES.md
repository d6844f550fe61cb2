# Notes
README.md explains the words that are used here.

## Rules that must always hold
1. A building is with one worker at a time, who can take it on, whatever the network, a booking or a
   request does. No address is on two tablets' active lists on the same day. A building only goes to
   someone who has a working day left, has room for it and can keep its appointments that stand, and
   no booking leaves it with someone who can't keep them.
2. A building's open addresses move together.
3. The next worker gets the appointments, and every visit that the office has heard of. After a
   release, that's all of the previous worker's visits.
4. No visit is lost or recorded twice, however late it arrives.
5. Each household counts once, by its earliest answer, and conflicting interviews are all kept for a
   supervisor.
6. Every appointment that's asked for is either kept on its day or listed once as not kept, and none
   is cancelled except by the rule below.
7. No call is lost or undone. Once a tablet accepts orders sent since a call, it never lists a
   household that phoned its answer, or goes back to a replaced appointment, whatever messages
   arrive later.
8. From the date of a supervisor's request until the building is handed over or the request is
   dropped, the building is assigned to nobody else. No request waits for a worker who has no
   working day left.
9. A building is never recalled for overload while it stays with the worker it was handed to. That
   ends at any recall or expiry.
10. A silent tablet never stops room being made or saved for a near appointment with a worker who is
    in touch.
11. On a perfect network, a building that's recalled for a request never loses its appointment to
    another request. This ends when it's handed over, or its own request is dropped.

## Other rules
- Tablets are loaded at the office on the first day and handed in after the last, so neither needs
  the network, and an outage doesn't apply to either.
- To decide which of the scenario's appointments stand, the office takes each building's by date,
  hour and scenario order. One stands if some worker whose capacity holds the whole building could
  keep it, with those that already stand there, given no other work. Otherwise it's cancelled, and
  the household is treated as if it had never booked. Other buildings and the network play no part.
- The census ends early once the office knows that no address is open, and no call is still to come.
- A lease runs for `lease_days` from the date of the tablet's latest report that the office has.
  After that the worker does nothing, even if nobody else could take the work or its appointments.
  The tablets' calendars are taken to be right.
- A lease that's too short for the network isn't refused. If a report and the orders that answer it
  always take `lease_days` or longer, all work stops after the first lease.
- On the first day, workers fill up from their own neighborhoods. After that, a building goes to
  whoever speaks to most of its open households, and then to whoever would finish first. Each day of
  silence since a tablet's latest report counts as a day's delay. Language outranks time for as long
  as that worker has a working day left.
- Only a worker in touch gets new buildings. A building waits for its best worker to connect, unless
  it has a near appointment. Such a building is placed first, and isn't recalled for overload. One
  whose appointments are all distant is placed last. If its orders are then lost or late, that may
  cost an appointment.
- Room for a near appointment is made with a worker in touch, or else saved with one, even if a
  silent worker has room. Only if neither can be done, and no silent worker has room, is it made or
  saved with a silent one. A worker does that for one building at a time. It's saved with the
  roomiest of those who lack only room, and with whom the building could fit beside the addresses
  that have near appointments on or after the day of its first, counting those placed earlier that
  night. Room is kept for a request whatever those appointments are, but only if its worker is in
  touch and has a working day after today. Its hours are kept along with its room, and a near
  appointment takes them on the same terms. Only dormant buildings are ever recalled to make room,
  and one that was handed over is no exception.
- A tablet is overloaded if the colleague in touch who is best placed to take one of its buildings
  speaks to as much of it, and would still finish at least two days sooner. Only colleagues with a
  working day after today count.
- A building is also recalled when its worker can't interview anyone who is left there.
- A worker has no working day left if they're off on every remaining day of the census, today
  included. Their unfinished buildings are recalled, whether or not anyone else could take them, and
  that reason outranks the others. A building that only such workers could take is counted as
  waiting for a suitable worker.
- Other work isn't rearranged to save an appointment. One is missed if the only worker who could
  keep it is full of other work, or has another at that hour, even one that a colleague could take.
- A worker keeps the day's appointments first, and then goes where there have been fewest visits.
- A household isn't visited before the appointment that the tablet has for it, which lasts an hour.
  It's sure to be home only if that's the date and hour of its latest appointment, and then even if
  it has phoned its answer. If the appointment is missed, it gets ordinary visits.
- "Appointments not kept" goes by address and then by the order asked, using all records once the
  tablets are handed in. The first of these applies: `cancelled` or `refused`; `moved`, if a booking
  replaced it on or before its day; no line, if a worker interviewed the household on its day;
  `not needed`, if the household answered earlier, or phoned its answer that day; `missed`.
- "Still lacking an answer" mentions only an address's latest missed appointment.
- An interview records the number of residents, which may be 0. Two conflict if the numbers differ.
  The earliest counts, whichever reaches the office first, and all are listed for the supervisor.
  The program has no way to enter the supervisor's ruling.
- Names, units, languages and neighborhoods match whatever their case, and whatever spaces are
  around or between their words. Any other difference counts, so "1A" and "1 A" are two units.
- A scenario is refused if it lists a worker, a building or an address twice, has an unknown field,
  or has an appointment outside the census. It's refused, naming the building, if a `hand_to` names
  no worker or its date is outside the census.
- A scenario is refused, naming the address, if a call has both `residents` and `appointment` or
  neither, either date is outside the census, an appointment isn't after its call's date, or two of
  the address's calls share a date.
- Each morning the office takes that day's calls in scenario order, after reports, releases and
  expiries, and before planning. So a release or an expiry is printed even if a call then finishes
  the building.
- A phoned answer is never misreported, and is earlier than any visit that day. It's taken even at a
  closed address. A conflict that it starts is printed right after it.
- A booking is judged by the office's files, and refused if the address isn't open. A worker is
  *able* if their lease is running, they have room for the building with those they hold, and they
  could keep all those buildings' coming appointments, today's included, with the new one in place
  of the household's own. It's booked if the holder is able, or nobody holds the building and anyone
  is able, or the building can be recalled for it. Otherwise any earlier appointment stands.
- A building is recalled for a booking if only someone else is able, the holder is in touch, no
  other household there has a coming appointment, and it's at least two days away. That's done and
  printed at once, before the next call. Only "no working days left" outranks that reason.
- A booking replaces even an appointment at the same time, which is then `moved`. It reserves
  nobody's time while nobody holds its building. So two such buildings may be booked for one hour
  that only one worker could keep, and one is then missed.
- Requests are taken in the scenario's order of buildings, but for those recalled (see below). A
  request has no effect before its date, and no limit on its wait. It outranks neighborhood,
  language and time, and if it can be handed over, other buildings' near appointments too. Each
  morning, the first of these applies:
  1. It's dropped if the office's files show no open address there in the worker's languages.
  2. It's dropped if the worker has no working day left, even if they hold the building or are
     silent.
  3. It waits if the worker doesn't hold the building, and is silent, or their report came too late
     to give them a lease.
  4. It's handed over if the worker holds it. So it is if they're *able*, as for a booking, and it's
     at the office or being recalled from them, which ends that recall.
  5. It waits if another worker holds it. If the named worker is able, has a working day after
     today, and has room for it beside the earlier buildings that wait for them on nobody's list,
     it's also recalled "at a supervisor's request", though not on the day of an appointment there.
     Only "no working days left" outranks that reason. If the release or the orders are then late,
     that may cost an appointment.
  6. It's dropped if the worker can't keep its appointments. So it is if they have no room, and it's
     over their whole capacity or has a near appointment.
  7. It waits, for room or for the other tablet's release or expiry.
- From a building's recall for a request, whichever reason was printed, until it's handed over or
  the request is dropped, that worker's other requests are judged as if they held it. So each
  morning such buildings are taken just before the first of that worker's requests, by their
  earliest appointments, those with none last, and then in scenario order. Each is judged as if the
  worker held the ones before it. Lines are still printed in scenario order.
- A building whose request waits has one "Waiting" line, which names the worker, and isn't counted
  in the other. It isn't recalled for overload, since no colleague could be given it.
