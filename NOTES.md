# Notes

## Open questions about the spec
- **Which of two conflicting interviews counts?** The earliest, whichever reaches the office first.
  All of them are listed for the supervisor. The program has no way to enter the supervisor's ruling.
- **What if nobody can keep all of a building's appointments?** The building waits at the office,
  and the printout says why. It isn't split, even though that might save one of the appointments.
- **What is "overloaded"?** A colleague with room could take one of the tablet's buildings and still
  finish at least two days sooner. Capacity is a hard limit, so no tablet is ever over it.
- **When does an address stop being open?** At its first interview, or after the scenario's
  `max_visits` without one. Otherwise households that are never home could fill every tablet.
- **Can a tablet's calendar be wrong?** It's taken to be right. An expiry date means nothing unless
  the tablet and the office agree on what day it is.

## Rules that must always hold
1. No address is on two tablets' active lists on the same day, whatever the network does.
2. A building's open addresses move together.
3. A building only goes to someone who can keep its appointments and has room for it.
4. The next worker gets the appointments, and every visit that the office has heard of. After a
   release, that's all of the previous worker's visits.
5. No visit is lost or recorded twice, however late it arrives.
6. Each household counts once, and conflicting interviews are all kept for a supervisor.
