# Reviews

## 2027-01-07, at 9280d51
Four bugs, all in scenarios with `hand_to`. None breaks a proved rule.

I read the code, and tried requests beside appointments, bookings, expiries, days off and each
other. I checked the printouts of 30,000 random scenarios, half with bad networks, for a building
on two lists, a list over capacity, wrong totals or conflicts, and rules 12 and 13, and found none.
Nor did anything go wrong with extreme numbers and dates, odd names, a file that's cut short,
doubled, linked or piped, or a full disk. With a request for every building and a lossy network,
24,000 addresses took 2 seconds, and 96,000 took 17.

### Bugs, worst first
Save each input as a file, and run `tmp/main FILE`. In 1 to 3, no appointment is missed if the
`hand_to` fields are left out.

**1. A building is recalled for a request, another request takes its place, and its appointment is
lost on a perfect network.**

```json
{"first_day": "2027-04-01", "last_day": "2027-04-06",
 "workers": [
  {"name": "Ana", "languages": ["en"], "capacity": 2, "visits_per_day": 1},
  {"name": "Ben", "languages": ["en"], "capacity": 2, "visits_per_day": 1, "neighborhood": "b"}],
 "buildings": [
  {"name": "Elm", "hand_to": {"date": "2027-04-02", "worker": "Ben"}, "addresses": [
    {"unit": "1", "language": "en", "home_percent": 0},
    {"unit": "2", "language": "en", "appointment": {"date": "2027-04-03", "hour": 10}}]},
  {"name": "Ash", "neighborhood": "b", "addresses": [{"language": "en", "home_percent": 100}]},
  {"name": "Oak", "hand_to": {"date": "2027-04-02", "worker": "Ben"}, "addresses": [
    {"unit": "1", "language": "en", "home_percent": 0}, {"unit": "2", "language": "en", "home_percent": 0}]},
  {"name": "Fir", "addresses": [
    {"unit": "1", "language": "en", "home_percent": 0}, {"unit": "2", "language": "en", "home_percent": 0}]}]}
```

- Right: Elm is handed to Ben on day 3, he keeps its appointment, and Oak waits. Elm's request comes
  first, and NOTES.md says that room is kept for it, though its step 4 would hand Oak over. It only
  allows for a recall costing an appointment if the release or the orders are late.
- Seen: day 2 has `Recalled: Elm, from Ana, at a supervisor's request`, then `Handed: Oak, to Ben`
  and `Assigned: Fir, to Ana`. Day 3 has `Not handed: Elm, to Ben, who has no room for it`. Elm is on
  nobody's list to the end, and Elm #2 is never visited.

The same happens with an hour in place of room:

```json
{"first_day": "2027-04-01", "last_day": "2027-04-03",
 "workers": [
  {"name": "Ana", "languages": ["en", "es"], "capacity": 1, "visits_per_day": 1},
  {"name": "Cy", "languages": ["en", "es"], "capacity": 1, "visits_per_day": 1},
  {"name": "Ben", "languages": ["en"], "capacity": 2, "visits_per_day": 1}],
 "buildings": [
  {"name": "Elm", "hand_to": {"date": "2027-04-02", "worker": "Ben"},
   "addresses": [{"language": "en", "appointment": {"date": "2027-04-03", "hour": 10}}]},
  {"name": "Oak", "hand_to": {"date": "2027-04-02", "worker": "Ben"},
   "addresses": [{"language": "en", "appointment": {"date": "2027-04-03", "hour": 10}}]},
  {"name": "Ash", "addresses": [{"language": "es", "home_percent": 0}]},
  {"name": "Fir", "addresses": [{"language": "es", "home_percent": 0}]}]}
```

- Right: Oak stays with Cy, who keeps its appointment, since Ben can't keep both.
- Seen: both are recalled on day 2. Day 3 has `Not handed: Oak, to Ben, who can't keep its
  appointments`, and Oak's appointment is missed.

**2. A waiting request blocks the named worker's hour for an appointment that someone else keeps.**

```json
{"first_day": "2027-04-01", "last_day": "2027-04-03", "lease_days": 1,
 "workers": [
  {"name": "Ana", "languages": ["en"], "capacity": 6, "visits_per_day": 1},
  {"name": "Cy", "languages": ["en"], "capacity": 6, "visits_per_day": 1,
   "outages": [{"first": "2027-04-02", "last": "2027-04-03"}]},
  {"name": "Ben", "languages": ["en"], "capacity": 6, "visits_per_day": 1}],
 "buildings": [
  {"name": "Elm", "hand_to": {"date": "2027-04-02", "worker": "Ben"},
   "addresses": [{"language": "en", "appointment": {"date": "2027-04-02", "hour": 10}}]},
  {"name": "Oak", "addresses": [{"language": "en", "appointment": {"date": "2027-04-02", "hour": 10}}]}]}
```

- Right: when Oak expires on day 2, it's assigned to Ben, who keeps its appointment. He has room for
  both buildings and nothing at that hour, since Elm stays with Ana on the day of its appointment.
- Seen: Ana keeps Elm's appointment. Ben is online with an empty list, while Oak is `Waiting: 1
  building, until a suitable worker connects and has room`. Oak's appointment is missed.

**3. A booked appointment is missed while the worker who could keep it has an empty tablet.**

```json
{"first_day": "2027-04-01", "last_day": "2027-04-08",
 "workers": [
  {"name": "Ana", "languages": ["en"], "capacity": 2, "visits_per_day": 1,
   "outages": [{"first": "2027-04-02", "last": "2027-04-08"}]},
  {"name": "Ben", "languages": ["en"], "capacity": 2, "visits_per_day": 1}],
 "buildings": [
  {"name": "Elm", "hand_to": {"date": "2027-04-02", "worker": "Ben"}, "addresses": [
    {"unit": "1", "language": "en", "home_percent": 0}, {"unit": "2", "language": "en", "home_percent": 0}]},
  {"name": "Ash", "addresses": [
    {"unit": "1", "language": "en", "home_percent": 100}, {"unit": "2", "language": "en", "home_percent": 100}]},
  {"name": "Oak", "addresses": [{"language": "en", "phone_calls": [
    {"date": "2027-04-03", "appointment": {"date": "2027-04-05", "hour": 10}}]}]}]}
```

- Right: Oak is assigned to Ben on day 3, and he keeps its appointment. NOTES.md does keep room for
  Elm, but it says that a building with a near appointment "is placed first", and lets one in even
  when the named worker is short of room.
- Seen: day 3 has `Booked: Oak`, which only Ben is able to take. He's online with an empty list on
  days 3 to 7, waiting for Elm's lease to expire. Oak is never visited.

**4. A request is dropped for lack of room on a morning when the worker has room.**

```json
{"first_day": "2027-04-01", "last_day": "2027-04-04",
 "workers": [{"name": "Ben", "languages": ["en"], "capacity": 2, "visits_per_day": 1}],
 "buildings": [
  {"name": "Oak", "addresses": [
    {"unit": "1", "language": "en", "appointment": {"date": "2027-04-01", "hour": 10}},
    {"unit": "2", "language": "es"}]},
  {"name": "Elm", "hand_to": {"date": "2027-04-02", "worker": "Ben"}, "addresses": [
    {"unit": "1", "language": "en", "appointment": {"date": "2027-04-03", "hour": 10}},
    {"unit": "2", "language": "en"}]}]}
```

- Right: `Handed: Elm, to Ben` on day 2, as the ticket says, since no standing rule is in the way.
- Seen: day 2 has `Not handed: Elm, to Ben, who has no room for it`, `Recalled: Oak, from Ben, who
  can't interview those left` and `Assigned: Elm, to Ben`. That follows the letter of NOTES.md, but
  the page contradicts itself, and the request is lost.

### For the owner to decide
NOTES.md or the ticket allows each of these. I saw each one happen.
- A request for a worker whose tablet never reports again holds its building at the office to the
  end, even if they have no working day left. Its appointment is missed while a colleague has room.
- A request for a worker who is too small for the building waits while someone else holds it, and
  stops its recall for overload. With the holder on leave, 2 of 4 households were counted, and all 4
  without the request.
- A building is handed to a worker who is on leave until the last day, and stays with them. Again,
  2 of 4 households were counted.
- A building is recalled for a request on the day before its appointment. If the holder is offline
  for the next night, the appointment is missed.
- Two buildings at the office can both be `Booked` for an hour that only one worker could keep, and
  one is then missed.
- Work isn't rearranged for an appointment. An English and a Spanish one share an hour, the only
  Spanish speaker gets the English one, and the other is missed while her colleague is idle.
- A building that's over every worker's capacity is never visited.
- If messages take longer than the lease, all work stops after the first lease, and the scenario
  isn't refused.
