# Reviews
Each review describes the program at its own commit. The first one's bugs 1 to 3 and the second's 1
and 2 have since been fixed, as has the wait for a worker who has no working day left.

## 2027-01-07, at 9280d51
Four bugs, all in scenarios with `hand_to`. None breaks a proved rule.

I read the code, and tried requests beside appointments, bookings, expiries, days off and each
other. I checked the printouts of 30,000 random scenarios, half with bad networks, for a building
on two lists, a list over capacity, wrong totals or conflicts, and rules 12 and 13, and found none.
Nor did anything go wrong with extreme numbers and dates, odd names, a file that's cut short,
doubled, linked or piped, or a full disk. With a request for every building and a lossy network,
24,000 addresses took 2 seconds, and 96,000 took 17.

### Bugs, worst first
Save each input as a file, and run `tmp/main FILE`. In 1 to 3, no appointment is missed if the
`hand_to` fields are left out.

**1. A building is recalled for a request, another request takes its place, and its appointment is
lost on a perfect network.**

```json
{"first_day": "2027-04-01", "last_day": "2027-04-06",
 "workers": [
  {"name": "Ana", "languages": ["en"], "capacity": 2, "visits_per_day": 1},
  {"name": "Ben", "languages": ["en"], "capacity": 2, "visits_per_day": 1, "neighborhood": "b"}],
 "buildings": [
  {"name": "Elm", "hand_to": {"date": "2027-04-02", "worker": "Ben"}, "addresses": [
    {"unit": "1", "language": "en", "home_percent": 0},
    {"unit": "2", "language": "en", "appointment": {"date": "2027-04-03", "hour": 10}}]},
  {"name": "Ash", "neighborhood": "b", "addresses": [{"language": "en", "home_percent": 100}]},
  {"name": "Oak", "hand_to": {"date": "2027-04-02", "worker": "Ben"}, "addresses": [
    {"unit": "1", "language": "en", "home_percent": 0}, {"unit": "2", "language": "en", "home_percent": 0}]},
  {"name": "Fir", "addresses": [
    {"unit": "1", "language": "en", "home_percent": 0}, {"unit": "2", "language": "en", "home_percent": 0}]}]}
```

- Right: Elm is handed to Ben on day 3, he keeps its appointment, and Oak waits. Elm's request comes
  first, and NOTES.md says that room is kept for it, though its step 4 would hand Oak over. It only
  allows for a recall costing an appointment if the release or the orders are late.
- Seen: day 2 has `Recalled: Elm, from Ana, at a supervisor's request`, then `Handed: Oak, to Ben`
  and `Assigned: Fir, to Ana`. Day 3 has `Not handed: Elm, to Ben, who has no room for it`. Elm is on
  nobody's list to the end, and Elm #2 is never visited.

The same happens with an hour in place of room:

```json
{"first_day": "2027-04-01", "last_day": "2027-04-03",
 "workers": [
  {"name": "Ana", "languages": ["en", "es"], "capacity": 1, "visits_per_day": 1},
  {"name": "Cy", "languages": ["en", "es"], "capacity": 1, "visits_per_day": 1},
  {"name": "Ben", "languages": ["en"], "capacity": 2, "visits_per_day": 1}],
 "buildings": [
  {"name": "Elm", "hand_to": {"date": "2027-04-02", "worker": "Ben"},
   "addresses": [{"language": "en", "appointment": {"date": "2027-04-03", "hour": 10}}]},
  {"name": "Oak", "hand_to": {"date": "2027-04-02", "worker": "Ben"},
   "addresses": [{"language": "en", "appointment": {"date": "2027-04-03", "hour": 10}}]},
  {"name": "Ash", "addresses": [{"language": "es", "home_percent": 0}]},
  {"name": "Fir", "addresses": [{"language": "es", "home_percent": 0}]}]}
```

- Right: Oak stays with Cy, who keeps its appointment, since Ben can't keep both.
- Seen: both are recalled on day 2. Day 3 has `Not handed: Oak, to Ben, who can't keep its
  appointments`, and Oak's appointment is missed.

**2. A waiting request blocks the named worker's hour for an appointment that someone else keeps.**

```json
{"first_day": "2027-04-01", "last_day": "2027-04-03", "lease_days": 1,
 "workers": [
  {"name": "Ana", "languages": ["en"], "capacity": 6, "visits_per_day": 1},
  {"name": "Cy", "languages": ["en"], "capacity": 6, "visits_per_day": 1,
   "outages": [{"first": "2027-04-02", "last": "2027-04-03"}]},
  {"name": "Ben", "languages": ["en"], "capacity": 6, "visits_per_day": 1}],
 "buildings": [
  {"name": "Elm", "hand_to": {"date": "2027-04-02", "worker": "Ben"},
   "addresses": [{"language": "en", "appointment": {"date": "2027-04-02", "hour": 10}}]},
  {"name": "Oak", "addresses": [{"language": "en", "appointment": {"date": "2027-04-02", "hour": 10}}]}]}
```

- Right: when Oak expires on day 2, it's assigned to Ben, who keeps its appointment. He has room for
  both buildings and nothing at that hour, since Elm stays with Ana on the day of its appointment.
- Seen: Ana keeps Elm's appointment. Ben is online with an empty list, while Oak is `Waiting: 1
  building, until a suitable worker connects and has room`. Oak's appointment is missed.

**3. A booked appointment is missed while the worker who could keep it has an empty tablet.**

```json
{"first_day": "2027-04-01", "last_day": "2027-04-08",
 "workers": [
  {"name": "Ana", "languages": ["en"], "capacity": 2, "visits_per_day": 1,
   "outages": [{"first": "2027-04-02", "last": "2027-04-08"}]},
  {"name": "Ben", "languages": ["en"], "capacity": 2, "visits_per_day": 1}],
 "buildings": [
  {"name": "Elm", "hand_to": {"date": "2027-04-02", "worker": "Ben"}, "addresses": [
    {"unit": "1", "language": "en", "home_percent": 0}, {"unit": "2", "language": "en", "home_percent": 0}]},
  {"name": "Ash", "addresses": [
    {"unit": "1", "language": "en", "home_percent": 100}, {"unit": "2", "language": "en", "home_percent": 100}]},
  {"name": "Oak", "addresses": [{"language": "en", "phone_calls": [
    {"date": "2027-04-03", "appointment": {"date": "2027-04-05", "hour": 10}}]}]}]}
```

- Right: Oak is assigned to Ben on day 3, and he keeps its appointment. NOTES.md does keep room for
  Elm, but it says that a building with a near appointment "is placed first", and lets one in even
  when the named worker is short of room.
- Seen: day 3 has `Booked: Oak`, which only Ben is able to take. He's online with an empty list on
  days 3 to 7, waiting for Elm's lease to expire. Oak is never visited.

**4. A request is dropped for lack of room on a morning when the worker has room.**

```json
{"first_day": "2027-04-01", "last_day": "2027-04-04",
 "workers": [{"name": "Ben", "languages": ["en"], "capacity": 2, "visits_per_day": 1}],
 "buildings": [
  {"name": "Oak", "addresses": [
    {"unit": "1", "language": "en", "appointment": {"date": "2027-04-01", "hour": 10}},
    {"unit": "2", "language": "es"}]},
  {"name": "Elm", "hand_to": {"date": "2027-04-02", "worker": "Ben"}, "addresses": [
    {"unit": "1", "language": "en", "appointment": {"date": "2027-04-03", "hour": 10}},
    {"unit": "2", "language": "en"}]}]}
```

- Right: `Handed: Elm, to Ben` on day 2, as the ticket says, since no standing rule is in the way.
- Seen: day 2 has `Not handed: Elm, to Ben, who has no room for it`, `Recalled: Oak, from Ben, who
  can't interview those left` and `Assigned: Elm, to Ben`. That follows the letter of NOTES.md, but
  the page contradicts itself, and the request is lost.

### For the owner to decide
NOTES.md or the ticket allows each of these. I saw each one happen.
- A request for a worker whose tablet never reports again holds its building at the office to the
  end, even if they have no working day left. Its appointment is missed while a colleague has room.
- A request for a worker who is too small for the building waits while someone else holds it, and
  stops its recall for overload. With the holder on leave, 2 of 4 households were counted, and all 4
  without the request.
- A building is handed to a worker who is on leave until the last day, and stays with them. Again,
  2 of 4 households were counted.
- A building is recalled for a request on the day before its appointment. If the holder is offline
  for the next night, the appointment is missed.
- Two buildings at the office can both be `Booked` for an hour that only one worker could keep, and
  one is then missed.
- Work isn't rearranged for an appointment. An English and a Spanish one share an hour, the only
  Spanish speaker gets the English one, and the other is missed while her colleague is idle.
- A building that's over every worker's capacity is never visited.
- If messages take longer than the lease, all work stops after the first lease, and the scenario
  isn't refused.

## 2027-01-07, a second review, at 63c277d
Four more bugs, none with `hand_to`. None breaks a proved rule.

The first review looked mostly at requests, so I looked at the planner and the help line without
them: saved room, dormant buildings and overload, beside silent tablets and days off. I searched the
printouts of 100,000 random scenarios, 40,000 of them with offline tablets or bad networks, for idle
workers, recalls that came to nothing and appointments missed after a recall. None crashed. I also
tried empty lists, names in other scripts, and cities of houses, of towers and of 1,000 workers.

### Bugs, worst first
Save each input as a file, and run `tmp/main FILE`.

**1. A building with a near appointment waits for a silent tablet, and no room is made for it with
the worker who is online.**

```json
{"first_day": "2027-04-01", "last_day": "2027-04-12",
 "workers": [
  {"name": "Ana", "languages": ["en"], "capacity": 2, "visits_per_day": 1,
   "outages": [{"first": "2027-04-03", "last": "2027-04-08"}]},
  {"name": "Ben", "languages": ["en"], "capacity": 2, "visits_per_day": 1}],
 "buildings": [
  {"name": "Elm", "addresses": [
    {"unit": "1", "language": "en", "appointment": {"date": "2027-04-01", "hour": 10}},
    {"unit": "2", "language": "en", "appointment": {"date": "2027-04-12", "hour": 10}}]},
  {"name": "Fir", "addresses": [
    {"unit": "1", "language": "en", "appointment": {"date": "2027-04-01", "hour": 10}},
    {"unit": "2", "language": "en", "appointment": {"date": "2027-04-12", "hour": 10}}]},
  {"name": "Oak", "addresses": [
    {"unit": "1", "language": "en", "appointment": {"date": "2027-04-07", "hour": 10}},
    {"unit": "2", "language": "en", "home_percent": 100}]}]}
```

- Right: once Ana is silent, Fir is recalled from Ben, and he keeps Oak's appointment. NOTES.md says
  that a building with a near appointment doesn't wait for a worker to connect, and that dormant
  buildings are recalled when nothing else is in its way. Fir is dormant on days 2 to 4.
- Seen: only Ana's Elm is recalled, on day 2. Ben is online and makes no visit on days 2 to 11. Oak
  is never visited, and 4 of 6 households are counted. With Ben listed first, all 6 are.

The same happens with saved room in place of a dormant building:

```json
{"first_day": "2027-04-01", "last_day": "2027-04-05",
 "workers": [
  {"name": "Ana", "languages": ["en"], "capacity": 2, "visits_per_day": 1,
   "outages": [{"first": "2027-04-02", "last": "2027-04-05"}]},
  {"name": "Ben", "languages": ["en"], "capacity": 2, "visits_per_day": 1}],
 "buildings": [
  {"name": "Elm", "addresses": [{"language": "en", "appointment": {"date": "2027-04-01", "hour": 10}}]},
  {"name": "Fir", "addresses": [{"language": "en", "appointment": {"date": "2027-04-01", "hour": 10}}]},
  {"name": "Oak", "addresses": [
    {"unit": "1", "language": "en", "appointment": {"date": "2027-04-04", "hour": 10}},
    {"unit": "2", "language": "en", "home_percent": 100}]},
  {"name": "Ash", "addresses": [{"language": "en", "home_percent": 100}]},
  {"name": "Yew", "addresses": [{"language": "en", "home_percent": 100}]},
  {"name": "Bay", "addresses": [{"language": "en", "home_percent": 100}]}]}
```

- Right: from day 2, Oak "has room saved for it" with Ben, the only worker in touch. He gets it on
  day 3, and keeps its appointment.
- Seen: Ben is assigned Yew on day 2 and Bay on day 3, so Oak doesn't fit until day 5. Its
  appointment is missed. With Ben listed first, it's kept.

**2. A worker stays idle on a perfect network, saving room that can't come in time.**

```json
{"first_day": "2027-04-01", "last_day": "2027-04-07",
 "workers": [{"name": "Ana", "languages": ["en"], "capacity": 2, "visits_per_day": 2}],
 "buildings": [
  {"name": "Elm", "addresses": [
    {"unit": "1", "language": "en", "appointment": {"date": "2027-04-01", "hour": 10}},
    {"unit": "2", "language": "en", "appointment": {"date": "2027-04-07", "hour": 10}}]},
  {"name": "Oak", "addresses": [
    {"unit": "1", "language": "en", "appointment": {"date": "2027-04-07", "hour": 11}},
    {"unit": "2", "language": "en", "home_percent": 100}]},
  {"name": "Ash", "addresses": [{"language": "en", "home_percent": 100}]},
  {"name": "Fir", "addresses": [{"language": "en", "home_percent": 100}]}]}
```

- Right: Ana takes Ash and Fir, and 4 households are counted. README.md says, "On a perfect network,
  nobody stays idle while a building that they could take waits". NOTES.md does save room for Oak,
  but Elm #2 isn't visited until day 7, so Oak can't fit by its appointment.
- Seen: Ana has room for one more and makes no visit on days 2 to 6, under `Waiting: 3 buildings,
  until a suitable worker connects and has room`. Oak, Ash and Fir are never visited, and 2 are
  counted. With `lease_days` 14, a random town had 14 such days.

**3. A building is recalled for overload though no colleague could finish it sooner, and goes
straight back.**

```json
{"first_day": "2027-04-01", "last_day": "2027-04-05",
 "workers": [
  {"name": "Ana", "languages": ["en"], "capacity": 5, "visits_per_day": 1, "neighborhood": "a"},
  {"name": "Ben", "languages": ["en"], "capacity": 5, "visits_per_day": 2,
   "days_off": ["2027-04-04", "2027-04-05"]}],
 "buildings": [{"name": "Elm", "neighborhood": "a", "addresses": [
  {"unit": "1", "language": "en", "home_percent": 100}, {"unit": "2", "language": "en", "home_percent": 100},
  {"unit": "3", "language": "en", "home_percent": 100}, {"unit": "4", "language": "en", "home_percent": 100},
  {"unit": "5", "language": "en", "home_percent": 100}]}]}
```

- Right: Ana keeps Elm and counts all 5, as she does without Ben. NOTES.md asks that the colleague
  "would still finish at least two days sooner". Ben couldn't have it before day 3, his last working
  day, so he would never finish it.
- Seen: day 2 has `Recalled: Elm, from Ana, who is overloaded`, and day 3 has `Assigned: Elm, to
  Ana`. Nobody works on day 2, and Elm #5 is never visited. With two part-time workers, this
  repeats: one house was recalled and sent back 8 times in 28 days.

**4. A city of houses takes ten to twenty times as long as README.md says.**

```sh
python3 -c 'import json; print(json.dumps({"first_day": "2027-04-01", "last_day": "2027-06-30",
  "workers": [{"name": f"W{i}", "languages": ["en"], "capacity": 300, "visits_per_day": 12} for i in range(400)],
  "buildings": [{"name": f"B{i}", "addresses": [{"language": "en", "home_percent": 40}]} for i in range(96000)]}))' > city.json
```

- Right: seconds. README.md gives "about 5" for 96,000 addresses and 400 workers, and puts that down
  to waiting buildings. Here the tablets have room for every building.
- Seen: 52 seconds. With three languages and two days off a week, it took 90 to 100.

### For the owner to decide
NOTES.md or README.md allows each of these. I saw each one happen.
- If two buildings have an appointment at one hour and only one worker could keep it, the whole of
  one building stays at the office until that day has passed. With the clash on the last day, none of
  its 10 households was visited, though the worker was idle for a week.
- One late appointment keeps a building with a worker who can't interview anyone else there. Nine
  Spanish-speaking households were never visited, while a colleague with both languages had an empty
  tablet.
- A dormant building is recalled to make room for one with no appointment, which then fills the
  tablet. The recalled building's appointment is missed, on a perfect network.
- A building is recalled for a distant booking, and on the same morning the only able worker's room
  goes to other work. The booked appointment is missed, on a perfect network.
- A booking counts a silent worker as able. It replaced an appointment that the holder would have
  kept, and was then missed.
- An expiry can take an address past `max_visits`. With a limit of 2, one had 4 visits.
- Turkish names don't always match across case, so buildings "IŞIK" and "Işık" are counted twice. A
  Hebrew name with a right-to-left mark in it is refused, as having control characters.
