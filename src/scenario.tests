import random

const sample = `
  {"first_day": "2027-04-29", "last_day": "2027-05-05",
  "workers": [
    {"name": "Ana", "languages": [" SPANISH"], "capacity": 4, "visits_per_day": 2, "neighborhood": "docks",
     "days_off": ["2027-05-02"], "outages": [{"first": "2027-04-30", "last": "2027-05-01"}]},
    {"name": "Ben", "languages": [], "capacity": 9, "visits_per_day": 1, "last_hour": 12}],
  "buildings": [
    {"name": "1 Elm St", "neighborhood": "Docks", "addresses": [
      {"unit": "A", "language": "Spanish", "appointment": {"date": "2027-05-03", "hour": 10}},
      {"unit": "B", "language": "English", "residents": 5, "phone_calls": [
        {"date": "2027-05-04", "residents": 0},
        {"date": "2027-04-29", "appointment": {"date": "2027-05-02", "hour": 16}}]}]},
    {"name": "2 Elm St", "addresses": [{"language": "English"}]}]}
  `

test "dates become days, and names match whatever their case" {
  scenario = read(sample)
  ana = scenario.workers[0]
  case = scenario.buildings[0].cases[0]
  expect scenario.last_day == 7 and "{scenario.date(7)}" == "2027-05-05"
  expect ana.days_off == [4] and scenario.coverage[0].outages == [Outage { first: 2, last: 3 }]
  expect case.prebooked == Appointment { day: 5, hour: 10 }
  expect ana.speaks(case.language) and ana.neighborhood == scenario.buildings[0].neighborhood
  expect scenario.households[0].map(household => household.residents) == [2, 5]
  expect scenario.label(Address { building: 0, unit: 1 }) == "1 Elm St #B"
  expect scenario.label(Address { building: 1, unit: 0 }) == "2 Elm St"
}

// The complaint about the sample, with one change made to it.
fn complaint(right: Str, wrong: Str) -> Text {
  _ = read(sample.replace(right, wrong)) catch e { return e.message }
  "none"
}

test "nothing may be listed twice" {
  expect complaint("Ben", "ana") == "the worker ana is listed twice"
  expect complaint("2 Elm St", "1  elm st") == "the building 1  elm st is listed twice"
  expect complaint(`"B"`, `"a"`) == "the address 1 Elm St #a is listed twice"
  expect complaint("2 Elm St", "1 Elm St #B") == "the address 1 Elm St #B is listed twice"
}

test "a stray space doesn't make a second address" {
  expect complaint(`"B"`, `" A"`) == "the address 1 Elm St # A is listed twice"
}

test "a no-break space doesn't make a second building" {
  expect complaint("2 Elm St", `1\u00a0Elm St`).ends_with("Elm St is listed twice")
}

const spaces: List<Text> = [" ", "\u{a0}", "\u{2003}", "\u{202f}", "\u{3000}"]

// The same name as someone else might type it, as a JSON string.
fn retyped(name: Str, edit rng: random.Rng) -> Text {
  var typed = gap(0, edit rng)
  for at, word in name.words().list() {
    if at > 0 { typed.add(gap(1, edit rng)) }
    typed.add(if rng.chance(0.5) { word.upper_ascii() } else { word.lower_ascii() })
  }

  "\"{typed}{gap(0, edit rng)}\""
}

fn gap(least: Size, edit rng: random.Rng) -> Text {
  List.filled_by(rng.between(least, 2), _ => spaces[rng.between(0, spaces.size - 1)]).join("")
}

test "however a name is typed, listing it again is refused" (seed: Int) {
  var rng = random.new(seed)
  (replaced, repeated) = each(("Ben", "Ana"), ("2 Elm St", "1 Elm St"), ("B", "A"))
  expect complaint("\"{replaced}\"", retyped(repeated, edit rng)).ends_with(" is listed twice")
}

test "however a language or a neighborhood is typed, it matches" (seed: Int) {
  var rng = random.new(seed)
  scenario = read(
    sample
      .replace(`" SPANISH"`, retyped("Haitian Creole", edit rng))
      .replace(`"Spanish"`, retyped("Haitian Creole", edit rng))
      .replace(`"docks"`, retyped("Old Docks", edit rng))
      .replace(`"Docks"`, retyped("Old Docks", edit rng))
  )
  (ana, building) = (scenario.workers[0], scenario.buildings[0])
  expect ana.speaks(building.cases[0].language) and ana.neighborhood == building.neighborhood
}

test "names whose words differ aren't taken for one" {
  expect complaint("2 Elm St", each("1E lm St", "1 Elm St #C", "1 Elm St A")) == "none"
}

test "a mistake is refused, with where it is" {
  expect complaint("2027-05-03", each("2027-04-28", "2027-05-06"))
    == "the appointment at 1 Elm St #A is outside the days of the census"
  expect complaint("2027-05-05", "2027-04-28") == "last_day is before first_day"
  expect complaint("2027-05-01", "2027-04-01") == `"workers[0].outages[0]": last is before first`
  expect complaint(`"last_hour": 12`, `"last_hour": 8`)
    == `"workers[1]": last_hour is before first_hour`
  expect complaint(`"capacity": 4`, `"capacity": 0`) == `"workers[0].capacity": must be at least 1`
  expect complaint("Ben", each(" ", `B\u001bn`))
    == `"workers[1].name": can't be blank or have control characters`
  expect complaint("days_off", "day_off")
    == `"workers[0]": line 4: day_off isn't allowed here. Did you mean days_off?`
}

test "an address's calls may be in any order" {
  address = Address { building: 0, unit: 1 }
  expect read(sample).calls == [
    Call { address, day: 6, purpose: :answer(0) },
    Call { address, day: 1, purpose: :appointment(Appointment { day: 4, hour: 16 }) },
  ]
}

test "a call needs exactly one purpose" {
  both = `, "residents": 0, "appointment": {"date": "2027-05-05", "hour": 9}`
  expect complaint(`, "residents": 0`, each("", both))
    == "the call from 1 Elm St #B on 2027-05-04 needs either residents or an appointment, not both"
}

test "a call and its appointment are within the census" {
  outside = each("2027-04-28", "2027-05-06")
  expect complaint("2027-05-04", outside)
    == "the call from 1 Elm St #B on {outside} is outside the days of the census"
  expect complaint(`"2027-05-02", "hour"`, `"2027-05-06", "hour"`)
    == "the appointment at 1 Elm St #B is outside the days of the census"
  expect complaint("2027-05-04", "2027-05-05") == "none"
  expect complaint(`"2027-05-02", "hour"`, `"2027-05-05", "hour"`) == "none"
}

test "a call's appointment is on a later day" {
  expect complaint(`"2027-05-02", "hour"`, each(`"2027-04-28", "hour"`, `"2027-04-29", "hour"`))
    == "the call from 1 Elm St #B on 2027-04-29 asks for an appointment that isn't on a later day"
  expect complaint(`"2027-05-02", "hour"`, `"2027-04-30", "hour"`) == "none"
}

test "an address has one call a day at most, whatever its neighbors have" {
  expect complaint("2027-05-04", "2027-04-29") == "1 Elm St #B has two calls on 2027-04-29"
  neighbor = `"unit": "A", "phone_calls": [{"date": "2027-05-04", "residents": 1}]`
  expect complaint(`"unit": "A"`, neighbor) == "none"
}

// The sample, with a request for its second building. `worker` is a JSON string.
fn with_request(date: Str, worker: Str) -> Text {
  sample.replace(
    `"2 Elm St",`,
    "\"2 Elm St\", \"hand_to\": \{\"date\": \"{date}\", \"worker\": {worker}},",
  )
}

test "a request may be for any day of the census, however its worker's name is typed" (seed: Int) {
  var rng = random.new(seed)
  (written, day) = each(("2027-04-29", 1), ("2027-05-05", 7))
  (name, worker) = each(("Ana", 0), ("Ben", 1))
  buildings = read(with_request(written, retyped(name, edit rng))).buildings
  expect buildings[0].request is none and buildings[1].request == Request { day, worker }
}

test "a request for no worker, or outside the census, is refused, naming the building" {
  name = each("Cy", "Be n", "")
  expect read(with_request("2027-05-01", "\"{name}\"")) fails Invalid {
    message: "the request to hand 2 Elm St to {name} names no worker",
  }

  expect read(with_request(each("2027-04-28", "2027-05-06"), `"Ben"`)) fails Invalid {
    message: "the request to hand 2 Elm St to Ben is outside the days of the census",
  }
}

test "a damaged file is read or refused, and never crashes" (position: u16, byte: u8?) {
  var source = copy sample.bytes
  at = Int(position) % source.size
  if byte is some(other) { source[at] = other } else { source.truncate(at) }
  _ = read(source) catch Invalid(_) { return }
}

// Each test below gives the reader any values that README.md allows, and expects all of them back.
// The census starts on 2027-04-01.
fn date(day: u8) -> Text {
  "\"{Date { year: 2027, month: 3, day: 31 }.plus_days(day) else panic("2027")}\""
}

fn file_with(settings: Str = "", workers: Str = "", buildings: Str = "") -> Text {
  dates = `"first_day": "2027-04-01", "last_day": "2027-12-31"`
  "\{{settings} {dates}, \"workers\": [{workers}], \"buildings\": [{buildings}]}"
}

const plain_building = `{"name": "1 Elm St", "addresses": [{"language": "English"}]}`

test "the census's settings are read as written" (
  seed: Int,
  lease_days: LeaseDays,
  max_visits: VisitLimit,
  misreport: Percent,
  faults: Faults,
) {
  settings = """
    "seed": {seed}, "lease_days": {lease_days}, "max_visits": {max_visits},
    "misreport_percent": {misreport},
    "network": \{
      "loss_percent": {faults.loss_percent}, "duplicate_percent": {faults.duplicate_percent},
      "delay_percent": {faults.delay_percent}, "max_delay_days": {faults.max_delay_days}},
    """
  scenario = read(file_with(settings, buildings: plain_building))
  expect scenario.seed == seed and scenario.lease_days == lease_days and scenario.faults == faults
  expect scenario.buildings[0].cases[0].max_visits == max_visits
  expect scenario.households[0][0].misreport_percent == misreport
}

data Staff {
  capacity: Positive,
  visits_per_day: Positive,
  hours: (Hour, Hour),
  days_off: List<u8>,
  online_percent: Percent,
  outages: List<(u8, u8)>,
}

test "each worker is read as written" (staff: List<Staff>) {
  var entries = List<Text>(), workers = List<Worker>(), coverage = List<Coverage>()
  for id, one in staff {
    (first_hour, last_hour) = (min(one.hours.0, one.hours.1), max(one.hours.0, one.hours.1))
    spans = one.outages.map(((a, b)) => (min(a, b), max(a, b)))
    outages = spans.map(((first, last)) => "\{\"first\": {date(first)}, \"last\": {date(last)}}")
    entries.push("""
      \{"name": "W{id}", "neighborhood": "n{id}", "languages": ["english", "l{id}", "hmong"],
      "capacity": {one.capacity}, "visits_per_day": {one.visits_per_day},
      "first_hour": {first_hour}, "last_hour": {last_hour},
      "days_off": [{one.days_off.map(date).join(", ")}],
      "online_percent": {one.online_percent}, "outages": [{outages.join(", ")}]}
      """)
    workers.push(Worker {
      name: "W{id}",
      neighborhood: "n{id}",
      languages: ["english", "l{id}", "hmong"],
      capacity: one.capacity,
      visits_per_day: one.visits_per_day,
      first_hour,
      last_hour,
      days_off: List.filled_by(256, day => Int(day)).filter(day => one.days_off.has(u8(day))),
    })

    coverage.push(Coverage {
      online_percent: one.online_percent,
      outages: spans.map(((first, last)) => Outage { first, last }),
    })
  }

  scenario = read(file_with(workers: entries.join(", ")))
  expect scenario.workers == workers and scenario.coverage == coverage
}

type CensusDay = u8 where it >= 1

data Door { appointment: (CensusDay, Hour)?, residents: u16, home_percent: Percent }

fn address_entry(unit: Size, door: Door) -> Text {
  appointment = if door.appointment is some((day, hour)) {
    "\"appointment\": \{\"date\": {date(day)}, \"hour\": {hour}},"
  } else {
    ""
  }

  """
    \{"unit": "{unit}", "language": "l{unit}", {appointment}
    "residents": {door.residents}, "home_percent": {door.home_percent}}
    """
}

test "each address is read as written" (town: List<List<Door>>) {
  entries = List.filled_by(town.size, id => {
    addresses = List.filled_by(town[id].size, unit => address_entry(unit, town[id][unit]))
    "\{\"name\": \"B{id}\", \"neighborhood\": \"n{id}\", \"addresses\": [{addresses.join(", ")}]}"
  })

  scenario = read(file_with(buildings: entries.join(", ")))
  expect scenario.buildings.map(building => building.cases.size) == town.map(doors => doors.size)
  for building, doors in town {
    expect scenario.buildings[building].neighborhood == "n{building}"
    for unit, door in doors {
      appointment = door.appointment.map(((day, hour)) => Appointment { day, hour })
      expect scenario.buildings[building].cases[unit] == Case("l{unit}", appointment, 6)
      expect scenario.label(Address { building, unit }) == "B{building} #{unit}"
      household = scenario.households[building][unit]
      expect household.residents == door.residents and household.home_percent == door.home_percent
    }
  }
}

test "a field that's left out has the default that README.md gives" {
  ana = `{"name": "Ana", "languages": [], "capacity": 1, "visits_per_day": 1}`
  scenario = read(file_with(each("", `"network": {},`), ana, plain_building))
  worker = scenario.workers[0]
  expect scenario.seed == 1 and scenario.lease_days == 7 and scenario.calls.is_empty()
  expect scenario.faults
    == Faults { loss_percent: 0, duplicate_percent: 0, delay_percent: 0, max_delay_days: 3 }
  expect worker.first_hour == 9 and worker.last_hour == 17
  expect worker.days_off.is_empty() and worker.neighborhood is none
  expect scenario.coverage == [Coverage { online_percent: 100, outages: [] }]
  expect scenario.buildings == [Building { neighborhood: none, cases: [Case("english", none, 6)] }]
  expect scenario.households[0]
    == [Household { residents: 2, home_percent: 60, misreport_percent: 10 }]
}
