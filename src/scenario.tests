const sample = `
  {"first_day": "2027-04-29", "last_day": "2027-05-05",
  "workers": [
    {"name": "Ana", "languages": [" SPANISH"], "capacity": 4, "visits_per_day": 2, "neighborhood": "docks",
     "days_off": ["2027-05-02"], "outages": [{"first": "2027-04-30", "last": "2027-05-01"}]},
    {"name": "Ben", "languages": [], "capacity": 9, "visits_per_day": 1, "last_hour": 12}],
  "buildings": [
    {"name": "1 Elm St", "neighborhood": "Docks", "addresses": [
      {"unit": "A", "language": "Spanish", "appointment": {"date": "2027-05-03", "hour": 10}},
      {"unit": "B", "language": "English", "residents": 5}]},
    {"name": "2 Elm St", "addresses": [{"language": "English"}]}]}
  `

test "dates become days, and names match whatever their case" {
  scenario = read(sample)
  ana = scenario.workers[0]
  case = scenario.buildings[0].cases[0]
  expect scenario.last_day == 7 and "{scenario.date(7)}" == "2027-05-05"
  expect ana.days_off == Set.of([4])
    and scenario.coverage[0].outages == [Outage { first: 2, last: 3 }]
  expect case.appointment == Appointment { day: 5, hour: 10 }
  expect ana.speaks(case.language) and ana.neighborhood == scenario.buildings[0].neighborhood
  expect scenario.households[0].map(household => household.residents) == [2, 5]
  expect scenario.label(Address { building: 0, unit: 1 }) == "1 Elm St #B"
  expect scenario.label(Address { building: 1, unit: 0 }) == "2 Elm St"
}

// The complaint about the sample, with one change made to it.
fn complaint(right: Str, wrong: Str) -> Text {
  _ = read(sample.replace(right, wrong)) catch e { return e.message }
  "none"
}

test "nothing may be listed twice" {
  expect complaint("Ben", "ana") == "the worker ana is listed twice"
  expect complaint("2 Elm St", "1  elm st") == "the building 1  elm st is listed twice"
  expect complaint(`"B"`, `"a"`) == "the address 1 Elm St #a is listed twice"
  expect complaint("2 Elm St", "1 Elm St #B") == "the address 1 Elm St #B is listed twice"
}

test "a mistake is refused, with where it is" {
  expect complaint("2027-05-03", each("2027-04-28", "2027-05-06"))
    == "the appointment at 1 Elm St #A is outside the days of the census"
  expect complaint("2027-05-05", "2027-04-28") == "last_day is before first_day"
  expect complaint("2027-05-01", "2027-04-01") == `"workers[0].outages[0]": last is before first`
  expect complaint(`"last_hour": 12`, `"last_hour": 8`)
    == `"workers[1]": last_hour is before first_hour`
  expect complaint(`"capacity": 4`, `"capacity": 0`) == `"workers[0].capacity": must be at least 1`
  expect complaint("Ben", each(" ", `B\u001bn`))
    == `"workers[1].name": can't be blank or have control characters`
  expect complaint("days_off", "day_off")
    == `"workers[0]": line 4: day_off isn't allowed here. Did you mean days_off?`
}

test "a damaged file is read or refused, and never crashes" (position: u16, byte: u8?) {
  var source = copy sample.bytes
  at = Int(position) % source.size
  if byte is some(other) { source[at] = other } else { source.truncate(at) }
  _ = read(source) catch Invalid(_) { return }
}
