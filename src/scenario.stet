// Reads and checks the file that a supervisor writes. README.md describes its fields.
import json { Json }
import time { Date }
import unicode
import ./cases { Address, Appointment, Call, Case, Day, Hour, Purpose, WorkerId }
import ./earmarks { Request }
import ./households { Household }
import ./ledger { LeaseDays }
import ./network { Coverage, Faults, Outage, Percent }
import ./office { Building }
import ./workers { Positive, Worker }

type Name = Text where is_name(it), "can't be blank or have control characters"

fn is_name(text: Str) -> Bool {
  not unicode.trim(text).is_empty() and not text.chars.any(char => char.is_unsafe_to_print())
}

data File is Json {
  first_day: Date,
  last_day: Date,
  seed: Int = 1,
  lease_days: LeaseDays = 7,
  max_visits: VisitLimit = 6,
  misreport_percent: Percent = 10,
  network: Faults = Faults {},
  workers: List<WorkerEntry>,
  buildings: List<BuildingEntry>,
} where first_day <= last_day, "last_day is before first_day"

type VisitLimit = u32 where it >= 1

data WorkerEntry {
  name: Name,
  neighborhood: Name?,
  languages: List<Name>,
  capacity: Positive,
  visits_per_day: Positive,
  first_hour: Hour = 9,
  last_hour: Hour = 17,
  days_off: List<Date> = [],
  online_percent: Percent = 100,
  outages: List<OutageEntry> = [],
} where first_hour <= last_hour, "last_hour is before first_hour"

data OutageEntry { first: Date, last: Date } where first <= last, "last is before first"

data BuildingEntry {
  name: Name,
  neighborhood: Name?,
  hand_to: RequestEntry?,
  addresses: List<AddressEntry>,
}

data RequestEntry { date: Date, worker: Text }

data AddressEntry {
  unit: Name?,
  language: Name,
  appointment: AppointmentEntry?,
  residents: u16 = 2,
  home_percent: Percent = 60,
  phone_calls: List<CallEntry> = [],
}

data AppointmentEntry { date: Date, hour: Hour }

data CallEntry { date: Date, residents: u16?, appointment: AppointmentEntry? }

pub data BuildingNames { name: Text, units: List<Text?> }

// Lists of the same things are in the same order.
pub data Scenario {
  first_day: Date,
  last_day: Day,
  seed: Int,
  lease_days: LeaseDays,
  faults: Faults,
  workers: List<Worker>,
  coverage: List<Coverage>,
  buildings: List<Building>,
  names: List<BuildingNames>,
  households: List<List<Household>>,
  calls: List<Call>,  // In the order of their addresses.
}

pub fn Scenario.date(self, day: Day) -> Date {
  @first_day.plus_days(day - 1) else panic("the days of a census are in the calendar")
}

pub fn Scenario.label(self, address: Address) -> Text {
  names = @names[address.building]
  label(names.name, names.units[address.unit])
}

fn label(building: Str, unit: Text?) -> Text {
  if unit is some(name) { "{building} #{name}" } else { building }
}

pub data Invalid { message: Text }

pub fn read(source: [u8]) -> Scenario {
  file = json.decode_strict<File>(source) catch e { fail Invalid { message: "{e}" } }
  require_distinct("worker", file.workers.map(worker => worker.name))
  require_distinct("building", file.buildings.map(building => building.name))
  require_distinct("address", file.buildings.flat_map(building => {
    building.addresses.map(address => label(building.name, address.unit))
  }))

  var worker_ids = Map<Text, WorkerId>(), buildings = List<Building>()
  for id, worker in file.workers { worker_ids[key(worker.name)] = id }
  for entry in file.buildings { buildings.push(file.building(entry, worker_ids)) }
  Scenario {
    first_day: file.first_day,
    last_day: file.day(file.last_day),
    seed: file.seed,
    lease_days: file.lease_days,
    faults: file.network,
    workers: file.workers.map(entry => file.worker(entry)),
    coverage: file.workers.map(entry => file.coverage(entry)),
    buildings,
    names: file.buildings.map(entry => BuildingNames {
      name: entry.name,
      units: entry.addresses.map(address => address.unit),
    }),
    households: file.buildings.map(entry => entry.addresses.map(address => Household {
      residents: address.residents,
      home_percent: address.home_percent,
      misreport_percent: file.misreport_percent,
    })),
    calls: file.calls(),
  }
}

// Names are the same if they differ only in case or spacing. In an address's label, the spaces
// that start its unit come after the "#".
fn key(name: Str) -> Text {
  unicode.words(unicode.name_key(name)).join(" ").replace("# ", "#")
}

// An address that's listed twice would be counted twice.
fn require_distinct(kind: Str, names: [Text]) {
  var seen = Set<Text>()
  for name in names {
    if not seen.add(key(name)) {
      fail Invalid { message: "the {kind} {name} is listed twice" }
    }
  }
}

fn File.day(self, date: Date) -> Day { time.days_between(@first_day, date) + 1 }

fn File.worker(self, entry: WorkerEntry) -> Worker {
  Worker {
    name: entry.name,
    languages: entry.languages.map(language => key(language)),
    capacity: entry.capacity,
    visits_per_day: entry.visits_per_day,
    first_hour: entry.first_hour,
    last_hour: entry.last_hour,
    days_off: Set.of(entry.days_off.map(date => @day(date))).keys().sorted(),
    neighborhood: entry.neighborhood.map(name => key(name)),
  }
}

fn File.coverage(self, entry: WorkerEntry) -> Coverage {
  Coverage {
    online_percent: entry.online_percent,
    outages: entry.outages.map(outage => Outage {
      first: @day(outage.first),
      last: @day(outage.last),
    }),
  }
}

fn File.building(self, entry: BuildingEntry, worker_ids: Map<Text, WorkerId>) -> Building {
  var building = Building {
    neighborhood: entry.neighborhood.map(name => key(name)),
    cases: [],
    request: entry.hand_to.map(asked => @request(asked, entry.name, worker_ids)),
  }

  for address in entry.addresses {
    appointment =
      address.appointment.map(booked => @appointment(booked, label(entry.name, address.unit)))
    building.cases.push(Case(key(address.language), appointment, @max_visits))
  }

  building
}

fn File.request(
  self,
  entry: RequestEntry,
  building: Str,
  worker_ids: Map<Text, WorkerId>,
) -> Request {
  subject = "the request to hand {building} to {entry.worker}"
  worker = worker_ids.get(key(entry.worker))
    else fail Invalid { message: "{subject} names no worker" }
  if not @first_day <= entry.date <= @last_day {
    fail Invalid { message: "{subject} is outside the days of the census" }
  }

  Request { day: @day(entry.date), worker }
}

// Here and below, `place` is the address that a complaint names.
fn File.appointment(self, entry: AppointmentEntry, place: Str) -> Appointment {
  if not @first_day <= entry.date <= @last_day {
    fail Invalid { message: "the appointment at {place} is outside the days of the census" }
  }

  Appointment { day: @day(entry.date), hour: entry.hour }
}

fn File.calls(self) -> List<Call> {
  var calls = List<Call>()
  for id, building in @buildings {
    for unit, door in building.addresses {
      var days = Set<Day>()
      for entry in door.phone_calls {
        place = label(building.name, door.unit)
        call = @call(entry, Address { building: id, unit }, place)
        if not days.add(call.day) {
          fail Invalid { message: "{place} has two calls on {entry.date}" }
        }

        calls.push(call)
      }
    }
  }

  calls
}

fn File.call(self, entry: CallEntry, address: Address, place: Str) -> Call {
  subject = "the call from {place} on {entry.date}"
  if not @first_day <= entry.date <= @last_day {
    fail Invalid { message: "{subject} is outside the days of the census" }
  }

  purpose: Purpose = match (entry.residents, entry.appointment) {
    (some(residents), none) => :answer(residents)
    (none, some(asked)) if asked.date > entry.date => :appointment(@appointment(asked, place))
    (none, some(_)) => fail Invalid {
      message: "{subject} asks for an appointment that isn't on a later day",
    }
    else => fail Invalid { message: "{subject} needs either residents or an appointment, not both" }
  }

  Call { address, day: @day(entry.date), purpose }
}
