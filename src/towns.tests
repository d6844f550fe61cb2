// Invented towns for other modules' tests, and the slow models and checks that those tests share.
// Workers are called W0, W1 and so on, and addresses "B0 #0".
import random { Rng }
import time
import ./cases { Address, Appointment, BuildingId, Call, Case, Day, Purpose, WorkerId }
import ./earmarks { Request }
import ./households { Household }
import ./network { Coverage, Faults }
import ./office { Building }
import ./scenario { BuildingNames, Scenario }
import ./simulation { DayLog }
import ./workers { Worker }

const languages: List<Text> = ["english", "english", "spanish", "hmong"]
pub const max_visits = 4

fn invent_worker(id: Size, edit rng: Rng) -> Worker {
  Worker {
    name: "W{id}",
    languages: rng.sample(languages, rng.between(1, 3)),
    capacity: rng.between(3, 20),
    visits_per_day: rng.between(1, 4),
    last_hour: rng.between(10, 12),
    days_off: Set.of([rng.between(1, 12), rng.between(1, 12)]).keys().sorted(),
    neighborhood: "{rng.below(2)}",
  }
}

// Appointments have few hours to choose from, so that they often clash.
fn invent_case(edit rng: Rng) -> Case {
  appointment = Appointment { day: rng.between(1, 12), hour: rng.between(10, 11) }
  Case(languages[rng.below(4)], if rng.chance(0.2) { appointment } else { none }, max_visits)
}

pub fn invent_town(seed: Int, faults: Faults, online_percent: network.Percent) -> Scenario {
  var rng = random.new(seed)
  staff = List.filled_by(rng.between(1, 5), id => invent_worker(id, edit rng))
  buildings = List.filled_by(rng.between(1, 14), _ => Building {
    neighborhood: "{rng.below(2)}",
    cases: List.filled_by(rng.between(0, 4), _ => invent_case(edit rng)),
  })

  Scenario {
    first_day: time.Date { year: 2027, month: 4, day: 1 },
    last_day: 25,
    seed,
    lease_days: u32(rng.between(1, 5)),
    faults,
    workers: staff,
    coverage: staff.map(_ => Coverage { online_percent }),
    buildings,
    names: List.filled_by(buildings.size, id => BuildingNames {
      name: "B{id}",
      units: List.filled_by(buildings[id].cases.size, unit => some(Text("{unit}"))),
    }),
    households: buildings.map(building => building.cases.map(_ => Household {
      residents: 2,
      home_percent: rng.between(0, 100),
      misreport_percent: 40,
    })),
    calls: [],
  }
}

pub fn rough_town(seed: Int) -> Scenario {
  var rng = random.stream(seed, 1)
  faults = Faults {
    loss_percent: rng.below(50),
    duplicate_percent: rng.below(50),
    delay_percent: rng.below(70),
    max_delay_days: u32(rng.between(1, 6)),
  }

  invent_town(seed, faults, rng.between(20, 100))
}

// Most households have booked, and all for the first three days.
pub fn booked_up_town(seed: Int) -> Scenario {
  var town = rough_town(seed), rng = random.stream(seed, 2)
  for address in addresses_of(town) {
    appointment = Appointment { day: rng.between(1, 3), hour: rng.between(8, 12) }
    edit case = town.buildings[address.building].cases[address.unit]
    if rng.chance(0.8) { case = Case(case.language, appointment, max_visits) }
  }

  town
}

// The census is too short to finish in, and about half of the workers leave before its end.
pub fn hurried_town(seed: Int) -> Scenario {
  var town = rough_town(seed), rng = random.stream(seed, 3)
  town.last_day = rng.between(1, 12)
  for address in addresses_of(town) {
    edit case = town.buildings[address.building].cases[address.unit]
    is_too_late = (case.prebooked?.day else 0) > town.last_day
    if is_too_late { case = Case(case.language, none, max_visits) }
  }

  for edit worker in town.workers {
    if rng.chance(0.5) { continue }
    var days_off = Set.of(worker.days_off)
    for day in rng.between(1, town.last_day)..=town.last_day { _ = days_off.add(day) }
    worker.days_off = days_off.keys().sorted()
  }

  town
}

// The households ring in the first twelve days, mostly to ask for a time that's near and often
// taken.
pub fn with_calls(take town: Scenario) -> Scenario {
  var rng = random.stream(town.seed, 4)
  rate = rng.float() * 0.3
  for address in addresses_of(town) {
    for day in reverse 1..=min(town.last_day, 12) {
      if not rng.chance(rate) { continue }
      asked = Appointment { day: day + rng.between(1, 4), hour: rng.between(10, 12) }
      is_answer = rng.chance(0.2) or asked.day > town.last_day
      purpose: Purpose = if is_answer { :answer(rng.between(1, 2)) } else { :appointment(asked) }
      town.calls.push(Call { address, day, purpose })
    }
  }

  town
}

// Supervisors ask for buildings in the first eight days, with no thought of who could take them.
pub fn with_requests(take town: Scenario) -> Scenario {
  var rng = random.stream(town.seed, 5)
  rate = rng.float()
  for edit building in town.buildings {
    day = rng.between(1, min(town.last_day, 8))
    worker = rng.between(0, town.workers.size - 1)
    if rng.chance(rate) { building.request = Request { day, worker } }
  }

  town
}

// Each tablet gets one of four capacities, from `smallest` up.
pub fn with_small_tablets(take town: Scenario, smallest: Int) -> Scenario {
  for edit worker in town.workers { worker.capacity = smallest + worker.capacity % 4 }
  town
}

// The network is perfect, the tablets are small, and the first worker is asked for most buildings.
pub fn crowded_town(seed: Int) -> Scenario {
  var town = with_small_tablets(with_requests(invent_town(seed, Faults {}, 100)), smallest: 2)
  for at, edit building in town.buildings {
    if at % 4 != 0 and edit building.request is some(asked) { asked.worker = 0 }
  }

  town
}

// Rule 1: no building is on two active lists that day. Returns whose list each one is on.
pub fn expect_one_list_each(log: DayLog) -> Map<BuildingId, WorkerId> {
  var holders = Map<BuildingId, WorkerId>()
  for id, caseload in log.caseloads {
    for address in caseload.addresses { expect holders.get_or_insert(address.building, id) == id }
  }

  holders
}

// Whether the worker has a working day from `first` to the end of the census.
pub fn works_from(town: Scenario, id: WorkerId, first: Day) -> Bool {
  for day in first..=town.last_day {
    if not town.workers[id].days_off.has(day) { return true }
  }

  false
}

// Whether the worker could keep all of these households' appointments, given no other work.
pub fn could_keep(worker: Worker, booked: [Case]) -> Bool {
  var diary = List<Appointment>()
  for case in booked {
    at = case.prebooked else continue
    if diary.has(at) or worker.days_off.has(at.day) { return false }
    if at.hour < worker.first_hour or at.hour > worker.last_hour { return false }
    if not worker.languages.has(case.language) { return false }
    diary.push(at)
    if diary.count(other => other.day == at.day) > worker.visits_per_day { return false }
  }

  true
}

// The town as it would be if nobody had booked an appointment that has to be cancelled. This is the
// slow model of that rule.
pub fn without_impossible(take town: Scenario) -> Scenario {
  for edit building in town.buildings {
    large_enough = town.workers.filter(worker => worker.capacity >= building.cases.size)
    last_day = building.cases.map(case => case.prebooked?.day else 0).max() else 0
    var standing = List<Case>()
    for day in 1..=last_day {
      for hour in 0..24 {
        for edit case in building.cases {
          if case.prebooked != (Appointment { day, hour }) { continue }
          if large_enough.any(worker => could_keep(worker, standing + [copy case])) {
            standing.push(case)
          } else {
            case = Case(case.language, none, case.max_visits)
          }
        }
      }
    }
  }

  town
}

pub fn addresses_of(town: Scenario) -> List<Address> {
  var addresses = List<Address>()
  for id, building in town.buildings {
    for unit in 0..building.cases.size { addresses.push(Address { building: id, unit }) }
  }

  addresses
}
