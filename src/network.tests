// Sends the numbers 0 to 19 on day 1, and returns what arrives on each of days 1 to 5.
fn arrivals(faults: Faults) -> List<List<Int>> {
  var channel = Channel<Int>(), rng = random.new(1)
  for number in 0..20 { channel.send(number, 1, faults, edit rng) }
  var days = List<List<Int>>()
  for day in 1..=5 { days.push(channel.collect(day)) }
  days
}

fn numbers() -> List<Int> { List.filled_by(20, i => Int(i)) }

test "a perfect network delivers each message once that night, in any order" {
  days = arrivals(Faults {})
  expect days[0].sorted() == numbers() and days[0] != numbers()
  expect days[1..].all(day => day.is_empty())
}

test "messages are lost and repeated" {
  expect arrivals(Faults { loss_percent: 100 }).all(day => day.is_empty())
  expect arrivals(Faults { duplicate_percent: 100 })[0].sorted() == (numbers() + numbers()).sorted()
}

test "a delay is from one day to the most allowed" {
  days = arrivals(Faults { delay_percent: 100, max_delay_days: 2 })
  expect days.map(day => day.is_empty()) == [true, false, false, true, true]
  expect (days[1] + days[2]).sorted() == numbers()
}

test "a tablet is offline from the first day of an outage to the last" {
  coverage = Coverage { outages: [Outage { first: 2, last: 3 }] }
  var rng = random.new(1)
  for day in 1..=4 { expect coverage.connects(day, edit rng) == (day is 1 | 4) }
  expect not Coverage { online_percent: 0 }.connects(1, edit rng)
}
