// The simulated people behind each door. Neither the office nor a tablet can see this.
import random { Rng }
import ./cases { Outcome }
import ./network { Percent, happens }

pub data Household {
  residents: u16,
  home_percent: Percent,
  misreport_percent: Percent,  // How often an interview counts a guest too.
}

// Somebody always waits in for an appointment.
pub fn Household.answer(self, has_appointment: Bool, edit rng: Rng) -> Outcome {
  if not has_appointment and not happens(edit rng, @home_percent) { return :nobody_home }
  guests = if happens(edit rng, @misreport_percent) { 1 } else { 0 }
  :interview(Int(@residents) + guests)
}

test "a household that's never home still keeps its appointment" {
  var rng = random.new(1)
  household = Household { residents: 3, home_percent: 0, misreport_percent: 0 }
  expect household.answer(false, edit rng) == :nobody_home
  expect household.answer(true, edit rng) == :interview(3)
  expect Household { ..household, misreport_percent: 100 }.answer(true, edit rng) == :interview(4)
}
