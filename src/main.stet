// census SCENARIO [--seed N] [--details]
import cli
import io
import system
import ./printout
import ./scenario { Scenario }
import ./simulation { Simulation }

// Simulates a census, and prints the daily caseloads and the addresses that still lack an answer.
data Options {
  file: cli.File,  // the workers, addresses and network, in JSON
  seed: Int?,      // use this seed in place of the scenario's
  details: Bool,   // also list each day's visits and unanswered addresses
}

Options is cli.Cli { file as "SCENARIO" }

fn print_census(census: Scenario, has_details: Bool, print: fn([u8]) fails io.Error) {
  var run = Simulation(census)
  while not run.is_over() {
    log = run.run_day()
    print(printout.day_page(census, run.office, log, has_details))
  }

  events = run.hand_in()
  print(printout.results_page(census, run.office, events))
}

fn complain(exit_code: u8, message: Str) -> u8 {
  io.report(exit_code, "census: {system.unquoted_line(message)}")
}

fn main() -> u8 {
  options = cli.read<Options>("census") catch e { return cli.report(e) }
  source = io.read(options.file.path()) catch e { return complain(2, "{e}") }
  var census = scenario.read(source) catch e { return complain(1, e.message) }
  if options.seed is some(seed) { census.seed = seed }

  io.with_stdout(print => print_census(census, options.details, print)) catch e {
    return complain(3, "the output is incomplete: {e.text()}")
  }

  0
}
