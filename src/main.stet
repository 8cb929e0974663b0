// The command: reads a scenario, runs it and prints what happens.
import cli
import io
import system
import ./narrator { Narrator }
import ./protocol { Positive }
import ./scenario { Scenario }
import ./scenario_file
import ./simulation { Simulation }

// Simulates teams that share a cluster by dominant resource fairness, and explains each offer.
data Options {
  file: cli.FileOrDash,  // the cluster, teams and faults, as JSON, or - for standard input
  seed: Int?,            // use this seed for the network, in place of the scenario's
  ticks: Positive?,      // run for this many ticks, in place of the scenario's
}

Options is cli.Cli { file as "SCENARIO", seed as "--seed N", ticks as "--ticks N" }

fn read_scenario(options: Options) -> Scenario {
  scenario = scenario_file.parse(io.reader_or_stdin(options.file.path()).read_all())
  Scenario {
    ..scenario,
    seed: options.seed else scenario.seed,
    ticks: options.ticks else scenario.ticks,
  }
}

fn run(scenario: Scenario, print: fn([u8]) fails io.Error) {
  var simulation = Simulation(scenario), narrator = Narrator(scenario)
  for now in 0..scenario.ticks {
    for event in simulation.step() { print(narrator.tell(event, now)) }
  }
}

fn report_error(exit_code: u8, message: Str) -> u8 {
  io.report(exit_code, "fair-offers: {system.unquoted_line(message)}")
}

fn main() -> u8 {
  options = cli.read<Options>("fair-offers") catch e { return cli.report(e) }
  scenario = read_scenario(options) catch e {
    return match e {
      scenario_file.Invalid(invalid) => report_error(1, invalid.message)
      io.Error(error) => report_error(2, "{error}")
    }
  }

  io.with_stdout(print => run(scenario, print)) catch e {
    return report_error(3, "the output is incomplete: {e.text()}")
  }

  0
}
