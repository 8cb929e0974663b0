// The command: reads a scenario, runs it and prints what happens.
import cli
import io
import system
import ./narrator { Narrator }
import ./network
import ./protocol { Positive }
import ./scenario { Scenario }
import ./scenario_file
import ./simulation { Simulation }
import ./summary { Summary }
import ./timeline { Timeline }

// Nothing gets past the claims about the offers that a step sends.
claim never uses network.Network.send except [Simulation.step]

const default_rows = 20

// Simulates teams that share a cluster by dominant resource fairness, and explains each offer.
data Options {
  file: cli.FileOrDash,  // the cluster, teams and faults, as JSON, or - for standard input
  seed: Int?,            // use this seed for the network, in place of the scenario's
  ticks: Positive?,      // run for this many ticks, in place of the scenario's
  interval: Positive?,   // show the shares every N ticks, in place of about 20 times
  quiet: Bool,           // leave out the log of offers and other events
}

Options is cli.Cli {
  file as "SCENARIO",
  seed as "--seed N",
  ticks as "--ticks N",
  interval as "--every N",
  quiet as "-q --quiet"
}

fn read_scenario(options: Options) -> Scenario {
  scenario = scenario_file.parse(io.reader_or_stdin(options.file.path()).read_all())
  Scenario {
    ..scenario,
    seed: options.seed else scenario.seed,
    ticks: options.ticks else scenario.ticks,
  }
}

fn run(scenario: Scenario, interval: Positive, is_quiet: Bool, print: fn([u8]) fails io.Error) {
  var simulation = Simulation(scenario), narrator = Narrator(scenario), summary = Summary(scenario)
  var timeline = Timeline(scenario, interval)
  for now in 0..scenario.ticks {
    for event in simulation.step() {
      summary.observe(event)
      if not is_quiet { print(narrator.tell(event, now)) }
    }

    timeline.observe(simulation)
  }

  if not is_quiet { print("\n") }
  print("{timeline.text()}\n{summary.text(simulation)}")
}

fn report_error(exit_code: u8, message: Str) -> u8 {
  io.report(exit_code, "fair-offers: {system.unquoted_line(message)}")
}

fn main() -> u8 {
  options = cli.read<Options>("fair-offers") catch e { return cli.report(e) }
  scenario = read_scenario(options) catch e {
    return match e {
      scenario_file.Invalid(invalid) => report_error(1, invalid.message)
      io.Error(error) => report_error(2, "{error}")
    }
  }

  interval = options.interval else scenario.ticks.ceil_div(default_rows)
  io.with_stdout(print => run(scenario, interval, options.quiet, print)) catch e {
    return report_error(3, "the output is incomplete: {e.text()}")
  }

  0
}
