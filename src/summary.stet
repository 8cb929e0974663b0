// The tables at the end of a run: what came of each team's offers, the books for each machine, and
// the savings that stand.
import unicode
import ./books { Books }
import ./outbox { Event }
import ./resources { Resources }
import ./protocol { Report, total_size }
import ./savings { Saving }
import ./scenario { MachinePlan, Scenario }
import ./simulation { Simulation }
import ./wording { saved_room }

data Tally {
  started: Int = 0,
  finished: Int = 0,
  offers: Int = 0,
  accepted: Int = 0,
  declined: Int = 0,
  expired: Int = 0,
  refused: Int = 0,  // Acceptances that launched nothing.
}

pub type Summary { tallies: List<Tally> }

pub fn Summary.new(scenario: Scenario) -> Summary {
  Summary { tallies: List.filled(scenario.teams.size, Tally {}) }
}

pub fn Summary.observe(edit self, event: Event) {
  match event {
    :started(_, launch) => @tallies[launch.team].started += launch.batch.tasks
    :finished(_, launch) => @tallies[launch.team].finished += launch.batch.tasks
    :offered(decision) => @tallies[decision.offer.team].offers += 1
    :expired(_, expiry) => @tallies[expiry.offer.team].expired += 1
    :answered(_, answer, outcome) => match outcome {
      :launched(_) => @tallies[answer.team].accepted += 1
      :declined => @tallies[answer.team].declined += 1
      :withdrawn | :too_large => if answer.batch is not none { @tallies[answer.team].refused += 1 }
    }
    else => {}
  }
}

pub fn Summary.text(self, simulation: Simulation) -> Text {
  "{@teams_table(simulation.scenario)}\n{final_books(simulation)}"
}

fn Summary.teams_table(self, scenario: Scenario) -> Text {
  var rows: List<List<Text>> = [
    [
      "team", "tasks", "started", "finished", "offers", "accepted", "declined", "expired",
      "refused",
    ],
  ]
  for team, tally in @tallies {
    plan = scenario.teams[team]
    counts = [
      Int(plan.workload.tasks),
      tally.started,
      tally.finished,
      tally.offers,
      tally.accepted,
      tally.declined,
      tally.expired,
      tally.refused,
    ]
    rows.push([plan.name] + counts.map(count => "{count}"))
  }

  titled("Tasks and offers", rows)
}

fn final_books(simulation: Simulation) -> Text {
  some(allocator) =
    simulation.allocator else return "The allocator is down, so there are no books.\n"
  machines = simulation.scenario.machines
  match allocator.phase {
    :rebuilding(roll) => still_rebuilding(roll.reports, machines)
    :serving(books) => books_table(books, machines)
      + still_missing(books, machines)
      + savings_list(allocator.savings(), simulation.scenario)
  }
}

fn still_rebuilding(reports: [Report?], machines: [MachinePlan]) -> Text {
  var missing = List<Text>()
  for machine, report in reports {
    if report is none { missing.push(machines[machine].name) }
  }

  "The allocator is still rebuilding its books, and is waiting for {missing.join(", ")}.\n"
}

fn books_table(books: Books, machines: [MachinePlan]) -> Text {
  var rows: List<List<Text>> = [["machine", "free", "offered", "used", "capacity"]]
  for machine, ledger in books.ledgers {
    if ledger.is_missing { continue }
    sizes = [
      ledger.free,
      ledger.offer?.size else Resources {},
      total_size(ledger.launches),
      ledger.capacity,
    ]
    rows.push([machines[machine].name] + sizes.map(size => "{size.cpus}/{size.memory}"))
  }

  titled("The books at the end, in cpus/GB", rows)
}

fn still_missing(books: Books, machines: [MachinePlan]) -> Text {
  names = books.missing().map(machine => machines[machine].name)
  if names.is_empty() { "" } else { "The books are still missing {names.join(", ")}.\n" }
}

fn savings_list(savings: [Saving], scenario: Scenario) -> Text {
  var text = ""
  for saving in savings {
    machine = scenario.machines[saving.machine].name
    text.add("{saved_room(machine, scenario.teams[saving.team].name, saving.due)}.\n")
  }

  text
}

// The first column holds names, and the rest hold numbers.
fn titled(title: Str, rows: [List<Text>]) -> Text {
  alignments =
    List<unicode.Align>.filled_by(rows[0].size, column => if column == 0 { :left } else { :right })
  "{title}\n{unicode.format_table(rows, alignments)}"
}
