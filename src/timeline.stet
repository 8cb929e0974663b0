// Each team's dominant share over time. It's read from the machines and not from the allocator's
// books, so it leaves out offers, and carries on through a crash.
import unicode
import ./protocol { Positive }
import ./resources { Resources }
import ./scenario { Scenario }
import ./simulation { Simulation }
import ./usage { Holding, Usage }
import ./wording { percent, rounded_share }

const bar_width = 10
const partial_blocks: List<Text> = ["", "▏", "▎", "▍", "▌", "▋", "▊", "▉"]

pub type Timeline { interval: Positive, total: Resources, rows: List<List<Text>> }

pub fn Timeline.new(scenario: Scenario, interval: Positive) -> Timeline {
  var total = Resources {}
  for plan in scenario.machines { total = total.plus(plan.capacity) }
  headings = [Text("tick")] + scenario.teams.map(plan => plan.name)
  Timeline { interval, total, rows: [headings] }
}

// Call this after each step. It adds a row at each interval, and for the last tick.
pub fn Timeline.observe(edit self, simulation: Simulation) {
  tick = simulation.now - 1
  if tick % @interval != 0 and simulation.now != simulation.scenario.ticks { return }

  var row: List<Text> = ["{tick}"]
  for used in running_usage(simulation).by_team {
    row.push("{percent(used, @total).pad_start(6)} {bar(used, @total)}")
  }

  match simulation.allocator {
    none => row.push("allocator down")
    some(allocator) => if allocator.phase is :rebuilding(_) { row.push("rebuilding") }
  }

  @rows.push(row)
}

fn running_usage(simulation: Simulation) -> Usage {
  var used = Usage(simulation.scenario.teams.size)
  for machine in simulation.machines {
    for job in machine.running { used.add(Holding.of(job.launch)) }
  }

  used
}

fn bar(used: Resources, total: Resources) -> Text {
  eighths = rounded_share(used, total, bar_width * 8)
  "█".repeat(eighths / 8)
    + partial_blocks[eighths % 8]
    + "·".repeat(bar_width - eighths.ceil_div(8))
}

pub fn Timeline.text(self) -> Text {
  "Dominant shares of running tasks\n" + unicode.format_table(@rows, [:right])
}

test "a bar is always as wide, and is filled to the nearest eighth of a column" {
  total = Resources { cpus: 80, memory: 1 }
  expect bar(Resources {}, total) == "··········"
  expect bar(Resources { cpus: 19 }, total) == "██▍·······"
  expect bar(total, total) == "██████████"
}
