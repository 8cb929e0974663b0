// What a dead machine may cost the teams, with `report_timeout`. The auditor follows each run, so
// no machine is offered before it has reported, and no task is started twice.
import ./auditor { Auditor, audit, can_answer_in_time }
import ./helpers { machine_of, tasks_started, team_of }
import ./network { Cut, Span }
import ./protocol { OfferId, Positive, Tick, Timing }
import ./ranges { Handful }
import ./scenario { Scenario }
import ./simulation { Simulation }
import ./team { Habits }
import ./worlds { World }

type Wait = Int where 1 <= it <= 30
type CutTick = Int where 0 <= it <= 60

const forever = Int.max_value()

// Adds a machine, last in the list, which is cut off for that span.
fn with_cut_machine(take scenario: Scenario, span: Span, timeout: Positive) -> Scenario {
  scenario.cuts.push(Cut { node: :machine(scenario.machines.size), span })
  scenario.machines.push(machine_of(8, 8))
  scenario.timing.report_timeout = timeout
  scenario
}

test "a machine that's dead from the start holds up no task" (
  world: World,
  seed: Int,
  timeout: Wait,
) {
  set_time_limit(120s)
  audit(with_cut_machine(world.crowded_scenario(seed), Span { at: 0, ticks: forever }, timeout))
}

// The allocator restarts at least twice while the machine is cut off.
fn with_restarts(take scenario: Scenario, cut: Span, uptime: Tick, timeout: Positive) -> Scenario {
  for count in 1..=2 {
    scenario.crashes.push(Span { at: cut.at + count * uptime, ticks: 0 })
  }

  with_cut_machine(scenario, cut, timeout)
}

test "every task runs once, though a busy machine is missing after restarts" (
  world: World,
  seed: Int,
  at: CutTick,
  uptime: Wait,
  timeout: Wait,
) {
  set_time_limit(120s)
  audit(with_restarts(world.scenario(seed), Span { at, ticks: 150 }, uptime, timeout))
}

test "a machine that dies for good holds up only the tasks that were accepted onto it" (
  world: World,
  seed: Int,
  at: CutTick,
  uptime: Wait,
  timeout: Wait,
) {
  set_time_limit(120s)
  scenario = with_restarts(world.scenario(seed), Span { at, ticks: forever }, uptime, timeout)
  dead = scenario.machines.size - 1
  var simulation = Simulation(scenario), auditor = Auditor(scenario), accepted = Set<OfferId>()

  // For each team, the tasks that have neither started elsewhere nor been accepted onto it.
  var left = scenario.teams.map(team => {
    if can_answer_in_time(team, scenario) { Int(team.workload.tasks) } else { 0 }
  })

  while simulation.now < 200 or left.any(tasks => tasks > 0) {
    expect simulation.now < 100_000
    for event in auditor.step(edit simulation) {
      match event {
        :started(machine, launch) if machine != dead => left[launch.team] -= launch.batch.tasks
        :answered(machine, answer, _) | :lost(:answer(machine, answer))
          if machine == dead => if accepted.add(answer.offer) {
            left[answer.team] -= answer.batch?.tasks else 0
          }
        else => {}
      }
    }
  }
}

test "every rule holds when a busy machine is silent for long, and then comes back" (
  world: World,
  seed: Int,
  at: CutTick,
  timeout: Wait,
) {
  set_time_limit(120s)
  audit(with_cut_machine(world.crowded_scenario(seed), Span { at, ticks: 80 }, timeout))
}

test "equal teams take turns with the machine that's left, whatever they had on a dead one" (
  at: CutTick,
  duration: Wait,
  per_offer: Handful,
  heartbeat: Handful,
) {
  team = team_of(1, 1, duration, habits: Habits { per_offer })
  healthy = Scenario {
    machines: [machine_of(1, 1)],
    teams: [team, team],
    timing: Timing { heartbeat },
  }

  scenario = with_cut_machine(healthy, Span { at, ticks: forever }, 4)
  var simulation = Simulation(scenario), auditor = Auditor(scenario), started = [0, 0]

  // By tick 130, all that was accepted onto the dead machine is due to have ended.
  for now in 0..300 {
    events = auditor.step(edit simulation)
    if now < 130 { continue }
    for id, edit count in started { count += tasks_started(events, id) }
  }

  expect started[0] > 0 and (started[0] - started[1]).abs() <= 1
}
