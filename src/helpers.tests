// How tests build machines and teams, and count the tasks that start.
import ./fairness { TeamId }
import ./outbox { Event }
import ./protocol { Positive, Tick }
import ./resources { Amount, Resources }
import ./scenario { MachinePlan, Scenario, TeamPlan }
import ./simulation { Simulation }
import ./team { Habits, Workload }

pub fn machine_of(cpus: Amount, memory: Amount) -> MachinePlan {
  MachinePlan { name: "machine", capacity: Resources { cpus, memory } }
}

// By default it has more tasks than a test has time for.
pub fn team_of(
  cpus: Amount,
  memory: Amount,
  duration: Positive = 1000,
  tasks: Amount = 1_000_000,
  arrives: Tick = 0,
  take habits: Habits = Habits {},
  name: Str = "team",
) -> TeamPlan {
  task = Resources { cpus, memory }
  TeamPlan { name, workload: Workload { task, tasks, duration, arrives }, habits }
}

pub fn tasks_started(events: [Event], team: TeamId) -> Int {
  events.sum(event => {
    if event is :started(_, launch) and launch.team == team { Int(launch.batch.tasks) } else { 0 }
  })
}

// Runs the scenario, and returns how many tasks each team has started by its end.
pub fn started(scenario: Scenario) -> List<Int> {
  var simulation = Simulation(scenario), counts = List.filled(scenario.teams.size, 0)
  for _ in 0..scenario.ticks {
    events = simulation.step()
    for team, edit count in counts { count += tasks_started(events, team) }
  }

  counts
}
