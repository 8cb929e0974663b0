import ./auditor { audit, audit_until }
import ./helpers { machine_of, tasks_started, team_of }
import ./network { Conditions, Cut, Span }
import ./protocol { Positive }
import ./ranges { Few, Length }
import ./scenario { Scenario, TeamPlan }
import ./simulation { Simulation }
import ./team { Habits }

// It has more tasks than a test has time for.
data Rival { cpus: Few, memory: Few, duration: Length, per_offer: Few, ignores_every: Few? }

fn Rival.plan(self) -> TeamPlan {
  habits = Habits {
    per_offer: @per_offer,
    ignores_every: @ignores_every.map(period => Positive(period)),
  }

  team_of(@cpus, @memory, @duration, habits: habits, name: "rival")
}

data Crowd {
  other_machines: List<(Few, Few)>,
  rivals: List<Rival>,
  position: Few,
  arrives: Length,
  answer_delay: Few,
  delay: Few,
  cooldown: Length,
  heartbeat: Few,
} where other_machines.size <= 3 and rivals.size <= 4

// With no faults. One team has three tasks that each need all of the last machine. Another has
// endless tasks as large, and a third fills every gap.
fn Crowd.scenario(self, patience: Positive?) -> Scenario {
  machines = @other_machines.map(((cpus, memory)) => machine_of(3 * cpus, 3 * memory))
  filler = Rival { cpus: 1, memory: 1, duration: 37, per_offer: 1, ignores_every: none }
  var teams = (@rivals + [filler]).map(rival => rival.plan())
  teams.push(team_of(12, 12, duration: 9, arrives: 30))
  habits = Habits { answer_delay: @answer_delay }
  large = team_of(12, 12, duration: 20, tasks: 3, arrives: @arrives, habits: habits, name: "large")
  teams.insert(@position % teams.size, large)

  Scenario {
    machines: machines + [machine_of(12, 12)],
    teams,
    ticks: 3000,
    timing: Timing {
      offer_timeout: 2 * @delay + @answer_delay + 1,
      cooldown: @cooldown,
      heartbeat: @heartbeat,
      patience,
    },
    conditions: Conditions { min_delay: @delay, max_delay: @delay },
  }
}

fn large_tasks_started(scenario: Scenario) -> Int {
  large = scenario.teams.find_where(team => team.name == "large") else panic("no large team")
  var simulation = Simulation(scenario), count = 0
  while simulation.now < scenario.ticks and count < 3 {
    count += tasks_started(simulation.step(), large)
  }

  count
}

test "with patience and no faults, smaller tasks can't keep a team out" (
  crowd: Crowd,
  patience: Few,
) {
  expect large_tasks_started(crowd.scenario(patience)) == 3
}

test "without patience, smaller tasks can keep a team out" {
  crowd = Crowd {
    other_machines: [],
    rivals: [],
    position: 1,
    arrives: 20,
    answer_delay: 1,
    delay: 1,
    cooldown: 20,
    heartbeat: 4,
  }

  expect large_tasks_started(crowd.scenario(none)) == 0
  expect large_tasks_started(crowd.scenario(4)) == 3
}

test "every rule holds when the allocator restarts while smaller tasks are running" (
  crowd: Crowd,
  at: Length,
) {
  audit_until(120, Scenario { ..crowd.scenario(1), crashes: [Span { at, ticks: 0 }] })
}

test "every rule holds when the teams with large tasks are cut off" (
  crowd: Crowd,
  patience: Few,
  at: Length,
  ticks: Length,
) {
  var scenario = crowd.scenario(patience)
  for id, team in scenario.teams {
    if team.name != "rival" {
      scenario.cuts.push(Cut { node: :team(id), span: Span { at, ticks } })
    }
  }

  audit_until(140, scenario)
}

test "large teams that ignore their offers can't keep a machine by saving it" {
  idler = team_of(4, 4, duration: 9, tasks: 9, habits: Habits { ignores_every: 1 })
  worker = team_of(1, 1, duration: 50, tasks: 20)
  audit(Scenario {
    machines: [machine_of(4, 4)],
    teams: [idler, idler, worker],
    timing: Timing { cooldown: Positive(each(1, 20)), patience: 1 },
  })
}
