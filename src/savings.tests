import ./auditor { audit, audit_until }
import ./network { Conditions, Cut, Span }
import ./protocol { Positive }
import ./scenario { MachinePlan, Scenario, TeamPlan }
import ./simulation { Simulation }
import ./team { Habits, Workload }

type Few = Int where 1 <= it <= 4
type Length = Int where 1 <= it <= 60

// It has more tasks than a test has time for.
data Rival { cpus: Few, memory: Few, duration: Length, per_offer: Few, ignores_every: Few? }

fn Rival.plan(self) -> TeamPlan {
  task = Resources { cpus: @cpus, memory: @memory }
  TeamPlan {
    name: "rival",
    workload: Workload { task, tasks: 1_000_000, duration: @duration },
    habits: Habits {
      per_offer: @per_offer,
      ignores_every: @ignores_every.map(period => Positive(period)),
    },
  }
}

data Crowd {
  other_machines: List<(Few, Few)>,
  rivals: List<Rival>,
  position: Few,
  arrives: Length,
  answer_delay: Few,
  delay: Few,
  cooldown: Length,
  heartbeat: Few,
} where other_machines.size <= 3 and rivals.size <= 4

// With no faults. One team has three tasks that each need all of the last machine. Another has
// endless tasks as large, and a third fills every gap.
fn Crowd.scenario(self, patience: Positive?) -> Scenario {
  whole = Resources { cpus: 12, memory: 12 }
  sizes = @other_machines.map(((cpus, memory)) => Resources { cpus: 3 * cpus, memory: 3 * memory })
  filler = Rival { cpus: 1, memory: 1, duration: 37, per_offer: 1, ignores_every: none }
  var teams = (@rivals + [filler]).map(rival => rival.plan())
  teams.push(TeamPlan {
    name: "other",
    workload: Workload { task: whole, tasks: 999, duration: 9, arrives: 30 },
  })

  teams.insert(@position % teams.size, TeamPlan {
    name: "large",
    workload: Workload { task: whole, tasks: 3, duration: 20, arrives: @arrives },
    habits: Habits { answer_delay: @answer_delay },
  })

  Scenario {
    machines: (sizes + [whole]).map(capacity => MachinePlan { name: "machine", capacity }),
    teams,
    ticks: 3000,
    timing: Timing {
      offer_timeout: 2 * @delay + @answer_delay + 1,
      cooldown: @cooldown,
      heartbeat: @heartbeat,
      patience,
    },
    conditions: Conditions { min_delay: @delay, max_delay: @delay },
  }
}

fn large_tasks_started(scenario: Scenario) -> Int {
  var simulation = Simulation(scenario), count = 0
  while simulation.now < scenario.ticks and count < 3 {
    count += simulation.step().count(event => {
      event is :started(_, launch) and scenario.teams[launch.team].name == "large"
    })
  }

  count
}

test "with patience and no faults, smaller tasks can't keep a team out" (
  crowd: Crowd,
  patience: Few,
) {
  expect large_tasks_started(crowd.scenario(patience)) == 3
}

test "every rule holds when the allocator restarts while smaller tasks are running" (
  crowd: Crowd,
  at: Length,
) {
  audit_until(120, Scenario { ..crowd.scenario(1), crashes: [Span { at, ticks: 0 }] })
}

test "every rule holds when the teams with large tasks are cut off" (
  crowd: Crowd,
  patience: Few,
  at: Length,
  ticks: Length,
) {
  var scenario = crowd.scenario(patience)
  for id, team in scenario.teams {
    if team.name != "rival" {
      scenario.cuts.push(Cut { node: :team(id), span: Span { at, ticks } })
    }
  }

  audit_until(140, scenario)
}

test "without patience, they can" {
  crowd = Crowd {
    other_machines: [],
    rivals: [],
    position: 1,
    arrives: 20,
    answer_delay: 1,
    delay: 1,
    cooldown: 20,
    heartbeat: 4,
  }

  expect large_tasks_started(crowd.scenario(none)) == 0
  expect large_tasks_started(crowd.scenario(4)) == 3
}

test "large teams that ignore their offers can't keep a machine by saving it" {
  idler = TeamPlan {
    name: "idler",
    workload: Workload { task: Resources { cpus: 4, memory: 4 }, tasks: 9, duration: 9 },
    habits: Habits { ignores_every: 1 },
  }

  worker = TeamPlan {
    name: "worker",
    workload: Workload { task: Resources { cpus: 1, memory: 1 }, tasks: 20, duration: 50 },
  }

  audit(Scenario {
    machines: [MachinePlan { name: "machine", capacity: idler.workload.task }],
    teams: [idler, idler, worker],
    timing: Timing { cooldown: Positive(each(1, 20)), patience: 1 },
  })
}
