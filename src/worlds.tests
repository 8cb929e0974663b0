// Small clusters with every kind of fault, for tests to draw.
import ./network { Conditions, Cut, Span }
import ./protocol { Node, Positive, Timing }
import ./ranges { Early, Few, Little, Several }
import ./resources { Resources }
import ./scenario { MachinePlan, Scenario, TeamPlan }
import ./team { Habits, Workload }

pub type Chance = Int where 0 <= it <= 40
pub type Lag = Int where 3 <= it <= 30

pub type Temper = prompt | greedy | slow | careless | choosy | ignoring | lagging(Lag)

pub data SmallTeam {
  cpus: Little,
  memory: Little,
  tasks: Several,
  duration: Several,
  arrives: Several,
  temper: Temper,
} where cpus > 0 or memory > 0  // A scenario with an empty task is refused.

pub data World {
  machines: List<(Several, Several)>,
  teams: List<SmallTeam>,
  crashes: List<(Early, Several)>,
  cuts: List<(Several, Early, Several)>,
  loss: Chance,
  duplicates: Chance,
  min_delay: Few,
  jitter: Few,
  offer_timeout: Several,
  cooldown: Several,
  heartbeat: Few,
  patience: Few?,
  report_timeout: Several? = none,
} where machines.size <= 3 and teams.size <= 4

// Each world also has a machine that fits any task, and a team, so that there's always work to do.
pub fn World.scenario(self, seed: Int) -> Scenario {
  var machines = ([(Several(0), Several(0))] + @machines).map(((cpus, memory)) => MachinePlan {
    name: "",
    capacity: Resources { cpus: cpus + 4, memory: memory + 4 },
  })

  steady = SmallTeam { cpus: 1, memory: 2, tasks: 12, duration: 6, arrives: 0, temper: :prompt }
  var teams = (@teams + [steady]).map(team => team.plan())
  for id, edit machine in machines { machine.name = "m{id}" }
  for id, edit team in teams { team.name = "t{id}" }
  cuts = @cuts.map(((pick, at, ticks)) => {
    node: Node = if pick % 2 == 0 {
      :machine(pick / 2 % machines.size)
    } else {
      :team(pick / 2 % teams.size)
    }

    Cut { node, span: Span { at, ticks } }
  })

  Scenario {
    machines,
    teams,
    seed,
    // The timeout is often shorter than a round trip, but leaves 2 ticks for the quickest one.
    timing: Timing {
      offer_timeout: 2 * @min_delay + 3 + @offer_timeout,
      cooldown: @cooldown + 1,
      heartbeat: @heartbeat,
      patience: @patience.map(count => Positive(count)),
      report_timeout: @report_timeout.map(ticks => Positive(ticks + 1)),
    },
    conditions: Conditions {
      loss_percent: @loss,
      duplicate_percent: @duplicates,
      min_delay: @min_delay,
      max_delay: @min_delay + 2 * (@jitter - 1),
    },
    cuts,
    crashes: @crashes.map(((at, ticks)) => Span { at, ticks }),
  }
}

// The same world with patience, on smaller machines, and with tasks long enough to fit others
// around.
pub fn World.crowded_scenario(self, seed: Int) -> Scenario {
  var scenario = @scenario(seed)
  scenario.timing.patience = Positive(@patience else 1)
  for edit machine in scenario.machines {
    machine.capacity = Resources {
      cpus: 4 + machine.capacity.cpus % 2,
      memory: 4 + machine.capacity.memory % 4,
    }
  }

  for edit team in scenario.teams {
    team.workload.duration = 1 + team.workload.duration * team.workload.duration / 3
  }

  scenario
}

fn SmallTeam.plan(self) -> TeamPlan {
  habits = match @temper {
    :prompt => Habits {}
    :greedy => Habits { per_offer: 9 }
    :slow => Habits { answer_delay: 2 }
    :careless => Habits { ignores_every: 2 }
    :choosy => Habits { avoids: [1, 2] }
    :ignoring => Habits { ignores_every: 1 }
    :lagging(ticks) => Habits { answer_delay: ticks }
  }

  task = Resources { cpus: @cpus, memory: @memory }
  TeamPlan {
    name: "",
    workload: Workload { task, tasks: @tasks, duration: @duration + 1, arrives: @arrives },
    habits,
  }
}
