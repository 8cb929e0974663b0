// Has the auditor follow generated clusters, and some that the generator would seldom draw.
import ./auditor { audit }
import ./network { Span }
import ./scenario { Scenario }
import ./worlds { Lag, SmallTeam, Temper, World }

test "every rule holds at every tick, and every task runs once" (world: World, seed: Int) {
  set_time_limit(120s)
  audit(world.scenario(seed))
}

test "every rule holds while room is being saved" (world: World, seed: Int) {
  set_time_limit(120s)
  audit(world.crowded_scenario(seed))
}

// Generated worlds seldom have this many restarts, with orders still in flight across each.
test "every rule holds when the allocator keeps restarting on a slow, lossy network" {
  set_time_limit(120s)
  world = World {
    machines: [(2, 9)],
    teams: [Temper.prompt, :greedy, :slow, :careless].map(temper => SmallTeam {
      cpus: 2,
      memory: 1,
      tasks: 12,
      duration: 12,
      arrives: 0,
      temper,
    }),
    crashes: [],
    cuts: [],
    loss: 15,
    duplicates: 40,
    min_delay: 1,
    jitter: 4,
    offer_timeout: 6,
    cooldown: 0,
    heartbeat: 1,
    patience: each(none, 1),
    report_timeout: each(none, 3),
  }

  for seed in 0..30 {
    crashes = List.filled_by(40, i => Span { at: i * (15 + seed), ticks: i % 2 })
    scenario = world.scenario(seed)
    audit(Scenario { ..scenario, crashes })
  }
}

// Of an offer's 12 ticks, the network takes from 6 to 10. So a team that lags by 5 ticks is seldom
// in time, by 6 it's just too late, and by 30 it answers after later offers and restarts.
test "every rule holds for tasks of one resource, and answers around their deadline" {
  lag = Lag(each(3, 5, 6, 30))
  world = World {
    machines: [(0, 5)],
    teams: [
      SmallTeam { cpus: 3, memory: 0, tasks: 6, duration: 12, arrives: 0, temper: :lagging(lag) },
      SmallTeam { cpus: 4, memory: 0, tasks: 12, duration: 12, arrives: 0, temper: :greedy },
      SmallTeam { cpus: 0, memory: 2, tasks: 12, duration: 12, arrives: 9, temper: :greedy },
    ],
    crashes: [(25, 0), (50, 4), (80, 1)],
    cuts: [(1, 60, 12)],
    loss: 10,
    duplicates: 30,
    min_delay: 3,
    jitter: 2,
    offer_timeout: 3,
    cooldown: 4,
    heartbeat: 2,
    patience: each(none, 1),
    report_timeout: each(none, 3),
  }

  for seed in 0..3 { audit(world.scenario(seed)) }
}
