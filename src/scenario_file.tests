const full = """
  \{
    "ticks": 50, "seed": -7,
    "machines": [\{"name": "a", "cpus": 4, "memory": 8}, \{"name": "b", "cpus": 2, "memory": 9}],
    "teams": [\{
      "name": "etl", "cpus": 1, "memory": 0, "tasks": 5, "duration": 6, "arrives": 7,
      "per_offer": 2, "answer_delay": 3, "ignores_every": 4, "avoids": ["b"]
    }],
    "timing": \{
      "offer_timeout": 11, "cooldown": 12, "heartbeat": 13, "patience": 18, "report_timeout": 19
    },
    "network": \{"loss_percent": 10, "duplicate_percent": 20, "min_delay": 2, "max_delay": 3},
    "cuts": [\{"node": "etl", "at": 14, "ticks": 15}],
    "crashes": [\{"at": 16, "ticks": 17}]
  }
  """

test "every field is read" {
  expect parse(full) == Scenario {
    machines: [
      MachinePlan { name: "a", capacity: Resources { cpus: 4, memory: 8 } },
      MachinePlan { name: "b", capacity: Resources { cpus: 2, memory: 9 } },
    ],
    teams: [
      TeamPlan {
        name: "etl",
        workload: Workload { task: Resources { cpus: 1 }, tasks: 5, duration: 6, arrives: 7 },
        habits: Habits { per_offer: 2, answer_delay: 3, ignores_every: 4, avoids: [1] },
      },
    ],
    ticks: 50,
    seed: -7,
    timing: Timing {
      offer_timeout: 11,
      cooldown: 12,
      heartbeat: 13,
      patience: 18,
      report_timeout: 19,
    },
    conditions: Conditions { loss_percent: 10, duplicate_percent: 20, min_delay: 2, max_delay: 3 },
    cuts: [Cut { node: :team(0), span: Span { at: 14, ticks: 15 } }],
    crashes: [Span { at: 16, ticks: 17 }],
  }
}

test "the defaults are the ones in README.md" {
  scenario = parse(
    [
      `{"machines": [{"name": "a", "cpus": 1, "memory": 1}],`,
      `"teams": [{"name": "b", "cpus": 1, "memory": 1, "tasks": 1, "duration": 1}]}`,
    ].join("")
  )
  expect scenario.ticks == 100 and scenario.seed == 1
  expect scenario.timing
    == Timing { offer_timeout: 8, cooldown: 20, heartbeat: 5, patience: none, report_timeout: none }
  expect scenario.conditions
    == Conditions { loss_percent: 0, duplicate_percent: 0, min_delay: 1, max_delay: 1 }
  expect scenario.cuts.is_empty() and scenario.crashes.is_empty()
  expect scenario.teams[0].workload.arrives == 0
  expect scenario.teams[0].habits
    == Habits { per_offer: 1, answer_delay: 0, ignores_every: none, avoids: [] }
}

fn complaint(source: Str) -> Text {
  _ = parse(source) catch e { return e.message }
  "none"
}

fn after_replacing(part: Str, other: Str) -> Text { complaint(full.replace(part, other)) }

test after_replacing {
  `"name": "etl"`, `"name": "a"`                 => "the name a is used twice"
  `"name": "etl"`, `"name": "e\u001b"`           => `"teams[0].name": has to be printable, and not blank`
  `"name": "etl"`, `"name": " "`                 => `"teams[0].name": has to be printable, and not blank`
  `["b"]`, `["etl"]`                             => "etl avoids etl, which isn't a machine"
  `"node": "etl"`, `"node": "c"`                 => "a cut names c, which isn't a machine or a team"
  `"cpus": 4`, `"cpus": 0`                       => `"machines[0].cpus": must be at least 1`
  `"cpus": 1`, `"cpus": 0`                       => `"teams[0]": a task has to need some cpus or memory`
  `"min_delay": 2`, `"min_delay": 4`             => `"network": min_delay is above max_delay`
  `"patience": 18`, `"patience": 0`              => `"timing.patience": must be at least 1`
  `"seed"`, `"sead"`                             => `line 2: sead isn't allowed here. Did you mean seed?`
  `"cpus": 4`, `"cpus": 9223372036854775806`     => "the machines have more than 9223372036854775807 cpus in all"
  `"memory": 8`, `"memory": 9223372036854775806` => "the machines have more than 9223372036854775807 memory in all"
}

test "a scenario needs a machine and a team" {
  expect complaint(`{"machines": [], "teams": []}`) == "there has to be a machine"
  expect complaint(`{"machines": [{"name": "a", "cpus": 1, "memory": 1}], "teams": []}`)
    == "there has to be a team"
}
