// Reads a scenario from JSON, in the form that README.md describes.
import json { Json }
import ./network { Conditions, Cut, Span }
import ./protocol { Node, Positive, Tick, Timing }
import ./resources { Amount, Resources }
import ./scenario { MachinePlan, Scenario, TeamPlan }
import ./team { Habits, Workload }

type Name = Text
  where not it.is_blank() and not it.chars.any(c => c.is_unsafe_to_print()),
    "has to be printable, and not blank"

data MachineEntry is Json { name: Name, cpus: Positive, memory: Positive }

data TeamEntry is Json {
  name: Name,
  cpus: Amount,
  memory: Amount,
  tasks: Amount,
  duration: Positive,
  arrives: Tick = 0,
  per_offer: Positive = 1,
  answer_delay: Tick = 0,
  ignores_every: Positive? = none,
  avoids: List<Name> = [],
} where cpus > 0 or memory > 0, "a task has to need some cpus or memory"

data CutEntry is Json { node: Name, at: Tick, ticks: Tick }

data File is Json {
  machines: List<MachineEntry>,
  teams: List<TeamEntry>,
  ticks: Positive = 100,
  seed: Int = 1,
  timing: Timing = Timing {},
  network: Conditions = Conditions {},
  cuts: List<CutEntry> = [],
  crashes: List<Span> = [],
}

pub data Invalid { message: Text }

pub fn parse(source: [u8]) -> Scenario {
  file = json.decode_strict<File>(source) catch e { fail Invalid { message: "{e}" } }
  if file.machines.is_empty() { fail Invalid { message: "there has to be a machine" } }
  if file.teams.is_empty() { fail Invalid { message: "there has to be a team" } }
  check_total(file.machines.map(machine => machine.cpus), "cpus")
  check_total(file.machines.map(machine => machine.memory), "memory")

  nodes = nodes_by_name(file)
  Scenario {
    machines: file.machines.map(entry => MachinePlan {
      name: entry.name,
      capacity: Resources { cpus: entry.cpus, memory: entry.memory },
    }),
    teams: file.teams.map(entry => entry.plan(nodes)),
    ticks: file.ticks,
    seed: file.seed,
    timing: file.timing,
    conditions: file.network,
    cuts: file.cuts.map(entry => entry.cut(nodes)),
    crashes: file.crashes,
  }
}

// No other amount in a run is larger than the cluster's total, so none can overflow.
fn check_total(amounts: [Positive], resource: Str) {
  var total = 0
  for amount in amounts {
    total = total.checked_add(amount) else fail Invalid {
      message: "the machines have more than {Int.max_value()} {resource} in all",
    }
  }
}

fn nodes_by_name(file: File) -> Map<Text, Node> {
  var nodes = Map<Text, Node>()
  for id, entry in file.machines { add_node(edit nodes, entry.name, :machine(id)) }
  for id, entry in file.teams { add_node(edit nodes, entry.name, :team(id)) }
  nodes
}

fn add_node(edit nodes: Map<Text, Node>, name: Str, node: Node) {
  if nodes.has(name) { fail Invalid { message: "the name {name} is used twice" } }
  nodes[name] = node
}

fn TeamEntry.plan(self, nodes: Map<Text, Node>) -> TeamPlan {
  avoids = @avoids.map(name => {
    some(:machine(id)) = nodes.get(name)
      else fail Invalid { message: "{@name} avoids {name}, which isn't a machine" }
    id
  })

  task = Resources { cpus: @cpus, memory: @memory }
  TeamPlan {
    name: @name,
    workload: Workload { task, tasks: @tasks, duration: @duration, arrives: @arrives },
    habits: Habits {
      per_offer: @per_offer,
      answer_delay: @answer_delay,
      ignores_every: @ignores_every,
      avoids,
    },
  }
}

fn CutEntry.cut(self, nodes: Map<Text, Node>) -> Cut {
  node = nodes.get(@node)
    else fail Invalid { message: "a cut names {@node}, which isn't a machine or a team" }
  Cut { node, span: Span { at: @at, ticks: @ticks } }
}
