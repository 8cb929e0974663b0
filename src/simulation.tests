import ./helpers { machine_of, started, tasks_started, team_of }
import ./network { Cut, Span }
import ./protocol { Orders, Positive, Report, Request, Timing }
import ./ranges { Few, Length, Several }
import ./resources { Resources }
import ./scenario { TeamPlan }
import ./team { Habits }

// The example in the paper that introduced dominant resource fairness (Ghodsi and others, 2011).
fn classic() -> Scenario {
  Scenario { machines: [machine_of(9, 18)], teams: [team_of(1, 4), team_of(3, 1)] }
}

test "the paper's two teams each end up with two thirds of their dominant resource" {
  expect started(classic()) == [3, 2]
}

test "a restart at any moment leaves that split as it was" {
  for at in 0..20 {
    for ticks in [0, 1, 7] {
      expect started(Scenario { ..classic(), crashes: [Span { at, ticks: Tick(ticks) }] }) == [3, 2]
    }
  }
}

test "teams take turns with a machine that only has room for one task" {
  teams: List<TeamPlan> = [team_of(1, 1, 5), team_of(1, 1, 5), team_of(1, 1, 5)]
  expect started(Scenario { machines: [machine_of(1, 1)], teams, ticks: 270 }) == [10, 10, 10]
}

type Idler = ignoring | declining | late

fn Idler.team(self, arrives: Tick = 0) -> TeamPlan {
  habits = match self {
    :ignoring => Habits { ignores_every: 1 }
    :declining => Habits { avoids: [0] }
    :late => Habits { answer_delay: 6 }
  }

  team_of(1, 1, arrives: arrives, habits: habits)
}

test "teams that ignore, decline or answer too late can't keep a machine from one that works" {
  idler = each(Idler.all)
  scenario = Scenario {
    machines: [machine_of(4, 4)],
    teams: [idler.team(), idler.team(), team_of(1, 1)],
    timing: Timing { cooldown: Positive(each(1, 20)) },
  }

  expect started(scenario) == [0, 0, 4]
}

type Idlers = List<Idler> where it.size <= 4
type Uptime = Int where 5 <= it <= 30  // It takes 5 ticks to rebuild the books and have an answer.

test "wherever a working team is listed, it starts a task within one epoch for each team" (
  before: Idlers,
  after: Idlers,
  uptime: Uptime,
) {
  teams = before.map(idler => idler.team()) + [team_of(1, 1)] + after.map(idler => idler.team())
  crashes = List.filled_by(teams.size, i => Span { at: (i + 1) * uptime, ticks: 0 })
  ticks = teams.size * uptime + 1
  expect started(Scenario { machines: [machine_of(4, 4)], teams, crashes, ticks })[before.size] > 0
}

type Heartbeat = Int where 1 <= it <= 60

// It takes 7 ticks to rebuild the books, have a request after a statement, and have an answer.
type SettlingTime = Int where 7 <= it <= 60

test "whichever of a team's messages are lost, its tasks start once though restarts never stop" (
  team_count: Few,
  losses: List<(Few, Several, Few)>,
  uptime: SettlingTime,
  heartbeat: Heartbeat,
  has_dead_machine: Bool,
) {
  team = team_of(1, 1, duration: 5, tasks: 4, habits: Habits { per_offer: 4 })
  var scenario = Scenario {
    machines: [machine_of(12, 12)],
    teams: List.filled(team_count, team),
    ticks: 20 * uptime,
    timing: Timing { heartbeat },
    cuts: losses.map(((pick, at, ticks)) => {
      Cut { node: :team(pick % team_count), span: Span { at, ticks } }
    }),
    crashes: List.filled_by(20, i => Span { at: (i + 1) * uptime, ticks: 0 }),
  }

  if has_dead_machine {
    scenario.machines.push(machine_of(1, 1))
    scenario.cuts.push(Cut { node: :machine(1), span: Span { at: 0, ticks: scenario.ticks } })
    scenario.timing.report_timeout = 2
  }

  expect started(scenario) == List.filled(team_count, 4)
}

// The tick in which a team accepts its second offer, so a cut that starts then loses that answer.
const cut_start = 5

// Each message takes a tick.
const ticks_to_decline = 2  // An offer and its answer.
const ticks_to_launch = 3   // Those, and the orders to the machine.

// A team is cut off after one task, and has to start its second. Takes the gap before each idler.
fn check_second_task(idlers: [(Idler, Length)], cooldown: Length, cut: Length) {
  var teams: List<TeamPlan> = [team_of(1, 1, Int.max_value())], arrives = 0
  for (idler, gap) in idlers {
    arrives += gap
    teams.push(idler.team(arrives))
  }

  // Cooldowns only run during the team's own, and during each idler's one expiry that's let off. An
  // idler may hold the machine once, and again for each cooldown that fits in that time.
  timing = Timing { cooldown }
  decliners = idlers.count(((idler, _)) => idler is :declining)
  expiries = timing.offer_timeout * (idlers.size - decliners)
  running = cooldown + expiries
  held_by_idlers = (1 + running / cooldown) * (ticks_to_decline * decliners + expiries)
  lost_offers_expired = cut_start + cut + timing.offer_timeout
  deadline = lost_offers_expired + running + held_by_idlers + ticks_to_launch

  cuts: List<Cut> = [Cut { node: :team(0), span: Span { at: cut_start, ticks: cut } }]
  var simulation = Simulation(Scenario { machines: [machine_of(2, 2)], teams, timing, cuts })
  var starts = 0, idle_ticks = 0
  while starts < 2 {
    expect simulation.now < deadline
    starts += tasks_started(simulation.step(), 0)

    // Once its lost offers have expired, the room that it wants lies idle for one cooldown at most.
    if simulation.now > lost_offers_expired and has_free_room(simulation) { idle_ticks += 1 }

    expect idle_ticks <= cooldown
  }
}

fn has_free_room(simulation: Simulation) -> Bool {
  simulation.allocator is some(allocator)
    and allocator.phase is :serving(books)
    and not books.ledgers[0].free.is_empty()
}

test "a second lost offer costs a team just a timeout and a cooldown" {
  // Its second offer expires at tick 12, and it's let off. The cut just lasts to lose the third.
  timing = Timing {}
  cut = Cut { node: :team(0), span: Span { at: cut_start, ticks: 8 } }
  scenario = Scenario { machines: [machine_of(2, 2)], teams: [team_of(1, 1)], cuts: [cut] }
  start = 12 + timing.offer_timeout + timing.cooldown + ticks_to_launch
  expect started(Scenario { ..scenario, ticks: start }) == [1]
  expect started(Scenario { ..scenario, ticks: start + 1 }) == [2]
}

type Arrivals = List<(Idler, Length)> where it.size <= 12

test "whenever they come, idlers can't keep a machine from a team that has had to sit out" (
  idlers: Arrivals,
  cooldown: Length,
  cut: Length,
) {
  check_second_task(idlers, cooldown, cut)
  check_second_task(idlers.map(((_, gap)) => (Idler.declining, gap)), cooldown, cut)
}

test "idlers can't keep a machine by coming back while a newcomer is let off" {
  check_second_task([(:late, 4), (:late, 1), (:late, 4), (:late, 40), (:late, 11)], 1, 1)
}

test "nothing is offered while one machine has been silent since the start" {
  cut = Cut { node: :machine(1), span: Span { at: 0, ticks: 100 } }
  scenario = Scenario { ..classic(), machines: [machine_of(9, 18), machine_of(1, 1)], cuts: [cut] }
  expect started(scenario) == [0, 0]
  expect started(Scenario { ..scenario, ticks: 150 }) == [3, 2]
}

test "a team waits for a missing machine, even if its acceptance there was refused" {
  scenario = Scenario {
    machines: [machine_of(4, 4), machine_of(4, 4)],
    teams: [team_of(1, 1, tasks: 1)],
    ticks: 200,
    timing: Timing { report_timeout: 4 },
    cuts: [Cut { node: :machine(0), span: Span { at: 2, ticks: 200 } }],
    crashes: [Span { at: 3, ticks: 0 }],
  }

  expect started(scenario) == [0]
  expect started(Scenario { ..scenario, ticks: 250 }) == [1]
}

test "each lost message is recorded once, whether a cut lost it or the allocator was down" {
  scenario = Scenario {
    machines: [machine_of(1, 1)],
    teams: [team_of(1, 1)],
    cuts: [Cut { node: :machine(0), span: Span { at: 0, ticks: 1 } }],
    crashes: [Span { at: 1, ticks: 1 }],
  }

  var simulation = Simulation(scenario)
  size = Resources { cpus: 1, memory: 1 }
  expect simulation.step() == [
    :booted(1),
    :lost(:report(0, Report { epoch: 0, capacity: size })),
    :lost(:orders(0, Orders { epoch: 1 })),
  ]
  expect simulation.step()
    == [:crashed, :lost(:request(0, Request { need: :at_least(size, 1000) }))]
}
