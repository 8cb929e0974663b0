// Follows a run, and checks the rules in NOTES.md at every tick.
// The auditor keeps its own record of offers and does its own arithmetic. It watches the network
// too, so that a plain model can say who is eligible and which offers have to be sent.
import ./books { Decision }
import ./ledger { Expiry }
import ./model_audit { ModelAudit }
import ./outbox { Event }
import ./protocol { Launch, OfferId }
import ./resources { Resources }
import ./savings { Saving }
import ./scenario { Scenario, TeamPlan }
import ./simulation { Simulation }

// `ahead` has the teams that had a lower share when the offer was made.
data Seen { machine: Int, team: Int, size: Resources, made: Int, ahead: List<Int> }

fn Seen.place(self) -> (Int, Int) { (@team, @machine) }

pub type Auditor {
  scenario: Scenario,
  started: List<Int>,  // tasks, for each team
  finished: List<Int>,
  last_due: List<Int>,  // when all that any epoch accepted is due to have ended, for each machine
  open: Map<OfferId, Seen> = Map(),
  accepted: Map<OfferId, Seen> = Map(),  // in time, and not yet started
  ends: Map<OfferId, Int> = Map(),       // when each running launch has to finish
  ids: Set<OfferId> = Set(),
  passed_up: Set<OfferId> = Set(),  // by their teams
  declines: Set<(Int, Int)> = Set(),  // by team and machine, in this epoch
  expiries: Map<(Int, Int), Int> = Map(),  // likewise
  wasted: Map<Int, Int> = Map(),  // by machine, the ticks of offers that made a team sit out
  sat_out: Map<(Int, Int), Int> = Map(),  // since when, by team and machine, not counting those
  recipients: Set<Int> = Set(),  // the teams that have had an offer in this epoch
  reported: Map<(Int, Int), Int> = Map(),  // when a report last arrived, by machine and epoch
  asked: Map<Int, Int> = Map(),  // when a request last arrived, by team
  pub readonly comparison: ModelAudit,
}

pub fn Auditor.new(scenario: Scenario) -> Auditor {
  zeros = List.filled(scenario.teams.size, 0)
  Auditor {
    scenario,
    started: zeros,
    finished: zeros,
    last_due: List.filled(scenario.machines.size, 0),
    comparison: ModelAudit(scenario),
  }
}

fn Auditor.observe(edit self, event: Event, now: Int, simulation: Simulation) {
  match event {
    :offered(decision) => {
      @check_choice(decision, simulation)
      offer = decision.offer
      expect @has_reported(decision.machine)
      expect @is_heard(decision.machine, now)
      expect @ids.add(offer.id)
      @recipients.add(offer.team)
      teams = List<Int>.filled_by(@scenario.teams.size, team => team)
      share = @share(offer.team, simulation)
      @open[offer.id] = Seen {
        machine: decision.machine,
        team: offer.team,
        size: offer.size,
        made: now,
        ahead: teams.filter(team => is_less(@share(team, simulation), share)),
      }
    }
    :passed_up(_, offer, _) => expect @passed_up.add(offer.id)
    :answered(machine, answer, outcome) => {
      if answer.batch is not none { expect not @passed_up.has(answer.offer) }
      is_in_time =
        @open.get(answer.offer) is some(seen) and now < seen.made + @scenario.timing.offer_timeout
      expect (outcome is :withdrawn) == not is_in_time
      if outcome is :launched(_) {
        @accepted[answer.offer] = @close(answer.offer)
        due = now + @scenario.teams[answer.team].workload.duration
        @last_due[machine] = max(@last_due[machine], due)
      }

      if outcome is :declined {
        @sit_out(answer.offer, now)
        @declines.add(@close(answer.offer).place())
      }

      expect outcome is not :too_large
    }
    :expired(_, Expiry { offer, is_let_off }) => {
      expect now == @open[offer.id].made + @scenario.timing.offer_timeout
      if not is_let_off { @sit_out(offer.id, now) }
      @expiries.increment(@close(offer.id).place())
    }
    :crashed => {
      @open.clear()
      @declines.clear()
      @expiries.clear()
      @sat_out.clear()
      @recipients.clear()
    }
    :started(machine, launch) => {
      seen =
        @accepted.swap_remove(launch.id) else panic("started with no timely acceptance, or twice")
      expect seen.machine == machine and seen.team == launch.team
      @check_launch(launch, machine, seen.size)
      @ends[launch.id] = now + @scenario.teams[launch.team].workload.duration
      @started[launch.team] += launch.batch.tasks
      expect @started[launch.team] <= @scenario.teams[launch.team].workload.tasks
    }
    :finished(_, launch) => {
      expect @ends.swap_remove(launch.id) == now
      @finished[launch.team] += launch.batch.tasks
    }
    else => {}
  }
}

// A launch takes up just what its tasks need, so nothing that they use can be counted as free.
fn Auditor.check_launch(self, launch: Launch, machine: Size, offered: Resources) {
  team = @scenario.teams[launch.team]
  (tasks, size) = (launch.batch.tasks, launch.batch.size)
  expect size.cpus == tasks * team.workload.task.cpus and size.cpus <= offered.cpus
  expect size.memory == tasks * team.workload.task.memory and size.memory <= offered.memory
  expect tasks <= team.habits.per_offer and not team.habits.avoids.has(machine)
}

fn Auditor.close(edit self, id: OfferId) -> Seen { @open.swap_remove(id) else panic("not open") }

// Whether the team has passed up more of the machine's offers than one lost message would explain.
fn Auditor.is_to_blame(self, team: Int, machine: Int) -> Bool {
  @declines.has((team, machine)) or (@expiries.get((team, machine)) else 0) > 1
}

// A clock that stops while the machine is on offer to a team that will sit out for it.
fn Auditor.useful_ticks(self, machine: Int, now: Int) -> Int { now - (@wasted.get(machine) else 0) }

fn Auditor.sit_out(edit self, id: OfferId, now: Int) {
  seen = @open[id]
  @wasted.get_or_insert(seen.machine, 0) += now - seen.made
  @sat_out[seen.place()] = @useful_ticks(seen.machine, now)
}

// By that clock, a team sits out for just its cooldown, whatever the others do.
fn Auditor.is_cooling_down(self, team: Int, machine: Int, now: Int) -> Bool {
  since = @sat_out.get((team, machine)) else return false
  @useful_ticks(machine, now) - since < @scenario.timing.cooldown
}

// What the allocator counts as used on each machine, unless it's down or rebuilding.
fn booked(simulation: Simulation) -> List<List<Launch>>? {
  :serving(books) = (try simulation.allocator).phase else return none
  books.ledgers.map(ledger => ledger.launches)
}

// A team's dominant share, as a numerator and a denominator.
fn Auditor.share(self, team: Int, simulation: Simulation) -> (Int, Int) {
  var sizes = @open.values().filter(seen => seen.team == team).map(seen => seen.size)
  now = simulation.now - 1  // The tick has been run.
  for machine, launches in booked(simulation) else panic("an offer was made with no books") {
    for launch in launches {
      should_be_running = now < launch.accepted + @scenario.teams[launch.team].workload.duration
      if launch.team == team and (should_be_running or @is_heard(machine, now)) {
        sizes.push(launch.batch.size)
      }
    }
  }

  var total = Resources {}
  for machine, plan in @scenario.machines {
    if @has_reported(machine) { total = total.plus(plan.capacity) }
  }

  cpus = (Int(sizes.sum(size => size.cpus)), Int(total.cpus))
  memory = (Int(sizes.sum(size => size.memory)), Int(total.memory))
  if is_less(cpus, memory) { memory } else { cpus }
}

// In this epoch.
fn Auditor.has_reported(self, machine: Int) -> Bool { @reported.has((machine, @comparison.epoch)) }

fn Auditor.is_heard(self, machine: Int, now: Int) -> Bool {
  now <= @reported[(machine, @comparison.epoch)] + 3 * @scenario.timing.heartbeat
}

fn is_less(a: (Int, Int), b: (Int, Int)) -> Bool { a.0 * b.1 < b.0 * a.1 }

fn Auditor.check_choice(self, decision: Decision, simulation: Simulation) {
  offer = decision.offer
  expect decision.standings[offer.team].exclusion is none
  for team, standing in decision.standings {
    task = @scenario.teams[team].workload.task
    match standing.exclusion {
      none => expect not is_less(@share(team, simulation), @share(offer.team, simulation))
      some(:too_small) => expect task.cpus > offer.size.cpus or task.memory > offer.size.memory
      some(:sitting_out) => expect @is_to_blame(team, decision.machine)
      some(:saved_for(saver)) =>
        expect saver != team and not is_less(@share(team, simulation), @share(saver, simulation))
      some(:no_work) => {}  // The model checks this one against the requests.
    }

    if standing.exclusion is not some(:no_work | :too_small) {
      expect (standing.exclusion is some(:sitting_out))
        == @is_cooling_down(team, decision.machine, offer.made)
    }
  }

  // If the team that this epoch starts at holds nothing, it gets the first offer that it can.
  first = (offer.id.epoch - 1) % @scenario.teams.size
  if decision.standings[first].exclusion is none and @share(first, simulation).0 == 0 {
    expect offer.team == first or @recipients.has(first)
  }
}

// Runs and checks one tick, and returns what happened in it.
pub fn Auditor.step(edit self, edit simulation: Simulation) -> List<Event> {
  now = simulation.now
  var network = copy simulation.network
  arrivals = network.deliver(now)
  earlier = savings_of(simulation)
  events = simulation.step()
  savings = savings_of(simulation)

  @comparison.check_tick(arrivals, events, savings, now)
  for message in arrivals {
    if message is :report(machine, report) { @reported[(machine, report.epoch)] = now }
    if message is :request(team, _) { @asked[team] = now }
  }

  for event in events { @observe(event, now, simulation) }
  @check_books(simulation)
  @check_savings(earlier, savings, events, now)
  events
}

fn savings_of(simulation: Simulation) -> List<Saving> { simulation.allocator?.savings() else [] }

// Saved room is due by the time that its machine should be empty, whatever restarts there have
// been. It's only ever put off by a launch there, of a team that didn't have a higher share.
fn Auditor.check_savings(self, earlier: [Saving], savings: [Saving], events: [Event], now: Int) {
  for saving in savings {
    // Nobody is held back for a team that may be dead.
    expect now <= @asked[saving.team] + 3 * @scenario.timing.heartbeat

    expect saving.due <= max(@last_due[saving.machine], now)
    before = earlier.first_where(each => each.team == saving.team) else continue
    if saving.due <= max(before.due, now) { continue }
    expect events.any(event => {
      event is :answered(machine, answer, :launched(_))
        and machine == before.machine
        and not @accepted[answer.offer].ahead.has(saving.team)
    })
  }
}

fn Auditor.check_books(self, simulation: Simulation) {
  some(allocator) = simulation.allocator else return
  :serving(books) = allocator.phase else return
  for machine, ledger in books.ledgers {
    expect ledger.is_missing == not @has_reported(machine)
    if ledger.is_missing { continue }

    offered = @open.values().filter(seen => seen.machine == machine).map(seen => seen.size)
    parts = offered + ledger.launches.map(launch => launch.batch.size) + [ledger.free]
    expect parts.sum(part => part.cpus) == @scenario.machines[machine].capacity.cpus
    expect parts.sum(part => part.memory) == @scenario.machines[machine].capacity.memory

    // All that's really running is counted as used, so it's neither free nor on offer.
    for job in simulation.machines[machine].running { expect ledger.launches.has(job.launch) }
  }
}

pub fn can_answer_in_time(team: TeamPlan, scenario: Scenario) -> Bool {
  quickest = 2 * scenario.conditions.min_delay + team.habits.answer_delay
  team.habits.ignores_every != 1 and quickest < scenario.timing.offer_timeout
}

// Runs until every team that can answer in time has finished all of its tasks, the others have
// finished none, and the books show that.
pub fn audit(scenario: Scenario) {
  var simulation = Simulation(scenario), auditor = Auditor(scenario)
  due = scenario.teams.map(team => if can_answer_in_time(team, scenario) {
    Int(team.workload.tasks)
  } else {
    0
  })

  var quiet_ticks = 0
  while quiet_ticks < 50 {
    expect simulation.now < 100_000
    _ = auditor.step(edit simulation)
    is_idle = booked(simulation) is some(machines) and machines.all(launches => launches.is_empty())
    if auditor.finished == due and is_idle { quiet_ticks += 1 }
  }
}

// For a scenario whose tasks don't all finish.
pub fn audit_until(end: Int, scenario: Scenario) {
  var simulation = Simulation(scenario), auditor = Auditor(scenario)
  while simulation.now < end { _ = auditor.step(edit simulation) }
}
