// Follows a run, and checks the rules in NOTES.md at every tick. The auditor keeps its own records
// and does its own arithmetic. Each check names the rules that it guards.
//
// Three rules say that a team gets its turn in the end, which no one tick can show. Rule 6 has its
// tests in simulation.tests, rule 10 in savings.tests and rule 11 in dead_machine.tests.
import ./books { Decision }
import ./cooldown_audit { CooldownAudit, Ending }
import ./fairness { TeamId }
import ./ledger { Expiry, Outcome }
import ./model_audit { ModelAudit }
import ./outbox { Event }
import ./protocol { Answer, Launch, MachineId, Message, OfferId }
import ./resources { Resources }
import ./savings { Saving }
import ./scenario { Scenario, TeamPlan }
import ./simulation { Simulation }
import ./task_audit { TaskAudit }

// `ahead` has the teams that had a lower share when the offer was made.
data SeenOffer { machine: MachineId, team: TeamId, size: Resources, made: Int, ahead: List<TeamId> }

// What a restart makes void.
data EpochRecords {
  cooldowns: CooldownAudit,
  open: Map<OfferId, SeenOffer> = Map(),
  recipients: Set<TeamId> = Set(),            // The teams that have had an offer.
  last_reports: Map<MachineId, Int> = Map(),  // When one of this epoch last arrived.
}

fn EpochRecords.new(scenario: Scenario) -> EpochRecords {
  EpochRecords { cooldowns: CooldownAudit(scenario.timing.cooldown) }
}

pub type Auditor {
  scenario: Scenario,
  epoch: EpochRecords,
  tasks: TaskAudit,
  pub readonly comparison: ModelAudit,
  offered: Set<OfferId> = Set(),
  passed_up: Set<OfferId> = Set(),
  accepted: Map<OfferId, SeenOffer> = Map(),  // In time, and not yet started.
  due_empty: Map<MachineId, Int> = Map(),  // When all that any epoch accepted is due to have ended.
  last_requests: Map<TeamId, Int> = Map(),  // When one last arrived.
}

pub fn Auditor.new(scenario: Scenario) -> Auditor {
  Auditor {
    scenario,
    epoch: EpochRecords(scenario),
    tasks: TaskAudit(scenario.teams),
    comparison: ModelAudit(scenario),
  }
}

// Runs and checks one tick, and returns what happened in it.
pub fn Auditor.step(edit self, edit simulation: Simulation) -> List<Event> {
  now = simulation.now
  var network = copy simulation.network
  arrivals = network.deliver(now)
  earlier = savings_of(simulation)
  events = simulation.step()
  savings = savings_of(simulation)

  @comparison.check_tick(arrivals, events, savings, now)
  for message in arrivals { @hear(message, now) }
  for event in events { @observe(event, now, simulation) }
  @check_books(simulation)
  @check_savings(earlier, savings, events, now)
  events
}

fn savings_of(simulation: Simulation) -> List<Saving> { simulation.allocator?.savings() else [] }

fn Auditor.hear(edit self, message: Message, now: Int) {
  if message is :request(team, _) { @last_requests[team] = now }
  if message is :report(machine, report) and report.epoch == @comparison.epoch {
    @epoch.last_reports[machine] = now
  }
}

fn Auditor.observe(edit self, event: Event, now: Int, simulation: Simulation) {
  match event {
    :offered(decision) => {
      @check_lowest_share(decision, simulation)
      @check_exclusions(decision, simulation)
      @check_epoch_start(decision, simulation)
      @epoch.cooldowns.check_who_sits_out(decision)
      @check_machine_is_heard(decision.machine, now)
      @record_offer(decision, now, simulation)
    }
    :passed_up(_, offer, _) => expect @passed_up.add(offer.id)
    :answered(machine, answer, outcome) => {
      @check_answer(answer, outcome, now)
      @record_answer(machine, answer, outcome, now)
    }
    :expired(_, expiry) => @check_expiry(expiry, now)
    :started(machine, launch) => {
      @check_was_accepted(launch, machine)
      @tasks.check_start(launch, machine, now)
    }
    :finished(_, launch) => @tasks.check_finish(launch, now)
    :crashed | :booted(_) => @epoch = EpochRecords(@scenario)
    else => {}
  }
}

fn Auditor.record_offer(edit self, decision: Decision, now: Int, simulation: Simulation) {
  offer = decision.offer
  expect @offered.add(offer.id)
  @epoch.recipients.add(offer.team)
  teams = List<TeamId>.filled_by(@scenario.teams.size, team => team)
  share = @share(offer.team, simulation)
  @epoch.open[offer.id] = SeenOffer {
    machine: decision.machine,
    team: offer.team,
    size: offer.size,
    made: now,
    ahead: teams.filter(team => is_less(@share(team, simulation), share)),
  }
}

fn Auditor.record_answer(
  edit self,
  machine: MachineId,
  answer: Answer,
  outcome: Outcome,
  now: Int,
) {
  if outcome is :launched(_) {
    @accepted[answer.offer] = @close(answer.offer)
    edit due = @due_empty.get_or_insert(machine, 0)
    due = max(due, now + @scenario.teams[answer.team].workload.duration)
  }

  if outcome is :declined {
    seen = @close(answer.offer)
    @epoch.cooldowns.record(:declined, seen.team, seen.machine, seen.made, now)
  }
}

fn Auditor.close(edit self, id: OfferId) -> SeenOffer {
  @epoch.open.swap_remove(id) else panic("not open")
}

// Rules 1 and 12: no eligible team has a lower share, as the auditor counts shares.
fn Auditor.check_lowest_share(self, decision: Decision, simulation: Simulation) {
  expect decision.standings[decision.offer.team].exclusion is none
  chosen = @share(decision.offer.team, simulation)
  for team, standing in decision.standings {
    if standing.exclusion is none { expect not is_less(@share(team, simulation), chosen) }
  }
}

// Rules 1 and 9: nobody is left out for a task that does fit, or for a saver with a higher share.
fn Auditor.check_exclusions(self, decision: Decision, simulation: Simulation) {
  offered = decision.offer.size
  for team, standing in decision.standings {
    task = @scenario.teams[team].workload.task
    exclusion = standing.exclusion else continue
    match exclusion {
      :too_small => expect task.cpus > offered.cpus or task.memory > offered.memory
      :saved_for(saver) =>
        expect saver != team and not is_less(@share(team, simulation), @share(saver, simulation))
      :no_work | :sitting_out => {}  // ModelAudit and CooldownAudit check these.
    }
  }
}

// Rules 2 and 4: each machine's books add up, and count all that's really running as used.
fn Auditor.check_books(self, simulation: Simulation) {
  some(allocator) = simulation.allocator else return
  :serving(books) = allocator.phase else return
  for machine, ledger in books.ledgers {
    expect ledger.is_missing == not @has_reported(machine)
    if ledger.is_missing { continue }

    offered = @epoch.open.values().filter(seen => seen.machine == machine).map(seen => seen.size)
    parts = offered + ledger.launches.map(launch => launch.batch.size) + [ledger.free]
    expect parts.sum(part => part.cpus) == @scenario.machines[machine].capacity.cpus
    expect parts.sum(part => part.memory) == @scenario.machines[machine].capacity.memory
    for job in simulation.machines[machine].running { expect ledger.launches.has(job.launch) }
  }
}

// Rule 3: an answer is turned away just if its offer is no longer open.
fn Auditor.check_answer(self, answer: Answer, outcome: Outcome, now: Int) {
  is_in_time =
    @epoch.open.get(answer.offer) is some(seen) and now < seen.made + @scenario.timing.offer_timeout
  expect (outcome is :withdrawn) == not is_in_time
  expect outcome is not :too_large

  // A team decides on each offer once.
  if answer.batch is not none { expect not @passed_up.has(answer.offer) }
}

// Rule 3: an unanswered offer is withdrawn just at its deadline.
fn Auditor.check_expiry(edit self, expiry: Expiry, now: Int) {
  seen = @close(expiry.offer.id)
  expect now == seen.made + @scenario.timing.offer_timeout
  ending: Ending = if expiry.is_let_off { :let_off } else { :expired }
  @epoch.cooldowns.record(ending, seen.team, seen.machine, seen.made, now)
}

// Rules 3 and 5: a machine only starts what was accepted in time, and only once.
fn Auditor.check_was_accepted(edit self, launch: Launch, machine: MachineId) {
  seen = @accepted.swap_remove(launch.id) else panic("started with no timely acceptance, or twice")
  expect seen.machine == machine and seen.team == launch.team
  expect launch.batch.size.cpus <= seen.size.cpus and launch.batch.size.memory <= seen.size.memory
}

// Rule 6: if the team that this epoch starts at holds nothing, it gets the first offer that it can.
fn Auditor.check_epoch_start(self, decision: Decision, simulation: Simulation) {
  first = (decision.offer.id.epoch - 1) % @scenario.teams.size
  if decision.standings[first].exclusion is none and @share(first, simulation).0 == 0 {
    expect decision.offer.team == first or @epoch.recipients.has(first)
  }
}

// Rule 8: an offered machine is neither missing nor silent.
fn Auditor.check_machine_is_heard(self, machine: MachineId, now: Int) {
  expect @has_reported(machine)
  expect @is_heard(machine, now)
}

// Rule 9: saved room is due by the time that its machine should be empty, whatever restarts there
// have been. It's only ever put off by a launch there, of a team that didn't have a higher share.
fn Auditor.check_savings(self, earlier: [Saving], savings: [Saving], events: [Event], now: Int) {
  for saving in savings {
    // Nobody is held back for a team that may be dead.
    expect now <= @last_requests[saving.team] + 3 * @scenario.timing.heartbeat

    expect saving.due <= max(@due_empty.get(saving.machine) else 0, now)
    before = earlier.first_where(each => each.team == saving.team) else continue
    if saving.due <= max(before.due, now) { continue }
    expect events.any(event => {
      event is :answered(machine, answer, :launched(_))
        and machine == before.machine
        and not @accepted[answer.offer].ahead.has(saving.team)
    })
  }
}

// What the allocator counts as used on each machine, unless it's down or rebuilding.
fn booked(simulation: Simulation) -> List<List<Launch>>? {
  :serving(books) = (try simulation.allocator).phase else return none
  books.ledgers.map(ledger => ledger.launches)
}

// A team's dominant share, as a numerator and a denominator.
fn Auditor.share(self, team: Int, simulation: Simulation) -> (Int, Int) {
  var sizes = @epoch.open.values().filter(seen => seen.team == team).map(seen => seen.size)
  now = simulation.now - 1  // The tick has been run.
  for machine, launches in booked(simulation) else panic("an offer was made with no books") {
    for launch in launches {
      should_be_running = now < launch.accepted + @scenario.teams[launch.team].workload.duration
      if launch.team == team and (should_be_running or @is_heard(machine, now)) {
        sizes.push(launch.batch.size)
      }
    }
  }

  var total = Resources {}
  for machine, plan in @scenario.machines {
    if @has_reported(machine) { total = total.plus(plan.capacity) }
  }

  cpus = (Int(sizes.sum(size => size.cpus)), Int(total.cpus))
  memory = (Int(sizes.sum(size => size.memory)), Int(total.memory))
  if is_less(cpus, memory) { memory } else { cpus }
}

fn is_less(a: (Int, Int), b: (Int, Int)) -> Bool { a.0 * b.1 < b.0 * a.1 }

fn Auditor.has_reported(self, machine: MachineId) -> Bool { @epoch.last_reports.has(machine) }

fn Auditor.is_heard(self, machine: MachineId, now: Int) -> Bool {
  now <= @epoch.last_reports[machine] + 3 * @scenario.timing.heartbeat
}

pub fn can_answer_in_time(team: TeamPlan, scenario: Scenario) -> Bool {
  quickest = 2 * scenario.conditions.min_delay + team.habits.answer_delay
  team.habits.ignores_every != 1 and quickest < scenario.timing.offer_timeout
}

// Runs until every team that can answer in time has finished all of its tasks, the others have
// finished none, and the books show that.
pub fn audit(scenario: Scenario) {
  var simulation = Simulation(scenario), auditor = Auditor(scenario)
  due = scenario.teams.map(team => if can_answer_in_time(team, scenario) {
    Int(team.workload.tasks)
  } else {
    0
  })

  var quiet_ticks = 0
  while quiet_ticks < 50 {
    expect simulation.now < 100_000
    _ = auditor.step(edit simulation)
    is_idle = booked(simulation) is some(machines) and machines.all(launches => launches.is_empty())
    if auditor.tasks.finished == due and is_idle { quiet_ticks += 1 }
  }
}

// For a scenario whose tasks don't all finish.
pub fn audit_until(end: Int, scenario: Scenario) {
  var simulation = Simulation(scenario), auditor = Auditor(scenario)
  while simulation.now < end { _ = auditor.step(edit simulation) }
}
