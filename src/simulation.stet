// Runs the nodes a tick at a time, carries their messages and crashes the allocator.
import ./allocator { Allocator }
import ./machine { Machine }
import ./network { Network }
import ./outbox { Event, Outbox }
import ./protocol { Message, Tick }
import ./scenario { Scenario }
import ./team { Team }

pub type Simulation {
  pub readonly scenario: Scenario,
  pub readonly now: Tick = 0,                 // The tick that the next step runs.
  pub readonly allocator: Allocator? = none,  // None while it's down.
  pub readonly machines: List<Machine>,
  teams: List<Team>,
  pub readonly network: Network,
  saved_epoch: Int = 0,  // This stands for the allocator's disk.
}
  // Each start of the allocator has a greater epoch than every earlier one.
  claim if @allocator is some(allocator) { allocator.epoch == @saved_epoch }
  claim every method { @saved_epoch >= old @saved_epoch }

pub fn Simulation.new(take scenario: Scenario) -> Simulation {
  heartbeat = scenario.timing.heartbeat
  var machines = List<Machine>(), teams = List<Team>()
  for id, plan in scenario.machines { machines.push(Machine(id, plan.capacity, heartbeat)) }
  for id, plan in scenario.teams { teams.push(Team(id, plan.workload, plan.habits, heartbeat)) }
  network = Network(scenario.conditions, scenario.cuts, scenario.seed)
  Simulation { scenario, machines, teams, network }
}

// Runs one tick, and returns what happened in it, in order.
pub fn Simulation.step(edit self) -> List<Event> {
  claim before Allocator.new(epoch, _, _, timing, now) {
    epoch > old @saved_epoch and timing == old @scenario.timing and now == old @now
  }

  // An answer, a report or a request is judged by the tick in which it arrives.
  claim before Allocator.receive_answer(_, _, _, now, _) { now == old @now }
  claim before Allocator.receive_report(_, _, _, now, _) { now == old @now }
  claim before Allocator.receive_request(_, _, _, now) { now == old @now }
  claim @now == old @now + 1

  // The only offers on the network are those of the allocator's tick, which are proved to be fair.
  claim before Allocator.tick(_, now, out) { now == old @now and out.has_no_offers() }

  claim before Network.send(_, message, _) {
    if message is :offer(_, _) {
      any Allocator.tick(_, _, out) returned _ { out.messages.has(message) }
    }
  }

  var out = Outbox {}
  @crash_or_start(edit out)
  for message in @network.deliver(@now) { @deliver(message, edit out) }

  for edit machine in @machines { machine.tick(@now, edit out) }
  for edit team in @teams { team.tick(@now, edit out) }
  if edit @allocator is some(allocator) { allocator.tick(@now, edit out) }

  Outbox { messages, events } = take out
  var happened = events
  for message in messages {
    if @network.send(message, @now) is :lost { happened.push(:lost(message)) }
  }

  @now += 1
  happened
}

fn Simulation.crash_or_start(edit self, edit out: Outbox) {
  if @allocator is not none and @scenario.crashes.any(crash => crash.at == @now) {
    @allocator = none
    out.record(:crashed)
  }

  if @allocator is none and not @scenario.crashes.any(crash => crash.covers(@now)) {
    @saved_epoch += 1
    @allocator = Allocator(@saved_epoch, @machines.size, @teams.size, @scenario.timing, @now)
    out.record(:booted(@saved_epoch))
  }
}

fn Simulation.deliver(edit self, message: Message, edit out: Outbox) {
  claim if (old out).has_no_offers() { out.has_no_offers() }

  match message {
    :orders(machine, orders) => @machines[machine].receive_orders(orders, @now, edit out)
    :offer(team, offer) => @teams[team].receive_offer(offer, @now, edit out)
    :statement(team, statement) => @teams[team].receive_statement(statement)
    :report(machine, report) => {
      edit allocator = @allocator else return out.record(:lost(message))
      allocator.receive_report(machine, report, @now, edit out)
    }
    :request(team, request) => {
      edit allocator = @allocator else return out.record(:lost(message))
      allocator.receive_request(team, request, @now)
    }
    :answer(machine, answer) => {
      edit allocator = @allocator else return out.record(:lost(message))
      allocator.receive_answer(machine, answer, @now, edit out)
    }
  }
}
