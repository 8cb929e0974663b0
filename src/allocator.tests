import ./outbox { Event }
import ./placements { Placements }
import ./protocol { Batch, Launch, Message, OfferId }
import ./resources { Resources }

const capacity = Resources { cpus: 4, memory: 8 }
const idle = Report { epoch: 2, capacity }
const first = OfferId { epoch: 2, number: 1 }
const batch = Batch { tasks: 1, size: capacity, duration: 50 }
const acceptance = Answer { offer: first, team: 0, batch }
const launch = Launch { id: first, team: 0, batch, accepted: 3 }
const timing = Timing { offer_timeout: 8, cooldown: 20, heartbeat: 5 }

fn Allocator.sent_at(edit self, now: Tick) -> List<Message> {
  var out = Outbox {}
  @tick(now, edit out)
  out.messages
}

fn Allocator.events_at(edit self, now: Tick) -> List<Event> {
  var out = Outbox {}
  @tick(now, edit out)
  out.events
}

fn Allocator.hear(edit self, machine: MachineId, report: Report, now: Tick = 0) {
  var out = Outbox {}
  @receive_report(machine, report, now, edit out)
}

// In its second epoch, with one machine and one team, which was offered the machine at tick 1.
fn after_first_offer() -> Allocator {
  var allocator = Allocator(2, 1, 1, timing, 0)
  allocator.hear(0, idle)
  expect allocator.sent_at(1) == [:offer(0, Offer { id: first, machine: 0, size: capacity })]
  allocator
}

test "it offers nothing until every machine has reported in this epoch" {
  var allocator = Allocator(2, 2, 1, timing, 3)
  poll = Orders { epoch: 2 }
  expect allocator.sent_at(3) == [:orders(0, poll), :orders(1, poll)]

  allocator.hear(0, idle)
  allocator.hear(1, Report { ..idle, epoch: 1 })
  expect allocator.sent_at(4).is_empty()
  expect allocator.sent_at(8) == [:orders(1, poll)]

  allocator.hear(1, idle)
  expect allocator.sent_at(9).count(message => message is :offer(_, _)) == 2
}

test "a launch is sent again until the machine confirms it" {
  var allocator = after_first_offer(), out = Outbox {}
  orders = Message.orders(0, Orders { epoch: 2, launches: [launch] })
  allocator.receive_answer(0, acceptance, 3, edit out)
  expect out.messages == [orders]
  expect allocator.sent_at(5).has(orders)

  allocator.hear(0, Report { ..idle, running: [launch], last_launch: first })
  expect allocator.sent_at(10)
    == [:statement(0, Statement { sent: 10, launched: Placements([(0, 1)]), last_offer: first })]
}

test "a late acceptance launches nothing, and the team's statement shows that" {
  var allocator = after_first_offer(), out = Outbox {}
  open = Statement { sent: 5, last_offer: first, open: Set.of([first]) }
  expect allocator.sent_at(5) == [:statement(0, open)] and not open.covers(first, 0)

  allocator.receive_answer(0, acceptance, 9, edit out)
  expect out == Outbox { events: [:answered(0, acceptance, :withdrawn)] }

  // The team is let off, so it has a new offer by the time of the statement.
  next = Offer { id: OfferId { epoch: 2, number: 2 }, machine: 0, size: capacity }
  closed = Statement { sent: 10, last_offer: next.id, open: Set.of([next.id]) }
  expect allocator.sent_at(10) == [:offer(0, next), :statement(0, closed)]
    and closed.covers(first, 0)
}

test "a request that was overtaken by a newer one is ignored" {
  var allocator = Allocator(2, 1, 1, timing, 0)
  allocator.hear(0, idle)
  allocator.receive_request(0, Request { sent: 2, need: :nothing_waiting }, 3)
  allocator.receive_request(0, Request { sent: 1, need: :at_least(capacity, 50) }, 4)
  expect allocator.sent_at(4).is_empty()
}

test "silences are logged once, in the machines' order, between a tick's expiries and offers" {
  var allocator = Allocator(2, 3, 1, timing, 0)
  for machine in reverse 0..3 { allocator.hear(machine, idle) }
  expect allocator.events_at(8) is [:offered(_), :offered(_), :offered(_)]

  allocator.hear(1, idle, 15)
  expect allocator.events_at(15).is_empty()
  events = allocator.events_at(16)
  expect events[..3] is [:expired(0, _), :expired(1, _), :expired(2, _)]
  expect events[3..] is [:went_silent(0), :went_silent(2), :offered(next)] and next.machine == 1
  expect allocator.events_at(17).is_empty()
}

test "a silent machine keeps its offer and its launch, until a report of this epoch frees it" {
  var allocator = Allocator(2, 1, 1, timing, 0), out = Outbox {}
  allocator.hear(0, idle)
  expect allocator.events_at(15) is [:offered(_)]
  expect allocator.events_at(16) == [:went_silent(0)]
  allocator.receive_answer(0, acceptance, 17, edit out)
  waiting = Launch { ..launch, accepted: 17 }
  expect allocator.sent_at(20).has(:orders(0, Orders { epoch: 2, launches: [waiting] }))

  out = Outbox {}
  allocator.receive_report(0, Report { ..idle, epoch: 1 }, 70, edit out)
  expect out.events.is_empty()
  for _ in 0..2 {
    allocator.receive_report(0, Report { ..idle, last_launch: first }, 71, edit out)
  }

  expect out.events == [:heard_again(0), :freed(0, waiting)]
}

test "a silence counts from before the books are rebuilt, but is only logged once they are" {
  var allocator = Allocator(2, 3, 1, timing, 0), out = Outbox {}
  allocator.hear(0, idle)
  allocator.hear(1, idle)
  expect allocator.events_at(30).is_empty()

  // Machine 1 is back before any tick with books has found it silent.
  allocator.receive_report(2, idle, 31, edit out)
  allocator.receive_report(1, idle, 31, edit out)
  expect out.events is [:rebuilt(_, [])]
  expect allocator.events_at(31) is [:went_silent(0), :offered(_), :offered(_)]
}

const impatient = Timing { ..timing, report_timeout: 20 }

test "the timeout counts from the start, and comes before that tick's silences and offers" {
  var allocator = Allocator(2, 4, 1, impatient, 100)
  allocator.hear(1, idle, 101)
  allocator.hear(2, Report { ..idle, epoch: 1 }, 110)
  allocator.hear(3, idle, 110)
  expect allocator.events_at(119).is_empty()
  expect allocator.events_at(120) is [:rebuilt(_, [0, 2]), :went_silent(1), :offered(decision)]
    and decision.machine == 3
    and decision.total == capacity.times(2)
}

test "a missing machine is called in its place among the orders, until it reports in this epoch" {
  var allocator = Allocator(2, 3, 1, impatient, 0), out = Outbox {}
  allocator.hear(1, idle, 21)
  expect allocator.events_at(21) is [:rebuilt(_, [0, 2]), :offered(_)]
  allocator.receive_answer(1, acceptance, 23, edit out)
  poll = Orders { epoch: 2 }
  orders = Orders { epoch: 2, launches: [Launch { ..launch, accepted: 23 }] }
  expect allocator.sent_at(25)[..3] == [:orders(0, poll), :orders(1, orders), :orders(2, poll)]

  out = Outbox {}
  allocator.receive_report(0, Report { ..idle, epoch: 1 }, 26, edit out)
  for _ in 0..2 { allocator.receive_report(2, idle, 26, edit out) }
  expect out.events == [:joined(2, [])]
  expect allocator.events_at(26) is [:offered(decision)] and decision.machine == 2
  expect allocator.sent_at(30) is [:orders(0, _), :orders(1, _), :statement(0, told)]
    and told.missing.keys() == [0]
}

test "after a restart, the tick of the rebuilding ends with one statement for each team" {
  now = Tick(each(2, 5))  // Tick 5 is a heartbeat.
  var allocator = Allocator(2, 1, 2, timing, 0)
  allocator.hear(0, idle, now)
  expect allocator.sent_at(now) is [:offer(1, _), :statement(0, _), :statement(1, told)]
    and told.open.has(first)
  expect allocator.sent_at(now + 1).is_empty()
}

test "a rebuilding by the timeout sends statements too, but no calls, and a join sends neither" {
  var allocator = Allocator(2, 2, 1, Timing { ..timing, report_timeout: 3 }, 0)
  allocator.hear(0, idle, 2)
  expect allocator.sent_at(3) is [:offer(0, _), :statement(0, _)]
  allocator.hear(1, idle, 4)
  expect allocator.sent_at(4) is [:offer(0, _)]
}

test "the first epoch's rebuilding sends no statements" {
  var allocator = Allocator(1, 1, 2, timing, 0)
  allocator.hear(0, Report { ..idle, epoch: 1 }, 2)
  expect allocator.sent_at(2) is [:offer(0, _)]
}

test "a saving ends after three heartbeats with no request, and an old one counts as heard" {
  small = Launch {
    id: OfferId { epoch: 1, number: 1 },
    team: 0,
    batch: Batch { ..batch, size: Resources { cpus: 1 } },
    accepted: 0,
  }

  request = Request { sent: 1, need: :at_least(capacity, 5) }
  saving = Saving { team: 1, machine: 0, due: 50 }
  var allocator = Allocator(2, 1, 2, Timing { ..timing, patience: 1 }, 0)
  allocator.hear(0, Report { ..idle, running: [small] }, 2)
  allocator.receive_request(1, request, 2)
  expect allocator.events_at(2) is [:offered(_)]

  allocator.receive_request(1, Request { ..request, sent: Tick(each(0, 1)) }, 10)
  expect allocator.events_at(10).has(:saved(saving, none))
  allocator.hear(0, Report { ..idle, running: [small] }, 15)
  expect allocator.events_at(25).is_empty()
  expect allocator.events_at(26) is [:no_longer_saved(ended), :offered(_)] and ended == saving

  // The silent team is still offered the machine once its task fits.
  allocator.hear(0, Report { ..idle, last_launch: small.id }, 51)
  expect allocator.events_at(51) is [:expired(_, _), :offered(next)] and next.offer.team == 1
}
