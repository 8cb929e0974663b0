const whole = Resources { cpus: 8, memory: 32 }
const first = OfferId { epoch: 1, number: 1 }
const batch = Batch { tasks: 2, size: Resources { cpus: 2, memory: 8 }, duration: 5 }
const acceptance = Answer { offer: first, team: 0, batch }
const launch = Launch { id: first, team: 0, batch, accepted: 11 }

// An idle machine, all of which is on offer to team 0 from tick 10 until tick 15.
fn on_offer() -> Ledger {
  var ledger = Ledger.from_report(Report { epoch: 1, capacity: whole })
  _ = ledger.open_offer(first, 0, 10, Timing { offer_timeout: 5 })
  ledger
}

test "accepting part of an offer frees the rest" {
  var ledger = on_offer()
  expect ledger.free.is_empty()
  expect ledger.answer(acceptance, 14) == :launched(batch)
  expect ledger.free == Resources { cpus: 6, memory: 24 }
  expect ledger.unconfirmed() == [Launch { ..launch, accepted: 14 }]
}

test "a declined offer is recovered, and can't be accepted afterward" {
  var ledger = on_offer()
  expect ledger.answer(Answer { ..acceptance, batch: none }, 11) == :declined
  expect ledger.answer(acceptance, 12) == :withdrawn
  expect ledger.free == whole
}

test "an ignored offer is recovered at its deadline" {
  var ledger = on_offer()
  expect ledger.expire(14) is none
  expect ledger.expire(15)?.offer.id == first
  expect ledger.free == whole
}

test "an acceptance at the deadline is too late, even before the offer is recovered" {
  var ledger = on_offer()
  expect ledger.answer(acceptance, 15) == :withdrawn
  expect ledger.launches.is_empty()
}

test "an acceptance of another offer, by another team or of too much launches nothing" {
  var ledger = on_offer()
  earlier = OfferId { epoch: 0, number: 1 }
  large = Batch { ..batch, size: Resources { cpus: 1, memory: 33 } }
  expect ledger.answer(Answer { ..acceptance, offer: earlier }, 11) == :withdrawn
  expect ledger.answer(Answer { ..acceptance, team: 1 }, 11) == :withdrawn
  expect ledger.answer(Answer { ..acceptance, batch: large }, 11) == :too_large
  expect ledger == on_offer()
}

test "a launch is freed only once the machine has started it and finished it" {
  var ledger = on_offer()
  _ = ledger.answer(acceptance, 11)
  before = Report { epoch: 1, capacity: whole }
  during = Report { ..before, running: [launch], last_launch: first }
  after = Report { ..before, last_launch: first }

  expect ledger.settle(before).is_empty() and ledger.unconfirmed() == [launch]
  expect ledger.settle(during).is_empty() and ledger.unconfirmed().is_empty()
  expect ledger.settle(before).is_empty() and ledger.unconfirmed().is_empty()
  expect ledger.settle(after) == [launch]
  expect ledger.settle(during).is_empty() and ledger.settle(after).is_empty()
  expect ledger.free == whole
}

test "only an offer that makes its team sit out lengthens a cooldown, even one that has run out" {
  timing = Timing { offer_timeout: 5, cooldown: 9 }
  var ledger = on_offer()
  expect ledger.answer(Answer { ..acceptance, batch: none }, 11) == :declined

  // Team 0 sits out until tick 20. Team 1 accepts, is let off, and then declines after 4 ticks.
  ids = [2, 3, 4].map(number => OfferId { epoch: 1, number })
  _ = ledger.open_offer(ids[0], 1, 11, timing)
  expect ledger.answer(Answer { offer: ids[0], team: 1, batch }, 13) == :launched(batch)
  _ = ledger.open_offer(ids[1], 1, 13, timing)
  expect ledger.expire(18)?.is_let_off == true
  _ = ledger.open_offer(ids[2], 1, 18, timing)
  expect ledger.is_sitting_out(0, 19, timing) and not ledger.is_sitting_out(0, 20, timing)
  expect ledger.answer(Answer { offer: ids[2], team: 1, batch: none }, 22) == :declined
  expect ledger.is_sitting_out(0, 23, timing) and not ledger.is_sitting_out(0, 24, timing)
  expect ledger.is_sitting_out(1, 30, timing) and not ledger.is_sitting_out(1, 31, timing)
}
