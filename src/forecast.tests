import ./protocol { Answer, Batch, Launch, OfferId, Positive, Report, Timing }
import ./resources { Amount }

const capacity = Resources { cpus: 8, memory: 8 }

fn batch_of(cpus: Amount, memory: Amount, duration: Positive) -> Batch {
  Batch { tasks: 1, size: Resources { cpus, memory }, duration }
}

// Takes the team, the tick and the batch of each acceptance.
fn after(acceptances: [(TeamId, Tick, Batch)]) -> Ledger {
  var ledger = Ledger.from_report(Report { epoch: 1, capacity })
  for number, (team, now, batch) in acceptances {
    id = OfferId { epoch: 1, number: number + 1 }
    _ = ledger.open_offer(id, team, now, Timing {})
    expect ledger.answer(Answer { offer: id, team, batch }, now) == :launched(batch)
  }

  ledger
}

// When team 0's room is due.
fn due(ledger: Ledger, cpus: Amount, memory: Amount, now: Tick) -> LongTick? {
  Forecast(ledger).room_due(0, Resources { cpus, memory }, now)
}

test "room is due once enough of both resources is, in whatever order the launches began" {
  ledger =
    after([(1, 2, batch_of(3, 1, 50)), (2, 4, batch_of(1, 6, 26)), (1, 6, batch_of(2, 0, 4))])
  expect due(ledger, 2, 1, 7) == 7
  expect due(ledger, 4, 1, 7) == 10
  expect due(ledger, 4, 2, 7) == 30
  expect due(ledger, 8, 8, 7) == 52
  expect due(ledger, 9, 1, 7) is none
}

test "room is never due in the past, though a launch is overdue" {
  expect due(after([(1, 2, batch_of(8, 8, 5))]), 1, 1, 40) == 40
}

test "a team's own launches never end" {
  ledger = after([(0, 2, batch_of(3, 1, 1)), (1, 4, batch_of(4, 1, 20))])
  expect due(ledger, 3, 1, 9) == 24
  expect due(ledger, 6, 1, 9) is none
}

test "an open offer doesn't count" {
  var ledger = after([(1, 2, batch_of(3, 1, 50))])
  _ = ledger.open_offer(OfferId { epoch: 1, number: 2 }, 1, 2, Timing {})
  expect due(ledger, 5, 7, 3) == 3
  expect due(ledger, 6, 7, 3) == 52
}

test "a launch from before a restart counts its duration from its acceptance, however long it is" {
  most = Int.max_value()
  id = OfferId { epoch: 1, number: 1 }
  launch = Launch { id, team: 1, batch: batch_of(1, 1, most), accepted: 4 }
  report = Report { epoch: 2, capacity, running: [launch], last_launch: id }
  expect due(Ledger.from_report(report), 8, 8, 31) == i128(most) + 4
}
