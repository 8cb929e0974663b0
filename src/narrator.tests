import ./ledger { OpenOffer }
import ./protocol { Batch, Offer, Orders, Report, Request, Statement }
import ./savings { Saving }
import ./scenario { MachinePlan, TeamPlan }
import ./team { Workload }

const size = Resources { cpus: 2, memory: 6 }
const id = OfferId { epoch: 2, number: 7 }
const batch = Batch { tasks: 3, size, duration: 9 }
const launch = Launch { id, team: 1, batch, accepted: 0 }
const offer = Offer { id, machine: 2, size }
const acceptance = Answer { offer: id, team: 1, batch }
const decline = Answer { ..acceptance, batch: none }
const earlier = OfferId { epoch: 1, number: 7 }

// In epoch 2. The events are about team 1 and machine 2, so a wrong name can't pass for the right.
fn line(event: Event) -> Text {
  workload = Workload { task: size, tasks: 1, duration: 1 }
  var narrator = Narrator(Scenario {
    machines: ["wide", "small", "deep"].map(name => MachinePlan { name, capacity: size }),
    teams: ["cache", "web", "etl"].map(name => TeamPlan { name, workload }),
  })

  narrator.remember(:booted(2))
  narrator.headline(event) else ""
}

test "the log tells of launches and of the books" {
  expect line(:started(2, launch)) == "deep starts 3 tasks for web, from offer 2.7"
  expect line(:finished(2, launch)) == "deep finishes 3 tasks for web, from offer 2.7"
  expect line(:freed(2, launch)) == "the books free 2 cpus and 6 GB on deep, from offer 2.7"
  expect line(:went_silent(2)) == "deep has gone silent, so it isn't offered"
  expect line(:heard_again(2)) == "deep is heard from again"
  small = Holding { team: 2, size: Resources { memory: 1 } }
  expect line(
    :rebuilt([Holding { team: 0, size }, Holding { team: 1, size: Resources {} }, small], [])
  ) == "the books are rebuilt: cache uses 2 cpus and 6 GB; etl uses 0 cpus and 1 GB"
}

test "the log tells which machines are missing, and what's running on one that joins" {
  expect line(:rebuilt([], [0, 2]))
    == "the books are rebuilt without wide, deep: nothing is running"
  expect line(:joined(2, [])) == "deep joins the books: nothing is running"
  expect line(:joined(2, [Holding.of(launch), Holding { team: 0, size }, Holding.of(launch)]))
    == "deep joins the books: cache uses 2 cpus and 6 GB; web uses 4 cpus and 12 GB"
}

test "the log tells what came of an offer" {
  expect line(:answered(2, acceptance, :launched(batch)))
    == "web accepts 2 cpus and 6 GB of offer 2.7, for 3 tasks"
  expect line(:answered(2, decline, :declined)) == "offer 2.7 is recovered, as web declined it"
  expect line(:answered(2, acceptance, :withdrawn))
    == "web accepts offer 2.7, which is no longer open, so this launches nothing"
  expect line(:answered(2, Answer { ..decline, offer: earlier }, :withdrawn))
    == "web declines offer 1.7, which is from before the restart"
  expect line(:answered(2, acceptance, :too_large))
    == "web accepts more than offer 2.7 has, so this launches nothing"

  open = OpenOffer { id, team: 1, size, made: 0, timeout: 8 }
  expect line(:expired(2, Expiry { offer: open, is_let_off: false }))
    == "offer 2.7 is withdrawn, with no answer from web in time"
  expect line(:expired(2, Expiry { offer: open, is_let_off: true }))
    == "offer 2.7 is withdrawn, with no answer from web in time, but web is let off"
}

test "the log tells when a saving starts, moves and ends" {
  saving = Saving { team: 1, machine: 2, due: 40 }
  expect line(:saved(saving, none)) == "deep is saved for web, with room due at tick 40"
  expect line(:saved(saving, 0))
    == "deep is saved for web instead of wide, with room due at tick 40"
  expect line(:no_longer_saved(saving)) == "deep is no longer saved for web"
}

test "the log tells why a team passes up an offer" {
  expect PassUpReason.all.map(reason => line(:passed_up(1, offer, reason))) == [
    "web ignores offer 2.7",
    "web turns down offer 2.7, as it has no waiting tasks",
    "web turns down offer 2.7, as it avoids that machine",
    "web turns down offer 2.7, as its task doesn't fit",
  ]
}

test "the log tells of lost messages, except those that each heartbeat repeats" {
  expect line(:lost(:offer(1, offer))) == "lost: offer 2.7, on its way to web"
  expect line(:lost(:answer(2, acceptance))) == "lost: web's answer to offer 2.7"
  expect line(:lost(:orders(2, Orders { epoch: 2 }))) == "lost: a call for deep's report"
  next = Launch { ..launch, id: OfferId { epoch: 2, number: 9 } }
  expect line(:lost(:orders(2, Orders { epoch: 2, launches: [launch, next] })))
    == "lost: orders for deep to launch offer 2.7, offer 2.9"

  expect line(:lost(:report(2, Report { epoch: 2, capacity: size }))) == ""
  expect line(:lost(:request(1, Request {}))) == ""
  expect line(:lost(:statement(1, Statement {}))) == ""
}
