import ./ranges { Handful }

const task = Resources { cpus: 1, memory: 4 }
const workload = Workload { task, tasks: 3, duration: 10 }

fn offer(number: Int, size: Resources = Resources { cpus: 8, memory: 9 }) -> Offer {
  Offer { id: OfferId { epoch: 1, number }, machine: 0, size }
}

// Returns the number of tasks in each answer that goes out in this tick, with 0 for a decline.
fn Team.answers(edit self, offers: [Offer], now: Tick) -> List<Int> {
  var out = Outbox {}
  for each in offers { @receive_offer(each, now, edit out) }
  @tick(now, edit out)
  out.messages.filter_map(message => {
    if message is :answer(_, answer) { Int(answer.batch?.tasks else 0) } else { none }
  })
}

test "a team takes what fits of each offer, until it has nothing waiting" {
  var team = Team(0, workload, Habits { per_offer: 5 }, 5)
  expect team.answers([offer(1), offer(1), offer(2), offer(3)], 1) == [2, 1, 0]
}

test "it declines an offer that's too small, on a machine that it avoids, or before it has work" {
  var team = Team(0, Workload { ..workload, arrives: 5 }, Habits { avoids: [1] }, 5)
  expect team.answers([offer(1)], 4) == [0]
  small = offer(2, Resources { cpus: 8, memory: 3 })
  expect team.answers([small, Offer { ..offer(3), machine: 1 }, offer(4)], 5) == [0, 0, 1]
}

test "a careless team ignores some offers, and answers the others late" {
  var team = Team(0, workload, Habits { answer_delay: 3, ignores_every: 2 }, 5)
  expect team.answers([offer(1), offer(2), offer(3)], 1).is_empty()
  expect team.answers([], 3).is_empty()
  expect team.answers([], 4) == [1, 1]
}

test "an offer that was ignored or declined isn't taken up when the network repeats it" {
  var careless = Team(0, workload, Habits { ignores_every: 2 }, 5)
  expect careless.answers([offer(1), offer(1), offer(2), offer(2)], 1) == [1]

  var early = Team(0, Workload { ..workload, arrives: 5 }, Habits {}, 5)
  expect early.answers([offer(1)], 4) == [0]
  expect early.answers([offer(1)], 5).is_empty()
}

test "an overtaken offer is only skipped if the later one was of the same machine" {
  var team = Team(0, workload, Habits {}, 5)
  expect team.answers([offer(3), offer(2)], 1) == [1]
  expect team.answers([Offer { ..offer(1), machine: 1 }], 2) == [1]
}

test "tasks wait again only once a statement shows that they weren't launched" {
  var team = Team(0, workload, Habits { per_offer: 2 }, 5)
  expect team.answers([offer(1), offer(2)], 1) == [2, 1]

  team.receive_statement(Statement {
    sent: 2,
    last_offer: offer(1).id,
    open: Set.of([offer(1).id]),
  })

  expect team.waiting(3) == 0
  team.receive_statement(Statement {
    sent: 9,
    launched: Placements([(0, 1)]),
    last_offer: OfferId { epoch: 2 },
  })

  expect team.waiting(10) == 2
  team.receive_statement(Statement { sent: 5, last_offer: offer(2).id })
  expect team.waiting(11) == 2
}

test "tasks for a missing machine stay as they were, while those for the others are settled" {
  var team = Team(0, Workload { ..workload, tasks: 10 }, Habits {}, 5)
  team.receive_statement(Statement { sent: 1, launched: Placements([(0, 2), (1, 3)]) })
  expect team.answers([offer(1), Offer { ..offer(2), machine: 1 }], 2) == [1, 1]
  expect team.waiting(2) == 3

  // Machine 0 only ever started one task. Machine 1 may have started all four.
  without_one = Statement {
    launched: Placements([(0, 1)]),
    last_offer: OfferId { epoch: 2 },
    missing: Frozen.of(Set.of([1])),
  }

  for sent in [5, 10] {
    team.receive_statement(Statement { ..without_one, sent })
    expect team.waiting(sent) == 5
  }

  // It turns out to have started none.
  team.receive_statement(Statement { ..without_one, sent: 15, missing: Frozen.of(Set()) })
  expect team.waiting(15) == 9
}

test "it tells the allocator its need when that changes, and at each heartbeat" {
  var team = Team(0, Workload { ..workload, arrives: 2 }, Habits { avoids: [3] }, 5)
  var out = Outbox {}
  for now in 0..=6 { team.tick(now, edit out) }
  expect out.messages == [
    :request(0, Request { sent: 0, need: :nothing_waiting, avoids: [3] }),
    :request(0, Request { sent: 2, need: :at_least(task, 10), avoids: [3] }),
    :request(0, Request { sent: 5, need: :at_least(task, 10), avoids: [3] }),
  ]
}

type Arrival = offer_of(number: Handful) | statement_up_to(number: Handful)

// The offers are of two machines and several sizes, and arrive in any order.
test "a team does just the same if the network repeats its offers" (
  arrivals: List<Arrival>,
  arrives: Handful,
  ignores_every: Handful?,
  avoids_one: Bool,
) {
  habits = Habits {
    ignores_every: ignores_every.map(period => Positive(period)),
    avoids: if avoids_one { [1] } else { [] },
  }

  var plain = Team(0, Workload { ..workload, arrives }, habits, 5), plain_out = Outbox {}
  var echoed = copy plain, echoed_out = Outbox {}, heard = Set<Handful>()
  for now, arrival in arrivals {
    match arrival {
      :offer_of(number) => {
        each = Offer {
          ..offer(number, Resources { cpus: 1, memory: 2 * number }),
          machine: number % 2,
        }

        if heard.add(number) { plain.receive_offer(each, now, edit plain_out) }
        echoed.receive_offer(each, now, edit echoed_out)
      }
      :statement_up_to(number) => {
        statement = Statement { sent: now, last_offer: offer(number).id }
        plain.receive_statement(statement)
        echoed.receive_statement(statement)
      }
    }

    plain.tick(now, edit plain_out)
    echoed.tick(now, edit echoed_out)
    expect echoed_out == plain_out
  }
}
