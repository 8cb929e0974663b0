import ./protocol { Answer, Offer, OfferId, Orders, Report, Request, Statement }
import ./resources { Resources }

fn request(team: Size, sent: Tick) -> Message { :request(team, Request { sent }) }

// Has team 0 send a message in each of 1,000 ticks. Returns when each arrival was sent and arrived.
fn trips(conditions: Conditions, seed: Int = 1) -> List<(Tick, Tick)> {
  var network = Network(conditions, [], seed), arrived = List<(Tick, Tick)>()
  for now in 0..1100 {
    for message in network.deliver(now) {
      if message is :request(_, request) { arrived.push((request.sent, now)) }
    }

    if now < 1000 { _ = network.send(request(0, now), now) }
  }

  arrived
}

test "by default each message arrives once, in the next tick" {
  expect trips(Conditions {}) == List.filled_by(1000, sent => (Tick(sent), Tick(sent + 1)))
}

test "messages are lost and repeated at the given rates" {
  expect 650 < trips(Conditions { loss_percent: 30 }).size < 750
  expect trips(Conditions { loss_percent: 100 }).is_empty()
  expect trips(Conditions { duplicate_percent: 100 }).size == 2000
}

test "delays vary within their bounds, so messages overtake each other" {
  slow = Conditions { min_delay: 2, max_delay: 6 }
  delays = trips(slow).map(((sent, arrived)) => arrived - sent)
  expect delays.min() == 2 and delays.max() == 6
  expect not trips(slow).is_sorted()
  expect trips(slow) == trips(slow) and trips(slow) != trips(slow, 2)
}

test "a delay can be as long as a number can be" {
  expect trips(Conditions { min_delay: Int.max_value(), max_delay: Int.max_value() }).is_empty()
}

test "a cut loses one node's messages for just its span" {
  cut = Cut { node: :team(1), span: Span { at: 2, ticks: 2 } }
  var network = Network(Conditions {}, [cut], 1)
  for now in 0..6 {
    expect network.send(request(0, now), now) == :on_its_way
    expect (network.send(request(1, now), now) == :lost) == (now is 2 | 3)
  }
}

test "a cut loses what's sent to its node and from it, and nothing else" {
  messages: List<Message> = [
    :orders(0, Orders { epoch: 1 }),
    :report(0, Report { epoch: 1, capacity: Resources {} }),
    :offer(1, Offer { id: OfferId {}, machine: 0, size: Resources {} }),
    :statement(1, Statement {}),
    request(1, 0),
    :answer(0, Answer { offer: OfferId {}, team: 1, batch: none }),
  ]
  cases: List<(Node, List<Message>)> = [
    (:machine(0), messages[..2]),
    (:team(1), messages[2..]),
    (:machine(1), []),
    (:team(0), []),
  ]
  for (node, lost) in cases {
    var network = Network(Conditions {}, [Cut { node, span: Span { at: 0, ticks: 1 } }], 1)
    expect messages.filter(message => network.send(message, 0) is :lost) == lost
  }
}
