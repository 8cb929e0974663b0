// The part of an audit that runs the plain model beside the allocator, and compares the two.
import ./model { Expected, Model }
import ./outbox { Event }
import ./protocol { MachineId, Message, Offer, OfferId }
import ./savings { Saving }
import ./scenario { Scenario }

pub type ModelAudit {
  scenario: Scenario,
  pub readonly epoch: Int = 0,
  pub readonly model: Model? = none,  // None while the allocator is down.
  pub readonly offers: Map<OfferId, Expected> = Map(),  // All that the model has made.
  in_flight: Set<OfferId> = Set(),  // Those that have neither arrived nor been lost.
  logged_as_silent: Set<MachineId> = Set(),
}

pub fn ModelAudit.new(scenario: Scenario) -> ModelAudit { ModelAudit { scenario } }

// Takes what arrived in this tick, what happened in it and the savings that stand after it.
pub fn ModelAudit.check_tick(
  edit self,
  arrivals: [Message],
  events: [Event],
  savings: [Saving],
  now: Int,
) {
  expected = @predict(arrivals, now)
  check_decisions(events, expected)
  lost = events.filter_map(event => if event is :lost(message) { message } else { none })
  @check_sending(expected, arrivals + lost, now)
  @check_who_is_let_off(events)
  @check_silences(events, now)
  expect savings.map(
    each => "m{each.machine} is saved for t{each.team}, with room due at tick {each.due}."
  ) == (@model?.savings(now) else [])
}

// Takes the model through a tick, and returns the offers that it makes.
fn ModelAudit.predict(edit self, arrivals: [Message], now: Int) -> List<Expected> {
  if @scenario.crashes.any(crash => crash.at == now) { @model = none }
  is_down = @scenario.crashes.any(crash => crash.at <= now < crash.at + crash.ticks)
  if @model is none and not is_down {
    @epoch += 1
    @model = Model(@scenario, @epoch, now)
  }

  edit allocator = @model else return []
  for message in arrivals { allocator.hear(message, now) }
  allocator.tick(now)
}

// The allocator decides on the model's offers and no others, in its order and for its reasons.
fn check_decisions(events: [Event], expected: [Expected]) {
  decisions = events.filter_map(event => if event is :offered(each) { each } else { none })
  expect decisions.map(each => (each.machine, each.offer.id, each.offer.team, each.offer.size))
    == expected.map(each => (each.machine, each.id, each.team, each.size))
  for at, decision in decisions {
    for team, candidate in expected[at].teams {
      expect decision.standings[team].held == candidate.held
      expect decision.standings[team].exclusion
        == if candidate.reason is :excluded(exclusion) { exclusion } else { none }
    }
  }
}

// Each of the model's offers is sent to its team, and no other offer is.
fn ModelAudit.check_sending(edit self, expected: [Expected], arrived_or_lost: [Message], now: Int) {
  for offer in expected {
    @offers[offer.id] = offer
    @in_flight.add(offer.id)
  }

  for message in arrived_or_lost {
    :offer(team, offer) = message else continue
    made = @offers.get(offer.id) else panic("sent an offer that wasn't to be made")
    expect team == made.team
    expect offer == Offer { id: made.id, machine: made.machine, size: made.size }
    _ = @in_flight.swap_remove(offer.id)
  }

  for id in @in_flight {
    expect now < @offers[id].made + @scenario.conditions.max_delay
  }
}

fn ModelAudit.check_who_is_let_off(self, events: [Event]) {
  for event in events {
    :expired(_, expiry) = event else continue
    expect @model?.lets_off(@offers[expiry.offer.id]) == expiry.is_let_off
  }
}

// Once there are books, the log has told of just the silences that the model has.
fn ModelAudit.check_silences(edit self, events: [Event], now: Int) {
  for event in events {
    match event {
      :went_silent(machine) => expect @logged_as_silent.add(machine)
      :heard_again(machine) => expect @logged_as_silent.swap_remove(machine)
      :crashed => @logged_as_silent.clear()
      else => {}
    }
  }

  some(allocator) = @model else return
  for machine in 0..@scenario.machines.size {
    expect @logged_as_silent.has(machine)
      == (allocator.has_books and allocator.is_silent(machine, now))
  }
}
