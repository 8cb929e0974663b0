import ./protocol { Batch, Timing }

const capacity = Resources { cpus: 4, memory: 8 }
const idle = Report { epoch: 2, capacity }
const batch = Batch { tasks: 1, size: Resources { cpus: 1, memory: 1 }, duration: 9 }
const timing = Timing { offer_timeout: 5, cooldown: 3 }
const anything: List<Need> = [:unknown, :unknown]

fn round_at(now: Tick, needs: [Need]) -> Round { Round { needs, savings: [], now, timing } }

fn Books.offer_to(edit self, machine: MachineId, needs: [Need] = anything) -> TeamId? {
  @make_offer(machine, round_at(0, needs))?.offer.team
}

fn acceptance(number: Int, team: TeamId) -> Answer {
  Answer { offer: OfferId { epoch: 2, number }, team, batch }
}

// Team 0 has one small task on this machine, which is its third, from before the restart.
fn busy() -> Report {
  launch = Launch { id: OfferId { epoch: 1, number: 8 }, team: 0, batch, accepted: 0 }
  Report { ..idle, running: [launch], last_launch: launch.id, started: Map.of_pairs([(0, 3)]) }
}

fn rebuilt() -> Books { Books.from_reports(2, [busy(), idle, idle], 2, 0) }

test "the books are rebuilt from what the machines report" {
  books = rebuilt()
  expect books.total == Resources { cpus: 12, memory: 24 }
  expect books.accounts
    == [Account { held: batch.size, launched: Placements([(0, 3)]) }, Account {}]
  expect books.ledgers[0].free == Resources { cpus: 3, memory: 7 }
}

test "a missing machine isn't offered or counted until it joins the books" {
  var books = Books.from_reports(2, [none, idle, none], 2, 0)
  expect books.missing() == [0, 2] and books.total == capacity
  expect books.offer_to(0) is none
  expect books.answer(0, acceptance(1, 0), 1) == :withdrawn

  books.join(0, busy())
  expect books.missing() == [2] and books.total == capacity.times(2)
  expect books.accounts == rebuilt().accounts
  expect books.ledgers[0].launches[0].due_to_end() == 9
  expect books.offer_to(0) == 1
}

test "an outstanding offer counts toward a share until it's recovered" {
  var books = rebuilt()
  expect books.offer_to(1) == 1
  expect books.offer_to(2) == 0
  expect books.offer_to(2) is none

  expect books.expire(2, 5)?.offer.team == 0
  expect books.accounts[0].held == batch.size
}

test "a team is only offered what it could use" {
  var books = rebuilt()
  expect books.offer_to(0, [:nothing_waiting, :at_least(capacity, 9)]) is none
  expect books.offer_to(0, [:unknown, :at_least(capacity, 9)]) == 0
  expect books.offer_to(1, [:unknown, :at_least(capacity, 9)]) == 1
}

test "an acceptance from before the restart launches nothing, though its number is in use again" {
  var books = rebuilt()
  expect books.offer_to(1) == 1
  stale = Answer { ..acceptance(1, 1), offer: OfferId { epoch: 1, number: 1 } }
  expect books.answer(1, stale, 1) == :withdrawn
  expect books.answer(1, acceptance(1, 1), 1) == :launched(batch)
  expect books.answer(1, acceptance(1, 1), 1) == :withdrawn
  expect books.accounts[1]
    == Account { held: batch.size, launched: Placements([(1, 1)]), last_offer: 1 }
}

test "a finished launch no longer counts toward a share" {
  var books = rebuilt()
  expect books.settle(0, Report { ..idle, last_launch: OfferId { epoch: 1, number: 8 } }).size == 1
  expect books.accounts[0] == Account { launched: Placements([(0, 3)]) }
}

test "a team that declines a machine sits out there for the cooldown, and nowhere else" {
  var books = rebuilt()
  needs: List<Need> = [:nothing_waiting, :unknown]
  expect books.offer_to(1, needs) == 1
  expect books.answer(1, Answer { ..acceptance(1, 1), batch: none }, 2) == :declined
  expect books.make_offer(2, round_at(2, needs)) is not none
  expect books.make_offer(1, round_at(4, needs)) is none
  expect books.make_offer(1, round_at(5, needs)) is not none
}

test "a team is let off its first expiry on each machine, and not the next" {
  var books = rebuilt()
  needs: List<Need> = [:nothing_waiting, :unknown]
  for (machine, is_let_off) in [(1, true), (2, true), (1, false)] {
    expect books.offer_to(machine, needs) == 1
    expect books.expire(machine, 5)?.is_let_off == is_let_off
  }
}

test "teams that ignore offers can't take turns with a machine, even with a short cooldown" {
  var books = Books.from_reports(2, [idle], 3, 0), offered = List<TeamId>()
  _ = books.make_offer(0, round_at(0, [:unknown, :nothing_waiting, :nothing_waiting]))
  _ = books.answer(0, acceptance(1, 0), 0)

  // Team 0 now has the highest share, and teams 1 and 2 never answer. Each is let off once.
  for now in 0..=20 {
    _ = books.expire(0, now)
    if books.make_offer(0, round_at(now, [:unknown, :unknown, :unknown])) is some(decision) {
      offered.push(decision.offer.team)
    }
  }

  expect offered == [1, 2, 1, 2, 0]
}

// Who is excluded from an offer of an idle machine at tick 0, when the line is in the teams' order.
fn exclusions(needs: [Need], savings: [Saving]) -> List<Exclusion?> {
  var books = Books.from_reports(1, [idle, idle], needs.size, 0)
  decision =
    books.make_offer(0, Round { needs, savings, now: 0, timing }) else panic("no offer was made")
  decision.standings.map(standing => standing.exclusion)
}

test "a team that hasn't been heard from is held back by any saver ahead of it on that machine" {
  saving = Saving { team: 1, machine: 0, due: 1000 }
  needs: List<Need> = [:unknown, :at_least(capacity, 9), :unknown]
  expect exclusions(needs, [saving]) == [none, none, :saved_for(1)]
  expect exclusions(needs, [Saving { ..saving, machine: 1 }]) == [none, none, none]
}

test "a row names the first saver in line whose room the team could delay" {
  savings = [(2, 20), (1, 40), (0, 30)].map(((team, due)) => Saving { team, machine: 0, due })
  needs = [1, 1, 1, 15, 16, 25, 26].map(duration => Need.at_least(capacity, duration))
  expect exclusions(needs, savings)[3..] == [none, :saved_for(2), :saved_for(2), :saved_for(0)]
}

test "a launch that's due to have ended keeps its room, but doesn't count during a silence" {
  var books = rebuilt()
  books.recount_shares(0, 8)
  expect books.accounts[0].held == batch.size
  for now in 9..=10 {
    books.recount_shares(0, now)
    expect books.accounts[0].held.is_empty() and books.ledgers[0].free == rebuilt().ledgers[0].free
  }

  // Once the machine is heard from, the launch counts again unless it has finished.
  has_finished = each(false, true)
  _ = books.settle(0, if has_finished { Report { ..busy(), running: [] } } else { busy() })
  books.recount_shares(0, none)
  expect books.accounts[0].held == if has_finished { Resources {} } else { batch.size }
}
