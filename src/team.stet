// The rules that a team's scheduler follows. It knows nothing of other teams, or of shares.
import ./fairness { TeamId }
import ./outbox { Outbox, PassUpReason }
import ./placements { Placements }
import ./protocol {
  Answer, Batch, MachineId, Need, Offer, OfferId, Positive, Request, Statement, Tick,
}
import ./resources { Amount, Resources }

// A team's tasks are all alike, so counting them is enough to run each once.
pub data Workload { task: Resources, tasks: Amount, duration: Positive, arrives: Tick = 0 }

pub data Habits {
  per_offer: Positive = 1,  // The most tasks that it launches from one offer.
  answer_delay: Tick = 0,
  ignores_every: Positive? = none,  // With 3, it ignores every third offer that it gets.
  avoids: List<MachineId> = [],
}

// Tasks that are set aside for an acceptance, until a statement shows whether they were launched.
data Promise { offer: OfferId, machine: MachineId, tasks: Positive }

data DelayedAnswer { machine: MachineId, answer: Answer, decided: Tick }

pub type Team {
  id: TeamId,
  workload: Workload,
  habits: Habits,
  heartbeat: Positive,
  last_statement: Tick = 0,  // When the latest one was sent.
  // For each machine, as of the latest statement that had it in the books.
  launched: Placements = Placements(),
  promises: List<Promise> = [],
  promised_tasks: Int = 0,
  delayed: Deque<DelayedAnswer> = Deque(),
  offers_seen: Int = 0,
  latest_offers: Map<MachineId, OfferId> = Map(),
  last_need: Need = :unknown,
}
  claim @promised_tasks == @promises.sum(promise => promise.tasks)
  claim every method {
    every offer: Offer {
      if (old self).is_past(offer) { @is_past(offer) }
    }
  }

// Whether the team has already had this offer, or a later one of its machine. A machine has one
// offer out at a time, so one that was overtaken has been withdrawn.
fn Team.is_past(self, offer: Offer) -> Bool {
  @latest_offers.get(offer.machine) is some(latest) and offer.id <= latest
}

pub fn Team.new(id: TeamId, workload: Workload, take habits: Habits, heartbeat: Positive) -> Team {
  Team { id, workload, habits, heartbeat }
}

fn Team.waiting(self, now: Tick) -> Int {
  if now < @workload.arrives { return 0 }
  @workload.tasks - @launched.total - @promised_tasks
}

pub fn Team.receive_statement(edit self, statement: Statement) {
  // Tasks that were launched on a missing machine, or set aside for it, stay that way.
  claim every machine, tasks in old @launched.by_machine.value {
    if statement.missing.has(machine) and not statement.launched.by_machine.value.has(machine) {
      @launched.by_machine.value.get(machine) == tasks
    }
  }

  claim every promise in old @promises {
    if statement.missing.has(promise.machine) { @promises.has(promise) }
  }

  // An older one may count fewer launches, and the promises that stood for them are gone.
  if statement.sent < @last_statement { return }
  @last_statement = statement.sent

  // A missing machine may have started its tasks. If they went back to waiting, they'd run twice.
  earlier = replace(edit @launched, statement.launched)
  if not statement.missing.is_empty() {
    for machine, tasks in earlier.by_machine.value {
      if statement.missing.has(machine) { @launched.add(machine, tasks) }
    }
  }

  @promises.retain(promise => not statement.covers(promise.offer, promise.machine))
  @promised_tasks = @promises.sum(promise => promise.tasks)
}

pub fn Team.receive_offer(edit self, offer: Offer, now: Tick, edit out: Outbox) {
  // A team decides on each offer once, however often the network repeats it.
  claim @is_past(offer)
  claim if (old self).is_past(offer) {
    identical(self, old self) and identical(out, old out)
  } else {
    @offers_seen == old @offers_seen + 1
  }

  if @is_past(offer) { return }
  @latest_offers[offer.machine] = offer.id
  @offers_seen += 1
  batch: Batch? = @batch_for(offer, now) catch reason {
    out.record(:passed_up(@id, offer, reason))
    if reason is :ignoring { return }
    none
  }

  if batch is some(accepted) {
    @promises.push(Promise { offer: offer.id, machine: offer.machine, tasks: accepted.tasks })
    @promised_tasks += accepted.tasks
  }

  answer = Answer { offer: offer.id, team: @id, batch }
  @delayed.push_back(DelayedAnswer { machine: offer.machine, answer, decided: now })
}

// The part of an offer that the team wants.
fn Team.batch_for(self, offer: Offer, now: Tick) -> Batch {
  claim if succeeds {
    result.size.fits_in(offer.size) and result.tasks <= @waiting(now)
  }

  if @habits.ignores_every is some(period) and @offers_seen % period == 0 {
    fail PassUpReason.ignoring
  }

  waiting = @waiting(now)
  if waiting <= 0 { fail PassUpReason.no_work }
  if @habits.avoids.has(offer.machine) { fail PassUpReason.avoided_machine }
  tasks = @workload.task.count_in(offer.size, min(waiting, @habits.per_offer))
  if tasks == 0 { fail PassUpReason.too_small }
  Batch { tasks, size: @workload.task.times(tasks), duration: @workload.duration }
}

pub fn Team.tick(edit self, now: Tick, edit out: Outbox) {
  claim if (old out).has_no_offers() { out.has_no_offers() }

  // It asks for room just when it has a task that's neither launched nor set aside.
  spec is_waiting = now >= old @workload.arrives
    and old @launched.total + (old @promises).sum(promise => promise.tasks) < old @workload.tasks
  spec truth = Request {
    sent: now,
    need: if is_waiting {
      :at_least(old @workload.task, old @workload.duration)
    } else {
      :nothing_waiting
    },
    avoids: old @habits.avoids,
  }

  claim every message in out.messages {
    if message is :request(_, _) and not (old out.messages).has(message) {
      message == :request(@id, truth)
    }
  }

  claim if now % @heartbeat == 0 { out.messages.has(:request(@id, truth)) }

  need: Need = if @waiting(now) > 0 {
    :at_least(@workload.task, @workload.duration)
  } else {
    :nothing_waiting
  }

  if need != @last_need or now % @heartbeat == 0 {
    out.send(:request(@id, Request { sent: now, need, avoids: @habits.avoids }))
  }

  @last_need = need

  while @delayed.first() is some(next) and now - next.decided >= @habits.answer_delay {
    out.send(:answer(next.machine, next.answer))
    _ = @delayed.pop_front()
  }
}
