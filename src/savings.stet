// Which teams are starved, and which machine is saved for each of them.
import ./books { Decision }
import ./contact { Contact, is_silent_since }
import ./fairness { TeamId, is_ahead, place, places_are_in_line }
import ./forecast { Forecast, has_room_at, is_room_due }
import ./ledger { Ledger }
import ./outbox { Outbox }
import ./protocol { LongTick, MachineId, Need, Request, Tick, Timing }
import ./resources { Resources }

// `due` is when the team's room is due, as of the latest tick.
pub data Saving { team: TeamId, machine: MachineId, due: LongTick }

// One team's wait for room.
pub data Wait { passed_over: Int = 0, saving: Saving? = none }

// The machines, as a tick finds them after its expiries and before its offers.
pub data Cluster { ledgers: [Ledger], contacts: [Contact], now: Tick, timing: Timing }
  where contacts.size == ledgers.size

pub fn Wait.is_starved(self, timing: Timing) -> Bool {
  timing.patience is some(patience) and @passed_over >= patience
}

// The savings that stand, in the teams' order.
pub fn savings_in(waits: [Wait]) -> List<Saving> { waits.filter_map(wait => wait.saving) }

// Room is only saved for a starved team, so none is without patience.
pub spec fn are_savers_starved(waits: [Wait], timing: Timing) -> Bool {
  every team, wait in waits {
    if wait.saving is some(saving) { saving.team == team and wait.is_starved(timing) }
  }
}

// Counts an offer against the patience of each team that it passed over.
pub fn count_passed_over(edit waits: [Wait], decision: Decision) {
  require waits.size == decision.standings.size
  require decision.total.cpus > 0 and decision.total.memory > 0

  claim every team, wait in waits {
    is_passed_over = decision.standings[team].exclusion is some(:too_small)
      and is_ahead(decision.standings, team, decision.offer.team, decision.total)
    wait.saving == (old waits)[team].saving
      and wait.passed_over == (old waits)[team].passed_over + if is_passed_over { 1 } else { 0 }
  }

  proof places_are_in_line(decision.standings, decision.total)
  chosen = place(decision.standings, decision.offer.team, decision.total)
  for team, standing in decision.standings {
    if standing.exclusion is some(:too_small)
        and place(decision.standings, team, decision.total) < chosen {
      waits[team].passed_over += 1
    }
  }
}

// Ends, starts and moves savings, for one team after another.
pub fn review(
  edit waits: [Wait],
  requests: [Request],
  last_heard: [Tick?],
  cluster: Cluster,
  edit out: Outbox,
) {
  require requests.size == waits.size and last_heard.size == waits.size
  proved require are_savers_starved(waits, cluster.timing)

  claim are_savers_starved(waits, cluster.timing)
  claim every team, wait in waits {
    cluster.is_reviewed(wait, (old waits)[team], team, requests[team], last_heard[team])
  }

  claim identical(out.messages, old out.messages)

  is_anyone_starved = waits.any(wait => wait.is_starved(cluster.timing))
  forecasts = if is_anyone_starved { cluster.ledgers.map(ledger => Forecast(ledger)) } else { [] }

  for team, edit wait in waits {
    invariant every at, each in waits {
      before = (old waits)[at]
      if at < team {
        cluster.is_reviewed(each, before, at, requests[at], last_heard[at])
      } else {
        each == before
      }
    }

    request = requests[team]
    if request.need is :at_least(task, _)
        and not is_silent_since(last_heard[team], cluster.now, cluster.timing)
        and not cluster.ends_saving(wait) {
      if wait.is_starved(cluster.timing) {
        wait.saving =
          cluster.next_saving(wait.saving, team, task, request.avoids, forecasts, edit out)
      }
    } else {
      if wait.saving is some(saving) { out.record(:no_longer_saved(saving)) }
      wait = Wait {}
    }
  }
}

// What a tick has to do to one team's wait.
spec fn Cluster.is_reviewed(
  self,
  wait: Wait,
  before: Wait,
  team: TeamId,
  request: Request,
  last_heard: Tick?,
) -> Bool {
  if request.need is :at_least(task, _)
      and not is_silent_since(last_heard, @now, @timing)
      and not (before.saving is some(saving) and @has_ended(saving)) {
    if before.is_starved(@timing) {
      wait.passed_over == before.passed_over
        and @is_next(wait.saving, before.saving, team, task, request.avoids)
    } else {
      wait == before
    }
  } else {
    wait == Wait {}
  }
}

spec fn Cluster.has_ended(self, saving: Saving) -> Bool {
  ledger = @ledgers.get(saving.machine) else return true
  @contacts[saving.machine].is_silent(@now, @timing)
    or ledger.sits_out(saving.team, @now, @timing)
    or any launch in ledger.launches { launch.team == saving.team and launch.accepted == @now }
}

// Whether the saved machine is silent, or the team is sitting out there, or has just launched
// there.
fn Cluster.ends_saving(self, wait: Wait) -> Bool {
  claim result == (wait.saving is some(saving) and @has_ended(saving))

  saving = wait.saving else return false
  ledger = @ledgers[saving.machine]
  @contacts[saving.machine].is_silent(@now, @timing)
    or ledger.is_sitting_out(saving.team, @now, @timing)
    or ledger.launches.any(launch => launch.team == saving.team and launch.accepted == @now)
}

// A starved team keeps its machine unless another has room strictly sooner, and then takes the
// best.
spec fn Cluster.is_next(
  self,
  next: Saving?,
  before: Saving?,
  team: TeamId,
  task: Resources,
  avoids: [MachineId],
) -> Bool {
  some(earlier) = before else return @is_soonest(next, team, task, avoids, @ledgers.size)
  some(saving) = next else return false
  ledger = @ledgers.get(earlier.machine) else return false
  if saving.machine == earlier.machine {
    saving.team == team
      and is_room_due(ledger, team, task, @now, saving.due)
      and @has_no_sooner(next, team, task, avoids, @ledgers.size)
  } else {
    @is_soonest(next, team, task, avoids, @ledgers.size)
      and not has_room_at(ledger, team, task, saving.due)
  }
}

spec fn Cluster.may_save(self, team: TeamId, machine: Int, avoids: [MachineId]) -> Bool {
  not @ledgers[machine].is_missing
    and @ledgers[machine].offer is none
    and not @contacts[machine].is_silent(@now, @timing)
    and not @ledgers[machine].sits_out(team, @now, @timing)
    and every avoided in avoids { avoided != machine }
}

// Of the first `count` machines, none that the team may save has room before the saving's is due.
// With no saving, none ever has.
spec fn Cluster.has_no_sooner(
  self,
  saving: Saving?,
  team: TeamId,
  task: Resources,
  avoids: [MachineId],
  count: Int,
) -> Bool {
  every machine in 0..count {
    every tick: LongTick {
      if @now <= tick
          and @may_save(team, machine, avoids)
          and has_room_at(@ledgers[machine], team, task, tick) {
        saving is some(best) and best.due <= tick
      }
    }
  }
}

// The same, and it's the first listed of equals.
spec fn Cluster.is_soonest(
  self,
  saving: Saving?,
  team: TeamId,
  task: Resources,
  avoids: [MachineId],
  count: Int,
) -> Bool {
  @has_no_sooner(saving, team, task, avoids, count)
    and if saving is some(best) {
      best.team == team
        and best.machine < count
        and @may_save(team, best.machine, avoids)
        and is_room_due(@ledgers[best.machine], team, task, @now, best.due)
        and every machine in 0..best.machine {
          not (@may_save(team, machine, avoids)
            and has_room_at(@ledgers[machine], team, task, best.due))
        }
    } else {
      true
    }
}

spec fn Cluster.is_forecast_by(self, forecasts: [Forecast]) -> Bool {
  forecasts.size == @ledgers.size
    and every machine, forecast in forecasts { identical(forecast.ledger, @ledgers[machine]) }
}

// What a starved team has saved after this tick, with its room's due tick brought up to date.
fn Cluster.next_saving(
  self,
  before: Saving?,
  team: TeamId,
  task: Resources,
  avoids: [MachineId],
  forecasts: [Forecast],
  edit out: Outbox,
) -> Saving? {
  proved require @is_forecast_by(forecasts)

  claim @is_next(result, before, team, task, avoids)
  claim identical(out.messages, old out.messages)

  soonest = @soonest_room(team, task, avoids, forecasts)
  if before is some(Saving { machine, .. }) {
    due = forecasts[machine].room_due(team, task, @now)
      else panic("a team's task stays the same, and its own launch there ends its saving")
    if not (soonest is some(other) and other.due < due) { return Saving { team, machine, due } }
  }

  if soonest is some(saving) { out.record(:saved(saving, before?.machine)) }
  soonest
}

// Of the machines that the team may save, the first where its room is due soonest.
fn Cluster.soonest_room(
  self,
  team: TeamId,
  task: Resources,
  avoids: [MachineId],
  forecasts: [Forecast],
) -> Saving? {
  proved require @is_forecast_by(forecasts)

  claim @is_soonest(result, team, task, avoids, @ledgers.size)

  avoided = Set.of(avoids)
  var soonest: Saving? = none
  for machine, ledger in @ledgers {
    invariant @is_soonest(soonest, team, task, avoids, machine)

    if ledger.is_missing
        or ledger.offer is not none
        or @contacts[machine].is_silent(@now, @timing)
        or avoided.has(machine)
        or ledger.is_sitting_out(team, @now, @timing) {
      continue
    }

    due = forecasts[machine].room_due(team, task, @now) else continue
    if soonest is some(best) and best.due <= due { continue }
    soonest = Saving { team, machine, due }
  }

  soonest
}
