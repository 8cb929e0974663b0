// Which teams are starved, and which machine is saved for each of them.
import ./applicant { Applicant, differ_only_in_waits }
import ./books { Decision }
import ./contact { Contact }
import ./fairness { TeamId, is_ahead, place, places_are_in_line }
import ./forecast { Forecast, has_room_at, is_room_due }
import ./ledger { Ledger }
import ./outbox { Outbox }
import ./protocol { LongTick, MachineId, Tick, Timing }
import ./resources { Resources }

// `due` is when the team's room is due, as of the latest tick.
pub data Saving { team: TeamId, machine: MachineId, due: LongTick }

// One team's wait for room.
pub data Wait { passed_over: Int = 0, saving: Saving? = none }

// The machines, as a tick finds them after its expiries and before its offers.
pub data Cluster { ledgers: [Ledger], contacts: [Contact], now: Tick, timing: Timing }
  where contacts.size == ledgers.size

pub fn Wait.is_starved(self, timing: Timing) -> Bool {
  timing.patience is some(patience) and @passed_over >= patience
}

// The savings that stand, in the teams' order.
pub fn savings_in(applicants: [Applicant]) -> List<Saving> {
  applicants.filter_map(each => each.wait.saving)
}

// Room is only saved for a starved team, so none is without patience.
pub spec fn are_savers_starved(applicants: [Applicant], timing: Timing) -> Bool {
  every team, each in applicants {
    if each.wait.saving is some(saving) { saving.team == team and each.wait.is_starved(timing) }
  }
}

// Counts an offer against the patience of each team that it passed over.
pub fn count_passed_over(edit applicants: [Applicant], decision: Decision) {
  require applicants.size == decision.standings.size
  require decision.total.cpus > 0 and decision.total.memory > 0

  claim differ_only_in_waits(applicants, old applicants)
  claim every team, each in applicants {
    before = (old applicants)[team].wait
    is_passed_over = decision.standings[team].exclusion is some(:too_small)
      and is_ahead(decision.standings, team, decision.offer.team, decision.total)
    each.wait.saving == before.saving
      and each.wait.passed_over == before.passed_over + if is_passed_over { 1 } else { 0 }
  }

  proof places_are_in_line(decision.standings, decision.total)
  chosen = place(decision.standings, decision.offer.team, decision.total)
  for team, standing in decision.standings {
    if standing.exclusion is some(:too_small)
        and place(decision.standings, team, decision.total) < chosen {
      applicants[team].wait.passed_over += 1
    }
  }
}

// Ends, starts and moves savings, for one team after another. Returns those that then stand.
pub fn review_savings(
  edit applicants: [Applicant],
  cluster: Cluster,
  edit out: Outbox,
) -> List<Saving> {
  proved require are_savers_starved(applicants, cluster.timing)

  claim differ_only_in_waits(applicants, old applicants)
  claim are_savers_starved(applicants, cluster.timing) and result == savings_in(applicants)
  claim every team, each in applicants {
    cluster.is_reviewed(each.wait, (old applicants)[team], team)
  }

  claim identical(out.messages, old out.messages)

  // Forecasts take sorting, so they're only made once a team turns out to be starved.
  var savings = List<Saving>(), forecasts = List<Forecast>()
  for team, edit applicant in applicants {
    invariant forecasts.is_empty() or cluster.is_forecast_by(forecasts)
    invariant every at, each in applicants {
      before = (old applicants)[at]
      if at < team { cluster.is_reviewed(each.wait, before, at) } else { each == before }
    }

    edit wait = applicant.wait
    if wait.passed_over == 0 { continue }  // The usual case, with nothing to start or end.

    request = applicant.request
    if request.need is :at_least(task, _)
        and not applicant.contact.is_silent(cluster.now, cluster.timing)
        and not cluster.ends_saving(wait) {
      if wait.is_starved(cluster.timing) {
        if forecasts.is_empty() { forecasts = cluster.ledgers.map(ledger => Forecast(ledger)) }
        wait.saving =
          cluster.next_saving(wait.saving, team, task, request.avoids, forecasts, edit out)
        if wait.saving is some(saving) { savings.push(saving) }
      }
    } else {
      if wait.saving is some(saving) { out.record(:no_longer_saved(saving)) }
      wait = Wait {}
    }
  }

  savings
}

// What a tick has to do to one team's wait.
spec fn Cluster.is_reviewed(self, wait: Wait, before: Applicant, team: TeamId) -> Bool {
  if before.request.need is :at_least(task, _)
      and not before.contact.is_silent(@now, @timing)
      and not (before.wait.saving is some(saving) and @has_ended(saving)) {
    if before.wait.is_starved(@timing) {
      wait.passed_over == before.wait.passed_over
        and @is_next(wait.saving, before.wait.saving, team, task, before.request.avoids)
    } else {
      wait == before.wait
    }
  } else {
    wait == Wait {}
  }
}

spec fn Cluster.has_ended(self, saving: Saving) -> Bool {
  ledger = @ledgers.get(saving.machine) else return true
  @contacts[saving.machine].is_silent(@now, @timing)
    or ledger.sits_out(saving.team, @now, @timing)
    or any launch in ledger.launches { launch.team == saving.team and launch.accepted == @now }
}

// Whether the saved machine is silent, or the team is sitting out there, or has just launched
// there.
fn Cluster.ends_saving(self, wait: Wait) -> Bool {
  claim result == (wait.saving is some(saving) and @has_ended(saving))

  saving = wait.saving else return false
  ledger = @ledgers[saving.machine]
  @contacts[saving.machine].is_silent(@now, @timing)
    or ledger.is_sitting_out(saving.team, @now, @timing)
    or ledger.launches.any(launch => launch.team == saving.team and launch.accepted == @now)
}

// A starved team keeps its machine unless another has room strictly sooner, and then takes the
// best.
spec fn Cluster.is_next(
  self,
  next: Saving?,
  before: Saving?,
  team: TeamId,
  task: Resources,
  avoids: [MachineId],
) -> Bool {
  some(earlier) = before else return @is_soonest(next, team, task, avoids, @ledgers.size)
  some(saving) = next else return false
  ledger = @ledgers.get(earlier.machine) else return false
  if saving.machine == earlier.machine {
    saving.team == team
      and is_room_due(ledger, team, task, @now, saving.due)
      and @has_no_sooner(next, team, task, avoids, @ledgers.size)
  } else {
    @is_soonest(next, team, task, avoids, @ledgers.size)
      and not has_room_at(ledger, team, task, saving.due)
  }
}

spec fn Cluster.may_save(self, team: TeamId, machine: Int, avoids: [MachineId]) -> Bool {
  not @ledgers[machine].is_missing
    and @ledgers[machine].offer is none
    and not @contacts[machine].is_silent(@now, @timing)
    and not @ledgers[machine].sits_out(team, @now, @timing)
    and every avoided in avoids { avoided != machine }
}

// Of the first `count` machines, none that the team may save has room before the saving's is due.
// With no saving, none ever has.
spec fn Cluster.has_no_sooner(
  self,
  saving: Saving?,
  team: TeamId,
  task: Resources,
  avoids: [MachineId],
  count: Int,
) -> Bool {
  every machine in 0..count {
    every tick: LongTick {
      if @now <= tick
          and @may_save(team, machine, avoids)
          and has_room_at(@ledgers[machine], team, task, tick) {
        saving is some(best) and best.due <= tick
      }
    }
  }
}

// The same, and it's the first listed of equals.
spec fn Cluster.is_soonest(
  self,
  saving: Saving?,
  team: TeamId,
  task: Resources,
  avoids: [MachineId],
  count: Int,
) -> Bool {
  @has_no_sooner(saving, team, task, avoids, count)
    and if saving is some(best) {
      best.team == team
        and best.machine < count
        and @may_save(team, best.machine, avoids)
        and is_room_due(@ledgers[best.machine], team, task, @now, best.due)
        and every machine in 0..best.machine {
          not (@may_save(team, machine, avoids)
            and has_room_at(@ledgers[machine], team, task, best.due))
        }
    } else {
      true
    }
}

spec fn Cluster.is_forecast_by(self, forecasts: [Forecast]) -> Bool {
  forecasts.size == @ledgers.size
    and every machine, forecast in forecasts { identical(forecast.ledger, @ledgers[machine]) }
}

// What a starved team has saved after this tick, with its room's due tick brought up to date.
fn Cluster.next_saving(
  self,
  before: Saving?,
  team: TeamId,
  task: Resources,
  avoids: [MachineId],
  forecasts: [Forecast],
  edit out: Outbox,
) -> Saving? {
  proved require @is_forecast_by(forecasts)

  claim @is_next(result, before, team, task, avoids)
  claim identical(out.messages, old out.messages)

  soonest = @soonest_room(team, task, avoids, forecasts)
  if before is some(Saving { machine, .. }) {
    due = forecasts[machine].room_due(team, task, @now)
      else panic("a team's task stays the same, and its own launch there ends its saving")
    if not (soonest is some(other) and other.due < due) { return Saving { team, machine, due } }
  }

  if soonest is some(saving) { out.record(:saved(saving, before?.machine)) }
  soonest
}

// Of the machines that the team may save, the first where its room is due soonest.
fn Cluster.soonest_room(
  self,
  team: TeamId,
  task: Resources,
  avoids: [MachineId],
  forecasts: [Forecast],
) -> Saving? {
  proved require @is_forecast_by(forecasts)

  claim @is_soonest(result, team, task, avoids, @ledgers.size)

  avoided = Set.of(avoids)
  var soonest: Saving? = none
  for machine, ledger in @ledgers {
    invariant @is_soonest(soonest, team, task, avoids, machine)

    if ledger.is_missing
        or ledger.offer is not none
        or @contacts[machine].is_silent(@now, @timing)
        or avoided.has(machine)
        or ledger.is_sitting_out(team, @now, @timing) {
      continue
    }

    due = forecasts[machine].room_due(team, task, @now) else continue
    if soonest is some(best) and best.due <= due { continue }
    soonest = Saving { team, machine, due }
  }

  soonest
}
