// Which teams are starved, and which machine is saved for each of them.
import ./books { Decision }
import ./contact { Contact }
import ./fairness { TeamId, place }
import ./forecast { Forecast }
import ./ledger { Ledger }
import ./outbox { Outbox }
import ./protocol { LongTick, MachineId, Request, Tick, Timing }
import ./resources { Resources }

// `due` is when the team's room is due, as of the latest tick.
pub data Saving { team: TeamId, machine: MachineId, due: LongTick }

// One team's wait for room.
pub data Wait { passed_over: Int = 0, saving: Saving? = none }

pub fn Wait.is_starved(self, timing: Timing) -> Bool {
  timing.patience is some(patience) and @passed_over >= patience
}

// Counts an offer against the patience of each team that it passed over.
pub fn count_passed_over(edit waits: [Wait], decision: Decision) {
  chosen = place(decision.standings, decision.offer.team, decision.total)
  for team, standing in decision.standings {
    if standing.exclusion is some(:too_small)
        and place(decision.standings, team, decision.total) < chosen {
      waits[team].passed_over += 1
    }
  }
}

// Ends, starts and moves savings, for one team after another.
pub fn review(
  edit waits: [Wait],
  requests: [Request],
  ledgers: [Ledger],
  contacts: [Contact],
  now: Tick,
  timing: Timing,
  edit out: Outbox,
) {
  is_anyone_starved = waits.any(wait => wait.is_starved(timing))
  forecasts = if is_anyone_starved { ledgers.map(ledger => Forecast(ledger)) } else { [] }

  for team, edit wait in waits {
    request = requests[team]
    if request.need is :at_least(task, _)
        and not (wait.saving is some(saving) and is_over(saving, ledgers, contacts, now, timing)) {
      if not wait.is_starved(timing) { continue }
      if edit wait.saving is some(saving) {
        saving.due = forecasts[saving.machine].room_due(team, task, now)
          else panic("a team's task stays the same, and its own launch there ends its saving")
      }

      soonest = soonest_room(team, task, request.avoids, ledgers, forecasts, contacts, now, timing)
        else continue
      if wait.saving is some(saving) and saving.due <= soonest.due { continue }
      out.record(:saved(soonest, wait.saving?.machine))
      wait.saving = soonest
    } else {
      if wait.saving is some(saving) { out.record(:no_longer_saved(saving)) }
      wait = Wait {}
    }
  }
}

// Whether the machine is silent, or the team is sitting out there, or has just launched there.
fn is_over(
  saving: Saving,
  ledgers: [Ledger],
  contacts: [Contact],
  now: Tick,
  timing: Timing,
) -> Bool {
  ledger = ledgers[saving.machine]
  contacts[saving.machine].is_silent(now, timing)
    or ledger.is_sitting_out(saving.team, now, timing)
    or ledger.launches.any(launch => launch.team == saving.team and launch.accepted == now)
}

// Of the machines that the team may save, the first where its room is due soonest.
fn soonest_room(
  team: TeamId,
  task: Resources,
  avoids: [MachineId],
  ledgers: [Ledger],
  forecasts: [Forecast],
  contacts: [Contact],
  now: Tick,
  timing: Timing,
) -> Saving? {
  avoided = Set.of(avoids)
  var soonest: Saving? = none
  for machine, ledger in ledgers {
    if ledger.offer is not none
        or contacts[machine].is_silent(now, timing)
        or avoided.has(machine)
        or ledger.is_sitting_out(team, now, timing) {
      continue
    }

    due = forecasts[machine].room_due(team, task, now) else continue
    if soonest is some(best) and best.due <= due { continue }
    soonest = Saving { team, machine, due }
  }

  soonest
}
