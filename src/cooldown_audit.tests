// The part of an audit that guards rule 7: who may sit out, and for how long. It lasts one epoch.
import ./books { Decision }
import ./fairness { TeamId }
import ./protocol { MachineId }

data TeamOnMachine { team: TeamId, machine: MachineId }

// `sits_out_since` is by the machine's clock of useful ticks.
data Conduct { has_declined: Bool = false, expiries: Int = 0, sits_out_since: Int? = none }

pub type CooldownAudit {
  cooldown: Int,
  conduct: Map<TeamOnMachine, Conduct> = Map(),
  wasted_ticks: Map<MachineId, Int> = Map(),  // Those of the offers that made a team sit out.
}

pub fn CooldownAudit.new(cooldown: Int) -> CooldownAudit { CooldownAudit { cooldown } }

pub type Ending = declined | expired | let_off

// Takes an offer that has just closed with no launch.
pub fn CooldownAudit.record(
  edit self,
  ending: Ending,
  team: TeamId,
  machine: MachineId,
  made: Int,
  now: Int,
) {
  key = TeamOnMachine { team, machine }
  var conduct = @conduct.get(key) else Conduct {}
  if ending is :declined { conduct.has_declined = true } else { conduct.expiries += 1 }
  if ending is not :let_off {
    @wasted_ticks.get_or_insert(machine, 0) += now - made
    conduct.sits_out_since = @useful_ticks(machine, now)
  }

  @conduct[key] = conduct
}

// A clock that stops while the machine is on offer to a team that will sit out for it.
fn CooldownAudit.useful_ticks(self, machine: MachineId, now: Int) -> Int {
  now - (@wasted_ticks.get(machine) else 0)
}

pub fn CooldownAudit.check_who_sits_out(self, decision: Decision) {
  now = @useful_ticks(decision.machine, decision.offer.made)
  for team, standing in decision.standings {
    if standing.exclusion is some(:no_work | :too_small) { continue }  // Those reasons come first.
    conduct = @conduct.get(TeamOnMachine { team, machine: decision.machine }) else Conduct {}
    sits_out = standing.exclusion is some(:sitting_out)

    // It has passed up more of the machine's offers than one lost message would explain.
    if sits_out { expect conduct.has_declined or conduct.expiries > 1 }

    // In useful ticks, it sits out for just its cooldown, whatever the others do.
    expect sits_out == (conduct.sits_out_since is some(since) and now - since < @cooldown)
  }
}
