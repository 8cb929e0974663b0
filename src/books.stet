// The allocator's books for the whole cluster, and the offers that it makes from them.
import ./fairness { Exclusion, Standing, TeamId, has_no_larger_share, is_within }
import ./holds { hold_back }
import ./ledger { Expiry, Ledger, OpenOffer, Outcome, used_by_team }
import ./protocol { Answer, Launch, MachineId, Need, OfferId, Report, Tick, Timing }
import ./resources { Resource, Resources }
import ./savings { Saving }

pub data Account {
  held: Resources = Resources {},  // What the team is using, and what it has been offered.
  launched: Int = 0,               // How many of its tasks have ever been launched.
  last_offer: Int = 0,
}

// An offer, and what it was decided from. There's a standing for each team.
pub data Decision {
  machine: MachineId,
  offer: OpenOffer,
  standings: List<Standing>,
  total: Resources,
}

pub type Books {
  pub readonly total: Resources,
  pub readonly ledgers: List<Ledger>,
  pub readonly accounts: List<Account>,
  pub readonly last_offer: OfferId,
}
  // Shares are fractions of all the machines' capacity.
  claim @total.cpus == @ledgers.sum(ledger => ledger.capacity.cpus)
  claim @total.memory == @ledgers.sum(ledger => ledger.capacity.memory)
  // A team's account is never out of step with the ledgers, and counts its open offers.
  claim is_tallied(@accounts, @ledgers)
  // No offer from before a restart is open.
  claim every ledger in @ledgers {
    if ledger.offer is some(open) {
      open.id.epoch == @last_offer.epoch and open.id <= @last_offer
    }
  }
  claim every method { @last_offer.epoch == old @last_offer.epoch }
  // Nobody has waited longer than a team that has had no offer.
  claim @last_offer.number >= 0 and every account in @accounts { account.last_offer >= 0 }
  // Only a new offer changes who has waited longest for one.
  claim every method {
    @accounts.size == old @accounts.size and every team, account in @accounts {
      if @last_offer == old @last_offer { account.last_offer == (old @accounts)[team].last_offer }
    }
  }
  // An offer that's closed is never open again.
  claim every method {
    @ledgers.size == old @ledgers.size and every machine in 0..@ledgers.size {
      every id: OfferId {
        if (old self).has_closed(machine, id) { @has_closed(machine, id) }
      }
    }
  }

spec fn is_tallied(accounts: [Account], ledgers: [Ledger]) -> Bool {
  every team, account in accounts {
    every kind: Resource { account.held.amount(kind) == held_by(ledgers, team, kind) }
  }
}

spec fn held_by(ledgers: [Ledger], team: Int, resource: Resource) -> Int {
  ledgers.sum(ledger => ledger.held_by(team, resource))
}

// Whether it's too late for the machine to have this offer open.
pub spec fn Books.has_closed(self, machine: Int, id: OfferId) -> Bool {
  id <= @last_offer and not (@ledgers[machine].offer is some(open) and open.id == id)
}

// Takes a report from every machine, in order.
pub fn Books.from_reports(epoch: Int, reports: [Report], team_count: Size, now: Tick) -> Books {
  claim result.ledgers.size == reports.size and result.last_offer.epoch == epoch
  claim every account in result.accounts { account.last_offer == 0 }
  claim every machine, report in reports {
    result.ledgers[machine].capacity == report.capacity
      and result.ledgers[machine].launches == report.running
      and result.ledgers[machine].rebuilt == now
      and result.ledgers[machine].passed.is_empty()
      and result.ledgers[machine].on_notice.is_empty()
  }

  claim every machine in 0..reports.size {
    every id: OfferId {
      if id.epoch < epoch { result.has_closed(machine, id) }
    }
  }

  var accounts = List.filled(team_count, Account {}), ledgers = List<Ledger>(), total = Resources {}
  for report in reports {
    // The accounts match the machines that have been added so far.
    invariant is_tallied(accounts, ledgers)

    for done, launch in report.running {
      invariant every team, account in accounts {
        every kind: Resource {
          account.held.amount(kind)
            == held_by(ledgers, team, kind) + used_by_team(report.running[..done], team, kind)
        }
      }

      accounts[launch.team].hold(launch.batch.size)
    }

    for team, tasks in report.started { accounts[team].launched += tasks }
    ledgers.push(Ledger.from_report(report, now))
    total = total.plus(report.capacity)
  }

  Books { total, ledgers, accounts, last_offer: OfferId { epoch } }
}

fn Account.hold(edit self, size: Resources) { @held = @held.plus(size) }
fn Account.release(edit self, size: Resources) { @held = @held.minus(size) }

pub spec fn is_eligible(
  ledger: Ledger,
  team: TeamId,
  need: Need,
  now: Tick,
  timing: Timing,
) -> Bool {
  can_use(need, ledger.free) and not ledger.sits_out(team, now, timing)
}

spec fn can_use(need: Need, spare: Resources) -> Bool {
  match need {
    :unknown => true
    :nothing_waiting => false
    :at_least(task, _) => task.cpus <= spare.cpus and task.memory <= spare.memory
  }
}

// Whether the machine has no offer out, though it has spare capacity and a team is eligible for it.
pub spec fn is_due_an_offer(ledger: Ledger, needs: [Need], now: Tick, timing: Timing) -> Bool {
  ledger.offer is none
    and not ledger.free.is_empty()
    and any team, need in needs { is_eligible(ledger, team, need, now, timing) }
}

// Whether the machine's open offer went to an eligible team, and no eligible team had a lower
// dominant share. It leaves out later offers, so it can be asked once a tick's offers are all made.
pub spec fn Books.has_fair_offer(
  self,
  machine: Int,
  needs: [Need],
  now: Tick,
  timing: Timing,
) -> Bool {
  ledger = @ledgers[machine]
  ledger.offer is some(open)
    and open.team < needs.size
    and can_use(needs[open.team], open.size)
    and not ledger.sits_out(open.team, now, timing)
    and every rival, need in needs {
      if can_use(need, open.size) and not ledger.sits_out(rival, now, timing) {
        @had_no_larger_share(open.team, rival, open.id)
      }
    }
}

spec fn Books.had_no_larger_share(self, team: Int, rival: Int, id: OfferId) -> Bool {
  every mine: Resource {
    part = held_before(@ledgers, id, team, mine)
    whole = @total.amount(mine)
    is_within(part, whole, held_before(@ledgers, id, rival, :cpus), @total.cpus)
      or is_within(part, whole, held_before(@ledgers, id, rival, :memory), @total.memory)
  }
}

// What a team is using on all the machines, and what it has on offer from before this offer.
spec fn held_before(ledgers: [Ledger], id: OfferId, team: Int, resource: Resource) -> Int {
  ledgers.sum(ledger => if ledger.offer is some(open) and open.id >= id {
    used_by_team(ledger.launches, team, resource)
  } else {
    ledger.held_by(team, resource)
  })
}

// Epoch 1 starts at the first team, epoch 2 at the second, and so on, wrapping round.
spec fn Books.starting_team(self) -> Int { (@last_offer.epoch - 1).floor_mod(@accounts.size) }

spec fn Books.steps_from_start(self, team: Int) -> Int {
  steps = team - @starting_team()
  if steps < 0 { steps + @accounts.size } else { steps }
}

fn exclusion(ledger: Ledger, team: TeamId, need: Need, now: Tick, timing: Timing) -> Exclusion? {
  if need is :nothing_waiting { return :no_work }
  if need is :at_least(task, _) and not task.fits_in(ledger.free) { return :too_small }
  if ledger.is_sitting_out(team, now, timing) { return :sitting_out }
  none
}

// Offers a machine's spare capacity, if it has any and a team is eligible. Takes each team's need,
// and the savings that stand on any machine.
pub fn Books.make_offer(
  edit self,
  machine: MachineId,
  needs: [Need],
  savings: [Saving],
  now: Tick,
  timing: Timing,
) -> Decision? {
  require machine < @ledgers.size and needs.size == @accounts.size

  spec before = (old @ledgers)[machine]

  // Spare capacity is never held back from an eligible team.
  claim (result is not none) == is_due_an_offer(before, needs, now, timing)
  claim if result is none { self == old self }
  claim if result is some(decision) {
    @ledgers[machine].offer == decision.offer
      and decision.offer.size == before.free
      and is_eligible(before, decision.offer.team, needs[decision.offer.team], now, timing)
  }

  // No eligible team has a lower dominant share than the one that gets the offer.
  claim if result is some(decision) {
    every rival, need in needs {
      if is_eligible(before, rival, need, now, timing) {
        has_no_larger_share(
          (old @accounts)[decision.offer.team].held,
          (old @accounts)[rival].held,
          @total,
        )
      }
    }
  }

  // Nor has an eligible team with the same share waited longer. If it has waited as long, it's
  // further round the list from this epoch's start.
  claim if result is some(decision) {
    chosen = (old @accounts)[decision.offer.team]
    every rival, account in old @accounts {
      if is_eligible(before, rival, needs[rival], now, timing)
          and has_no_larger_share(account.held, chosen.held, @total) {
        chosen.last_offer < account.last_offer
          or (chosen.last_offer == account.last_offer
            and @steps_from_start(decision.offer.team) <= @steps_from_start(rival))
      }
    }
  }

  // If the team that this epoch starts at holds nothing, it gets the first offer that it can.
  claim if result is some(decision) {
    first = @starting_team()
    account = (old @accounts)[first]
    if account.held.is_empty()
        and account.last_offer == 0
        and is_eligible(before, first, needs[first], now, timing) {
      decision.offer.team == first
    }
  }

  // The team goes to the back of the line for ties, and the others keep their places.
  claim if result is some(decision) {
    @last_offer.number == old @last_offer.number + 1 and every team, account in @accounts {
      account.last_offer
        == if team == decision.offer.team {
          @last_offer.number
        } else {
          (old @accounts)[team].last_offer
        }
    }
  }

  // The books still show that once other machines have been offered.
  claim if result is not none { @has_fair_offer(machine, needs, now, timing) }
  claim every other in 0..@ledgers.size {
    if (old self).has_fair_offer(other, needs, now, timing) {
      @has_fair_offer(other, needs, now, timing)
    }
  }

  if @ledgers[machine].offer is not none or @ledgers[machine].free.is_empty() { return none }

  // A restart forgets whose turn it was. If ties always began at one team, it could win them all.
  start = (@last_offer.epoch - 1).floor_mod(needs.size)
  var standings = List.filled_by(needs.size, team => Standing {
    held: @accounts[team].held,
    last_offer: @accounts[team].last_offer,
    is_before_start: team < start,
    exclusion: exclusion(@ledgers[machine], team, needs[team], now, timing),
  })

  saved_here = savings.filter(saving => saving.machine == machine)
  hold_back(edit standings, saved_here, needs, @total, now, timing)
  team = try fairness.choose(standings, @total)

  @last_offer.number += 1
  offer = @ledgers[machine].open_offer(@last_offer, team, now, timing)
  @accounts[team].hold(offer.size)
  @accounts[team].last_offer = offer.id.number

  // Leaving this offer out gives the accounts that it was decided from.
  prove every rival, account in old @accounts {
    every kind: Resource {
      held_before(@ledgers, offer.id, rival, kind) == account.held.amount(kind)
    }
  }

  // It's later than every other offer, so it's left out for those too.
  prove every id: OfferId {
    every rival: TeamId {
      every kind: Resource {
        if id <= offer.id {
          held_before(@ledgers, id, rival, kind) == held_before(old @ledgers, id, rival, kind)
        }
      }
    }
  }

  Decision { machine, offer, standings, total: @total }
}

// Withdraws a machine's offer, if its time is up.
pub fn Books.expire(edit self, machine: MachineId, now: Tick) -> Expiry? {
  require machine < @ledgers.size

  spec before = (old @ledgers)[machine]

  claim if before.offer is some(open) and now >= open.made + open.timeout {
    result?.offer == open and @ledgers[machine].records_expiry(before, now)
  } else {
    result is none and self == old self
  }

  claim if result is some(expiry) { @has_closed(machine, expiry.offer.id) }

  expiry = try @ledgers[machine].expire(now)
  @accounts[expiry.offer.team].release(expiry.offer.size)
  expiry
}

pub fn Books.answer(edit self, machine: MachineId, answer: Answer, now: Tick) -> Outcome {
  require machine < @ledgers.size

  // Accepting a withdrawn offer launches nothing, and changes nothing.
  claim (result is :withdrawn)
    == not (old @ledgers)[machine].is_open(answer.offer, answer.team, now)
  claim if (old self).has_closed(machine, answer.offer) { result is :withdrawn }
  claim if result is :withdrawn { self == old self }
  claim if result is :launched(_) | :declined { @has_closed(machine, answer.offer) }

  // An acceptance that's in time, and fits, is never turned away.
  spec before = (old @ledgers)[machine]
  claim if before.is_open(answer.offer, answer.team, now)
      and before.offer is some(open)
      and answer.batch is some(batch)
      and batch.size.fits_in(open.size) {
    result == :launched(batch)
      and @ledgers[machine].launches
        == before.launches + [Launch { id: open.id, team: open.team, batch, accepted: now }]
  }

  // A team sits out for a decline that's in time, and for no other answer.
  claim if before.is_open(answer.offer, answer.team, now) and answer.batch is none {
    result is :declined and @ledgers[machine].adds_pass(before, now)
  } else {
    @ledgers[machine].has_same_passes(before)
  }

  offer = @ledgers[machine].offer else return :withdrawn
  outcome = @ledgers[machine].answer(answer, now)
  match outcome {
    :launched(batch) => {
      @accounts[offer.team].release(offer.size.minus(batch.size))
      @accounts[offer.team].launched += batch.tasks
    }
    :declined => @accounts[offer.team].release(offer.size)
    :withdrawn | :too_large => {}
  }

  outcome
}

// Frees what a machine reports as finished, and returns those launches.
pub fn Books.settle(edit self, machine: MachineId, report: Report) -> List<Launch> {
  require machine < @ledgers.size

  finished = @ledgers[machine].settle(report)
  for done, launch in finished {
    invariant @accounts.size == old @accounts.size
    invariant every team, account in @accounts {
      every kind: Resource {
        account.held.amount(kind)
          == (old @accounts)[team].held.amount(kind) - used_by_team(finished[..done], team, kind)
      }
    }

    @accounts[launch.team].release(launch.batch.size)
  }

  finished
}
