// The allocator's books for the whole cluster, and the offers that it makes from them.
import ./fairness { Exclusion, Standing, TeamId, has_no_larger_share, is_within }
import ./holds { ends_by, hold_back }
import ./ledger { Expiry, Ledger, OpenOffer, Outcome, counted_for, counts_in_share }
import ./placements { Placements }
import ./protocol { Answer, Launch, MachineId, Need, OfferId, Report, Tick }
import ./resources { Resource, Resources }
import ./round { Round }
import ./savings { Saving }
import ./usage { Holding }

part offer_rules

pub data Account {
  held: Resources = Resources {},  // What counts in the team's share: launches and open offers.
  launched: Placements = Placements(),
  last_offer: Int = 0,
}

// An offer, and what it was decided from. There's a standing for each team.
pub data Decision {
  machine: MachineId,
  offer: OpenOffer,
  standings: List<Standing>,
  total: Resources,
}

pub type Books {
  pub readonly rebuilt: Tick,
  pub readonly total: Resources,
  pub readonly ledgers: List<Ledger>,
  pub readonly accounts: List<Account>,
  pub readonly last_offer: OfferId,
}
  // Shares are fractions of the capacity of all the machines in the books.
  claim @total.cpus == @ledgers.sum(ledger => ledger.capacity.cpus)
  claim @total.memory == @ledgers.sum(ledger => ledger.capacity.memory)
  // A team's account is never out of step with the ledgers, and counts its open offers.
  claim is_tallied(@accounts, @ledgers)
  // No offer from before a restart is open.
  claim every ledger in @ledgers {
    if ledger.offer is some(open) {
      open.id.epoch == @last_offer.epoch and open.id <= @last_offer
    }
  }
  claim every method {
    @last_offer.epoch == old @last_offer.epoch and @rebuilt == old @rebuilt
  }
  // Nobody has waited longer than a team that has had no offer.
  claim @last_offer.number >= 0 and every account in @accounts { account.last_offer >= 0 }
  // Only a new offer changes who has waited longest for one.
  claim every method {
    @accounts.size == old @accounts.size and every team, account in @accounts {
      if @last_offer == old @last_offer { account.last_offer == (old @accounts)[team].last_offer }
    }
  }
  // An offer that's closed is never open again.
  claim every method {
    @ledgers.size == old @ledgers.size and every machine in 0..@ledgers.size {
      every id: OfferId {
        if (old self).has_closed(machine, id) { @has_closed(machine, id) }
      }
    }
  }

spec fn is_tallied(accounts: [Account], ledgers: [Ledger]) -> Bool {
  every team, account in accounts {
    every kind: Resource { account.held.amount(kind) == held_by(ledgers, team, kind) }
  }
}

spec fn held_by(ledgers: [Ledger], team: Int, resource: Resource) -> Int {
  ledgers.sum(ledger => ledger.held_by(team, resource))
}

// Whether it's too late for the machine to have this offer open.
pub spec fn Books.has_closed(self, machine: Int, id: OfferId) -> Bool {
  id <= @last_offer and not (@ledgers[machine].offer is some(open) and open.id == id)
}

// Takes each machine's report, in order. A machine that has none is missing.
pub fn Books.from_reports(epoch: Int, reports: [Report?], team_count: Size, now: Tick) -> Books {
  claim result.ledgers.size == reports.size and result.last_offer.epoch == epoch
  claim result.accounts.size == team_count and result.rebuilt == now
  claim every account in result.accounts { account.last_offer == 0 }
  claim every machine, report in reports { result.ledgers[machine].is_rebuilt_from(report) }
  claim every machine in 0..reports.size {
    every id: OfferId {
      if id.epoch < epoch { result.has_closed(machine, id) }
    }
  }

  var books = Books {
    rebuilt: now,
    total: Resources {},
    ledgers: List.filled(reports.size, Ledger.missing()),
    accounts: List.filled(team_count, Account {}),
    last_offer: OfferId { epoch },
  }

  for machine, heard in reports {
    invariant every at, ledger in books.ledgers {
      ledger.is_rebuilt_from(if at < machine { reports[at] } else { none })
    }

    if heard is some(report) { books.join(machine, report) }
  }

  books
}

// Enters a missing machine, with all that it's running.
pub fn Books.join(edit self, machine: MachineId, report: Report) {
  require machine < @ledgers.size and @ledgers[machine].is_missing

  claim @last_offer == old @last_offer
  claim every at, ledger in @ledgers {
    if at == machine { ledger.is_rebuilt_from(report) } else { ledger == (old @ledgers)[at] }
  }

  for done, launch in report.running {
    invariant every team, account in @accounts {
      every kind: Resource {
        account.held.amount(kind)
          == (old @accounts)[team].held.amount(kind)
            + counted_for(report.running[..done], none, team, kind)
      }
    }

    @accounts[launch.team].hold(launch.batch.size)
  }

  for team, tasks in report.started { @accounts[team].launched.add(machine, tasks) }
  @ledgers[machine] = Ledger.from_report(report)
  @total = @total.plus(report.capacity)
}

// The machines that haven't entered the books, in listed order.
pub fn Books.missing(self) -> List<MachineId> {
  claim every machine, ledger in @ledgers { result.has(machine) == ledger.is_missing }

  var missing = List<MachineId>()
  for machine, ledger in @ledgers {
    if ledger.is_missing { missing.push(machine) }
  }

  missing
}

pub fn Books.holdings(self) -> List<Holding> {
  List.filled_by(@accounts.size, team => Holding { team, size: @accounts[team].held })
}

fn Account.hold(edit self, size: Resources) { @held = @held.plus(size) }
fn Account.release(edit self, size: Resources) { @held = @held.minus(size) }

fn exclusion(ledger: Ledger, team: TeamId, need: Need, round: Round) -> Exclusion? {
  if need is :nothing_waiting { return :no_work }
  if need is :at_least(task, _) and not task.fits_in(ledger.free) { return :too_small }
  if ledger.is_sitting_out(team, round.now, round.timing) { return :sitting_out }
  none
}

// All that the choice for an offer of this machine goes by.
fn Books.standings(self, machine: MachineId, round: Round) -> List<Standing> {
  require machine < @ledgers.size and round.needs.size == @accounts.size

  claim result.size == round.needs.size and every team, standing in result {
    standing.held == @accounts[team].held
      and standing.last_offer == @accounts[team].last_offer
      and standing.is_before_start == (team < @starting_team())
  }

  claim every team, standing in result {
    (standing.exclusion is none) == @is_eligible(machine, team, round.needs[team], round)
  }

  claim every saving in round.savings {
    if saving.machine == machine { saving.team < round.needs.size }
  }

  // A restart forgets whose turn it was. If ties always began at one team, it could win them all.
  start = (@last_offer.epoch - 1).floor_mod(round.needs.size)
  var standings = List.filled_by(round.needs.size, team => Standing {
    held: @accounts[team].held,
    last_offer: @accounts[team].last_offer,
    is_before_start: team < start,
    exclusion: exclusion(@ledgers[machine], team, round.needs[team], round),
  })

  prove every team in 0..round.needs.size {
    every rival in 0..round.needs.size {
      fairness.is_ahead(standings, team, rival, @total) == @is_ahead(team, rival)
    }
  }

  saved_here = round.savings.filter(saving => saving.machine == machine)
  hold_back(edit standings, saved_here, @total, round)
  standings
}

// Offers a machine's spare capacity, if it has any and a team is eligible.
pub fn Books.make_offer(edit self, machine: MachineId, round: Round) -> Decision? {
  require machine < @ledgers.size and round.needs.size == @accounts.size

  // Spare capacity is never held back from an eligible team.
  claim (result is not none) == (old self).can_offer(machine, round)
  claim if is_due_an_offer((old @ledgers)[machine], machine, round) { result is not none }
  claim if result is none { identical(self, old self) }

  claim if result is some(Decision { offer, .. }) {
    (old self).is_lowest_eligible(offer.team, machine, round)
      and (old self).wins_its_ties(offer.team, machine, round)
      and (old self).respects_epoch_start(offer.team, machine, round)
      and (old self).respects_savings(offer, machine, round)
      and @records_offer(old self, machine, offer)
  }

  // The books still show that an offer was fair once other machines have been offered.
  claim if result is not none { @has_fair_offer(machine, round) }
  claim @keeps_fair_offers(old self, round)

  if @ledgers[machine].offer is not none or @ledgers[machine].free.is_empty() { return none }

  standings = @standings(machine, round)
  team = try fairness.choose(standings, @total)
  offer = @open_offer(machine, team, round)
  proof new_offer_is_fair(self, old self, machine, offer, round)
  proof earlier_offers_stay_fair(self, old self, machine, round)
  Decision { machine, offer, standings, total: @total }
}

fn Books.open_offer(edit self, machine: MachineId, team: TeamId, round: Round) -> OpenOffer {
  require machine < @ledgers.size

  claim @records_offer(old self, machine, result) and @has_same_history(old self)

  @last_offer.number += 1
  offer = @ledgers[machine].open_offer(@last_offer, team, round.now, round.timing)
  @accounts[team].hold(offer.size)
  @accounts[team].last_offer = offer.id.number
  offer
}

// Withdraws a machine's offer, if its time is up.
pub fn Books.expire(edit self, machine: MachineId, now: Tick) -> Expiry? {
  require machine < @ledgers.size

  spec before = (old @ledgers)[machine]

  claim if before.offer is some(open) and now >= open.made + open.timeout {
    result?.offer == open and @ledgers[machine].records_expiry(before, now)
  } else {
    result is none and self == old self
  }

  claim if result is some(expiry) { @has_closed(machine, expiry.offer.id) }

  expiry = try @ledgers[machine].expire(now)
  @accounts[expiry.offer.team].release(expiry.offer.size)
  expiry
}

pub fn Books.answer(edit self, machine: MachineId, answer: Answer, now: Tick) -> Outcome {
  require machine < @ledgers.size
  require if @ledgers[machine].silent_as_of is some(tick) { tick <= now }

  // Accepting a withdrawn offer launches nothing, and changes nothing.
  claim (result is :withdrawn)
    == not (old @ledgers)[machine].is_open(answer.offer, answer.team, now)
  claim if (old self).has_closed(machine, answer.offer) { result is :withdrawn }
  claim if result is :withdrawn { self == old self }
  claim if result is :launched(_) | :declined { @has_closed(machine, answer.offer) }

  // An acceptance that's in time, and fits, is never turned away.
  spec before = (old @ledgers)[machine]
  claim if before.is_open(answer.offer, answer.team, now)
      and before.offer is some(open)
      and answer.batch is some(batch)
      and batch.size.fits_in(open.size) {
    result == :launched(batch)
      and @ledgers[machine].launches
        == before.launches + [Launch { id: open.id, team: open.team, batch, accepted: now }]
  }

  // A team sits out for a decline that's in time, and for no other answer.
  claim if before.is_open(answer.offer, answer.team, now) and answer.batch is none {
    result is :declined and @ledgers[machine].starts_cooldown(before, now)
  } else {
    @ledgers[machine].has_same_cooldowns(before)
  }

  offer = @ledgers[machine].offer else return :withdrawn
  outcome = @ledgers[machine].answer(answer, now)
  match outcome {
    :launched(batch) => {
      @accounts[offer.team].release(offer.size.minus(batch.size))
      @accounts[offer.team].launched.add(machine, batch.tasks)
    }
    :declined => @accounts[offer.team].release(offer.size)
    :withdrawn | :too_large => {}
  }

  outcome
}

// Frees what a machine reports as finished, and returns those launches.
pub fn Books.settle(edit self, machine: MachineId, report: Report) -> List<Launch> {
  require machine < @ledgers.size

  silent_as_of = @ledgers[machine].silent_as_of
  finished = @ledgers[machine].settle(report)
  for done, launch in finished {
    invariant @accounts.size == old @accounts.size
    invariant every team, account in @accounts {
      every kind: Resource {
        account.held.amount(kind)
          == (old @accounts)[team].held.amount(kind)
            - counted_for(finished[..done], silent_as_of, team, kind)
      }
    }

    if counts_in_share(launch, silent_as_of) { @accounts[launch.team].release(launch.batch.size) }
  }

  finished
}

// Brings the shares up to date for one machine. Takes this tick if it's silent, and none if not.
pub fn Books.recount_shares(edit self, machine: MachineId, silent_as_of: Tick?) {
  require machine < @ledgers.size

  claim @last_offer == old @last_offer
  claim every at, each in @ledgers {
    before = (old @ledgers)[at]
    if at == machine {
      each.silent_as_of == silent_as_of and each.has_same_entries(before)
    } else {
      each == before
    }
  }

  ledger = @ledgers[machine]
  if ledger.may_count_differently(silent_as_of) {
    for done, launch in ledger.launches {
      invariant every team, account in @accounts {
        every kind: Resource {
          account.held.amount(kind)
            == (old @accounts)[team].held.amount(kind)
              - counted_for(ledger.launches[..done], ledger.silent_as_of, team, kind)
              + counted_for(ledger.launches[..done], silent_as_of, team, kind)
        }
      }

      match (counts_in_share(launch, ledger.silent_as_of), counts_in_share(launch, silent_as_of)) {
        (true, false) => @accounts[launch.team].release(launch.batch.size)
        (false, true) => @accounts[launch.team].hold(launch.batch.size)
        else => {}
      }
    }
  }

  @ledgers[machine].set_silent_as_of(silent_as_of)
}
