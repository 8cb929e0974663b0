// What an offer has to be, in the words that the books' claims use. None of this runs.
part of books

// Whether the team is ahead of its rival in line: by a lower share, then by having waited longer
// for an offer, and then by coming first on the way round the list from this epoch's start.
spec fn Books.is_ahead(self, team: Int, rival: Int) -> Bool {
  mine = @accounts.get(team) else return false
  theirs = @accounts.get(rival) else return false
  not has_no_larger_share(theirs.held, mine.held, @total)
    or (has_no_larger_share(mine.held, theirs.held, @total)
      and (mine.last_offer < theirs.last_offer
        or (mine.last_offer == theirs.last_offer
          and @steps_from_start(team) < @steps_from_start(rival))))
}

// Whether the saving is of this machine, and the team's task could be due to end after its room is.
spec fn could_delay(saving: Saving, machine: Int, need: Need, round: Round) -> Bool {
  saving.machine == machine and not ends_by(saving.due, need, round)
}

spec fn Books.is_eligible(self, machine: Int, team: TeamId, need: Need, round: Round) -> Bool {
  can_use(need, @ledgers[machine].free)
    and not @ledgers[machine].sits_out(team, round.now, round.timing)
    and every saving in round.savings {
      not (@is_ahead(saving.team, team) and could_delay(saving, machine, need, round))
    }
}

spec fn can_use(need: Need, spare: Resources) -> Bool {
  match need {
    :unknown => true
    :nothing_waiting => false
    :at_least(task, _) => task.cpus <= spare.cpus and task.memory <= spare.memory
  }
}

// Whether the machine has no offer out, though it has spare capacity and a team is eligible for it
// wherever that team stands in line.
pub spec fn is_due_an_offer(ledger: Ledger, machine: Int, round: Round) -> Bool {
  ledger.offer is none and not ledger.free.is_empty() and any team, need in round.needs {
    can_use(need, ledger.free)
      and not ledger.sits_out(team, round.now, round.timing)
      and every saving in round.savings {
        saving.team == team or not could_delay(saving, machine, need, round)
      }
  }
}

// Whether the machine's open offer went to a team that could use it, and couldn't delay the room of
// a saver with a lower dominant share. A rival that could use it, and had a lower share, was held
// back by a saver whose share was no higher than the rival's. This leaves out later offers, so it
// can be asked once a tick's offers are all made.
pub spec fn Books.has_fair_offer(self, machine: Int, round: Round) -> Bool {
  opaque
  ledger = @ledgers[machine]
  ledger.offer is some(open)
    and open.team < round.needs.size
    and can_use(round.needs[open.team], open.size)
    and not ledger.sits_out(open.team, round.now, round.timing)
    and (every saving in round.savings {
      if could_delay(saving, machine, round.needs[open.team], round) {
        @had_no_larger_share(open.team, saving.team, open.id)
      }
    })
    and every rival, need in round.needs {
      if can_use(need, open.size) and not ledger.sits_out(rival, round.now, round.timing) {
        @had_no_larger_share(open.team, rival, open.id) or any saving in round.savings {
          saving.team != rival
            and could_delay(saving, machine, need, round)
            and @had_no_larger_share(saving.team, rival, open.id)
        }
      }
    }
}

spec fn Books.had_no_larger_share(self, team: Int, rival: Int, id: OfferId) -> Bool {
  opaque
  every mine: Resource {
    part = held_before(@ledgers, id, team, mine)
    whole = @total.amount(mine)
    is_within(part, whole, held_before(@ledgers, id, rival, :cpus), @total.cpus)
      or is_within(part, whole, held_before(@ledgers, id, rival, :memory), @total.memory)
  }
}

// What counts in a team's share on all the machines, leaving out this offer and later ones.
spec fn held_before(ledgers: [Ledger], id: OfferId, team: Int, resource: Resource) -> Int {
  ledgers.sum(ledger => if ledger.offer is some(open) and open.id >= id {
    counted_for(ledger.launches, ledger.silent_as_of, team, resource)
  } else {
    ledger.held_by(team, resource)
  })
}

// Epoch 1 starts at the first team, epoch 2 at the second, and so on, wrapping round.
spec fn Books.starting_team(self) -> Int { (@last_offer.epoch - 1).floor_mod(@accounts.size) }

spec fn Books.steps_from_start(self, team: Int) -> Int {
  steps = team - @starting_team()
  if steps < 0 { steps + @accounts.size } else { steps }
}

spec fn Books.can_offer(self, machine: Int, round: Round) -> Bool {
  ledger = @ledgers[machine]
  ledger.offer is none
    and not ledger.free.is_empty()
    and any team, need in round.needs { @is_eligible(machine, team, need, round) }
}

// The team is eligible, and no eligible team has a lower dominant share.
spec fn Books.is_lowest_eligible(self, team: TeamId, machine: Int, round: Round) -> Bool {
  @is_eligible(machine, team, round.needs[team], round) and every rival, need in round.needs {
    if @is_eligible(machine, rival, need, round) {
      has_no_larger_share(@accounts[team].held, @accounts[rival].held, @total)
    }
  }
}

// No eligible team with the same share has waited longer. If one has waited as long, it's further
// round the list from this epoch's start.
spec fn Books.wins_its_ties(self, team: TeamId, machine: Int, round: Round) -> Bool {
  chosen = @accounts[team]
  every rival, account in @accounts {
    if @is_eligible(machine, rival, round.needs[rival], round)
        and has_no_larger_share(account.held, chosen.held, @total) {
      chosen.last_offer < account.last_offer
        or (chosen.last_offer == account.last_offer
          and @steps_from_start(team) <= @steps_from_start(rival))
    }
  }
}

// If the team that this epoch starts at holds nothing, it gets the first offer that it can.
spec fn Books.respects_epoch_start(self, team: TeamId, machine: Int, round: Round) -> Bool {
  first = @starting_team()
  is_owed_an_offer = @accounts[first].held.is_empty()
    and @accounts[first].last_offer == 0
    and @is_eligible(machine, first, round.needs[first], round)
  team == first or not is_owed_an_offer
}

// No saver's room can be put off by an offer to a team that's behind it in line.
spec fn Books.respects_savings(self, offer: OpenOffer, machine: Int, round: Round) -> Bool {
  every saving in round.savings {
    if saving.machine == machine and @is_ahead(saving.team, offer.team) {
      round.needs[offer.team] is :at_least(_, duration)
        and offer.made + offer.timeout + duration <= saving.due
    }
  }
}

// The offer has all that was free. Its team goes to the back of the line for ties, and the others
// keep their places.
spec fn Books.records_offer(self, before: Books, machine: Int, offer: OpenOffer) -> Bool {
  @ledgers[machine].offer == offer
    and offer.size == before.ledgers[machine].free
    and @last_offer.number == before.last_offer.number + 1
    and every team, account in @accounts {
      account.last_offer
        == if team == offer.team { @last_offer.number } else { before.accounts[team].last_offer }
    }
}

pub spec fn Books.keeps_fair_offers(self, before: Books, round: Round) -> Bool {
  every machine in 0..@ledgers.size {
    if before.has_fair_offer(machine, round) { @has_fair_offer(machine, round) }
  }
}

// Whether both books agree on what the teams held before each offer so far.
spec fn Books.has_same_history(self, before: Books) -> Bool {
  @total == before.total and every id: OfferId {
    every team: TeamId {
      every kind: Resource {
        if id <= @last_offer {
          held_before(@ledgers, id, team, kind) == held_before(before.ledgers, id, team, kind)
        }
      }
    }
  }
}

proof fn new_offer_is_fair(
  books: Books,
  before: Books,
  machine: MachineId,
  offer: OpenOffer,
  round: Round,
) {
  require machine < before.ledgers.size and books.ledgers.size == before.ledgers.size
  require offer.team < round.needs.size and round.needs.size == before.accounts.size
  require every saving in round.savings {
    if saving.machine == machine { saving.team < round.needs.size }
  }

  require before.is_lowest_eligible(offer.team, machine, round)
  require books.ledgers[machine].offer == offer and offer.size == before.ledgers[machine].free
  require offer.id == books.last_offer and offer.id > before.last_offer
  require books.has_same_history(before)
  require every team: TeamId {
    books.ledgers[machine].sits_out(team, round.now, round.timing)
      == before.ledgers[machine].sits_out(team, round.now, round.timing)
  }

  claim books.has_fair_offer(machine, round)

  // Leaving this offer out gives the accounts that it was decided from.
  prove every rival, account in before.accounts {
    every kind: Resource {
      held_before(before.ledgers, offer.id, rival, kind) == account.held.amount(kind)
    }
  }

  // So each share compares as it did.
  prove every one in 0..round.needs.size {
    every rival in 0..round.needs.size {
      books.had_no_larger_share(one, rival, offer.id)
        == has_no_larger_share(before.accounts[one].held, before.accounts[rival].held, before.total)
    }
  }

  prove every saving in round.savings {
    every rival in 0..round.needs.size {
      if before.is_ahead(saving.team, rival) {
        saving.team != rival and books.had_no_larger_share(saving.team, rival, offer.id)
      }
    }
  }

  prove every rival, need in round.needs {
    if before.is_eligible(machine, rival, need, round) {
      books.had_no_larger_share(offer.team, rival, offer.id)
    }
  }

  prove every saving in round.savings {
    if could_delay(saving, machine, round.needs[offer.team], round) {
      books.had_no_larger_share(offer.team, saving.team, offer.id)
    }
  }
}

proof fn earlier_offers_stay_fair(books: Books, before: Books, machine: MachineId, round: Round) {
  require books.ledgers.size == before.ledgers.size and books.has_same_history(before)
  require every at, ledger in before.ledgers {
    if at == machine { ledger.offer is none } else { identical(ledger, books.ledgers[at]) }
  }

  claim books.keeps_fair_offers(before, round)

  prove every id: OfferId {
    every one: TeamId {
      every rival: TeamId {
        if id <= books.last_offer {
          books.had_no_larger_share(one, rival, id) == before.had_no_larger_share(one, rival, id)
        }
      }
    }
  }
}
