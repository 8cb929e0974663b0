// What one tick of the allocator has to do, in the words that its claims use. None of this runs.
part of allocator

// Whether the books have just this offer open to this team, and show that it was the eligible team
// with the lowest dominant share.
pub spec fn is_fair(team: TeamId, offer: Offer, books: Books, round: Round) -> Bool {
  offer.machine < books.ledgers.size
    and books.ledgers[offer.machine].offer is some(open)
    and open.id == offer.id
    and open.team == team
    and open.size == offer.size
    and books.has_fair_offer(offer.machine, round)
}

// Whether each offer that's new in the books has been sent, and they come after all the older
// ones, in the machines' order.
pub spec fn are_sent_in_order(books: Books, before: Books, messages: [Message]) -> Bool {
  books.ledgers.size == before.ledgers.size and every machine, ledger in books.ledgers {
    if ledger.offer is some(open) and before.ledgers[machine].offer != open {
      open.id > before.last_offer and is_sent_in_order(books, machine, messages)
    }
  }
}

spec fn is_sent_in_order(books: Books, machine: MachineId, messages: [Message]) -> Bool {
  some(open) = books.ledgers[machine].offer else return true
  messages.has(:offer(open.team, Offer { id: open.id, machine, size: open.size }))
    and every earlier in 0..machine {
      if books.ledgers[earlier].offer is some(other) { other.id < open.id }
    }
}

// An offer that's new since a tick's expiries is just one that's new since its start.
pub proof fn expiries_keep_the_order(
  books: Books,
  recovered: Books,
  before: Books,
  messages: [Message],
  now: Tick,
) {
  require are_sent_in_order(books, recovered, messages)
  require recovered.last_offer == before.last_offer
    and recovered.ledgers.size == before.ledgers.size
  require every machine, ledger in recovered.ledgers {
    is_recovered(ledger, before.ledgers[machine], now)
  }

  claim are_sent_in_order(books, before, messages)
}

// Whether the books have just what was reported, and the offers that have been sent from them, in
// the machines' order.
pub spec fn is_first_tick(books: Books, reports: [Report?], messages: [Message]) -> Bool {
  books.ledgers.size == reports.size and every machine, ledger in books.ledgers {
    ledger.matches(reports[machine]) and is_sent_in_order(books, machine, messages)
  }
}

// What a tick may do to one machine's ledger. It leaves an offer alone until its time is up. Then
// its team, if it was on notice, sits out, and the others' cooldowns are lengthened.
pub spec fn is_after_tick(ledger: Ledger, before: Ledger, now: Tick, timing: Timing) -> Bool {
  if before.offer is some(open) {
    if before.is_overdue(now) {
      has_no_old_offer(ledger, now, timing)
        and ledger.launches == before.launches
        and every team: TeamId {
          ledger.sits_out(team, now, timing)
            == if before.on_notice.has(open.team) {
              team == open.team or before.sits_out(team, open.made, timing)
            } else {
              before.sits_out(team, now, timing)
            }
        }
    } else {
      ledger.has_same_entries(before)
    }
  } else {
    is_served(ledger, before, now, timing)
  }
}

// The first half of a tick, which withdraws offers.
pub spec fn is_recovered(ledger: Ledger, before: Ledger, now: Tick) -> Bool {
  if before.is_overdue(now) {
    ledger.records_expiry(before, now)
  } else {
    ledger.has_same_entries(before)
  }
}

// The second half, which makes them.
pub spec fn is_served(ledger: Ledger, before: Ledger, now: Tick, timing: Timing) -> Bool {
  if before.offer is none {
    has_no_old_offer(ledger, now, timing)
      and ledger.launches == before.launches
      and every team: TeamId {
        ledger.sits_out(team, now, timing) == before.sits_out(team, now, timing)
      }
  } else {
    ledger.has_same_entries(before)
  }
}

spec fn has_no_old_offer(ledger: Ledger, now: Tick, timing: Timing) -> Bool {
  if ledger.offer is some(open) {
    open.made == now and open.timeout == timing.offer_timeout
  } else {
    true
  }
}

// Neither half changes which machines are in the books.
pub spec fn has_same_machines(books: Books, before: Books) -> Bool {
  books.ledgers.size == before.ledgers.size and every machine, ledger in books.ledgers {
    earlier = before.ledgers[machine]
    ledger.capacity == earlier.capacity and ledger.is_missing == earlier.is_missing
  }
}

// Whether the shares leave out the machine's launches just if it's silent and they're due by now.
pub spec fn is_silence_tracked(
  ledger: Ledger,
  contact: Contact,
  now: Tick,
  timing: Timing,
) -> Bool {
  if contact.is_silent(now, timing) {
    ledger.silent_as_of == now
  } else {
    ledger.silent_as_of is none
  }
}

pub spec fn has_statement(messages: [Message], team: Int, now: Tick) -> Bool {
  any message in messages {
    message is :statement(to, statement) and to == team and statement.sent == now
  }
}

// Whether the saving's tick is just when its team's room is due, and the team could be offered it.
pub spec fn stands(saving: Saving, books: Books, contacts: [Contact], round: Round) -> Bool {
  opaque
  books.ledgers.get(saving.machine) is some(ledger)
    and round.needs.get(saving.team) is some(:at_least(task, _))
    and is_room_due(ledger, saving.team, task, round.now, saving.due)
    and not ledger.sits_out(saving.team, round.now, round.timing)
    and contacts.get(saving.machine) is some(contact)
    and not contact.is_silent(round.now, round.timing)
}
