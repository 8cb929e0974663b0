// The steps of a tick that change the books.
part of allocator

fn recover_offers(edit books: Books, now: Tick, edit out: Outbox) {
  claim has_same_machines(books, old books)
  claim every machine, ledger in books.ledgers {
    before = (old books.ledgers)[machine]
    is_recovered(ledger, before, now) and ledger.silent_as_of == before.silent_as_of
  }

  for machine in 0..books.ledgers.size {
    invariant every at, ledger in books.ledgers {
      before = (old books.ledgers)[at]
      if at < machine {
        is_recovered(ledger, before, now) and ledger.silent_as_of == before.silent_as_of
      } else {
        ledger == before
      }
    }

    if books.expire(machine, now) is some(expiry) { out.record(:expired(machine, expiry)) }
  }
}

// Logs each new silence, and takes what's due to have ended on silent machines out of the shares.
fn track_silences(
  edit books: Books,
  contacts: [Contact],
  now: Tick,
  timing: Timing,
  edit out: Outbox,
) {
  require contacts.size == books.ledgers.size

  claim has_same_machines(books, old books) and books.last_offer == old books.last_offer
  claim every machine, ledger in books.ledgers {
    ledger.has_same_entries((old books.ledgers)[machine])
      and is_silence_tracked(ledger, contacts[machine], now, timing)
  }

  for machine, contact in contacts {
    was_silent = books.ledgers[machine].silent_as_of is not none
    is_silent = contact.is_silent(now, timing)
    if is_silent and not was_silent { out.record(:went_silent(machine)) }
    books.recount_shares(machine, if is_silent { now } else { none })
  }
}

fn make_offers(
  edit books: Books,
  edit applicants: [Applicant],
  contacts: [Contact],
  round: Round,
  edit out: Outbox,
) {
  require contacts.size == books.ledgers.size

  claim differ_only_in_waits(applicants, old applicants)
  claim savings_in(applicants) == savings_in(old applicants)
  claim if are_savers_starved(old applicants, round.timing) {
    are_savers_starved(applicants, round.timing)
  }

  claim has_same_machines(books, old books)
  claim are_sent_in_order(books, old books, out.messages)
  claim every message in out.messages {
    (old out.messages).has(message)
      or (message is :offer(team, offer)
        and is_fair(team, offer, books, round)
        and not contacts[offer.machine].is_silent(round.now, round.timing))
  }

  claim every machine, ledger in books.ledgers {
    before = (old books.ledgers)[machine]
    if contacts[machine].is_silent(round.now, round.timing) {
      ledger == before
    } else {
      not is_due_an_offer(ledger, machine, round)
        and is_served(ledger, before, round.now, round.timing)
    }
  }

  // Offers don't change when anyone's room is due.
  claim every saving: Saving {
    if stands(saving, old books, contacts, round) { stands(saving, books, contacts, round) }
  }

  for machine in 0..books.ledgers.size {
    invariant books.ledgers.size == old books.ledgers.size
    invariant books.last_offer >= old books.last_offer
    invariant every at, ledger in books.ledgers {
      before = (old books.ledgers)[at]
      if at < machine and not contacts[at].is_silent(round.now, round.timing) {
        not is_due_an_offer(ledger, at, round)
          and is_served(ledger, before, round.now, round.timing)
      } else {
        ledger == before
      }
    }

    invariant has_same_machines(books, old books)

    invariant differ_only_in_waits(applicants, old applicants)
    invariant every team, each in applicants {
      before = (old applicants)[team].wait
      each.wait.saving == before.saving and each.wait.passed_over >= before.passed_over
    }

    invariant are_sent_in_order(books, old books, out.messages)
    invariant every message in out.messages {
      if message is :offer(team, offer) and not (old out.messages).has(message) {
        is_fair(team, offer, books, round)
          and not contacts[offer.machine].is_silent(round.now, round.timing)
      }
    }

    if contacts[machine].is_silent(round.now, round.timing) { continue }
    decision = books.make_offer(machine, round) else continue
    offer = decision.offer
    out.send(:offer(offer.team, Offer { id: offer.id, machine, size: offer.size }))
    if round.timing.patience is not none { count_passed_over(edit applicants, decision) }
    out.record(:offered(decision))
  }
}
