// The steps of a tick that change the books.
part of allocator

fn recover_offers(edit books: Books, now: Tick, edit out: Outbox) {
  claim has_same_machines(books, old books)
  claim every machine, ledger in books.ledgers {
    before = (old books.ledgers)[machine]
    is_recovered(ledger, before, now) and ledger.silent_as_of == before.silent_as_of
  }

  for machine in 0..books.ledgers.size {
    invariant every at, ledger in books.ledgers {
      before = (old books.ledgers)[at]
      if at < machine {
        is_recovered(ledger, before, now) and ledger.silent_as_of == before.silent_as_of
      } else {
        ledger == before
      }
    }

    if books.expire(machine, now) is some(expiry) { out.record(:expired(machine, expiry)) }
  }
}

// Logs each new silence, and takes what's due to have ended on silent machines out of the shares.
fn track_silences(
  edit books: Books,
  contacts: [Contact],
  now: Tick,
  timing: Timing,
  edit out: Outbox,
) {
  require contacts.size == books.ledgers.size

  claim has_same_machines(books, old books) and books.last_offer == old books.last_offer
  claim every machine, ledger in books.ledgers {
    ledger.has_same_entries((old books.ledgers)[machine])
      and is_silence_tracked(ledger, contacts[machine], now, timing)
  }

  for machine, contact in contacts {
    was_silent = books.ledgers[machine].silent_as_of is not none
    is_silent = contact.is_silent(now, timing)
    if is_silent and not was_silent { out.record(:went_silent(machine)) }
    books.recount_shares(machine, if is_silent { now } else { none })
  }
}

// Brings the savings up to date, and returns what this tick's offers will go by.
fn prepare_round(
  edit applicants: [Applicant],
  books: Books,
  contacts: [Contact],
  now: Tick,
  timing: Timing,
  edit out: Outbox,
) -> Round {
  require contacts.size == books.ledgers.size
  proved require are_savers_starved(applicants, timing)

  claim identical(result, round_of(applicants, now, timing))
  claim every saving in result.savings { stands(saving, books, contacts, result) }
  claim are_savers_heard(applicants, now, timing)

  cluster = Cluster { ledgers: books.ledgers, contacts, now, timing }
  savings = review_savings(edit applicants, cluster, edit out)
  Round { needs: applicants.map(each => each.request.need), savings, now, timing }
}

fn make_offers(
  edit books: Books,
  edit applicants: [Applicant],
  contacts: [Contact],
  round: Round,
  edit out: Outbox,
) {
  require contacts.size == books.ledgers.size

  claim only_counts_grow(applicants, old applicants)
  claim savings_in(applicants) == savings_in(old applicants)
  claim identical(
    round_of(applicants, round.now, round.timing),
    round_of(old applicants, round.now, round.timing),
  )
  claim if are_savers_starved(old applicants, round.timing) {
    are_savers_starved(applicants, round.timing)
  }

  claim has_same_machines(books, old books)
  claim are_sent_in_order(books, old books, out.messages)
  claim every message in out.messages {
    (old out.messages).has(message) or is_sound_offer(message, books, contacts, round)
  }

  claim every machine, ledger in books.ledgers {
    before = (old books.ledgers)[machine]
    if contacts[machine].is_silent(round.now, round.timing) {
      ledger == before
    } else {
      has_had_its_turn(ledger, before, machine, round)
    }
  }

  // Offers don't change when anyone's room is due.
  claim every saving: Saving {
    if stands(saving, old books, contacts, round) { stands(saving, books, contacts, round) }
  }

  for machine in 0..books.ledgers.size {
    invariant books.ledgers.size == old books.ledgers.size
    invariant books.last_offer >= old books.last_offer
    invariant every at, ledger in books.ledgers {
      before = (old books.ledgers)[at]
      if at < machine and not contacts[at].is_silent(round.now, round.timing) {
        has_had_its_turn(ledger, before, at, round)
      } else {
        ledger == before
      }
    }

    invariant has_same_machines(books, old books)

    invariant only_counts_grow(applicants, old applicants)
    invariant are_sent_in_order(books, old books, out.messages)
    invariant every message in out.messages {
      (old out.messages).has(message) or is_sound_offer(message, books, contacts, round)
    }

    if contacts[machine].is_silent(round.now, round.timing) { continue }
    spec earlier = books
    spec sent = out.messages
    offer_machine(edit books, edit applicants, machine, round, edit out)
    proof next_offer_keeps_the_order(books, earlier, old books, machine, out.messages, sent)
  }
}

fn offer_machine(
  edit books: Books,
  edit applicants: [Applicant],
  machine: MachineId,
  round: Round,
  edit out: Outbox,
) {
  require machine < books.ledgers.size

  claim only_counts_grow(applicants, old applicants)
  claim has_same_machines(books, old books) and books.last_offer >= old books.last_offer
  claim every at, ledger in books.ledgers {
    before = (old books.ledgers)[at]
    if at == machine {
      has_had_its_turn(ledger, before, at, round)
    } else {
      identical(ledger, before)
    }
  }

  claim sends_any_new_offer(books, old books, machine, out.messages, old out.messages)
  claim every message in out.messages {
    if not (old out.messages).has(message) {
      message is :offer(team, offer)
        and offer.machine == machine
        and is_fair(team, offer, books, round)
    }
  }

  claim books.keeps_fair_offers(old books, round)

  decision = books.make_offer(machine, round) else return
  offer = decision.offer
  out.send(:offer(offer.team, Offer { id: offer.id, machine, size: offer.size }))
  if round.timing.patience is not none { count_passed_over(edit applicants, decision) }
  out.record(:offered(decision))
}
