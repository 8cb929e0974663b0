// What one tick of the allocator has to do, in the words that its claims use. None of this runs.
part of allocator

// The wait for reports ends just when its time is up and some have come. The books then have just
// the machines that sent those, and all that they're running.
spec fn Allocator.rebuilds_on_time(
  self,
  before: Allocator,
  messages: [Message],
  now: Tick,
) -> Bool {
  :rebuilding(roll) = before.phase else return true
  if @is_past_timeout(now) and (any heard in roll.reports { heard is not none }) {
    @phase is :serving(books)
      and books.rebuilt == now
      and is_first_tick(books, roll.reports, messages)
  } else {
    identical(self, before)
  }
}

// Once the timeout has passed, what other machines do never keeps one that has reported out of the
// books.
spec fn Allocator.leaves_out_no_reporter(self, now: Tick) -> Bool {
  every machine, contact in @contacts {
    if @is_past_timeout(now) and contact.last_heard is not none {
      @phase is :serving(books) and not books.ledgers[machine].is_missing
    }
  }
}

spec fn Allocator.is_past_timeout(self, now: Tick) -> Bool {
  @timing.report_timeout is some(timeout) and now >= @up_since + timeout
}

// What this tick's offers have to go by.
spec fn round_of(applicants: [Applicant], now: Tick, timing: Timing) -> Round {
  opaque
  Round {
    needs: applicants.map(each => each.request.need),
    savings: savings_in(applicants),
    now,
    timing,
  }
}

// Each offer that's sent goes to the eligible team with the lowest dominant share.
spec fn Allocator.sends_only_fair_offers(
  self,
  messages: [Message],
  before: [Message],
  now: Tick,
) -> Bool {
  every message in messages {
    if message is :offer(team, offer) and not before.has(message) {
      @phase is :serving(books) and is_fair(team, offer, books, round_of(@applicants, now, @timing))
    }
  }
}

// A silent machine is never newly offered, and nor is one that hasn't reported in this epoch.
spec fn Allocator.offers_only_heard_machines(
  self,
  messages: [Message],
  before: [Message],
  now: Tick,
) -> Bool {
  every message in messages {
    if message is :offer(_, offer) and not before.has(message) {
      contact = @contacts[offer.machine]
      contact.last_heard is not none and not contact.is_silent(now, @timing)
    }
  }
}

// Unless a machine is silent, its spare capacity is never held back from an eligible team.
spec fn Allocator.withholds_no_offer(self, now: Tick) -> Bool {
  :serving(books) = @phase else return true
  every machine, ledger in books.ledgers {
    @contacts[machine].is_silent(now, @timing)
      or not is_due_an_offer(ledger, machine, round_of(@applicants, now, @timing))
  }
}

// The shares leave out just the launches on silent machines that are due to have ended.
spec fn Allocator.has_tracked_silences(self, now: Tick) -> Bool {
  :serving(books) = @phase else return true
  every machine, ledger in books.ledgers {
    is_silence_tracked(ledger, @contacts[machine], now, @timing)
  }
}

// The savings that the offers went by have the true tick when their room is due.
spec fn Allocator.has_sound_savings(self, now: Tick) -> Bool {
  :serving(books) = @phase else return true
  every saving in @savings() {
    stands(saving, books, @contacts, round_of(@applicants, now, @timing))
  }
}

spec fn Allocator.saves_for_no_silent_team(self, now: Tick) -> Bool {
  @phase is :rebuilding(_) or are_savers_heard(@applicants, now, @timing)
}

spec fn are_savers_heard(applicants: [Applicant], now: Tick, timing: Timing) -> Bool {
  every each in applicants {
    if each.wait.saving is not none { not each.contact.is_silent(now, timing) }
  }
}

// The new offers are all sent, and none is left with a team whose time is up.
spec fn Allocator.has_renewed_offers(self, before: Books, messages: [Message], now: Tick) -> Bool {
  @phase is :serving(books)
    and are_sent_in_order(books, before, messages)
    and every machine, ledger in books.ledgers {
      is_after_tick(ledger, before.ledgers[machine], now, @timing)
    }
}

// One lost offer or answer never makes a team sit out, if it has accepted its other offers there.
spec fn Allocator.forgives_one_loss(self, before: Books, now: Tick) -> Bool {
  @phase is :serving(books) and spares_the_blameless(books, before, now, @timing)
}

spec fn spares_the_blameless(books: Books, before: Books, now: Tick, timing: Timing) -> Bool {
  every machine, earlier in before.ledgers {
    every team: TeamId {
      if not earlier.on_notice.has(team) and not earlier.cooldown_starts.has(team) {
        not books.ledgers[machine].sits_out(team, now, timing)
      }
    }
  }
}

// However soon the next restart comes, an epoch that follows one and has books tells every team
// where it stands.
spec fn Allocator.owes_no_statement(self, messages: [Message], now: Tick) -> Bool {
  every team in 0..@applicants.size {
    if @phase is :serving(books) and @epoch > 1 and books.rebuilt == now {
      has_statement(messages, team, now)
    }
  }
}

// Whether each launch that's newly sent to a machine is one that the books have on that machine.
spec fn Allocator.orders_only_booked_launches(
  self,
  messages: [Message],
  before: [Message],
) -> Bool {
  every message in messages {
    if message is :orders(machine, orders) and not before.has(message) {
      every launch in orders.launches {
        @phase is :serving(books) and is_booked(books, machine, launch)
      }
    }
  }
}

spec fn is_booked(books: Books, machine: Int, launch: Launch) -> Bool {
  0 <= machine < books.ledgers.size and books.ledgers[machine].launches.has(launch)
}

// Whether the books have just this offer open to this team, and show that it was the eligible team
// with the lowest dominant share.
spec fn is_fair(team: TeamId, offer: Offer, books: Books, round: Round) -> Bool {
  offer.machine < books.ledgers.size
    and books.ledgers[offer.machine].offer is some(open)
    and open.id == offer.id
    and open.team == team
    and open.size == offer.size
    and books.has_fair_offer(offer.machine, round)
}

// Whether the message is a fair offer of a machine that's neither missing nor silent.
spec fn is_sound_offer(message: Message, books: Books, contacts: [Contact], round: Round) -> Bool {
  message is :offer(team, offer)
    and is_fair(team, offer, books, round)
    and not books.ledgers[offer.machine].is_missing
    and not contacts[offer.machine].is_silent(round.now, round.timing)
}

// Whether each offer that's new in the books has been sent, and they come after all the older
// ones, in the machines' order.
spec fn are_sent_in_order(books: Books, before: Books, messages: [Message]) -> Bool {
  books.ledgers.size == before.ledgers.size and every machine, ledger in books.ledgers {
    if ledger.offer is some(open) and before.ledgers[machine].offer != open {
      open.id > before.last_offer and is_sent_in_order(books, machine, messages)
    }
  }
}

spec fn is_sent_in_order(books: Books, machine: MachineId, messages: [Message]) -> Bool {
  some(open) = books.ledgers[machine].offer else return true
  messages.has(:offer(open.team, Offer { id: open.id, machine, size: open.size }))
    and every earlier in 0..machine {
      if books.ledgers[earlier].offer is some(other) { other.id < open.id }
    }
}

// Whether the machine's offer, if it's new, is the latest and has been added to what was sent.
spec fn sends_any_new_offer(
  books: Books,
  before: Books,
  machine: MachineId,
  messages: [Message],
  sent: [Message],
) -> Bool {
  (every message in sent { messages.has(message) })
    and if books.ledgers[machine].offer is some(open) and before.ledgers[machine].offer != open {
      open.id > before.last_offer
        and messages.has(:offer(open.team, Offer { id: open.id, machine, size: open.size }))
    } else {
      true
    }
}

proof fn next_offer_keeps_the_order(
  books: Books,
  earlier: Books,
  start: Books,
  machine: MachineId,
  messages: [Message],
  sent: [Message],
) {
  require are_sent_in_order(earlier, start, sent) and earlier.last_offer >= start.last_offer
  require machine < books.ledgers.size and books.ledgers.size == earlier.ledgers.size
  require sends_any_new_offer(books, earlier, machine, messages, sent)
  require every at, ledger in books.ledgers {
    (at == machine or ledger.offer == earlier.ledgers[at].offer)
      and (at <= machine or ledger.offer == start.ledgers[at].offer)
  }

  claim are_sent_in_order(books, start, messages)
}

// A tick's expiries and then its offers come to what the whole tick has to do.
proof fn halves_make_a_tick(
  books: Books,
  recovered: Books,
  start: Phase,
  messages: [Message],
  round: Round,
) {
  require are_sent_in_order(books, recovered, messages)
  require every machine, ledger in books.ledgers {
    is_served(ledger, recovered.ledgers[machine], round.now, round.timing)
  }

  require if start is :serving(before) {
    recovered.last_offer == before.last_offer
      and recovered.ledgers.size == before.ledgers.size
      and every machine, ledger in recovered.ledgers {
        is_recovered(ledger, before.ledgers[machine], round.now)
      }
  }

  claim if start is :serving(before) {
    spares_the_blameless(books, before, round.now, round.timing)
  }

  claim if start is :serving(before) { are_sent_in_order(books, before, messages) }
  claim if start is :serving(before) {
    every machine, ledger in books.ledgers {
      is_after_tick(ledger, before.ledgers[machine], round.now, round.timing)
    }
  }
}

// Whether the books have just what was reported, and the offers that have been sent from them, in
// the machines' order.
spec fn is_first_tick(books: Books, reports: [Report?], messages: [Message]) -> Bool {
  books.ledgers.size == reports.size and every machine, ledger in books.ledgers {
    ledger.matches(reports[machine]) and is_sent_in_order(books, machine, messages)
  }
}

// What a tick may do to one machine's ledger. It leaves an offer alone until its time is up. Then
// its team, if it was on notice, sits out, and the others' cooldowns are lengthened.
spec fn is_after_tick(ledger: Ledger, before: Ledger, now: Tick, timing: Timing) -> Bool {
  if before.offer is some(open) {
    if before.is_overdue(now) {
      has_no_old_offer(ledger, now, timing)
        and ledger.launches == before.launches
        and every team: TeamId {
          ledger.sits_out(team, now, timing)
            == if before.on_notice.has(open.team) {
              team == open.team or before.sits_out(team, open.made, timing)
            } else {
              before.sits_out(team, now, timing)
            }
        }
    } else {
      ledger.has_same_entries(before)
    }
  } else {
    is_served(ledger, before, now, timing)
  }
}

// The first half of a tick, which withdraws offers.
spec fn is_recovered(ledger: Ledger, before: Ledger, now: Tick) -> Bool {
  if before.is_overdue(now) {
    ledger.records_expiry(before, now)
  } else {
    ledger.has_same_entries(before)
  }
}

// The second half, which makes them.
spec fn is_served(ledger: Ledger, before: Ledger, now: Tick, timing: Timing) -> Bool {
  if before.offer is none {
    has_no_old_offer(ledger, now, timing)
      and ledger.launches == before.launches
      and every team: TeamId {
        ledger.sits_out(team, now, timing) == before.sits_out(team, now, timing)
      }
  } else {
    ledger.has_same_entries(before)
  }
}

spec fn has_had_its_turn(ledger: Ledger, before: Ledger, machine: Int, round: Round) -> Bool {
  is_served(ledger, before, round.now, round.timing) and not is_due_an_offer(ledger, machine, round)
}

// All that offers do to the teams is add to how often they've been passed over.
spec fn only_counts_grow(applicants: [Applicant], before: [Applicant]) -> Bool {
  differ_only_in_waits(applicants, before) and every team, each in applicants {
    each.wait.saving == before[team].wait.saving
      and each.wait.passed_over >= before[team].wait.passed_over
  }
}

spec fn has_no_old_offer(ledger: Ledger, now: Tick, timing: Timing) -> Bool {
  if ledger.offer is some(open) {
    open.made == now and open.timeout == timing.offer_timeout
  } else {
    true
  }
}

// Neither half changes which machines are in the books.
spec fn has_same_machines(books: Books, before: Books) -> Bool {
  books.ledgers.size == before.ledgers.size and every machine, ledger in books.ledgers {
    earlier = before.ledgers[machine]
    ledger.capacity == earlier.capacity and ledger.is_missing == earlier.is_missing
  }
}

// Whether the shares leave out the machine's launches just if it's silent and they're due by now.
spec fn is_silence_tracked(ledger: Ledger, contact: Contact, now: Tick, timing: Timing) -> Bool {
  if contact.is_silent(now, timing) {
    ledger.silent_as_of == now
  } else {
    ledger.silent_as_of is none
  }
}

spec fn has_statement(messages: [Message], team: Int, now: Tick) -> Bool {
  any message in messages {
    message is :statement(to, statement) and to == team and statement.sent == now
  }
}

// Whether the saving's tick is just when its team's room is due, and the team could be offered it.
spec fn stands(saving: Saving, books: Books, contacts: [Contact], round: Round) -> Bool {
  opaque
  books.ledgers.get(saving.machine) is some(ledger)
    and round.needs.get(saving.team) is some(:at_least(task, _))
    and is_room_due(ledger, saving.team, task, round.now, saving.due)
    and not ledger.sits_out(saving.team, round.now, round.timing)
    and contacts.get(saving.machine) is some(contact)
    and not contact.is_silent(round.now, round.timing)
}
