// The rules that the allocator follows. Nothing but its epoch survives a crash, so each start
// begins by asking the machines what they're running.
import ./applicant { Applicant, differ_only_in_waits }
import ./books { Books, is_due_an_offer }
import ./contact { Contact }
import ./fairness { TeamId }
import ./forecast { is_room_due }
import ./ledger { Ledger }
import ./outbox { Outbox }
import ./protocol {
  Answer, Launch, MachineId, Message, Need, Offer, Orders, Report, Request, Statement, Tick, Timing,
}
import ./roll_call { RollCall }
import ./round { Round }
import ./savings {
  Cluster, Saving, Wait, are_savers_starved, count_passed_over, review_savings, savings_in,
}
import ./usage { Holding }

part reminders, serving, tick_rules

pub type Phase = rebuilding(RollCall) | serving(Books)

pub type Allocator {
  pub readonly epoch: Int,
  pub readonly timing: Timing,
  up_since: Tick,
  applicants: List<Applicant>,  // One for each team.
  contacts: List<Contact>,      // When a report of this epoch last arrived from each machine.
  pub readonly phase: Phase,
}
  // Its offers have its epoch, and its books only come from machines that have heard of that.
  claim match @phase {
    :rebuilding(roll) => every heard in roll.reports {
      if heard is some(report) { report.epoch == @epoch }
    }
    :serving(books) => books.last_offer.epoch == @epoch
  }
  claim @contacts.size == match @phase {
    :rebuilding(roll) => roll.reports.size
    :serving(books) => books.ledgers.size
  }
  // A machine is waited for, or missing, just until a report of this epoch arrives from it.
  claim every machine, contact in @contacts {
    (contact.last_heard is none) == match @phase {
      :rebuilding(roll) => roll.reports[machine] is none
      :serving(books) => books.ledgers[machine].is_missing
    }
  }
  claim are_savers_starved(@applicants, @timing)
  claim if @phase is :serving(books) { books.accounts.size == @applicants.size }
  // A team that asks for room has been heard from, so it can go silent.
  claim every each in @applicants {
    each.request.need is :unknown or each.contact.last_heard is not none
  }
  // A machine is never saved before it has reported.
  claim every each in @applicants {
    if each.wait.saving is some(saving) {
      @contacts.get(saving.machine) is some(contact) and contact.last_heard is not none
    }
  }
  claim every method {
    @epoch == old @epoch and @timing == old @timing and @up_since == old @up_since
  }

// The epoch has to be greater than at any earlier start.
pub fn Allocator.new(
  epoch: Int,
  machine_count: Size,
  team_count: Size,
  timing: Timing,
  now: Tick,
) -> Allocator {
  claim result.epoch == epoch and result.timing == timing and result.up_since == now
  claim result.phase is :rebuilding(roll)
    and roll.reports.size == machine_count
    and every report in roll.reports { report is none }

  // A team that hasn't been heard from may be able to use anything.
  claim result.applicants.size == team_count
  claim every each in result.applicants { each.request.need is :unknown and each.request.sent == 0 }

  // A restart forgets counts and savings.
  claim every each in result.applicants { each.wait == Wait {} }

  Allocator {
    epoch,
    timing,
    up_since: now,
    applicants: List.filled(team_count, Applicant {}),
    contacts: List.filled(machine_count, Contact {}),
    phase: :rebuilding(RollCall(machine_count)),
  }
}

pub fn Allocator.savings(self) -> List<Saving> { savings_in(@applicants) }

pub fn Allocator.receive_request(edit self, team: TeamId, request: Request, now: Tick) {
  require team < @applicants.size

  spec before = (old @applicants)[team]

  // A team's need is the one in the latest request that it sent, in whatever order they arrive.
  // Even one that's repeated or overtaken ends the team's silence.
  claim @applicants == (old @applicants).with_item_at(team, Applicant {
    request: if request.sent < before.request.sent { before.request } else { request },
    contact: Contact { last_heard: now },
    wait: before.wait,
  })

  claim identical(@phase, old @phase) and @contacts == old @contacts

  edit sender = @applicants[team]
  sender.contact = Contact { last_heard: now }
  if request.sent >= sender.request.sent { sender.request = request }
}

pub fn Allocator.receive_report(
  edit self,
  machine: MachineId,
  report: Report,
  now: Tick,
  edit out: Outbox,
) {
  claim @applicants == old @applicants and identical(out.messages, old out.messages)

  claim if report.epoch != @epoch { identical(self, old self) }

  // Any report of this epoch ends its own machine's silence, with or without books.
  claim if report.epoch == @epoch {
    @contacts == (old @contacts).with_item_at(machine, Contact { last_heard: now })
  }

  // The last report that's awaited brings the books, and no other does. A report stands for its own
  // machine alone.
  claim if old @phase is :rebuilding(before) and report.epoch == @epoch {
    is_complete = every at, heard in before.reports { at == machine or heard is not none }
    match @phase {
      :rebuilding(roll) =>
        not is_complete and identical(roll.reports, before.reports.with_item_at(machine, report))
      :serving(_) => is_complete
    }
  }

  // They then have each machine's capacity, and count all that it reported as running.
  claim if old @phase is :rebuilding(roll) and @phase is :serving(books) {
    books.rebuilt == now
      and books.ledgers.size == roll.reports.size
      and every at, ledger in books.ledgers {
        not ledger.is_missing
          and if at == machine {
            ledger.is_rebuilt_from(report)
          } else {
            ledger.is_rebuilt_from(roll.reports[at])
          }
      }
  }

  // From then on, a report enters its machine if that's missing. Otherwise it frees just what its
  // machine has finished. It leaves the rest alone.
  claim if old @phase is :serving(before) and report.epoch == @epoch {
    @phase is :serving(books)
      and books.ledgers.size == before.ledgers.size
      and every at, ledger in books.ledgers {
        earlier = before.ledgers[at]
        if at == machine and earlier.is_missing {
          ledger.is_rebuilt_from(report)
        } else if at == machine {
          ledger.launches == earlier.launches.filter(launch => not report.has_finished(launch.id))
            and ledger.offer == earlier.offer
            and ledger.has_same_cooldowns(earlier)
        } else {
          ledger == earlier
        }
      }
  }

  // Until a machine has heard of this epoch, orders from before the restart may still reach it and
  // launch more than it has reported.
  if report.epoch != @epoch { return }

  @contacts[machine] = Contact { last_heard: now }

  match edit @phase {
    :rebuilding(roll) => {
      roll.add(machine, report)
      if not roll.is_complete() { return }
      @phase = :serving(rebuild(@epoch, roll.reports, @applicants.size, now, edit out))
    }
    :serving(books) => if books.ledgers[machine].is_missing {
      books.join(machine, report)
      out.record(:joined(machine, report.running.map(launch => Holding.of(launch))))
    } else {
      end_silence(edit books, machine, edit out)
      for launch in books.settle(machine, report) { out.record(:freed(machine, launch)) }
    }
  }
}

fn end_silence(edit books: Books, machine: MachineId, edit out: Outbox) {
  if books.ledgers[machine].silent_as_of is none { return }
  books.recount_shares(machine, none)
  out.record(:heard_again(machine))
}

fn rebuild(epoch: Int, reports: [Report?], team_count: Size, now: Tick, edit out: Outbox) -> Books {
  claim result.ledgers.size == reports.size and result.accounts.size == team_count
  claim result.rebuilt == now
  claim every machine, ledger in result.ledgers { ledger.is_rebuilt_from(reports[machine]) }

  books = Books.from_reports(epoch, reports, team_count, now)
  out.record(:rebuilt(books.holdings(), books.missing()))
  books
}

// Whether it's time to make do with the reports that have come.
fn Allocator.has_waited_enough(self, now: Tick) -> Bool {
  @timing.report_timeout is some(timeout) and now - @up_since >= timeout
}

pub fn Allocator.receive_answer(
  edit self,
  machine: MachineId,
  answer: Answer,
  now: Tick,
  edit out: Outbox,
) {
  claim @applicants == old @applicants and @contacts == old @contacts

  // Unless the offer is open, no machine is told anything, and the books stay as they were.
  claim if not (old @phase is :serving(books)
      and books.ledgers[machine].is_open(answer.offer, answer.team, now)) {
    identical(self, old self) and identical(out.messages, old out.messages)
  }

  // That includes every offer from before a restart.
  claim if answer.offer.epoch != @epoch {
    identical(self, old self) and identical(out.messages, old out.messages)
  }

  // If it's open, a decline makes the team sit out, and an acceptance that fits becomes a launch.
  claim if old @phase is :serving(before)
      and before.ledgers[machine].is_open(answer.offer, answer.team, now) {
    earlier = before.ledgers[machine]
    @phase is :serving(books) and match answer.batch {
      none => books.ledgers[machine].starts_cooldown(earlier, now)
      some(batch) => if earlier.offer is some(open) and batch.size.fits_in(open.size) {
        books.ledgers[machine].launches
          == earlier.launches + [Launch { id: open.id, team: open.team, batch, accepted: now }]
      } else {
        true
      }
    }
  }

  claim @orders_only_booked_launches(out.messages, old out.messages)

  if edit @phase is :serving(books) {
    outcome = books.answer(machine, answer, now)
    out.record(:answered(machine, answer, outcome))
    if outcome is :launched(_) { send_launches(books, machine, edit out) }
  } else {
    out.record(:answered(machine, answer, :withdrawn))
  }
}

// The terms of these claims are in tick_rules.stet.
pub fn Allocator.tick(edit self, now: Tick, edit out: Outbox) {
  claim differ_only_in_waits(@applicants, old @applicants) and @contacts == old @contacts
  claim @rebuilds_on_time(old self, out.messages, now) and @leaves_out_no_reporter(now)
  claim @sends_only_fair_offers(out.messages, old out.messages, now)
  claim @offers_only_heard_machines(out.messages, old out.messages, now)
  claim @withholds_no_offer(now) and @has_tracked_silences(now)
  claim @has_sound_savings(now) and @saves_for_no_silent_team(now)
  claim if @timing.patience is none { @savings().is_empty() }
  claim if old @phase is :serving(before) {
    @has_renewed_offers(before, out.messages, now) and @forgives_one_loss(before, now)
  }

  claim @owes_no_statement(out.messages, now)
  claim @orders_only_booked_launches(out.messages, old out.messages)

  if @phase is :rebuilding(roll) and roll.has_any_report() and @has_waited_enough(now) {
    @phase = :serving(rebuild(@epoch, roll.reports, @applicants.size, now, edit out))
  }

  if edit @phase is :serving(books) {
    // Expired offers go first, so that they don't count against a team in this tick's choices.
    recover_offers(edit books, now, edit out)
    track_silences(edit books, @contacts, now, @timing, edit out)
    round = prepare_round(edit @applicants, books, @contacts, now, @timing, edit out)
    spec recovered = books
    make_offers(edit books, edit @applicants, @contacts, round, edit out)
    proof halves_make_a_tick(books, recovered, old @phase, out.messages, round)
  }

  @send_reminders(now, edit out)
}
