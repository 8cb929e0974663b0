// What the allocator sends again and again, in case it was lost: calls for reports, orders to
// launch and statements.
part of allocator

fn Allocator.send_reminders(self, now: Tick, edit out: Outbox) {
  claim @owes_no_statement(out.messages, now)
  claim @orders_only_booked_launches(out.messages, old out.messages)
  claim adds_no_offer(out.messages, old out.messages)

  is_heartbeat = (now - @up_since) % @timing.heartbeat == 0
  match @phase {
    :rebuilding(roll) => if is_heartbeat {
      for machine, report in roll.reports {
        if report is none { call_for_report(machine, @epoch, edit out) }
      }
    }
    :serving(books) => if is_heartbeat {
      send_heartbeat(books, now, edit out)
    } else if @epoch > 1 and now == books.rebuilt {
      // Teams may have tasks set aside, and this epoch may not last until its next heartbeat.
      send_statements(books, now, edit out)
    }
  }
}

// Whether the earlier messages are all kept, and no new one is an offer.
spec fn adds_no_offer(messages: [Message], before: [Message]) -> Bool {
  (every message in before { messages.has(message) }) and every message in messages {
    if message is :offer(_, _) { before.has(message) }
  }
}

fn call_for_report(machine: MachineId, epoch: Int, edit out: Outbox) {
  out.send(:orders(machine, Orders { epoch }))
}

fn send_heartbeat(books: Books, now: Tick, edit out: Outbox) {
  claim every team in 0..books.accounts.size { has_statement(out.messages, team, now) }
  claim adds_no_offer(out.messages, old out.messages)
  claim every message in out.messages {
    if message is :orders(machine, orders) and not (old out.messages).has(message) {
      every launch in orders.launches { is_booked(books, machine, launch) }
    }
  }

  for machine, ledger in books.ledgers {
    if ledger.is_missing {
      call_for_report(machine, books.last_offer.epoch, edit out)
    } else {
      send_launches(books, machine, edit out)
    }
  }

  send_statements(books, now, edit out)
}

fn send_statements(books: Books, now: Tick, edit out: Outbox) {
  claim every team in 0..books.accounts.size { has_statement(out.messages, team, now) }
  claim every message in old out.messages { out.messages.has(message) }
  claim every message in out.messages {
    message is :statement(_, _) or (old out.messages).has(message)
  }

  missing = Frozen.of(Set.of(books.missing()))
  for team in 0..books.accounts.size {
    out.send(:statement(team, statement(books, team, missing, now)))
  }
}

fn send_launches(books: Books, machine: MachineId, edit out: Outbox) {
  launches = books.ledgers[machine].unconfirmed()
  if launches.is_empty() { return }
  out.send(:orders(machine, Orders { epoch: books.last_offer.epoch, launches }))
}

fn statement(books: Books, team: TeamId, missing: Frozen<Set<MachineId>>, now: Tick) -> Statement {
  open = books.ledgers.filter_map(ledger => {
    if ledger.offer is some(offer) and offer.team == team { offer.id } else { none }
  })

  Statement {
    sent: now,
    launched: books.accounts[team].launched,
    last_offer: books.last_offer,
    open: Set.of(open),
    missing,
  }
}
