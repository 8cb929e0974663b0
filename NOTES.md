# Notes

## Open questions about the spec

None.

## Rules that must always hold

1. An offer never goes to another team while mine is eligible and has a lower dominant share. Shares
   are compared exactly, and count the offers that a team hasn't answered yet.
2. On every machine, free, offered and used resources add up to its capacity, and none is negative.
3. Accepting a withdrawn offer launches nothing, whether it expired, was answered already or was
   made before a restart.
4. What my tasks are using is never offered to anyone, even after lost messages or a restart. A launch
   on a silent machine keeps its room until the machine reports it finished.
5. Each of my tasks runs once: none is started twice, and none is forgotten. It may wait for good,
   though, for a missing machine that never comes back.
6. Teams that decline or ignore offers can't keep a machine for good while the allocator stays up,
   unless that machine keeps going silent. Across restarts, if my team holds nothing, it gets the
   first offer that it's eligible for in each epoch that starts at it.
7. A single lost offer or answer never makes my team sit out, if it has accepted all its other offers
   of that machine in time. When it does sit out, that's for just its cooldown, plus the ticks for
   which others held offers of that machine that made them sit out.
8. A machine is never newly offered while it's silent, or before it has reported in this epoch.
9. While a machine is saved for my team, it's never offered to a team behind mine in line whose task
   could be due to end after my room is due. My saving never holds back a team that's ahead of mine.
10. With `patience`, even delays and no faults, smaller tasks can't keep my team out for good, if it
    holds nothing, accepts its offers in time, has a task that fits some machine and isn't offered a
    machine that it avoids.
11. Once `report_timeout` has passed, a dead machine never keeps the machines that have reported from
    being offered.
12. A launch on a silent machine never counts in my team's share once it's due to have ended.

## Other rules that a user would notice

- A team is eligible for a machine's spare capacity unless it has said that it has no waiting tasks,
  or that its task is larger than what's spare, or it's sitting out on that machine, or a saving
  holds it back. Its row gives the first of those reasons that applies.
- An offer is all that's free on one machine, and a machine has one offer out at a time. Machines are
  offered in the order that they're listed.
- After a start, there are no books and no offers until every machine has reported, or `report_timeout`
  ends the wait. A run that ends in that state names the machines that haven't, in the order that
  they're listed.
- A launch is due to end its duration after the tick when its acceptance entered the books. Rebuilding or
  joining never changes that.
- A machine is silent once more than three heartbeats' worth of ticks have passed since a report of
  this epoch last reached the allocator from it. Its open offer and its launches stay in the books. It
  can be offered again in the tick when its next report arrives.
- While a machine is silent, a launch on it counts in no share that decides or explains an offer, from the
  tick when it's due to end. Its tasks aren't run again. The machine's capacity, open offer and other
  launches still count. Once the machine is heard from, all that's left in its books counts again.
- Once there are books, each silence is logged once, in the machines' order, after that tick's expiries
  and before its offers. Its end is logged before anything that the report frees. A silence that ends
  before it could be logged gets neither line.
- A team may take a whole offer. Fairness decides who gets each offer, so a team with a large
  `per_offer` can get well ahead until its tasks finish.
- Running tasks are never stopped. Without `patience` no room is saved either, so a team with large
  tasks can wait for as long as small tasks keep filling the gaps.
- Of teams with equal shares, the one that has waited longest for an offer gets it. After that, ties
  go round the list of teams from a start that moves: epoch 1 starts at the first team, epoch 2 at
  the second, and so on, wrapping round. A team that loses only for this reason is "tied, but listed
  later" if it's listed after the chosen team, and otherwise "tied, but this epoch starts further
  down the list".
- An answer that arrives in the tick when its offer expires is too late.
- A team decides on each offer once. It skips the network's repeats, and an offer that arrives after
  a later one of the same machine. Neither is logged, or counts toward `ignores_every`.
- The allocator can't tell a lost offer or answer from an ignored offer. When an offer expires, its
  team is let off if it accepted its previous offer of that machine in time, or has had no earlier
  offer of that machine in this epoch. It doesn't sit out, and the offer still counts as expired.
- Every other expiry, and every decline, makes the team sit out on that machine, for a cooldown of its
  own. Each team that was sitting out there when that offer was made has its cooldown lengthened by the
  ticks for which the offer was open, even if it ran out meanwhile. An acceptance, or an expiry that's
  let off, adds nothing.
- A cooldown runs on while its machine is silent.
- A team may be let off again and again, so one that ignores every second offer never sits out.
- A team that hasn't been heard from since the allocator started is eligible for any offer, unless a
  saving holds it back.
- A restart forgets who was sitting out, who had passed up an offer and who had waited longest. It
  also forgets the counts and savings below, and doesn't log that.
- Tasks that are set aside for an acceptance don't count as waiting, even if it's delayed or lost,
  until a statement shows that they weren't launched.
- Once there are books, each team is sent its statement at each heartbeat. In every epoch but the first,
  it's also sent one in the tick when the books are rebuilt, unless that's a heartbeat. Statements go in
  listed order, after that tick's offers.
- The table of shares counts what's really running. An offer's explanation has the allocator's view,
  which also counts open offers, and launches that it doesn't yet know have finished, except under rule 12.
- The log leaves out lost reports, requests and statements, since each heartbeat repeats them.
- The "refused" column counts acceptances that reached the allocator and were turned away, including
  the network's repeats.
- A crash can lose a launch that hasn't reached its machine. It still counts as "accepted", and its
  tasks go back to waiting with no line in the log.
- Machines and teams never crash, and no two of them may have the same name.

### Missing machines, with `report_timeout`

- If there are still no books that many ticks after a start, they're rebuilt from the reports that have
  come. If none has, that happens in the first tick when some have. It comes after that tick's messages,
  and just before its silences, savings and offers. The line names the missing machines in listed order.
- A missing machine isn't offered, saved or logged as silent. It's called for its report at each
  heartbeat, in its listed place among the machines' orders.
- The shares that decide and explain offers count only the machines in the books, both for what's held
  and for the totals. The table of shares counts the whole cluster, and says "rebuilding" only while
  there are no books.
- A missing machine joins the books when its first report of this epoch arrives, and can be offered in
  that tick. The line gives what's running on it alone.
- Tasks that a team had launched on a missing machine, or set aside for it, stay that way until it
  joins, even if their acceptance was refused (rule 5). Those for the other machines are settled by each
  statement.
- A missing machine has no row in the table of books. A line after that table, and before any savings,
  names those that are still missing, even with `--quiet`.

### Saving room, with `patience`

- For each offer, all teams stand in line: lowest share first, and then as ties go. A team is passed
  over when an offer goes to a team behind it, and its own row says "its task doesn't fit". It's
  starved once its count of these reaches `patience`.
- A team's room on a machine is due at the first tick, from this one on, when its task would fit if
  other teams' launches ended when due and its own never did. Open offers don't count. These ticks are
  exact, however long the durations.
- A team's requests give its duration and the machines that it avoids, for these rules alone. So it's
  still offered a machine that it avoids.
- A team is silent once more than three heartbeats' worth of ticks have passed since any request, even a
  repeated or overtaken one, last reached the allocator from it. That isn't logged, and it stays eligible
  for offers.
- In each tick with books, after the silences and before the offers, each team in listed order takes
  both of these steps:
  1. Its count returns to 0, and any saving ends, if its latest request doesn't ask for room, or it's
     silent, or its saved machine is silent, or it's sitting out there, or an acceptance of its there has
     just entered the books. However short a silence is, it counts. Being let off, or launching
     elsewhere, ends nothing.
  2. If it's starved, it saves the machine where its room is due soonest, and the first listed of
     equals. That leaves out machines that are missing or silent, have an open offer or would never
     have room, and those that it avoids or is sitting out on. A team has one saved machine at most,
     and moves only if its room is then due strictly sooner than it now is. Several teams may save one
     machine.
- A saving holds back each team that's behind its saver in line, unless now, plus `offer_timeout`, plus
  that team's duration, is at most the tick when the saver's room is due. A team that hasn't been heard
  from can't meet this. Its row names the first in line that holds it back.
- Saved room counts as free, and in nobody's share.
- The log tells when a saving starts, moves or ends, and not when its due tick changes. After the table
  of books, even with `--quiet`, the savings that stand are listed in the teams' order, as of the last
  tick.
