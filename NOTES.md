# Notes

## Open questions about the spec

None.

## Rules that must always hold

1. An offer never goes to another team while mine is eligible and has a lower dominant share. Shares
   are compared exactly, and count the offers that a team hasn't answered yet.
2. On every machine, free, offered and used resources add up to its capacity, and none is negative.
3. Accepting a withdrawn offer launches nothing, whether it expired, was answered already or was
   made before a restart.
4. What my tasks are using is never offered to anyone, even after lost messages or a restart. A launch
   on a silent machine keeps its room until the machine reports it finished.
5. Each of my tasks runs once: none is started twice, and none is forgotten. It may wait for good,
   though, for a missing machine that never comes back.
6. Teams that decline or ignore offers can't keep a machine for good while the allocator stays up,
   unless that machine keeps going silent. Across restarts, if my team holds nothing, it gets the
   first offer that it's eligible for in each epoch that starts at it.
7. A single lost offer or answer never makes my team sit out, if it has accepted all its other offers
   of that machine in time. When it does sit out, that's for just its cooldown, plus the ticks for
   which others held offers of that machine that made them sit out.
8. A machine is never newly offered while it's silent, or before it has reported in this epoch.
9. While a machine is saved for my team, it's never offered to a team behind mine in line whose task
   could be due to end after my room is due. My saving never holds back a team that's ahead of mine.
10. With `patience`, even delays and no faults, smaller tasks can't keep my team out for good, if it
    holds nothing, accepts its offers in time, has a task that fits some machine and isn't offered a
    machine that it avoids.
11. Once `report_timeout` has passed, a dead machine never keeps the machines that have reported from
    being offered.
12. A launch on a silent machine never counts in my team's share once it's due to have ended.

## Other rules that a user would notice

These add to "How it works" in README.md, which explains the terms.

### Offers

- A team is eligible for a machine unless its latest request says that it has no waiting tasks, or that its
  task is larger than what's spare, or it's sitting out there, or a saving holds it back. Its row gives the
  first of those reasons that applies. With no request in this epoch, the first two don't apply.
- A machine has one offer out at a time. Machines are offered in the order that they're listed.
- For each offer, all teams stand in line, with the lowest share first. Of equals, the one that has waited
  longest for an offer is ahead. After that, ties go round the list from a start that moves: epoch 1 starts
  at the first team, epoch 2 at the second, and so on, wrapping round. A team that loses only for this reason
  is "tied, but listed later" if it's listed after the chosen team, and otherwise "tied, but this epoch
  starts further down the list".
- The allocator takes a tick's messages first. Then come a rebuilding by `report_timeout`, the expiries, the
  silences, the savings, the offers, and last the heartbeat's orders and the statements.
- An answer that arrives in the tick when its offer expires is too late.
- A team decides on each offer once. It skips the network's repeats, and an offer that arrives after a later
  one of the same machine. Neither is logged, or counts toward `ignores_every`.
- Under rule 7, an offer lengthens the cooldown of each team that was sitting out there when it was made,
  even if that ran out meanwhile. An offer that's made at tick 21 and declined at 23 adds 2.

### Tasks and statements

- A launch is due to end its duration after the tick when its acceptance entered the books, in any epoch.
- Tasks that are set aside don't count as waiting. A statement settles them for the machines in the books,
  and those launched on a missing machine, or set aside for it, stay that way until it joins.
- Once there are books, each team is sent its statement at each heartbeat, in listed order. In every epoch
  but the first, it's also sent one in the tick when the books are rebuilt, unless that's a heartbeat.

### Silent and missing nodes

- Only a report of this epoch counts as hearing from a machine. Any request counts for a team, even a
  repeated or overtaken one.
- A silent machine's open offer and launches stay in the books.
- A missing machine is called for its report at each heartbeat, in its listed place among the machines' orders.
- In the tick when a silent or missing machine's report arrives, it can be offered, and all that's left in
  its books counts in the shares.
- Machines and teams never crash, and no two of them may have the same name.

### Saving room

- A team is passed over when an offer goes to a team behind it in line, and its own row says "its task
  doesn't fit". It's starved once its count of these reaches `patience`.
- A team's room on a machine is due at the first tick, from this one on, when its task would fit if other
  teams' launches ended when due and its own never did. Open offers don't count. These ticks are exact,
  however long the durations.
- In each tick with books, each team in listed order takes both of these steps:
  1. Its count returns to 0, and any saving ends, if its latest request doesn't ask for room, or it's
     silent, or its saved machine is silent, or it's sitting out there, or an acceptance of its there has
     just entered the books.
  2. If it's starved, it saves the machine where its room is due soonest, and the first listed of equals.
     That leaves out machines that are missing or silent, have an open offer or would never have room, and
     those that it avoids or is sitting out on. A team has one saved machine at most, and moves only if its
     room is then due strictly sooner than it now is. Several teams may save one machine.
- A saving holds back each team that's behind its saver in line, unless now, plus `offer_timeout`, plus that
  team's duration, is at most the tick when the saver's room is due. A team that hasn't been heard from can't
  meet this. Its row names the first in line that holds it back.
- Saved room counts as free, and in nobody's share.

### The output

- The table of shares counts what's really running, out of the whole cluster, and says "rebuilding" while the
  allocator is up with no books. The shares that decide and explain offers count only the machines in the
  books, and include launches that the allocator doesn't yet know have finished, except under rule 12.
- The line about a rebuilding names the missing machines. The line about a machine that joins gives what's
  running on it alone.
- Each silence of a machine in the books is logged once, in the machines' order. Its end is logged before
  anything that the report frees. A silence that ends before it could be logged gets neither line, and a
  team's silence is never logged.
- The log tells when a saving starts, moves or ends, but not when its due tick changes or a crash forgets it.
- The log leaves out lost reports, requests and statements, since each heartbeat repeats them.
- The "expired" column includes offers whose team was let off. The "refused" column counts acceptances that
  reached the allocator and were turned away, including the network's repeats.
- A crash can lose a launch that hasn't reached its machine. It still counts as "accepted", and its tasks go
  back to waiting with no line in the log.
- A run that ends while the books are being rebuilt names the machines that haven't reported. Otherwise the
  table of books leaves out any missing machines, and a line after it names them. The savings that stand at
  the last tick follow. Machines and teams are always in listed order, and `--quiet` keeps these lines.
