# Notes

## Open questions about the spec

- **Should a cooldown stop while its machine is silent?** It runs on, since eligibility stands as
  written. So teams that ignore offers can keep a machine for as long as it keeps going silent, which
  strains rule 6. With two such teams, and a machine that's cut off for 39 ticks in every 40, a working
  team started 1 task in 5,000 ticks. It filled the machine once the cuts ended.
- **Should a team be let off again and again?** One that ignores every second offer is, so it never
  sits out. If its tasks are short enough for its share to stay the lowest, it gets every offer until
  they run out, just as a prompt team would. Rule 6 is read as allowing that, since it uses the machine.

## Rules that must always hold

1. An offer never goes to another team while mine is eligible and has a lower dominant share. Shares
   are compared exactly, and count the offers that a team hasn't answered yet.
2. On every machine, free, offered and used resources add up to its capacity, and none is negative.
3. Accepting a withdrawn offer launches nothing, whether it expired, was answered already or was
   made before a restart.
4. What my tasks are using is never offered to anyone, even after lost messages or a restart.
5. Each of my tasks runs once: none is started twice, and none is forgotten.
6. Teams that decline or ignore offers can't keep a machine for good while the allocator stays up.
   Across restarts, if my team holds nothing, it gets the first offer that it's eligible for in each
   epoch that starts at it.
7. A single lost offer or answer never makes my team sit out, if it has accepted all its other offers
   of that machine in time.
8. A silent machine is never newly offered.

## Other rules that a user would notice

- A team is eligible for a machine's spare capacity unless it has said that it has no waiting tasks,
  or that its task is larger than what's spare, or it's sitting out on that machine.
- An offer is all that's free on one machine, and a machine has one offer out at a time. Machines are
  offered in the order that they're listed.
- After a start, there are no offers until every machine has reported, however long that takes. A run
  that ends in that state names the machines that haven't, in the order that they're listed.
- A machine is silent once more than three heartbeats' worth of ticks have passed since a report of
  this epoch last reached the allocator from it. Its open offer, its launches and its part in the
  shares stay as they are. It can be offered again in the tick when its next report arrives.
- Once there are books, each silence is logged once, in the machines' order, after that tick's expiries
  and before its offers. Its end is logged before anything that the report frees. A silence that ends
  before it could be logged gets neither line.
- A team may take a whole offer. Fairness decides who gets each offer, so a team with a large
  `per_offer` can get well ahead until its tasks finish.
- Room isn't saved for a large task, for now, and running tasks are never stopped. So a team with
  large tasks can wait for as long as small tasks keep filling the gaps.
- Of teams with equal shares, the one that has waited longest for an offer gets it. After that, ties
  go round the list of teams from a start that moves: epoch 1 starts at the first team, epoch 2 at
  the second, and so on, wrapping round. A team that loses only for this reason is "tied, but listed
  later" if it's listed after the chosen team, and otherwise "tied, but this epoch starts further
  down the list".
- An answer that arrives in the tick when its offer expires is too late.
- A team decides on each offer once. It skips the network's repeats, and an offer that arrives after
  a later one of the same machine. Neither is logged, or counts toward `ignores_every`.
- The allocator can't tell a lost offer or answer from an ignored offer. When an offer expires, its
  team is let off if it accepted its previous offer of that machine in time, or has had no earlier
  offer of that machine in this epoch. It doesn't sit out, and nobody's cooldown restarts. The offer
  still counts as expired.
- Every other expiry, and every decline, makes the team sit out on that machine. It also restarts the
  cooldown for all who are sitting out there, even if it ran out while that offer was open. Once the
  machine has been offered after the cooldown, they don't sit out again until they pass again
  themselves.
- A team that hasn't been heard from since the allocator started is eligible for any offer.
- A restart forgets who was sitting out, who had passed up an offer and who had waited longest.
- Tasks that are set aside for an acceptance don't count as waiting, even if it's delayed or lost,
  until a statement shows that they weren't launched.
- The table of shares counts what's really running. An offer's explanation has the allocator's view,
  which also counts open offers, and launches that it doesn't yet know have finished.
- The log leaves out lost reports, requests and statements, since each heartbeat repeats them.
- The "refused" column counts acceptances that reached the allocator and were turned away, including
  the network's repeats.
- A crash can lose a launch that hasn't reached its machine. It still counts as "accepted", and its
  tasks go back to waiting with no line in the log.
- Machines and teams never crash, and no two of them may have the same name.
