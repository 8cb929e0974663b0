# Fair offers of spare capacity

A simulated allocator offers each machine's spare processors and memory to team schedulers by
dominant resource fairness: the offer goes to the eligible team whose largest fraction of any one
resource is lowest. Teams accept part of an offer, decline it, ignore it or answer too late. The
network loses, repeats and reorders messages, and the allocator crashes and rebuilds its books from
the machines. A run explains each offer, prints the shares over time and ends with the books.

    stet build
    tmp/main examples/classic.json                    # two teams, and no faults
    tmp/main examples/too-late.json                   # acceptances after an expiry and a restart
    tmp/main examples/stormy.json --seed 2 --quiet    # every kind of fault, and just the tables

The first of those prints this, among other lines:

     8  offer 1.4 goes to render: 4 cpus and 9 GB on m1
          cache   44.4%  8/18 GB   higher share
          render  33.3%  3/9 cpus  chosen: lowest eligible share

    tick  cache              render
      14   66.7% ██████▋···   66.7% ██████▋···

Offer 1.4 is the fourth offer since the allocator's first start. `--ticks N` sets the run's length,
`--every N` the ticks between rows of shares, and `-` reads the scenario from standard input. The
same scenario and seed give the same output. It exits with 1 for a bad scenario, with 2 for a bad
option or a file that can't be read, and with 3 if some of the output couldn't be written, as on a
full disk. If the reader of a pipe goes away, as `head` does, it ends quietly with 141.

## Scenarios

A scenario is a JSON object. Times are in ticks, counted from 0, and memory is in whole GB. Defaults
are in parentheses.

| Field | What it holds |
|-|-|
| `machines` | A list of `name`, `cpus` and `memory` |
| `teams` | A list of `name`, the `cpus`, `memory` and `duration` of one task, and the number of `tasks`. A team may also have `arrives` (0), `per_offer` (1: the most tasks it launches from one offer), `answer_delay` (0), `ignores_every` (never: with 3, it ignores every third offer) and `avoids` (none: the machines that it declines) |
| `ticks`, `seed` | The run's length (100), and the network's seed (1) |
| `timing` | `offer_timeout` (8), `cooldown` (20: how long a team sits out on a machine after declining an offer of it, or after an expiry that it isn't let off. Other teams can lengthen it, as below), `heartbeat` (5: how often nodes repeat themselves), `patience` (none: how many times a team is passed over before a machine is saved for it) and `report_timeout` (none: how long after its start the allocator waits for every machine's report) |
| `network` | `loss_percent` (0), `duplicate_percent` (0), `min_delay` (1) and `max_delay` (1) |
| `crashes` | A list of `at` and `ticks`, for when the allocator is down. With 0 ticks it restarts at once |
| `cuts` | A list of `node`, `at` and `ticks`. Messages sent to or from that machine or team in that time are lost |

Each team has its own `cooldown` on each machine, which nobody else restarts. But when a decline or an
expiry makes a team sit out, each team that was sitting out there when that offer was made has its cooldown
lengthened by the ticks for which the offer was open, even if it ran out meanwhile. An offer made at tick 21
and recovered at 23 adds 2. An acceptance, or an expiry that's let off, adds nothing. This stops teams that
ignore offers from taking turns with a machine.

## How the nodes work

- **The allocator** (src/allocator.stet, with books, ledger, contact, fairness, savings, forecast and
  holds) keeps only its epoch across a crash, which is the number of times it has started. Each offer's
  id has the epoch in it. It counts a launch as used from the acceptance until the machine reports it
  finished, and sends it until the machine confirms it.
- **A machine** (src/machine.stet) reports all that it's running. Once it has heard of an epoch it
  refuses launches from earlier ones, so a restarted allocator can trust that report.
- **A team** (src/team.stet, with placements) sets tasks aside when it accepts. The allocator's
  statement tells it how many were launched on each machine in the books and which offers are open, and
  the rest of those that it set aside for these machines go back to waiting. A statement is sent at each
  heartbeat, and as soon as the books are rebuilt after a restart.

None of them uses a clock or a network. src/simulation.stet gives them the time and their messages.

An expiry may only mean that a message was lost. So the team is let off, and doesn't sit out, if it
accepted its previous offer of that machine in time, or has had no earlier one in this epoch.

Each epoch starts its ties one team further down the list, so that restarts don't favor one team.
Very frequent restarts can still slow or stall a team, since each one withdraws the open offers and
forgets who was sitting out.

A machine that hasn't been heard from for more than three heartbeats is silent, and gets no new offer
until it reports again. Tasks already accepted onto a silent machine still wait for it, and keep their
room. But once they're due to have ended, which is their duration after their acceptance, they don't count
in their team's share until the machine is heard from. A cooldown runs on during a silence, which is a
limit of rule 6 in NOTES.md: teams that ignore offers can keep a machine for as long as it keeps going
silent.

## Missing machines

After each start, the allocator makes no offers until every machine has reported, so one dead machine
stops the cluster. With `report_timeout`, it waits only that long, and then rebuilds its books from the
reports that it has, as soon as it has any. The other machines are missing. They aren't offered or saved,
and don't count in the shares that decide offers. Each is still called at every heartbeat, and joins the
books when it reports:

    15  the books are rebuilt without m2: nothing is running
    34  m2 joins the books: web uses 1 cpu and 1 GB

Those lines are from test/golden/missing-but-busy.json. Machines that are still missing at the end are
named after the books. A team doesn't run tasks elsewhere that it had accepted onto a missing machine,
even if that acceptance was refused, since it can't tell that they haven't started there. If the machine
never comes back, those tasks wait for good, which is a limit of rule 5 in NOTES.md.

## Saving room for large tasks

Small tasks can fill each gap before it's large enough for a large one. With `patience`, a team is
starved once that many offers have gone to teams behind it in line because its own task didn't fit. The
allocator then saves it the machine where its room is due soonest. Teams behind it are only offered that
machine if their tasks would be due to end by then, and teams ahead of it aren't held back:

     8  m1 is saved for train, with room due at tick 38
     9  offer 1.4 goes to ci: 1 cpu and 5 GB on m1
          web    75.0%  3/4 cpus  not eligible: room is saved for train
          train   0.0%  0/4 cpus  not eligible: its task doesn't fit
          docs    0.0%  0/4 cpus  not eligible: room is saved for train
          ci      0.0%  0/4 cpus  chosen: lowest eligible share

Those lines are from test/golden/saved-room.json. Running tasks are never stopped, and saved room counts
as free. The savings that stand at the end are listed after the books. NOTES.md has the exact rules.

A saving ends when its team hasn't been heard from for more than three heartbeats, so that a machine
isn't emptied again and again for a dead team. The team is still eligible for offers.

A restart forgets a saving and even a short silence of its machine or its team ends it, so a large task
can still be kept out if those come often. So can one whose team keeps being offered a machine that it
avoids. These are limits of rule 10 in NOTES.md. Each tick may look through all the launches once for each
starved team: 1,000 of those beside 6,000 launches take about 7 ms a tick.

## What's proved, and what's tested

The proofs are about what each node does with a message or a tick. That the simulation runs every node in
every tick, and delivers each message to the right node under the right sender's name, is only tested. So
is that the books match what's really running. Rule numbers below are those of NOTES.md.

Proved:
- **Fair offers.** Each offer that's put on the network goes to an eligible team, and no eligible
  team has a lower dominant share. Shares are compared exactly. They count all that's used or on offer
  in the books, including offers made earlier in the same tick, out of the capacity of the machines in
  the books. They leave out just the launches on silent machines that are due to have ended. Those stay
  used in the books until their machine reports them finished (rules 4 and 12).
- **Ties.** Of eligible teams with equal shares, the one that has waited longest for an offer is chosen,
  and after that the first on the way round the list from the epoch's start. If the team at that start
  holds nothing in the books, it gets the first offer of the epoch that it's eligible for.
- **Which offers are made.** Once it has books, each of the allocator's ticks withdraws the offers
  whose time is up, and no others. It then offers, in listed order, each machine in the books that has
  spare capacity, an eligible team and no open offer, and isn't silent.
- **Who is eligible.** The allocator goes by the latest request that it has had from each team. A
  team sits out on a machine only after its own offer there was declined or expired, and for just
  its cooldown, plus the ticks for which others held offers there that were made while it sat out and
  made them sit out too (rule 7). A team asks for room just when, by its own count, it has a task
  that's neither launched nor set aside. That its count is right is only tested, and so is the reason
  that an explanation gives for a team that isn't eligible.
- **One lost offer or answer.** An expiry makes a team sit out just when its previous offer of that
  machine, in this epoch, was declined or expired too. Any other expiry lengthens nobody's cooldown.
- **Saving room.** Given how often a team has been passed over, its saving starts, moves and ends just as
  NOTES.md says. A restart forgets all savings, and without `patience` there are none. That those counts
  are right, and that each tick acts on them, is only tested. So is rule 10, that smaller tasks can't
  keep a team out for good.
- **When room is due.** After each tick, every saving has the exact tick when its team's room is due by
  the books, where each launch is due to end its duration after its acceptance, even from before a
  restart. Its team is asking for room and isn't sitting out there. Neither its team nor its machine has
  gone unheard for more than three heartbeats.
- **Who is held back.** A machine that's saved for a team is kept from just those teams that are behind
  it in line, and whose tasks could be due to end after its room is due (rule 9). The line has
  the lowest share first, and breaks ties as above.
- **Silent machines.** No offer of a machine is sent once more than three heartbeats' worth of ticks
  have passed since a report of this epoch last arrived from it.
- **Rebuilding.** Each report that a machine sends has its capacity and all that it's running. The books
  are rebuilt as soon as every machine has reported in the new epoch, or in the first tick when
  `report_timeout` has passed and some have, and not before. From that tick on, every machine that has
  reported is in the books, and is offered as above (rule 11).
- **Statements after a restart.** In every epoch but the first, each team is sent a statement in the tick
  when the books are rebuilt. Their order, and that it's sent only one, are only tested.
- **Missing machines.** Until a report of this epoch arrives from a machine, it's never offered (rule 8)
  or saved, and adds nothing to the shares in the books. That report enters its capacity and all that
  it's running. That missing machines are called for their reports is only tested.
- **Tasks on missing machines.** When a statement says that a machine is missing, and gives no count for
  it, the team keeps the tasks that it had launched or set aside there. That statements are right, and
  that the team's other tasks aren't held up, is only tested.
- **Capacity.** In the books, each machine's free, offered and used resources add up to its capacity,
  and none is negative. On the machine itself, so do what's free and what's running.
- **Withdrawn offers.** An answer to an offer that isn't open to that team, or whose time is up,
  changes nothing in the books and sends nothing to a machine. An offer that has expired, been
  declined or led to a launch never opens again. Each start of the allocator has a new epoch, and an
  answer from an earlier one launches nothing. The allocator only orders a machine to launch what
  the books have on that machine.
- **Launches.** A team never decides on the same offer twice. A timely acceptance that fits its offer
  is entered in the books as a launch, and a machine never starts the same launch twice. Once a machine
  is in the books, its reports free just the launches that they show as finished. That a launch really
  starts is only tested. So is that, whatever the network does, room in use is never offered (rule 4),
  each task runs once (rule 5), and teams that decline or ignore offers can't keep a machine (rule 6).

Two things above are proved of each choice of a team, but only tested of the offers that a whole tick
sends. One is the order of teams with equal shares, including whether one's saving holds the other back.
The other is that a saved machine does get offered when a team is eligible only by being ahead in line of
the team that it's saved for.

Checked at run time, where a failure would stop the run: a launch fits in what its machine really has
free, a report that the books are rebuilt from fits in its machine, a saved machine would still have
room some day, time hasn't run backward when a silent machine's offer is answered, and no number overflows.

Only tested:
- An auditor (src/audit.tests) follows every tick of generated clusters with lost, repeated and late
  messages, cuts and crashes. What's really running is never free or on offer in the books, a machine
  only starts what was accepted in time, and every task of a team that can answer in time runs exactly
  once, at its full size and length, even beside teams that never do. The clusters have up to 4
  machines and 5 teams, tasks that need only cpus or only memory, messages that take up to 10 ticks
  and answers that are held back for up to 30. One script runs 1,000 machines and 100 teams, and
  checks how they end. Another puts a time limit on runs with 8,000 tasks on one machine, 80,000
  machines, 80,000 teams or 100,000 cuts, and on runs of about those sizes that save room or have
  missing or dead machines.
- On those clusters, a plain model (src/model.tests) hears the same messages as the allocator, and
  works out for itself who is eligible, who is let off, which machines are missing, silent or saved and
  which offers have to be sent. Each offer's explanation, the lines about rebuilding, joining and
  savings, the numbers in the three tables and the machines that a run ends up waiting for are compared
  with it and with the machines' starts and finishes.
- On generated clusters with `report_timeout` (src/dead_machine.tests), a machine that's dead from the
  start holds up no task, and one that dies later holds up only those that were accepted onto it. Every
  task runs once, even if a busy machine is missing after restarts and then joins. Two equal teams take
  turns with the machine that's left, whatever they had on a dead one.
- On small generated clusters (src/simulation.tests), a team that has had to sit out gets its machine back
  from teams that keep arriving to decline or ignore it. The tasks of lost acceptances start though the
  allocator never stops restarting, if messages take a tick and each epoch lasts at least 7.
- On generated clusters with `patience` and no faults (src/savings.tests), a team whose tasks each need
  a whole machine starts them all, beside teams whose small tasks never run out.
- The rest of the log, the layout, reading scenarios, the network and the exit codes are tested by
  examples.
