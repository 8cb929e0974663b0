# Fair offers of spare capacity

This program simulates teams that share a cluster of machines, so that you can see who gets what, and
why. Some teams mostly need processors, and others mostly need memory. An allocator measures each team by
its *dominant share*, which is the largest fraction that it holds of any one resource, and offers spare
capacity to the team whose share is lowest. You can have teams answer late or not at all, have the network
lose messages, and crash the allocator, and then read how the cluster recovers.

## Running it

You describe a cluster in a JSON file, called a scenario. This one is examples/classic.json. It has one
machine and two teams, and each team's `cpus` and `memory` are what one of its tasks needs.

    {
      "ticks": 15,
      "machines": [{"name": "m1", "cpus": 9, "memory": 18}],
      "teams": [
        {"name": "cache", "cpus": 1, "memory": 4, "tasks": 10, "duration": 100},
        {"name": "render", "cpus": 3, "memory": 1, "tasks": 10, "duration": 100}
      ]
    }

Build the program, and run it on that file:

    stet build
    tmp/main examples/classic.json --every 7

It prints a log, with the tick at the left, and then three tables.

     0  the allocator starts epoch 1 with empty books, and asks the machines
     2  the books are rebuilt: nothing is running
     2  offer 1.1 goes to cache: 9 cpus and 18 GB on m1
          cache   0.0%  0/9 cpus  chosen: lowest eligible share
          render  0.0%  0/9 cpus  tied, but listed later
     4  cache accepts 1 cpu and 4 GB of offer 1.1, for 1 task
     4  offer 1.2 goes to render: 8 cpus and 14 GB on m1
          cache   22.2%  4/18 GB   higher share
          render   0.0%  0/9 cpus  chosen: lowest eligible share
     5  m1 starts 1 task for cache, from offer 1.1
     6  render accepts 3 cpus and 1 GB of offer 1.2, for 1 task
     6  offer 1.3 goes to cache: 5 cpus and 13 GB on m1
          cache   22.2%  4/18 GB   chosen: lowest eligible share
          render  33.3%  3/9 cpus  higher share
     7  m1 starts 1 task for render, from offer 1.2
     8  cache accepts 1 cpu and 4 GB of offer 1.3, for 1 task
     8  offer 1.4 goes to render: 4 cpus and 9 GB on m1
          cache   44.4%  8/18 GB   higher share
          render  33.3%  3/9 cpus  chosen: lowest eligible share
     9  m1 starts 1 task for cache, from offer 1.3
    10  render accepts 3 cpus and 1 GB of offer 1.4, for 1 task
    10  offer 1.5 goes to cache: 1 cpu and 8 GB on m1
          cache   44.4%  8/18 GB   chosen: lowest eligible share
          render  66.7%  6/9 cpus  not eligible: its task doesn't fit
    11  m1 starts 1 task for render, from offer 1.4
    12  cache accepts 1 cpu and 4 GB of offer 1.5, for 1 task
    13  m1 starts 1 task for cache, from offer 1.5

    Dominant shares of running tasks
    tick  cache              render
       0    0.0% ··········    0.0% ··········  rebuilding
       7   22.2% ██▎·······   33.3% ███▍······
      14   66.7% ██████▋···   66.7% ██████▋···

    Tasks and offers
    team    tasks  started  finished  offers  accepted  declined  expired  refused
    cache      10        3         0       3         3         0        0        0
    render     10        2         0       2         2         0        0        0

    The books at the end, in cpus/GB
    machine  free  offered  used  capacity
    m1        0/4      0/0  9/14      9/18

Under each offer is every team's share, and why it did or didn't get the offer. In the end cache has two
thirds of the memory and render has two thirds of the processors, so their shares are equal. The *books*
are the allocator's record of what's free, offered and used. An *epoch* lasts from one of its starts until
it crashes, and offer 1.4 is the fourth offer of epoch 1.

To see things go wrong, run examples/too-late.json, where acceptances come too late, or
examples/stormy.json, which has every kind of fault. The same scenario and seed always give the same output.

| Option | What it does |
|-|-|
| `--ticks N` | Runs for N ticks, in place of the scenario's number. |
| `--seed N` | Gives the network this seed, in place of the scenario's. |
| `--every N` | Shows the shares every N ticks, in place of about 20 times. |
| `-q`, `--quiet` | Leaves out the log. |
| `-` in place of the file | Reads the scenario from standard input. |

| Exit code | What it means |
|-|-|
| 0 | The run finished. |
| 1 | The scenario isn't valid. |
| 2 | An option is wrong, or the file can't be read. |
| 3 | Some of the output couldn't be written, as on a full disk. |
| 141 | The reader of a pipe went away, as `head` does. No error is printed. |

## How it works

The allocator, the machines and the teams are the *nodes*. They only talk by messages, and they repeat
themselves at each *heartbeat* in case one was lost. NOTES.md has the finer points of what follows.

**Offers.** Each team sends the allocator requests, which say what it needs. An offer is all that's free on
one machine, and goes to one of the teams that are *eligible*, which mainly means that they have a waiting
task that fits. The team may accept part of it, which becomes a *launch* of some tasks, or decline it. An
offer that isn't answered in time expires. A team sets tasks aside when it accepts, until a *statement*
from the allocator tells it whether they were launched.

**Sitting out.** A team that declines an offer, or lets it expire, gets no offers of that machine for a
*cooldown*, and is said to *sit out* there. But an expiry may only mean that a message was lost. So the team
is *let off*, and doesn't sit out, if it accepted its previous offer of that machine in time, or has had no
earlier one in this epoch.

**Silence.** A machine or a team is *silent* once the allocator has had no report or request from it for
more than three heartbeats. A silent machine isn't offered until it reports again.

**Restarts.** A crash withdraws all open offers, and the allocator forgets everything but its epoch. It
makes no offers until it has rebuilt its books from every machine's report of what it's running. With
`report_timeout`, it waits only that long, and then goes on with the reports that it has, as soon as it has
any. The other machines are *missing*, and each joins the books when it reports.

**Saving room.** Running tasks are never stopped, so small ones can fill each gap before it's big enough
for a large one. With `patience`, once a team has been passed over that many times because its task didn't
fit, the allocator *saves* it the machine where it's due to have room soonest. Teams that are behind it in
line are only offered that machine if their tasks would be due to end by then.

The nodes' rules are in src/allocator.stet, src/machine.stet and src/team.stet. They use no clock and no
network, and src/simulation.stet gives them the time and their messages. `Allocator.tick` is a good place
to start reading.

## Scenarios

Times are in ticks, counted from 0, and memory is in whole GB. Defaults are in parentheses.

| Field | What it holds |
|-|-|
| `machines` | A list of `name`, `cpus` and `memory` |
| `teams` | A list of `name`, the `cpus`, `memory` and `duration` of one task, and the number of `tasks`. A team may also have `arrives` (0), `per_offer` (1: the most tasks it launches from one offer), `answer_delay` (0), `ignores_every` (never: with 3, it ignores every third offer) and `avoids` (none: the machines that it declines) |
| `ticks`, `seed` | The run's length (100), and the network's seed (1) |
| `timing` | `offer_timeout` (8: how long a team has to answer), `cooldown` (20: how long it sits out), `heartbeat` (5: how often nodes repeat themselves), `patience` (none: how many times a team is passed over before a machine is saved for it) and `report_timeout` (none: how long after its start the allocator waits for every machine's report) |
| `network` | `loss_percent` (0), `duplicate_percent` (0), `min_delay` (1) and `max_delay` (1) |
| `crashes` | A list of `at` and `ticks`, for when the allocator is down. With 0 ticks it restarts at once |
| `cuts` | A list of `node`, `at` and `ticks`. Messages sent to or from that machine or team in that time are lost |

## What's proved

The proofs are about what each node does with any message or tick. `stet prove` checks them. The rule
numbers are those of NOTES.md.

- **Offers are fair (rules 1 and 12).** Each offer goes to an eligible team, and no eligible team has a lower
  share. Shares are compared exactly. They count all the launches and open offers in the books, except the
  launches on silent machines that are due to have ended. Each choice of a team breaks ties as NOTES.md says.
- **Spare capacity is offered (rule 8).** Each tick with books withdraws just the offers whose time is up.
  It then offers each machine that has no open offer and has room for a team that's eligible wherever it
  stands in line. It never offers a silent or missing machine.
- **Resources add up (rule 2).** Each machine's free, offered and used resources come to its capacity, and
  none is negative.
- **A withdrawn offer launches nothing (rule 3).** An acceptance that's in time, and fits, enters the books.
  A team never decides on an offer twice, and a machine never starts a launch twice.
- **A team only sits out for its own offers (rule 7).** It takes a decline, or an expiry that isn't let off.
  It lasts for the cooldown, plus the time for which others held offers there that made them sit out too.
- **Saved room is kept (rule 9).** In each choice of a team, a saving holds back just the teams behind its
  own in line whose tasks could be due to end after its room is due. That tick is exact, by the books.
- **The books follow the reports (rule 11).** They're rebuilt just when the wait for reports ends, with the
  capacity and launches of each machine that has reported. Later reports free just what they show as finished.

## What's only tested

`stet test --scripts` runs the tests. These things are tested, and not proved:

- The books match what's really running, so room that's in use is never offered (rule 4).
- Statements and the teams' own counts are right, so each task runs exactly once (rule 5).
- Teams that decline or ignore offers can't keep a machine (rule 6). With `patience`, each tick acts on how
  often teams have been passed over, so smaller tasks can't keep one out (rule 10).
- Missing machines are called for their reports, and a dead one holds up only the tasks accepted onto it.
- The offers that a whole tick sends go by the order of teams with equal shares, and a saved machine does
  get offered to a team that's only eligible by being ahead of its saver.
- The simulation runs every node in every tick, and delivers each message to the right one.
- The log, its reasons, the tables, the reading of scenarios and the exit codes are right.

An auditor (src/auditor.tests) and a plain model of the allocator (src/model.tests) follow every tick of
generated clusters of about five machines and five teams, with every kind of fault. Scripts in test/ check
how far larger runs end, with up to 80,000 machines or teams, and put a time limit on them.

A few things are checked as the program runs, and would stop it if they failed. Launches have to fit their
machine, a saved machine has to have room some day, time can't run backward, and no number may overflow.

## Known limits

- Without `report_timeout`, one machine that's dead when the allocator starts stops the whole cluster.
- A team never gives up on tasks that it accepted onto a silent or missing machine, since it can't tell that
  they haven't started. For a missing machine, that's so even if the acceptance was refused. If the machine
  never comes back, they wait for good (rule 5).
- Frequent restarts can slow a team, or stall it for good. With messages that take one tick, an epoch needs
  7 ticks to make up for a lost acceptance, and it needs more if it has to wait for a dead machine.
- A cooldown runs on while its machine is silent, so teams that ignore offers can keep a machine that keeps
  going silent (rule 6). And with a `cooldown` shorter than `offer_timeout`, they can each get a machine
  several times before a working team does.
- Without `patience`, a large task can wait for as long as small ones keep coming. With it, one can still be
  kept out by frequent restarts or silences, which end a saving, and uneven delays are enough to cause
  silences. So can one whose team keeps being offered a machine that it avoids, since that offer counts in its
  share until it declines (rule 10).
- Fairness decides who gets an offer, and not how much of it they take. A team with a large `per_offer` can
  get well ahead until its tasks finish.
- Each offer looks at every team, so time and memory grow with machines times teams. Each tick may also look
  through all the launches for each team that room could be saved for. With 1,000 of those and 6,000
  launches, a tick takes about 7 ms.
