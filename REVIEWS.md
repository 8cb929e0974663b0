# Reviews

## 2027-01-08, at 4b8eedf

**No bug found.** These were tried on the built program:

- The 24 given cases.
- 8,000 random clusters of up to 7 machines and 7 teams, with lost, repeated and late messages, cuts, restarts,
  `patience` and `report_timeout`. A separate checker worked out the shares from each log. Every offer went to a
  lowest share among the rows marked eligible. No missing or silent machine was offered or saved, no running
  task's room was offered, and each team that could answer in time and use a machine ran every task once.
- 20,000 runs of rule 11 beside endless other tasks, about half of them with a machine dead from the start.
- 4,000 runs with numbers up to 2^63 - 1. Also the edges of `report_timeout`, odd names, JSON that's cut short,
  doubled or deeply nested, a link, a folder, a full disk and the program's own output as input.
- Size: 1,000 machines by 1,000 teams for 1,000 ticks takes about 10 s, with or without 900 going missing. So do
  a million ticks with 10,000 crashes. The slowest was many teams that all decline one machine, for two ticks a
  team: 3 s for 4,000 teams, and 26 s for 8,000.

### For the owner to decide

Each of these follows NOTES.md, but could hurt a team. The worst is first.

1. **Should a dead machine count in a team's share for good?** Here `a`'s 8 tasks on m1 end at tick 10, but its
   share stays at 66.7%. It never gets another offer, while `b` starts 444 tasks on m2. Neither `patience` nor
   `report_timeout` helps. A restart at tick 30 does, as m1 is then missing: they start 220 and 228.

       {"ticks": 1000, "timing": {"report_timeout": 4, "patience": 1},
        "machines": [{"name": "m1", "cpus": 8, "memory": 8}, {"name": "m2", "cpus": 4, "memory": 4}],
        "teams": [{"name": "a", "cpus": 1, "memory": 1, "tasks": 9999, "duration": 5, "per_offer": 8},
                  {"name": "b", "cpus": 1, "memory": 1, "tasks": 9999, "duration": 5, "per_offer": 8}],
        "cuts": [{"node": "m1", "at": 6, "ticks": 1000}]}

2. **Should tasks wait for a dead machine even when their acceptance was refused?** This goes further than the
   open question in NOTES.md suggests. At tick 4 the log says "a accepts offer 1.1, which is from before the
   restart, so this launches nothing". Yet all 4 tasks stay set aside for m1, and none ever starts. So `a` asks
   for nothing, and idle m2 is never offered again. Nothing in the output says that m1 holds the tasks.

       {"ticks": 1000, "timing": {"report_timeout": 4},
        "machines": [{"name": "m1", "cpus": 4, "memory": 4}, {"name": "m2", "cpus": 4, "memory": 4}],
        "teams": [{"name": "a", "cpus": 1, "memory": 1, "tasks": 4, "duration": 5, "per_offer": 4}],
        "crashes": [{"at": 3, "ticks": 0}], "cuts": [{"node": "m1", "at": 2, "ticks": 1000}]}

3. **Should room be saved again and again for a dead team?** Its last request stands until a restart. Here m1 is
   repeatedly emptied for `big`, whose 21 offers all expire. `web` starts 203 tasks, against 1,586 without
   `patience`.

       {"ticks": 5000, "timing": {"patience": 1}, "machines": [{"name": "m1", "cpus": 64, "memory": 64}],
        "teams": [{"name": "web", "cpus": 1, "memory": 1, "tasks": 9999, "duration": 200},
                  {"name": "big", "cpus": 64, "memory": 1, "tasks": 1, "duration": 5}],
        "cuts": [{"node": "big", "at": 1, "ticks": 5000}]}

4. **The limits that README.md already names can each keep a team out for a whole run.** With `patience` 1, a
   whole-machine task didn't start in 5,000 ticks when its team avoided a larger, idle machine, or with delays
   of 1 to 20 ticks beside tasks of 1,000. A team that ignores every offer got 50 of the 51 offers of a machine
   that kept going silent. With one dead machine and a restart every `report_timeout` ticks, no offer was made.

### What's called proved

In a scratch copy, every claim was still proved with all of the slips below, so README.md now names these jobs
as only tested:

- The simulation credits reports and requests to the wrong sender, and skips every second tick of the allocator.
- A team whose task doesn't fit is given another reason, so it's never starved.
- One missing machine holds the tasks that were set aside for all the others, and a join miscounts the tasks
  that its machine has started.
- A machine skips launches that it's ordered to start.

## 2027-01-08, at 59b862d

**No bug found.** This review looked where the one above didn't. These were tried on the built program:

- 20,000 random clusters with even delays, cuts and restarts, against a separate simulator of the rules in NOTES.md,
  written after reading the code. Every line matched, spacing aside. That covers the reason in each row of an
  explanation, when teams are starved, ties with savers, and all three tables. A saving held a team back in 4,353.
- 4,000 clusters on lossy networks, each run again in ways that should agree: with `--quiet`, fewer `--ticks` or
  `--seed`, with faults reordered and doubled, with cpus and memory swapped and scaled up, and with a huge
  `patience` and `report_timeout` in place of none.
- 12,000 runs of rules 6 and 11 beside teams that are dead, late, or ignore or decline everything. The team under
  test always finished its tasks.
- Repeated, misspelled and null fields, fractions, a byte order mark, other encodings, wide and invisible names,
  the edges of each option, and the network's rates of loss and repeats.
- Size, with `--quiet`: 1,000 machines by 500 mixed teams for 1,000 ticks takes 3 s, or 14 s with `patience`. With
  100 teams that soon run out of work, 20,000 ticks take 16 s. Memory grows with machines times teams: 10,000 by
  2,000 takes 810 MB.

### For the owner to decide

Each of these follows NOTES.md, but could hurt a team. The worst is first.

1. **Should other teams' declines restart a team's cooldown without limit?** Here `big` is cut off for 15 ticks, and
   sits out on m2 from tick 18. A one-task team then arrives every 10 ticks. Each is offered both machines, takes
   m1 and declines m2. So `big` holds nothing and is never offered m2 again in 1,000 ticks, while nothing ever runs
   there. `patience` doesn't help. Without the small teams, it starts at tick 41. README.md's table says that
   `cooldown` (20) is "how long a team sits out", and doesn't mention this.

       python3 -c 'import json; print(json.dumps({"ticks": 1000,
         "machines": [{"name": "m1", "cpus": 2, "memory": 2}, {"name": "m2", "cpus": 8, "memory": 8}],
         "teams": [{"name": "big", "cpus": 8, "memory": 1, "tasks": 1, "duration": 5}] + [
           {"name": f"j{i}", "cpus": 1, "memory": 1, "tasks": 1, "duration": 5, "arrives": 20 + 10 * i}
           for i in range(100)],
         "cuts": [{"node": "big", "at": 1, "ticks": 15}]}))' | tmp/main -

2. **Should a restart put off when a running task is due to end?** Here the room for `big` is due at tick 1004. After
   the restart at 990 the log says 1992, though `long` still ends at 1005. So tasks of 900 ticks are let in ahead,
   and `big` starts at tick 1912, against 1009 without the restart.

       {"ticks": 3000, "timing": {"patience": 1}, "machines": [{"name": "m1", "cpus": 4, "memory": 4}],
        "teams": [{"name": "long", "cpus": 1, "memory": 1, "tasks": 1, "duration": 1000},
                  {"name": "big", "cpus": 4, "memory": 1, "tasks": 1, "duration": 5, "arrives": 10},
                  {"name": "web", "cpus": 1, "memory": 1, "tasks": 9999, "duration": 5, "arrives": 10},
                  {"name": "batch", "cpus": 1, "memory": 1, "tasks": 9, "duration": 900, "arrives": 1000}],
        "crashes": [{"at": 990, "ticks": 0}]}

3. **Should an epoch that lasts no longer than a heartbeat still send statements?** It sends none, so while restarts
   come that often, the tasks of a lost acceptance stay set aside. Here `a` starts none of its 4 tasks, though there
   are books and an idle machine for 48 ticks in every 50. With a restart every 51 ticks, they start at tick 56.
   README.md warns of frequent restarts, but for other reasons.

       python3 -c 'import json; print(json.dumps({"ticks": 1000, "timing": {"heartbeat": 50},
         "machines": [{"name": "m1", "cpus": 4, "memory": 4}],
         "teams": [{"name": "a", "cpus": 1, "memory": 1, "tasks": 4, "duration": 5, "per_offer": 4}],
         "cuts": [{"node": "a", "at": 3, "ticks": 1}],
         "crashes": [{"at": at, "ticks": 0} for at in range(50, 1000, 50)]}))' | tmp/main -
