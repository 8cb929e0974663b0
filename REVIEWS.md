# Reviews

## 2027-01-08, at 4b8eedf

**No bug found.** These were tried on the built program:

- The 24 given cases.
- 8,000 random clusters of up to 7 machines and 7 teams, with lost, repeated and late messages, cuts, restarts,
  `patience` and `report_timeout`. A separate checker worked out the shares from each log. Every offer went to a
  lowest share among the rows marked eligible. No missing or silent machine was offered or saved, no running
  task's room was offered, and each team that could answer in time and use a machine ran every task once.
- 20,000 runs of rule 11 beside endless other tasks, about half of them with a machine dead from the start.
- 4,000 runs with numbers up to 2^63 - 1. Also the edges of `report_timeout`, odd names, JSON that's cut short,
  doubled or deeply nested, a link, a folder, a full disk and the program's own output as input.
- Size: 1,000 machines by 1,000 teams for 1,000 ticks takes about 10 s, with or without 900 going missing. So do
  a million ticks with 10,000 crashes. The slowest was many teams that all decline one machine, for two ticks a
  team: 3 s for 4,000 teams, and 26 s for 8,000.

### For the owner to decide

Each of these follows NOTES.md, but could hurt a team. The worst is first.

1. **Should a dead machine count in a team's share for good?** Here `a`'s 8 tasks on m1 end at tick 10, but its
   share stays at 66.7%. It never gets another offer, while `b` starts 444 tasks on m2. Neither `patience` nor
   `report_timeout` helps. A restart at tick 30 does, as m1 is then missing: they start 220 and 228.

       {"ticks": 1000, "timing": {"report_timeout": 4, "patience": 1},
        "machines": [{"name": "m1", "cpus": 8, "memory": 8}, {"name": "m2", "cpus": 4, "memory": 4}],
        "teams": [{"name": "a", "cpus": 1, "memory": 1, "tasks": 9999, "duration": 5, "per_offer": 8},
                  {"name": "b", "cpus": 1, "memory": 1, "tasks": 9999, "duration": 5, "per_offer": 8}],
        "cuts": [{"node": "m1", "at": 6, "ticks": 1000}]}

2. **Should tasks wait for a dead machine even when their acceptance was refused?** This goes further than the
   open question in NOTES.md suggests. At tick 4 the log says "a accepts offer 1.1, which is from before the
   restart, so this launches nothing". Yet all 4 tasks stay set aside for m1, and none ever starts. So `a` asks
   for nothing, and idle m2 is never offered again. Nothing in the output says that m1 holds the tasks.

       {"ticks": 1000, "timing": {"report_timeout": 4},
        "machines": [{"name": "m1", "cpus": 4, "memory": 4}, {"name": "m2", "cpus": 4, "memory": 4}],
        "teams": [{"name": "a", "cpus": 1, "memory": 1, "tasks": 4, "duration": 5, "per_offer": 4}],
        "crashes": [{"at": 3, "ticks": 0}], "cuts": [{"node": "m1", "at": 2, "ticks": 1000}]}

3. **Should room be saved again and again for a dead team?** Its last request stands until a restart. Here m1 is
   repeatedly emptied for `big`, whose 21 offers all expire. `web` starts 203 tasks, against 1,586 without
   `patience`.

       {"ticks": 5000, "timing": {"patience": 1}, "machines": [{"name": "m1", "cpus": 64, "memory": 64}],
        "teams": [{"name": "web", "cpus": 1, "memory": 1, "tasks": 9999, "duration": 200},
                  {"name": "big", "cpus": 64, "memory": 1, "tasks": 1, "duration": 5}],
        "cuts": [{"node": "big", "at": 1, "ticks": 5000}]}

4. **The limits that README.md already names can each keep a team out for a whole run.** With `patience` 1, a
   whole-machine task didn't start in 5,000 ticks when its team avoided a larger, idle machine, or with delays
   of 1 to 20 ticks beside tasks of 1,000. A team that ignores every offer got 50 of the 51 offers of a machine
   that kept going silent. With one dead machine and a restart every `report_timeout` ticks, no offer was made.

### What's called proved

In a scratch copy, every claim was still proved with all of the slips below, so README.md now names these jobs
as only tested:

- The simulation credits reports and requests to the wrong sender, and skips every second tick of the allocator.
- A team whose task doesn't fit is given another reason, so it's never starved.
- One missing machine holds the tasks that were set aside for all the others, and a join miscounts the tasks
  that its machine has started.
- A machine skips launches that it's ordered to start.
