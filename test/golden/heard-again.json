{
  "ticks": 32,
  "machines": [{"name": "m1", "cpus": 1, "memory": 1}, {"name": "m2", "cpus": 2, "memory": 2}],
  "teams": [{"name": "wide", "cpus": 2, "memory": 1, "tasks": 1, "duration": 50, "arrives": 22}],
  "cuts": [{"node": "m1", "at": 6, "ticks": 14}, {"node": "m2", "at": 6, "ticks": 15}]
}
