{
  "ticks": 50,
  "machines": [{"name": "m1", "cpus": 4, "memory": 4}, {"name": "m2", "cpus": 4, "memory": 4}],
  "teams": [
    {"name": "web", "cpus": 1, "memory": 1, "tasks": 3, "duration": 5, "arrives": 25, "per_offer": 3}
  ],
  "cuts": [{"node": "m1", "at": 6, "ticks": 999}]
}
