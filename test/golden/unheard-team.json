{
  "ticks": 12,
  "machines": [{"name": "m1", "cpus": 2, "memory": 2}],
  "teams": [
    {"name": "big", "cpus": 4, "memory": 1, "tasks": 1, "duration": 5},
    {"name": "web", "cpus": 1, "memory": 1, "tasks": 1, "duration": 50}
  ],
  "cuts": [{"node": "big", "at": 0, "ticks": 1}]
}
