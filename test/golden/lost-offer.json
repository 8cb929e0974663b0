{
  "ticks": 40,
  "machines": [{"name": "m1", "cpus": 8, "memory": 8}],
  "teams": [
    {"name": "a", "cpus": 1, "memory": 1, "tasks": 8, "duration": 100},
    {"name": "b", "cpus": 1, "memory": 1, "tasks": 8, "duration": 100}
  ],
  "cuts": [{"node": "a", "at": 2, "ticks": 1}]
}
