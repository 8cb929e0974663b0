{
  "ticks": 5000,
  "timing": {"patience": 1},
  "machines": [{"name": "m1", "cpus": 64, "memory": 64}],
  "teams": [
    {"name": "web", "cpus": 1, "memory": 1, "tasks": 9999, "duration": 200},
    {"name": "big", "cpus": 64, "memory": 1, "tasks": 1, "duration": 5}
  ],
  "cuts": [{"node": "big", "at": 1, "ticks": 5000}]
}
