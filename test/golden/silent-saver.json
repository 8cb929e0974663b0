{
  "ticks": 32,
  "timing": {"heartbeat": 2, "patience": 1},
  "machines": [{"name": "m1", "cpus": 4, "memory": 4}],
  "teams": [
    {"name": "long", "cpus": 2, "memory": 1, "tasks": 1, "duration": 100},
    {"name": "big", "cpus": 4, "memory": 1, "tasks": 1, "duration": 5, "arrives": 12},
    {"name": "web", "cpus": 2, "memory": 1, "tasks": 99, "duration": 3, "arrives": 12}
  ],
  "crashes": [{"at": 8, "ticks": 0}],
  "cuts": [{"node": "big", "at": 15, "ticks": 9}]
}
