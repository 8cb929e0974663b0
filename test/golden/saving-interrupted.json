{
  "ticks": 36,
  "timing": {"patience": 1, "heartbeat": 2},
  "machines": [{"name": "m1", "cpus": 6, "memory": 8}],
  "teams": [
    {"name": "web", "cpus": 1, "memory": 1, "tasks": 9, "duration": 50},
    {"name": "train", "cpus": 6, "memory": 4, "tasks": 1, "duration": 20, "arrives": 3}
  ],
  "cuts": [{"node": "m1", "at": 8, "ticks": 10}],
  "crashes": [{"at": 26, "ticks": 0}]
}
