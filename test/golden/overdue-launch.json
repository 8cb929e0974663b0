{
  "ticks": 22,
  "timing": {"heartbeat": 1},
  "machines": [
    {"name": "m1", "cpus": 6, "memory": 6},
    {"name": "m2", "cpus": 4, "memory": 4}
  ],
  "teams": [
    {"name": "a", "cpus": 2, "memory": 1, "tasks": 3, "duration": 10, "per_offer": 3},
    {"name": "b", "cpus": 1, "memory": 1, "tasks": 4, "duration": 50, "arrives": 9}
  ],
  "cuts": [{"node": "m1", "at": 6, "ticks": 12}]
}
