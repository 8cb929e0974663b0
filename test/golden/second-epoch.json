{
  "ticks": 12,
  "machines": [{"name": "m1", "cpus": 3, "memory": 3}],
  "teams": [
    {"name": "a", "cpus": 1, "memory": 1, "tasks": 1, "duration": 50},
    {"name": "b", "cpus": 1, "memory": 1, "tasks": 1, "duration": 50},
    {"name": "c", "cpus": 1, "memory": 1, "tasks": 1, "duration": 50}
  ],
  "crashes": [{"at": 1, "ticks": 0}]
}
