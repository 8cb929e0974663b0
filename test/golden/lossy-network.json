{
  "ticks": 500,
  "seed": 1,
  "machines": [
    {"name": "m1", "cpus": 4, "memory": 8},
    {"name": "m2", "cpus": 2, "memory": 8}
  ],
  "teams": [
    {"name": "web", "cpus": 1, "memory": 1, "tasks": 3, "duration": 12},
    {"name": "cache", "cpus": 1, "memory": 5, "tasks": 2, "duration": 20}
  ],
  "network": {"loss_percent": 20, "duplicate_percent": 30, "min_delay": 1, "max_delay": 3}
}
