{
  "ticks": 3000,
  "timing": {"patience": 1},
  "machines": [{"name": "m1", "cpus": 4, "memory": 4}],
  "teams": [
    {"name": "long", "cpus": 1, "memory": 1, "tasks": 1, "duration": 1000},
    {"name": "big", "cpus": 4, "memory": 1, "tasks": 1, "duration": 5, "arrives": 10},
    {"name": "web", "cpus": 1, "memory": 1, "tasks": 9999, "duration": 5, "arrives": 10},
    {"name": "batch", "cpus": 1, "memory": 1, "tasks": 9, "duration": 900, "arrives": 1000}
  ],
  "crashes": [{"at": 990, "ticks": 0}]
}
