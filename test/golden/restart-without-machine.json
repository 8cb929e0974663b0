{
  "ticks": 34,
  "timing": {"report_timeout": 4},
  "machines": [
    {"name": "m1", "cpus": 4, "memory": 8},
    {"name": "m2", "cpus": 4, "memory": 8}
  ],
  "teams": [
    {"name": "web", "cpus": 2, "memory": 2, "tasks": 1, "duration": 99},
    {"name": "ci", "cpus": 1, "memory": 2, "tasks": 1, "duration": 5, "arrives": 18}
  ],
  "crashes": [{"at": 14, "ticks": 3}],
  "cuts": [{"node": "m2", "at": 0, "ticks": 99}]
}
