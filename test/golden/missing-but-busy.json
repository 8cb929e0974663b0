{
  "ticks": 40,
  "timing": {"report_timeout": 3},
  "machines": [
    {"name": "m1", "cpus": 4, "memory": 4},
    {"name": "m2", "cpus": 4, "memory": 4}
  ],
  "teams": [{"name": "web", "cpus": 1, "memory": 1, "tasks": 2, "duration": 99}],
  "crashes": [{"at": 12, "ticks": 0}],
  "cuts": [
    {"node": "m1", "at": 4, "ticks": 8},
    {"node": "m2", "at": 11, "ticks": 20}
  ]
}
