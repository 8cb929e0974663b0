{
  "ticks": 17,
  "timing": {"report_timeout": 2},
  "machines": [
    {"name": "m1", "cpus": 2, "memory": 4},
    {"name": "m2", "cpus": 2, "memory": 4}
  ],
  "teams": [{"name": "web", "cpus": 2, "memory": 4, "tasks": 1, "duration": 50}],
  "cuts": [
    {"node": "m1", "at": 0, "ticks": 99},
    {"node": "m2", "at": 0, "ticks": 8}
  ]
}
