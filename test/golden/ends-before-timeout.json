{
  "ticks": 8,
  "timing": {"report_timeout": 8},
  "machines": [
    {"name": "m1", "cpus": 2, "memory": 4},
    {"name": "m2", "cpus": 2, "memory": 4}
  ],
  "teams": [{"name": "web", "cpus": 1, "memory": 1, "tasks": 1, "duration": 5}],
  "cuts": [{"node": "m2", "at": 0, "ticks": 99}]
}
