{
  "ticks": 22,
  "timing": {"report_timeout": 3},
  "machines": [
    {"name": "m1", "cpus": 4, "memory": 8},
    {"name": "m2", "cpus": 2, "memory": 4}
  ],
  "teams": [{"name": "web", "cpus": 2, "memory": 2, "tasks": 3, "duration": 50}],
  "cuts": [{"node": "m1", "at": 0, "ticks": 8}]
}
