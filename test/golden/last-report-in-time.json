{
  "ticks": 12,
  "timing": {"report_timeout": 7},
  "machines": [
    {"name": "m1", "cpus": 2, "memory": 4},
    {"name": "m2", "cpus": 2, "memory": 4}
  ],
  "teams": [{"name": "web", "cpus": 2, "memory": 4, "tasks": 2, "duration": 50}],
  "cuts": [{"node": "m2", "at": 0, "ticks": 3}]
}
