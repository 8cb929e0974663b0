{
  "ticks": 1000,
  "timing": {"report_timeout": 4, "patience": 1},
  "machines": [
    {"name": "m1", "cpus": 8, "memory": 8},
    {"name": "m2", "cpus": 4, "memory": 4}
  ],
  "teams": [
    {"name": "a", "cpus": 1, "memory": 1, "tasks": 9999, "duration": 5, "per_offer": 8},
    {"name": "b", "cpus": 1, "memory": 1, "tasks": 9999, "duration": 5, "per_offer": 8}
  ],
  "cuts": [{"node": "m1", "at": 6, "ticks": 1000}]
}
