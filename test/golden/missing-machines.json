{
  "ticks": 16,
  "timing": {"report_timeout": 4},
  "machines": [
    {"name": "m1", "cpus": 2, "memory": 64},
    {"name": "m2", "cpus": 8, "memory": 8},
    {"name": "m3", "cpus": 2, "memory": 8}
  ],
  "teams": [
    {"name": "web", "cpus": 2, "memory": 1, "tasks": 3, "duration": 50},
    {"name": "cache", "cpus": 1, "memory": 3, "tasks": 3, "duration": 50}
  ],
  "cuts": [
    {"node": "m1", "at": 0, "ticks": 99},
    {"node": "m3", "at": 0, "ticks": 99}
  ]
}
