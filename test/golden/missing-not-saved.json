{
  "ticks": 14,
  "timing": {"report_timeout": 3, "patience": 1},
  "machines": [
    {"name": "m1", "cpus": 8, "memory": 16},
    {"name": "m2", "cpus": 4, "memory": 8}
  ],
  "teams": [
    {"name": "web", "cpus": 1, "memory": 1, "tasks": 9, "duration": 40},
    {"name": "train", "cpus": 4, "memory": 4, "tasks": 1, "duration": 20, "arrives": 2}
  ],
  "cuts": [{"node": "m1", "at": 0, "ticks": 99}]
}
