{
  "ticks": 48,
  "timing": {"patience": 1, "offer_timeout": 4},
  "machines": [{"name": "m1", "cpus": 4, "memory": 8}],
  "teams": [
    {"name": "web", "cpus": 1, "memory": 1, "tasks": 9, "duration": 30},
    {"name": "train", "cpus": 4, "memory": 4, "tasks": 1, "duration": 20, "arrives": 4},
    {"name": "docs", "cpus": 1, "memory": 1, "tasks": 1, "duration": 26, "arrives": 8},
    {"name": "ci", "cpus": 1, "memory": 1, "tasks": 1, "duration": 25, "arrives": 8}
  ]
}
