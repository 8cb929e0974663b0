{
  "ticks": 26,
  "timing": {"patience": 1},
  "machines": [{"name": "m1", "cpus": 8, "memory": 8}],
  "teams": [
    {"name": "web", "cpus": 2, "memory": 1, "tasks": 9, "duration": 40},
    {"name": "late", "cpus": 1, "memory": 1, "tasks": 2, "duration": 60, "arrives": 12},
    {"name": "train", "cpus": 8, "memory": 4, "tasks": 1, "duration": 20, "arrives": 3},
    {"name": "sim", "cpus": 7, "memory": 4, "tasks": 1, "duration": 20, "arrives": 3}
  ]
}
