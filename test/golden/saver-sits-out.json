{
  "ticks": 30,
  "timing": {"patience": 2, "offer_timeout": 3},
  "machines": [{"name": "m1", "cpus": 4, "memory": 8}],
  "teams": [
    {"name": "web", "cpus": 1, "memory": 1, "tasks": 3, "duration": 10},
    {"name": "train", "cpus": 4, "memory": 4, "tasks": 1, "duration": 20, "arrives": 3, "ignores_every": 1}
  ]
}
