{
  "ticks": 14,
  "timing": {"patience": 1},
  "machines": [
    {"name": "m1", "cpus": 4, "memory": 8},
    {"name": "m2", "cpus": 4, "memory": 8}
  ],
  "teams": [
    {"name": "db", "cpus": 1, "memory": 1, "tasks": 1, "duration": 9223372036854775807},
    {"name": "web", "cpus": 2, "memory": 1, "tasks": 9, "duration": 30, "answer_delay": 1},
    {"name": "train", "cpus": 4, "memory": 4, "tasks": 1, "duration": 20, "arrives": 4}
  ]
}
