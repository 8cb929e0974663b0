{
  "ticks": 36,
  "machines": [{"name": "m1", "cpus": 4, "memory": 8}],
  "teams": [
    {"name": "sleepy", "cpus": 1, "memory": 1, "tasks": 1, "duration": 5, "answer_delay": 7},
    {"name": "web", "cpus": 2, "memory": 1, "tasks": 1, "duration": 20}
  ],
  "timing": {"cooldown": 5},
  "crashes": [{"at": 18, "ticks": 2}]
}
