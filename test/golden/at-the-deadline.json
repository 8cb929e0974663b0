{
  "ticks": 22,
  "timing": {"offer_timeout": 4},
  "machines": [{"name": "m1", "cpus": 2, "memory": 2}],
  "teams": [
    {"name": "late", "cpus": 1, "memory": 1, "tasks": 1, "duration": 50, "answer_delay": 2},
    {"name": "prompt", "cpus": 1, "memory": 1, "tasks": 1, "duration": 50, "answer_delay": 1}
  ]
}
