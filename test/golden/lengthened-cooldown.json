{
  "ticks": 21,
  "timing": {"cooldown": 10},
  "machines": [{"name": "m1", "cpus": 4, "memory": 4}],
  "teams": [
    {"name": "a", "cpus": 1, "memory": 1, "tasks": 1, "duration": 5, "avoids": ["m1"]},
    {"name": "b", "cpus": 1, "memory": 1, "tasks": 1, "duration": 5, "avoids": ["m1"], "arrives": 8, "answer_delay": 1}
  ]
}
