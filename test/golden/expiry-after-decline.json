{
  "ticks": 24,
  "machines": [{"name": "m1", "cpus": 2, "memory": 2}],
  "teams": [
    {"name": "picky", "cpus": 1, "memory": 1, "tasks": 1, "duration": 5, "avoids": ["m1"], "ignores_every": 2}
  ],
  "timing": {"offer_timeout": 3, "cooldown": 5}
}
