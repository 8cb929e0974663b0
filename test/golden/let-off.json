{
  "ticks": 36,
  "machines": [{"name": "m1", "cpus": 4, "memory": 4}],
  "teams": [
    {"name": "mute", "cpus": 1, "memory": 1, "tasks": 1, "duration": 5, "ignores_every": 1},
    {"name": "web", "cpus": 1, "memory": 1, "tasks": 3, "duration": 100, "ignores_every": 2}
  ],
  "timing": {"offer_timeout": 3, "cooldown": 10}
}
