{
  "ticks": 400,
  "seed": 1,
  "machines": [
    {"name": "wide", "cpus": 16, "memory": 32},
    {"name": "deep", "cpus": 8, "memory": 64},
    {"name": "small", "cpus": 8, "memory": 16}
  ],
  "teams": [
    {"name": "cache", "cpus": 1, "memory": 8, "tasks": 24, "duration": 90, "avoids": ["small"]},
    {"name": "render", "cpus": 4, "memory": 2, "tasks": 16, "duration": 60, "ignores_every": 5},
    {"name": "audit", "cpus": 2, "memory": 6, "tasks": 10, "duration": 60, "arrives": 100,
     "per_offer": 2, "answer_delay": 3}
  ],
  "timing": {"offer_timeout": 9, "cooldown": 6},
  "network": {"loss_percent": 10, "duplicate_percent": 5, "max_delay": 3},
  "crashes": [{"at": 150, "ticks": 15}, {"at": 260, "ticks": 0}],
  "cuts": [{"node": "deep", "at": 255, "ticks": 15}]
}
