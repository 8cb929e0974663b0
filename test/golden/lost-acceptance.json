{
  "ticks": 1000,
  "timing": {"heartbeat": 50},
  "machines": [{"name": "m1", "cpus": 4, "memory": 4}],
  "teams": [{"name": "a", "cpus": 1, "memory": 1, "tasks": 4, "duration": 5, "per_offer": 4}],
  "cuts": [{"node": "a", "at": 3, "ticks": 1}],
  "crashes": [
    {"at": 50, "ticks": 0},
    {"at": 100, "ticks": 0},
    {"at": 150, "ticks": 0},
    {"at": 200, "ticks": 0},
    {"at": 250, "ticks": 0},
    {"at": 300, "ticks": 0},
    {"at": 350, "ticks": 0},
    {"at": 400, "ticks": 0},
    {"at": 450, "ticks": 0},
    {"at": 500, "ticks": 0},
    {"at": 550, "ticks": 0},
    {"at": 600, "ticks": 0},
    {"at": 650, "ticks": 0},
    {"at": 700, "ticks": 0},
    {"at": 750, "ticks": 0},
    {"at": 800, "ticks": 0},
    {"at": 850, "ticks": 0},
    {"at": 900, "ticks": 0},
    {"at": 950, "ticks": 0}
  ]
}
