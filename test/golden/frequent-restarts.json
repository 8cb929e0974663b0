{
  "ticks": 100,
  "machines": [{"name": "m1", "cpus": 4, "memory": 4}],
  "teams": [
    {"name": "mute", "cpus": 1, "memory": 1, "tasks": 5, "duration": 5, "ignores_every": 1},
    {"name": "web", "cpus": 1, "memory": 1, "tasks": 5, "duration": 5}
  ],
  "crashes": [
    {"at": 10, "ticks": 0},
    {"at": 20, "ticks": 0},
    {"at": 30, "ticks": 0},
    {"at": 40, "ticks": 0},
    {"at": 50, "ticks": 0},
    {"at": 60, "ticks": 0},
    {"at": 70, "ticks": 0},
    {"at": 80, "ticks": 0},
    {"at": 90, "ticks": 0}
  ]
}
