{
  "ticks": 100,
  "machines": [
    {"name": "m1", "cpus": 2, "memory": 2},
    {"name": "m2", "cpus": 8, "memory": 8}
  ],
  "teams": [
    {"name": "big", "cpus": 8, "memory": 1, "tasks": 1, "duration": 5},
    {"name": "j0", "cpus": 1, "memory": 1, "tasks": 1, "duration": 5, "arrives": 20},
    {"name": "j1", "cpus": 1, "memory": 1, "tasks": 1, "duration": 5, "arrives": 30},
    {"name": "j2", "cpus": 1, "memory": 1, "tasks": 1, "duration": 5, "arrives": 40},
    {"name": "j3", "cpus": 1, "memory": 1, "tasks": 1, "duration": 5, "arrives": 50},
    {"name": "j4", "cpus": 1, "memory": 1, "tasks": 1, "duration": 5, "arrives": 60},
    {"name": "j5", "cpus": 1, "memory": 1, "tasks": 1, "duration": 5, "arrives": 70},
    {"name": "j6", "cpus": 1, "memory": 1, "tasks": 1, "duration": 5, "arrives": 80},
    {"name": "j7", "cpus": 1, "memory": 1, "tasks": 1, "duration": 5, "arrives": 90}
  ],
  "cuts": [{"node": "big", "at": 1, "ticks": 15}]
}
