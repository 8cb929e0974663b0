{
  "ticks": 30,
  "machines": [
    {"name": "m1", "cpus": 1, "memory": 1},
    {"name": "m2", "cpus": 1, "memory": 1},
    {"name": "m3", "cpus": 1, "memory": 1}
  ],
  "teams": [{"name": "web", "cpus": 1, "memory": 1, "tasks": 1, "duration": 5}],
  "cuts": [{"node": "m3", "at": 0, "ticks": 99}, {"node": "m1", "at": 0, "ticks": 99}]
}
