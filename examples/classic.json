{
  "ticks": 15,
  "machines": [{"name": "m1", "cpus": 9, "memory": 18}],
  "teams": [
    {"name": "cache", "cpus": 1, "memory": 4, "tasks": 10, "duration": 100},
    {"name": "render", "cpus": 3, "memory": 1, "tasks": 10, "duration": 100}
  ]
}
