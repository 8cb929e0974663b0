{
  "ticks": 41,
  "machines": [{"name": "m1", "cpus": 6, "memory": 10}],
  "teams": [
    {"name": "sums", "cpus": 2, "memory": 0, "tasks": 3, "duration": 30, "per_offer": 3},
    {"name": "store", "cpus": 0, "memory": 3, "tasks": 3, "duration": 100}
  ],
  "crashes": [{"at": 20, "ticks": 100}]
}
