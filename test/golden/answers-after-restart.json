{
  "ticks": 20,
  "machines": [
    {"name": "m1", "cpus": 2, "memory": 2},
    {"name": "m2", "cpus": 2, "memory": 2}
  ],
  "teams": [
    {"name": "web", "cpus": 1, "memory": 1, "tasks": 1, "duration": 50, "answer_delay": 3},
    {"name": "etl", "cpus": 1, "memory": 1, "tasks": 1, "duration": 50, "answer_delay": 3, "avoids": ["m2"]}
  ],
  "crashes": [{"at": 4, "ticks": 0}]
}
