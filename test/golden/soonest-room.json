{
  "ticks": 40,
  "timing": {"patience": 1},
  "machines": [
    {"name": "m1", "cpus": 3, "memory": 8},
    {"name": "m2", "cpus": 3, "memory": 8},
    {"name": "m3", "cpus": 3, "memory": 8}
  ],
  "teams": [
    {"name": "db", "cpus": 1, "memory": 1, "tasks": 1, "duration": 1000},
    {"name": "web", "cpus": 1, "memory": 1, "tasks": 20, "duration": 20},
    {"name": "train", "cpus": 3, "memory": 3, "tasks": 2, "duration": 100, "arrives": 3, "avoids": ["m3"]}
  ]
}
