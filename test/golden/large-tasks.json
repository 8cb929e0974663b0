{
  "ticks": 3000,
  "timing": {"patience": 10},
  "machines": [
    {"name": "m0", "cpus": 16, "memory": 64},
    {"name": "m1", "cpus": 16, "memory": 64},
    {"name": "m2", "cpus": 16, "memory": 64},
    {"name": "m3", "cpus": 16, "memory": 64},
    {"name": "m4", "cpus": 16, "memory": 64},
    {"name": "m5", "cpus": 16, "memory": 64},
    {"name": "m6", "cpus": 16, "memory": 64},
    {"name": "m7", "cpus": 16, "memory": 64},
    {"name": "m8", "cpus": 16, "memory": 64},
    {"name": "m9", "cpus": 16, "memory": 64}
  ],
  "teams": [
    {"name": "web", "cpus": 1, "memory": 2, "tasks": 1000000, "duration": 97},
    {"name": "etl", "cpus": 1, "memory": 4, "tasks": 1000000, "duration": 61},
    {"name": "train", "cpus": 12, "memory": 48, "tasks": 5000, "duration": 100, "arrives": 200}
  ]
}
