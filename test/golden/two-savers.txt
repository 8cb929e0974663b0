 0  the allocator starts epoch 1 with empty books, and asks the machines
 2  the books are rebuilt: nothing is running
 2  offer 1.1 goes to web: 8 cpus and 8 GB on m1
      web    0.0%  0/8 cpus  chosen: lowest eligible share
      late   0.0%  0/8 cpus  not eligible: says it has no waiting tasks
      train  0.0%  0/8 cpus  not eligible: says it has no waiting tasks
      sim    0.0%  0/8 cpus  not eligible: says it has no waiting tasks
 4  web accepts 2 cpus and 1 GB of offer 1.1, for 1 task
 4  offer 1.2 goes to web: 6 cpus and 7 GB on m1
      web    25.0%  2/8 cpus  chosen: lowest eligible share
      late    0.0%  0/8 cpus  not eligible: says it has no waiting tasks
      train   0.0%  0/8 cpus  not eligible: its task doesn't fit
      sim     0.0%  0/8 cpus  not eligible: its task doesn't fit
 5  m1 starts 1 task for web, from offer 1.1
 6  web accepts 2 cpus and 1 GB of offer 1.2, for 1 task
 6  m1 is saved for train, with room due at tick 46
 6  m1 is saved for sim, with room due at tick 46
 7  m1 starts 1 task for web, from offer 1.2
13  offer 1.3 goes to late: 4 cpus and 6 GB on m1
      web    50.0%  4/8 cpus  not eligible: room is saved for train
      late    0.0%  0/8 cpus  chosen: lowest eligible share
      train   0.0%  0/8 cpus  not eligible: its task doesn't fit
      sim     0.0%  0/8 cpus  not eligible: its task doesn't fit
15  late accepts 1 cpu and 1 GB of offer 1.3, for 1 task
16  m1 starts 1 task for late, from offer 1.3

Dominant shares of running tasks
tick  web                late               train              sim
   0    0.0% ··········    0.0% ··········    0.0% ··········    0.0% ··········  rebuilding
  20   50.0% █████·····   12.5% █▎········    0.0% ··········    0.0% ··········
  25   50.0% █████·····   12.5% █▎········    0.0% ··········    0.0% ··········

Tasks and offers
team   tasks  started  finished  offers  accepted  declined  expired  refused
web        9        2         0       2         2         0        0        0
late       2        1         0       1         1         0        0        0
train      1        0         0       0         0         0        0        0
sim        1        0         0       0         0         0        0        0

The books at the end, in cpus/GB
machine  free  offered  used  capacity
m1        3/5      0/0   5/3       8/8
m1 is saved for train, with room due at tick 75.
m1 is saved for sim, with room due at tick 46.
