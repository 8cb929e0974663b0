 0  the allocator starts epoch 1 with empty books, and asks the machines
 2  the books are rebuilt: nothing is running
 2  offer 1.1 goes to db: 4 cpus and 8 GB on m1
      db     0.0%  0/8 cpus  chosen: lowest eligible share
      web    0.0%  0/8 cpus  tied, but listed later
      train  0.0%  0/8 cpus  not eligible: says it has no waiting tasks
 2  offer 1.2 goes to web: 4 cpus and 8 GB on m2
      db     50.0%  4/8 cpus, with 1 open offer  higher share
      web     0.0%  0/8 cpus                     chosen: lowest eligible share
      train   0.0%  0/8 cpus                     not eligible: says it has no waiting tasks
 4  db accepts 1 cpu and 1 GB of offer 1.1, for 1 task
 4  offer 1.3 goes to web: 3 cpus and 7 GB on m1
      db     12.5%  1/8 cpus                     not eligible: says it has no waiting tasks
      web    50.0%  4/8 cpus, with 1 open offer  chosen: lowest eligible share
      train   0.0%  0/8 cpus                     not eligible: says it has no waiting tasks
 5  m1 starts 1 task for db, from offer 1.1
 5  web accepts 2 cpus and 1 GB of offer 1.2, for 1 task
 5  offer 1.4 goes to web: 2 cpus and 7 GB on m2
      db     12.5%  1/8 cpus                     not eligible: says it has no waiting tasks
      web    62.5%  5/8 cpus, with 1 open offer  chosen: lowest eligible share
      train   0.0%  0/8 cpus                     not eligible: its task doesn't fit
 6  m2 starts 1 task for web, from offer 1.2
 7  web accepts 2 cpus and 1 GB of offer 1.3, for 1 task
 7  m1 is saved for train, with room due at tick 9223372036854775811
 8  m1 starts 1 task for web, from offer 1.3
 8  web accepts 2 cpus and 1 GB of offer 1.4, for 1 task
 8  m2 is saved for train instead of m1, with room due at tick 38
 9  m2 starts 1 task for web, from offer 1.4

Dominant shares of running tasks
tick  db                 web                train
   0    0.0% ··········    0.0% ··········    0.0% ··········  rebuilding
  13   12.5% █▎········   75.0% ███████▌··    0.0% ··········

Tasks and offers
team   tasks  started  finished  offers  accepted  declined  expired  refused
db         1        1         0       1         1         0        0        0
web        9        3         0       3         3         0        0        0
train      1        0         0       0         0         0        0        0

The books at the end, in cpus/GB
machine  free  offered  used  capacity
m1        1/6      0/0   3/2       4/8
m2        0/6      0/0   4/2       4/8
m2 is saved for train, with room due at tick 38.
