 0  the allocator starts epoch 1 with empty books, and asks the machines
 2  the books are rebuilt: nothing is running
 2  offer 1.1 goes to web: 6 cpus and 8 GB on m1
      web    0.0%  0/6 cpus  chosen: lowest eligible share
      train  0.0%  0/6 cpus  not eligible: says it has no waiting tasks
 4  web accepts 1 cpu and 1 GB of offer 1.1, for 1 task
 4  offer 1.2 goes to web: 5 cpus and 7 GB on m1
      web    16.7%  1/6 cpus  chosen: lowest eligible share
      train   0.0%  0/6 cpus  not eligible: its task doesn't fit
 5  m1 starts 1 task for web, from offer 1.1
 6  web accepts 1 cpu and 1 GB of offer 1.2, for 1 task
 6  m1 is saved for train, with room due at tick 56
 7  m1 starts 1 task for web, from offer 1.2
15  m1 has gone silent, so it isn't offered
15  m1 is no longer saved for train
19  m1 is heard from again
19  offer 1.3 goes to web: 4 cpus and 6 GB on m1
      web    33.3%  2/6 cpus  chosen: lowest eligible share
      train   0.0%  0/6 cpus  not eligible: its task doesn't fit
21  web accepts 1 cpu and 1 GB of offer 1.3, for 1 task
21  m1 is saved for train, with room due at tick 71
22  m1 starts 1 task for web, from offer 1.3
26  the allocator crashes, which withdraws all open offers
26  the allocator starts epoch 2 with empty books, and asks the machines
28  the books are rebuilt: web uses 3 cpus and 3 GB
28  offer 2.1 goes to web: 3 cpus and 5 GB on m1
      web    50.0%  3/6 cpus  chosen: lowest eligible share
      train   0.0%  0/6 cpus  not eligible: its task doesn't fit
30  web accepts 1 cpu and 1 GB of offer 2.1, for 1 task
30  m1 is saved for train, with room due at tick 80
31  m1 starts 1 task for web, from offer 2.1

Dominant shares of running tasks
tick  web                train
   0    0.0% ··········    0.0% ··········  rebuilding
  20   33.3% ███▍······    0.0% ··········
  35   66.7% ██████▋···    0.0% ··········

Tasks and offers
team   tasks  started  finished  offers  accepted  declined  expired  refused
web        9        4         0       4         4         0        0        0
train      1        0         0       0         0         0        0        0

The books at the end, in cpus/GB
machine  free  offered  used  capacity
m1        2/4      0/0   4/4       6/8
m1 is saved for train, with room due at tick 80.
