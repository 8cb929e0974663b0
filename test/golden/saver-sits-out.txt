 0  the allocator starts epoch 1 with empty books, and asks the machines
 2  the books are rebuilt: nothing is running
 2  offer 1.1 goes to web: 4 cpus and 8 GB on m1
      web    0.0%  0/4 cpus  chosen: lowest eligible share
      train  0.0%  0/4 cpus  not eligible: says it has no waiting tasks
 4  web accepts 1 cpu and 1 GB of offer 1.1, for 1 task
 4  offer 1.2 goes to web: 3 cpus and 7 GB on m1
      web    25.0%  1/4 cpus  chosen: lowest eligible share
      train   0.0%  0/4 cpus  not eligible: its task doesn't fit
 5  m1 starts 1 task for web, from offer 1.1
 6  web accepts 1 cpu and 1 GB of offer 1.2, for 1 task
 6  offer 1.3 goes to web: 2 cpus and 6 GB on m1
      web    50.0%  2/4 cpus  chosen: lowest eligible share
      train   0.0%  0/4 cpus  not eligible: its task doesn't fit
 7  m1 starts 1 task for web, from offer 1.2
 8  web accepts 1 cpu and 1 GB of offer 1.3, for 1 task
 8  m1 is saved for train, with room due at tick 18
 9  m1 starts 1 task for web, from offer 1.3
15  m1 finishes 1 task for web, from offer 1.1
16  the books free 1 cpu and 1 GB on m1, from offer 1.1
17  m1 finishes 1 task for web, from offer 1.2
18  the books free 1 cpu and 1 GB on m1, from offer 1.2
19  m1 finishes 1 task for web, from offer 1.3
20  the books free 1 cpu and 1 GB on m1, from offer 1.3
20  offer 1.4 goes to train: 4 cpus and 8 GB on m1
      web    0.0%  0/4 cpus  not eligible: says it has no waiting tasks
      train  0.0%  0/4 cpus  chosen: lowest eligible share
21  train ignores offer 1.4
23  offer 1.4 is withdrawn, with no answer from train in time, but train is let off
23  offer 1.5 goes to train: 4 cpus and 8 GB on m1
      web    0.0%  0/4 cpus  not eligible: says it has no waiting tasks
      train  0.0%  0/4 cpus  chosen: lowest eligible share
24  train ignores offer 1.5
26  offer 1.5 is withdrawn, with no answer from train in time
26  m1 is no longer saved for train

Dominant shares of running tasks
tick  web                train
   0    0.0% ··········    0.0% ··········  rebuilding
  20    0.0% ··········    0.0% ··········
  29    0.0% ··········    0.0% ··········

Tasks and offers
team   tasks  started  finished  offers  accepted  declined  expired  refused
web        3        3         3       3         3         0        0        0
train      1        0         0       2         0         0        2        0

The books at the end, in cpus/GB
machine  free  offered  used  capacity
m1        4/8      0/0   0/0       4/8
