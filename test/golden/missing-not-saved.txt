 0  the allocator starts epoch 1 with empty books, and asks the machines
 0  lost: a call for m1's report
 3  the books are rebuilt without m1: nothing is running
 3  offer 1.1 goes to web: 4 cpus and 8 GB on m2
      web    0.0%  0/4 cpus  chosen: lowest eligible share
      train  0.0%  0/4 cpus  tied, but listed later
 5  web accepts 1 cpu and 1 GB of offer 1.1, for 1 task
 5  offer 1.2 goes to web: 3 cpus and 7 GB on m2
      web    25.0%  1/4 cpus  chosen: lowest eligible share
      train   0.0%  0/4 cpus  not eligible: its task doesn't fit
 5  lost: a call for m1's report
 6  m2 starts 1 task for web, from offer 1.1
 7  web accepts 1 cpu and 1 GB of offer 1.2, for 1 task
 7  m2 is saved for train, with room due at tick 47
 8  m2 starts 1 task for web, from offer 1.2
10  lost: a call for m1's report

Dominant shares of running tasks
tick  web                train
   0    0.0% ··········    0.0% ··········  rebuilding
  13   16.7% █▋········    0.0% ··········

Tasks and offers
team   tasks  started  finished  offers  accepted  declined  expired  refused
web        9        2         0       2         2         0        0        0
train      1        0         0       0         0         0        0        0

The books at the end, in cpus/GB
machine  free  offered  used  capacity
m2        2/6      0/0   2/2       4/8
The books are still missing m1.
m2 is saved for train, with room due at tick 47.
