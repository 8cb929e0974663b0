 0  the allocator starts epoch 1 with empty books, and asks the machines
 2  the books are rebuilt: nothing is running
 2  offer 1.1 goes to web: 4 cpus and 8 GB on m1
      web    0.0%  0/4 cpus  chosen: lowest eligible share
      train  0.0%  0/4 cpus  not eligible: says it has no waiting tasks
      docs   0.0%  0/4 cpus  not eligible: says it has no waiting tasks
      ci     0.0%  0/4 cpus  not eligible: says it has no waiting tasks
 4  web accepts 1 cpu and 1 GB of offer 1.1, for 1 task
 4  offer 1.2 goes to web: 3 cpus and 7 GB on m1
      web    25.0%  1/4 cpus  chosen: lowest eligible share
      train   0.0%  0/4 cpus  not eligible: says it has no waiting tasks
      docs    0.0%  0/4 cpus  not eligible: says it has no waiting tasks
      ci      0.0%  0/4 cpus  not eligible: says it has no waiting tasks
 5  m1 starts 1 task for web, from offer 1.1
 6  web accepts 1 cpu and 1 GB of offer 1.2, for 1 task
 6  offer 1.3 goes to web: 2 cpus and 6 GB on m1
      web    50.0%  2/4 cpus  chosen: lowest eligible share
      train   0.0%  0/4 cpus  not eligible: its task doesn't fit
      docs    0.0%  0/4 cpus  not eligible: says it has no waiting tasks
      ci      0.0%  0/4 cpus  not eligible: says it has no waiting tasks
 7  m1 starts 1 task for web, from offer 1.2
 8  web accepts 1 cpu and 1 GB of offer 1.3, for 1 task
 8  m1 is saved for train, with room due at tick 38
 9  m1 starts 1 task for web, from offer 1.3
 9  offer 1.4 goes to ci: 1 cpu and 5 GB on m1
      web    75.0%  3/4 cpus  not eligible: room is saved for train
      train   0.0%  0/4 cpus  not eligible: its task doesn't fit
      docs    0.0%  0/4 cpus  not eligible: room is saved for train
      ci      0.0%  0/4 cpus  chosen: lowest eligible share
11  ci accepts 1 cpu and 1 GB of offer 1.4, for 1 task
12  m1 starts 1 task for ci, from offer 1.4
35  m1 finishes 1 task for web, from offer 1.1
36  the books free 1 cpu and 1 GB on m1, from offer 1.1
37  m1 finishes 1 task for web, from offer 1.2
37  m1 finishes 1 task for ci, from offer 1.4
38  the books free 1 cpu and 1 GB on m1, from offer 1.2
38  the books free 1 cpu and 1 GB on m1, from offer 1.4
39  m1 finishes 1 task for web, from offer 1.3
40  the books free 1 cpu and 1 GB on m1, from offer 1.3
40  offer 1.5 goes to train: 4 cpus and 8 GB on m1
      web    0.0%  0/4 cpus  not eligible: room is saved for train
      train  0.0%  0/4 cpus  chosen: lowest eligible share
      docs   0.0%  0/4 cpus  not eligible: room is saved for train
      ci     0.0%  0/4 cpus  not eligible: says it has no waiting tasks
42  train accepts 4 cpus and 4 GB of offer 1.5, for 1 task
42  m1 is no longer saved for train
43  m1 starts 1 task for train, from offer 1.5

Dominant shares of running tasks
tick  web                train              docs               ci
   0    0.0% ··········    0.0% ··········    0.0% ··········    0.0% ··········  rebuilding
  20   75.0% ███████▌··    0.0% ··········    0.0% ··········   25.0% ██▌·······
  40    0.0% ··········    0.0% ··········    0.0% ··········    0.0% ··········
  47    0.0% ··········  100.0% ██████████    0.0% ··········    0.0% ··········

Tasks and offers
team   tasks  started  finished  offers  accepted  declined  expired  refused
web        9        3         3       3         3         0        0        0
train      1        1         0       1         1         0        0        0
docs       1        0         0       0         0         0        0        0
ci         1        1         1       1         1         0        0        0

The books at the end, in cpus/GB
machine  free  offered  used  capacity
m1        0/4      0/0   4/4       4/8
