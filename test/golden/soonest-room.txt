 0  the allocator starts epoch 1 with empty books, and asks the machines
 2  the books are rebuilt: nothing is running
 2  offer 1.1 goes to db: 3 cpus and 8 GB on m1
      db     0.0%  0/9 cpus  chosen: lowest eligible share
      web    0.0%  0/9 cpus  tied, but listed later
      train  0.0%  0/9 cpus  not eligible: says it has no waiting tasks
 2  offer 1.2 goes to web: 3 cpus and 8 GB on m2
      db     33.3%  3/9 cpus, with 1 open offer  higher share
      web     0.0%  0/9 cpus                     chosen: lowest eligible share
      train   0.0%  0/9 cpus                     not eligible: says it has no waiting tasks
 2  offer 1.3 goes to db: 3 cpus and 8 GB on m3
      db     33.3%  3/9 cpus, with 1 open offer  chosen: lowest eligible share
      web    33.3%  3/9 cpus, with 1 open offer  tied, but had an offer more recently
      train   0.0%  0/9 cpus                     not eligible: says it has no waiting tasks
 3  db turns down offer 1.3, as it has no waiting tasks
 4  db accepts 1 cpu and 1 GB of offer 1.1, for 1 task
 4  offer 1.3 is recovered, as db declined it
 4  web accepts 1 cpu and 1 GB of offer 1.2, for 1 task
 4  offer 1.4 goes to web: 2 cpus and 7 GB on m1
      db     11.1%  1/9 cpus  not eligible: says it has no waiting tasks
      web    11.1%  1/9 cpus  chosen: lowest eligible share
      train   0.0%  0/9 cpus  not eligible: its task doesn't fit
 4  offer 1.5 goes to web: 2 cpus and 7 GB on m2
      db     11.1%  1/9 cpus                     not eligible: says it has no waiting tasks
      web    33.3%  3/9 cpus, with 1 open offer  chosen: lowest eligible share
      train   0.0%  0/9 cpus                     not eligible: its task doesn't fit
 4  offer 1.6 goes to train: 3 cpus and 8 GB on m3
      db     11.1%  1/9 cpus                      not eligible: says it has no waiting tasks
      web    62.5%  15/24 GB, with 2 open offers  higher share
      train   0.0%  0/9 cpus                      chosen: lowest eligible share
 5  m1 starts 1 task for db, from offer 1.1
 5  m2 starts 1 task for web, from offer 1.2
 5  train turns down offer 1.6, as it avoids that machine
 6  web accepts 1 cpu and 1 GB of offer 1.4, for 1 task
 6  web accepts 1 cpu and 1 GB of offer 1.5, for 1 task
 6  offer 1.6 is recovered, as train declined it
 6  m2 is saved for train, with room due at tick 26
 6  offer 1.7 goes to web: 1 cpu and 6 GB on m1
      db     11.1%  1/9 cpus  not eligible: says it has no waiting tasks
      web    33.3%  3/9 cpus  chosen: lowest eligible share
      train   0.0%  0/9 cpus  not eligible: its task doesn't fit
 6  offer 1.8 goes to web: 3 cpus and 8 GB on m3
      db     11.1%  1/9 cpus                     not eligible: says it has no waiting tasks
      web    44.4%  4/9 cpus, with 1 open offer  chosen: lowest eligible share
      train   0.0%  0/9 cpus                     not eligible: passed up this machine lately
 7  m1 starts 1 task for web, from offer 1.4
 7  m2 starts 1 task for web, from offer 1.5
 8  web accepts 1 cpu and 1 GB of offer 1.7, for 1 task
 8  web accepts 1 cpu and 1 GB of offer 1.8, for 1 task
 8  offer 1.9 goes to web: 2 cpus and 7 GB on m3
      db     11.1%  1/9 cpus  not eligible: says it has no waiting tasks
      web    55.6%  5/9 cpus  chosen: lowest eligible share
      train   0.0%  0/9 cpus  not eligible: its task doesn't fit
 9  m1 starts 1 task for web, from offer 1.7
 9  m3 starts 1 task for web, from offer 1.8
10  web accepts 1 cpu and 1 GB of offer 1.9, for 1 task
10  offer 1.10 goes to web: 1 cpu and 6 GB on m3
      db     11.1%  1/9 cpus  not eligible: says it has no waiting tasks
      web    66.7%  6/9 cpus  chosen: lowest eligible share
      train   0.0%  0/9 cpus  not eligible: its task doesn't fit
11  m3 starts 1 task for web, from offer 1.9
12  web accepts 1 cpu and 1 GB of offer 1.10, for 1 task
13  m3 starts 1 task for web, from offer 1.10
25  m2 finishes 1 task for web, from offer 1.2
26  the books free 1 cpu and 1 GB on m2, from offer 1.2
27  m1 finishes 1 task for web, from offer 1.4
27  m2 finishes 1 task for web, from offer 1.5
28  the books free 1 cpu and 1 GB on m1, from offer 1.4
28  the books free 1 cpu and 1 GB on m2, from offer 1.5
28  offer 1.11 goes to web: 1 cpu and 6 GB on m1
      db     11.1%  1/9 cpus  not eligible: says it has no waiting tasks
      web    44.4%  4/9 cpus  chosen: lowest eligible share
      train   0.0%  0/9 cpus  not eligible: its task doesn't fit
28  offer 1.12 goes to train: 3 cpus and 8 GB on m2
      db     11.1%  1/9 cpus                     not eligible: says it has no waiting tasks
      web    55.6%  5/9 cpus, with 1 open offer  not eligible: room is saved for train
      train   0.0%  0/9 cpus                     chosen: lowest eligible share
29  m1 finishes 1 task for web, from offer 1.7
29  m3 finishes 1 task for web, from offer 1.8
30  the books free 1 cpu and 1 GB on m1, from offer 1.7
30  the books free 1 cpu and 1 GB on m3, from offer 1.8
30  web accepts 1 cpu and 1 GB of offer 1.11, for 1 task
30  train accepts 3 cpus and 3 GB of offer 1.12, for 1 task
30  m2 is no longer saved for train
30  offer 1.13 goes to web: 1 cpu and 6 GB on m1
      db     11.1%  1/9 cpus  not eligible: says it has no waiting tasks
      web    33.3%  3/9 cpus  chosen: lowest eligible share
      train  33.3%  3/9 cpus  not eligible: its task doesn't fit
30  offer 1.14 goes to web: 1 cpu and 6 GB on m3
      db     11.1%  1/9 cpus                     not eligible: says it has no waiting tasks
      web    44.4%  4/9 cpus, with 1 open offer  chosen: lowest eligible share
      train  33.3%  3/9 cpus                     not eligible: its task doesn't fit
31  m1 starts 1 task for web, from offer 1.11
31  m2 starts 1 task for train, from offer 1.12
31  m3 finishes 1 task for web, from offer 1.9
32  the books free 1 cpu and 1 GB on m3, from offer 1.9
32  web accepts 1 cpu and 1 GB of offer 1.13, for 1 task
32  web accepts 1 cpu and 1 GB of offer 1.14, for 1 task
32  m1 is saved for train, with room due at tick 1004
32  offer 1.15 goes to web: 1 cpu and 6 GB on m3
      db     11.1%  1/9 cpus  not eligible: says it has no waiting tasks
      web    44.4%  4/9 cpus  chosen: lowest eligible share
      train  33.3%  3/9 cpus  not eligible: its task doesn't fit
33  m1 starts 1 task for web, from offer 1.13
33  m3 starts 1 task for web, from offer 1.14
33  m3 finishes 1 task for web, from offer 1.10
34  the books free 1 cpu and 1 GB on m3, from offer 1.10
34  web accepts 1 cpu and 1 GB of offer 1.15, for 1 task
34  offer 1.16 goes to web: 1 cpu and 6 GB on m3
      db     11.1%  1/9 cpus  not eligible: says it has no waiting tasks
      web    44.4%  4/9 cpus  chosen: lowest eligible share
      train  33.3%  3/9 cpus  not eligible: its task doesn't fit
35  m3 starts 1 task for web, from offer 1.15
36  web accepts 1 cpu and 1 GB of offer 1.16, for 1 task
37  m3 starts 1 task for web, from offer 1.16

Dominant shares of running tasks
tick  db                 web                train
   0    0.0% ··········    0.0% ··········    0.0% ··········  rebuilding
  20   11.1% █▏········   77.8% ███████▊··    0.0% ··········
  39   11.1% █▏········   55.6% █████▌····   33.3% ███▍······

Tasks and offers
team   tasks  started  finished  offers  accepted  declined  expired  refused
db         1        1         0       2         1         1        0        0
web       20       12         7      12        12         0        0        0
train      2        1         0       2         1         1        0        0

The books at the end, in cpus/GB
machine  free  offered  used  capacity
m1        0/5      0/0   3/3       3/8
m2        0/5      0/0   3/3       3/8
m3        0/5      0/0   3/3       3/8
m1 is saved for train, with room due at tick 1004.
