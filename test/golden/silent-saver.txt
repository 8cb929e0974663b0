 0  the allocator starts epoch 1 with empty books, and asks the machines
 2  the books are rebuilt: nothing is running
 2  offer 1.1 goes to long: 4 cpus and 4 GB on m1
      long  0.0%  0/4 cpus  chosen: lowest eligible share
      big   0.0%  0/4 cpus  not eligible: says it has no waiting tasks
      web   0.0%  0/4 cpus  not eligible: says it has no waiting tasks
 4  long accepts 2 cpus and 1 GB of offer 1.1, for 1 task
 5  m1 starts 1 task for long, from offer 1.1
 8  the allocator crashes, which withdraws all open offers
 8  the allocator starts epoch 2 with empty books, and asks the machines
10  the books are rebuilt: long uses 2 cpus and 1 GB
13  offer 2.1 goes to web: 2 cpus and 3 GB on m1
      long  50.0%  2/4 cpus  not eligible: says it has no waiting tasks
      big    0.0%  0/4 cpus  not eligible: its task doesn't fit
      web    0.0%  0/4 cpus  chosen: lowest eligible share
15  web accepts 2 cpus and 1 GB of offer 2.1, for 1 task
15  m1 is saved for big, with room due at tick 104
16  m1 starts 1 task for web, from offer 2.1
19  m1 finishes 1 task for web, from offer 2.1
20  the books free 2 cpus and 1 GB on m1, from offer 2.1
20  offer 2.2 goes to web: 2 cpus and 3 GB on m1
      long  50.0%  2/4 cpus  not eligible: says it has no waiting tasks
      big    0.0%  0/4 cpus  not eligible: its task doesn't fit
      web    0.0%  0/4 cpus  chosen: lowest eligible share
22  web accepts 2 cpus and 1 GB of offer 2.2, for 1 task
22  m1 is no longer saved for big
23  m1 starts 1 task for web, from offer 2.2
26  m1 finishes 1 task for web, from offer 2.2
27  the books free 2 cpus and 1 GB on m1, from offer 2.2
27  offer 2.3 goes to web: 2 cpus and 3 GB on m1
      long  50.0%  2/4 cpus  not eligible: says it has no waiting tasks
      big    0.0%  0/4 cpus  not eligible: its task doesn't fit
      web    0.0%  0/4 cpus  chosen: lowest eligible share
29  web accepts 2 cpus and 1 GB of offer 2.3, for 1 task
29  m1 is saved for big, with room due at tick 104
30  m1 starts 1 task for web, from offer 2.3

Dominant shares of running tasks
tick  long               big                web
   0    0.0% ··········    0.0% ··········    0.0% ··········  rebuilding
  20   50.0% █████·····    0.0% ··········    0.0% ··········
  31   50.0% █████·····    0.0% ··········   50.0% █████·····

Tasks and offers
team  tasks  started  finished  offers  accepted  declined  expired  refused
long      1        1         0       1         1         0        0        0
big       1        0         0       0         0         0        0        0
web      99        3         2       3         3         0        0        0

The books at the end, in cpus/GB
machine  free  offered  used  capacity
m1        0/2      0/0   4/2       4/4
m1 is saved for big, with room due at tick 104.
