 0  the allocator starts epoch 1 with empty books, and asks the machines
 2  the books are rebuilt: nothing is running
22  m1 has gone silent, so it isn't offered
26  offer 1.1 goes to web: 4 cpus and 4 GB on m2
      web  0.0%  0/8 cpus  chosen: lowest eligible share
28  web accepts 3 cpus and 3 GB of offer 1.1, for 3 tasks
29  m2 starts 3 tasks for web, from offer 1.1
34  m2 finishes 3 tasks for web, from offer 1.1
35  the books free 3 cpus and 3 GB on m2, from offer 1.1

Dominant shares of running tasks
tick  web
   0    0.0% ··········  rebuilding
  20    0.0% ··········
  40    0.0% ··········
  49    0.0% ··········

Tasks and offers
team  tasks  started  finished  offers  accepted  declined  expired  refused
web       3        3         3       1         1         0        0        0

The books at the end, in cpus/GB
machine  free  offered  used  capacity
m1        4/4      0/0   0/0       4/4
m2        4/4      0/0   0/0       4/4
