 0  the allocator starts epoch 1 with empty books, and asks the machines
 0  lost: a call for m2's report
 7  the books are rebuilt: nothing is running
 7  offer 1.1 goes to web: 2 cpus and 4 GB on m1
      web  0.0%  0/4 cpus  chosen: lowest eligible share
 7  offer 1.2 goes to web: 2 cpus and 4 GB on m2
      web  50.0%  2/4 cpus, with 1 open offer  chosen: lowest eligible share
 9  web accepts 2 cpus and 4 GB of offer 1.1, for 1 task
 9  web accepts 2 cpus and 4 GB of offer 1.2, for 1 task
10  m1 starts 1 task for web, from offer 1.1
10  m2 starts 1 task for web, from offer 1.2

Dominant shares of running tasks
tick  web
   0    0.0% ··········  rebuilding
  11  100.0% ██████████

Tasks and offers
team  tasks  started  finished  offers  accepted  declined  expired  refused
web       2        2         0       2         2         0        0        0

The books at the end, in cpus/GB
machine  free  offered  used  capacity
m1        0/0      0/0   2/4       2/4
m2        0/0      0/0   2/4       2/4
