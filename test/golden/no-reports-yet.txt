 0  the allocator starts epoch 1 with empty books, and asks the machines
 0  lost: a call for m1's report
 0  lost: a call for m2's report
 5  lost: a call for m1's report
 5  lost: a call for m2's report
10  lost: a call for m1's report
12  the books are rebuilt without m1: nothing is running
12  offer 1.1 goes to web: 2 cpus and 4 GB on m2
      web  0.0%  0/2 cpus  chosen: lowest eligible share
14  web accepts 2 cpus and 4 GB of offer 1.1, for 1 task
15  m2 starts 1 task for web, from offer 1.1
15  lost: a call for m1's report

Dominant shares of running tasks
tick  web
   0    0.0% ··········  rebuilding
  16   50.0% █████·····

Tasks and offers
team  tasks  started  finished  offers  accepted  declined  expired  refused
web       1        1         0       1         1         0        0        0

The books at the end, in cpus/GB
machine  free  offered  used  capacity
m2        0/0      0/0   2/4       2/4
The books are still missing m1.
