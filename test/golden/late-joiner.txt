 0  the allocator starts epoch 1 with empty books, and asks the machines
 0  lost: a call for m1's report
 3  the books are rebuilt without m1: nothing is running
 3  offer 1.1 goes to web: 2 cpus and 4 GB on m2
      web  0.0%  0/2 cpus  chosen: lowest eligible share
 5  web accepts 2 cpus and 2 GB of offer 1.1, for 1 task
 5  lost: a call for m1's report
 6  m2 starts 1 task for web, from offer 1.1
12  m1 joins the books: nothing is running
12  offer 1.2 goes to web: 4 cpus and 8 GB on m1
      web  33.3%  2/6 cpus  chosen: lowest eligible share
14  web accepts 2 cpus and 2 GB of offer 1.2, for 1 task
14  offer 1.3 goes to web: 2 cpus and 6 GB on m1
      web  66.7%  4/6 cpus  chosen: lowest eligible share
15  m1 starts 1 task for web, from offer 1.2
16  web accepts 2 cpus and 2 GB of offer 1.3, for 1 task
17  m1 starts 1 task for web, from offer 1.3

Dominant shares of running tasks
tick  web
   0    0.0% ··········  rebuilding
  20  100.0% ██████████
  21  100.0% ██████████

Tasks and offers
team  tasks  started  finished  offers  accepted  declined  expired  refused
web       3        3         0       3         3         0        0        0

The books at the end, in cpus/GB
machine  free  offered  used  capacity
m1        0/4      0/0   4/4       4/8
m2        0/2      0/0   2/2       2/4
