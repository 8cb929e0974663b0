 0  the allocator starts epoch 1 with empty books, and asks the machines
 0  lost: a call for m2's report
 4  the books are rebuilt without m2: nothing is running
 4  offer 1.1 goes to web: 4 cpus and 8 GB on m1
      web  0.0%  0/4 cpus  chosen: lowest eligible share
      ci   0.0%  0/4 cpus  not eligible: says it has no waiting tasks
 5  lost: a call for m2's report
 6  web accepts 2 cpus and 2 GB of offer 1.1, for 1 task
 7  m1 starts 1 task for web, from offer 1.1
10  lost: a call for m2's report
14  the allocator crashes, which withdraws all open offers
17  the allocator starts epoch 2 with empty books, and asks the machines
17  lost: a call for m2's report
21  the books are rebuilt without m2: web uses 2 cpus and 2 GB
21  offer 2.1 goes to ci: 2 cpus and 6 GB on m1
      web  50.0%  2/4 cpus  not eligible: says it has no waiting tasks
      ci    0.0%  0/4 cpus  chosen: lowest eligible share
22  lost: a call for m2's report
23  ci accepts 1 cpu and 2 GB of offer 2.1, for 1 task
24  m1 starts 1 task for ci, from offer 2.1
27  lost: a call for m2's report
29  m1 finishes 1 task for ci, from offer 2.1
30  the books free 1 cpu and 2 GB on m1, from offer 2.1
32  lost: a call for m2's report

Dominant shares of running tasks
tick  web                ci
   0    0.0% ··········    0.0% ··········  rebuilding
  20   25.0% ██▌·······    0.0% ··········  rebuilding
  33   25.0% ██▌·······    0.0% ··········

Tasks and offers
team  tasks  started  finished  offers  accepted  declined  expired  refused
web       1        1         0       1         1         0        0        0
ci        1        1         1       1         1         0        0        0

The books at the end, in cpus/GB
machine  free  offered  used  capacity
m1        2/6      0/0   2/2       4/8
The books are still missing m2.
