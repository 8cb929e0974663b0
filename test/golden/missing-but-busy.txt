 0  the allocator starts epoch 1 with empty books, and asks the machines
 2  the books are rebuilt: nothing is running
 2  offer 1.1 goes to web: 4 cpus and 4 GB on m1
      web  0.0%  0/8 cpus  chosen: lowest eligible share
 2  offer 1.2 goes to web: 4 cpus and 4 GB on m2
      web  50.0%  4/8 cpus, with 1 open offer  chosen: lowest eligible share
 4  web accepts 1 cpu and 1 GB of offer 1.1, for 1 task
 4  web accepts 1 cpu and 1 GB of offer 1.2, for 1 task
 4  lost: orders for m1 to launch offer 1.1
 5  m2 starts 1 task for web, from offer 1.2
 5  lost: orders for m1 to launch offer 1.1
10  lost: orders for m1 to launch offer 1.1
12  the allocator crashes, which withdraws all open offers
12  the allocator starts epoch 2 with empty books, and asks the machines
12  lost: a call for m2's report
15  the books are rebuilt without m2: nothing is running
15  offer 2.1 goes to web: 4 cpus and 4 GB on m1
      web  0.0%  0/4 cpus  chosen: lowest eligible share
16  web turns down offer 2.1, as it has no waiting tasks
17  offer 2.1 is recovered, as web declined it
17  lost: a call for m2's report
22  lost: a call for m2's report
27  lost: a call for m2's report
34  m2 joins the books: web uses 1 cpu and 1 GB
34  offer 2.2 goes to web: 3 cpus and 3 GB on m2
      web  12.5%  1/8 cpus  chosen: lowest eligible share
36  web accepts 1 cpu and 1 GB of offer 2.2, for 1 task
37  m2 starts 1 task for web, from offer 2.2

Dominant shares of running tasks
tick  web
   0    0.0% ··········  rebuilding
  20   12.5% █▎········
  39   25.0% ██▌·······

Tasks and offers
team  tasks  started  finished  offers  accepted  declined  expired  refused
web       2        2         0       4         3         1        0        0

The books at the end, in cpus/GB
machine  free  offered  used  capacity
m1        4/4      0/0   0/0       4/4
m2        2/2      0/0   2/2       4/4
