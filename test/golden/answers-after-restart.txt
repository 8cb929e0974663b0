 0  the allocator starts epoch 1 with empty books, and asks the machines
 2  the books are rebuilt: nothing is running
 2  offer 1.1 goes to web: 2 cpus and 2 GB on m1
      web  0.0%  0/4 cpus  chosen: lowest eligible share
      etl  0.0%  0/4 cpus  tied, but listed later
 2  offer 1.2 goes to etl: 2 cpus and 2 GB on m2
      web  50.0%  2/4 cpus, with 1 open offer  higher share
      etl   0.0%  0/4 cpus                     chosen: lowest eligible share
 3  etl turns down offer 1.2, as it avoids that machine
 4  the allocator crashes, which withdraws all open offers
 4  the allocator starts epoch 2 with empty books, and asks the machines
 6  the books are rebuilt: nothing is running
 6  offer 2.1 goes to etl: 2 cpus and 2 GB on m1
      web  0.0%  0/4 cpus  not eligible: says it has no waiting tasks
      etl  0.0%  0/4 cpus  chosen: lowest eligible share
 6  offer 2.2 goes to etl: 2 cpus and 2 GB on m2
      web   0.0%  0/4 cpus                     not eligible: says it has no waiting tasks
      etl  50.0%  2/4 cpus, with 1 open offer  chosen: lowest eligible share
 7  web accepts offer 1.1, which is from before the restart, so this launches nothing
 7  etl declines offer 1.2, which is from before the restart
 7  etl turns down offer 2.2, as it has no waiting tasks
11  etl accepts 1 cpu and 1 GB of offer 2.1, for 1 task
11  offer 2.2 is recovered, as etl declined it
11  offer 2.3 goes to web: 1 cpu and 1 GB on m1
      web   0.0%  0/4 cpus  chosen: lowest eligible share
      etl  25.0%  1/4 cpus  not eligible: says it has no waiting tasks
11  offer 2.4 goes to web: 2 cpus and 2 GB on m2
      web  25.0%  1/4 cpus, with 1 open offer  chosen: lowest eligible share
      etl  25.0%  1/4 cpus                     not eligible: says it has no waiting tasks
12  m1 starts 1 task for etl, from offer 2.1
12  web turns down offer 2.4, as it has no waiting tasks
16  web accepts 1 cpu and 1 GB of offer 2.3, for 1 task
16  offer 2.4 is recovered, as web declined it
17  m1 starts 1 task for web, from offer 2.3

Dominant shares of running tasks
tick  web                etl
   0    0.0% ··········    0.0% ··········  rebuilding
  19   25.0% ██▌·······   25.0% ██▌·······

Tasks and offers
team  tasks  started  finished  offers  accepted  declined  expired  refused
web       1        1         0       3         1         1        0        1
etl       1        1         0       3         1         1        0        0

The books at the end, in cpus/GB
machine  free  offered  used  capacity
m1        0/0      0/0   2/2       2/2
m2        2/2      0/0   0/0       2/2
