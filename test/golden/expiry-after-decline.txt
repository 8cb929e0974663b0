 0  the allocator starts epoch 1 with empty books, and asks the machines
 2  the books are rebuilt: nothing is running
 2  offer 1.1 goes to picky: 2 cpus and 2 GB on m1
      picky  0.0%  0/2 cpus  chosen: lowest eligible share
 3  picky turns down offer 1.1, as it avoids that machine
 4  offer 1.1 is recovered, as picky declined it
 9  offer 1.2 goes to picky: 2 cpus and 2 GB on m1
      picky  0.0%  0/2 cpus  chosen: lowest eligible share
10  picky ignores offer 1.2
12  offer 1.2 is withdrawn, with no answer from picky in time
17  offer 1.3 goes to picky: 2 cpus and 2 GB on m1
      picky  0.0%  0/2 cpus  chosen: lowest eligible share
18  picky turns down offer 1.3, as it avoids that machine
19  offer 1.3 is recovered, as picky declined it

Dominant shares of running tasks
tick  picky
   0    0.0% ··········  rebuilding
  20    0.0% ··········
  23    0.0% ··········

Tasks and offers
team   tasks  started  finished  offers  accepted  declined  expired  refused
picky      1        0         0       3         0         2        1        0

The books at the end, in cpus/GB
machine  free  offered  used  capacity
m1        2/2      0/0   0/0       2/2
