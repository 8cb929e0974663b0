 0  the allocator starts epoch 1 with empty books, and asks the machines
 2  the books are rebuilt: nothing is running
 2  offer 1.1 goes to big: 2 cpus and 2 GB on m1
      big  0.0%  0/2 cpus  chosen: lowest eligible share
      web  0.0%  0/2 cpus  tied, but listed later
 3  big turns down offer 1.1, as its task doesn't fit
 4  offer 1.1 is recovered, as big declined it
 4  offer 1.2 goes to web: 2 cpus and 2 GB on m1
      big  0.0%  0/2 cpus  not eligible: passed up this machine lately
      web  0.0%  0/2 cpus  chosen: lowest eligible share
 6  web accepts 1 cpu and 1 GB of offer 1.2, for 1 task
 7  m1 starts 1 task for web, from offer 1.2

Dominant shares of running tasks
tick  big                web
   0    0.0% ··········    0.0% ··········  rebuilding
  11    0.0% ··········   50.0% █████·····

Tasks and offers
team  tasks  started  finished  offers  accepted  declined  expired  refused
big       1        0         0       1         0         1        0        0
web       1        1         0       1         1         0        0        0

The books at the end, in cpus/GB
machine  free  offered  used  capacity
m1        1/1      0/0   1/1       2/2
