 0  the allocator starts epoch 1 with empty books, and asks the machines
 2  the books are rebuilt: nothing is running
22  m2 has gone silent, so it isn't offered
26  m2 is heard from again
26  offer 1.1 goes to wide: 2 cpus and 2 GB on m2
      wide  0.0%  0/3 cpus  chosen: lowest eligible share
28  wide accepts 2 cpus and 1 GB of offer 1.1, for 1 task
29  m2 starts 1 task for wide, from offer 1.1

Dominant shares of running tasks
tick  wide
   0    0.0% ··········  rebuilding
  20    0.0% ··········
  31   66.7% ██████▋···

Tasks and offers
team  tasks  started  finished  offers  accepted  declined  expired  refused
wide      1        1         0       1         1         0        0        0

The books at the end, in cpus/GB
machine  free  offered  used  capacity
m1        1/1      0/0   0/0       1/1
m2        0/1      0/0   2/1       2/2
