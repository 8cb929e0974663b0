 0  the allocator starts epoch 1 with empty books, and asks the machines
 2  the books are rebuilt: nothing is running
 2  offer 1.1 goes to a: 4 cpus and 4 GB on m1
      a  0.0%  0/4 cpus  chosen: lowest eligible share
      b  0.0%  0/4 cpus  not eligible: says it has no waiting tasks
 3  a turns down offer 1.1, as it avoids that machine
 4  offer 1.1 is recovered, as a declined it
 9  offer 1.2 goes to b: 4 cpus and 4 GB on m1
      a  0.0%  0/4 cpus  not eligible: passed up this machine lately
      b  0.0%  0/4 cpus  chosen: lowest eligible share
10  b turns down offer 1.2, as it avoids that machine
12  offer 1.2 is recovered, as b declined it
17  offer 1.3 goes to a: 4 cpus and 4 GB on m1
      a  0.0%  0/4 cpus  chosen: lowest eligible share
      b  0.0%  0/4 cpus  not eligible: passed up this machine lately
18  a turns down offer 1.3, as it avoids that machine
19  offer 1.3 is recovered, as a declined it

Dominant shares of running tasks
tick  a                  b
   0    0.0% ··········    0.0% ··········  rebuilding
  20    0.0% ··········    0.0% ··········

Tasks and offers
team  tasks  started  finished  offers  accepted  declined  expired  refused
a         1        0         0       2         0         2        0        0
b         1        0         0       1         0         1        0        0

The books at the end, in cpus/GB
machine  free  offered  used  capacity
m1        4/4      0/0   0/0       4/4
