 0  the allocator starts epoch 1 with empty books, and asks the machines
 1  the allocator crashes, which withdraws all open offers
 1  the allocator starts epoch 2 with empty books, and asks the machines
 3  the books are rebuilt: nothing is running
 3  offer 2.1 goes to b: 3 cpus and 3 GB on m1
      a  0.0%  0/3 cpus  tied, but this epoch starts further down the list
      b  0.0%  0/3 cpus  chosen: lowest eligible share
      c  0.0%  0/3 cpus  tied, but listed later
 5  b accepts 1 cpu and 1 GB of offer 2.1, for 1 task
 5  offer 2.2 goes to c: 2 cpus and 2 GB on m1
      a   0.0%  0/3 cpus  tied, but this epoch starts further down the list
      b  33.3%  1/3 cpus  not eligible: says it has no waiting tasks
      c   0.0%  0/3 cpus  chosen: lowest eligible share
 6  m1 starts 1 task for b, from offer 2.1
 7  c accepts 1 cpu and 1 GB of offer 2.2, for 1 task
 7  offer 2.3 goes to a: 1 cpu and 1 GB on m1
      a   0.0%  0/3 cpus  chosen: lowest eligible share
      b  33.3%  1/3 cpus  not eligible: says it has no waiting tasks
      c  33.3%  1/3 cpus  not eligible: says it has no waiting tasks
 8  m1 starts 1 task for c, from offer 2.2
 9  a accepts 1 cpu and 1 GB of offer 2.3, for 1 task
10  m1 starts 1 task for a, from offer 2.3

Dominant shares of running tasks
tick  a                  b                  c
   0    0.0% ··········    0.0% ··········    0.0% ··········  rebuilding
  11   33.3% ███▍······   33.3% ███▍······   33.3% ███▍······

Tasks and offers
team  tasks  started  finished  offers  accepted  declined  expired  refused
a         1        1         0       1         1         0        0        0
b         1        1         0       1         1         0        0        0
c         1        1         0       1         1         0        0        0

The books at the end, in cpus/GB
machine  free  offered  used  capacity
m1        0/0      0/0   3/3       3/3
