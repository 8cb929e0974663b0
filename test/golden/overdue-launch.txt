 0  the allocator starts epoch 1 with empty books, and asks the machines
 2  the books are rebuilt: nothing is running
 2  offer 1.1 goes to a: 6 cpus and 6 GB on m1
      a  0.0%  0/10 cpus  chosen: lowest eligible share
      b  0.0%  0/10 cpus  not eligible: says it has no waiting tasks
 2  offer 1.2 goes to a: 4 cpus and 4 GB on m2
      a  60.0%  6/10 cpus, with 1 open offer  chosen: lowest eligible share
      b   0.0%  0/10 cpus                     not eligible: says it has no waiting tasks
 3  a turns down offer 1.2, as it has no waiting tasks
 4  a accepts 6 cpus and 3 GB of offer 1.1, for 3 tasks
 4  offer 1.2 is recovered, as a declined it
 5  m1 starts 3 tasks for a, from offer 1.1
10  m1 has gone silent, so it isn't offered
10  offer 1.3 goes to b: 4 cpus and 4 GB on m2
      a  60.0%  6/10 cpus  not eligible: says it has no waiting tasks
      b   0.0%  0/10 cpus  chosen: lowest eligible share
12  b accepts 1 cpu and 1 GB of offer 1.3, for 1 task
12  offer 1.4 goes to b: 3 cpus and 3 GB on m2
      a  60.0%  6/10 cpus  not eligible: says it has no waiting tasks
      b  10.0%  1/10 cpus  chosen: lowest eligible share
13  m2 starts 1 task for b, from offer 1.3
14  b accepts 1 cpu and 1 GB of offer 1.4, for 1 task
14  offer 1.5 goes to b: 2 cpus and 2 GB on m2
      a   0.0%  0/10 cpus  not eligible: says it has no waiting tasks
      b  20.0%  2/10 cpus  chosen: lowest eligible share
15  m2 starts 1 task for b, from offer 1.4
15  m1 finishes 3 tasks for a, from offer 1.1
16  b accepts 1 cpu and 1 GB of offer 1.5, for 1 task
16  offer 1.6 goes to b: 1 cpu and 1 GB on m2
      a   0.0%  0/10 cpus  not eligible: says it has no waiting tasks
      b  30.0%  3/10 cpus  chosen: lowest eligible share
17  m2 starts 1 task for b, from offer 1.5
18  b accepts 1 cpu and 1 GB of offer 1.6, for 1 task
19  m2 starts 1 task for b, from offer 1.6
19  m1 is heard from again
19  the books free 6 cpus and 3 GB on m1, from offer 1.1

Dominant shares of running tasks
tick  a                  b
   0    0.0% ··········    0.0% ··········  rebuilding
  20    0.0% ··········   40.0% ████······
  21    0.0% ··········   40.0% ████······

Tasks and offers
team  tasks  started  finished  offers  accepted  declined  expired  refused
a         3        3         3       2         1         1        0        0
b         4        4         0       4         4         0        0        0

The books at the end, in cpus/GB
machine  free  offered  used  capacity
m1        6/6      0/0   0/0       6/6
m2        0/0      0/0   4/4       4/4
