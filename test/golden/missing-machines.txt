 0  the allocator starts epoch 1 with empty books, and asks the machines
 0  lost: a call for m1's report
 0  lost: a call for m3's report
 4  the books are rebuilt without m1, m3: nothing is running
 4  offer 1.1 goes to web: 8 cpus and 8 GB on m2
      web    0.0%  0/8 cpus  chosen: lowest eligible share
      cache  0.0%  0/8 cpus  tied, but listed later
 5  lost: a call for m1's report
 5  lost: a call for m3's report
 6  web accepts 2 cpus and 1 GB of offer 1.1, for 1 task
 6  offer 1.2 goes to cache: 6 cpus and 7 GB on m2
      web    25.0%  2/8 cpus  higher share
      cache   0.0%  0/8 cpus  chosen: lowest eligible share
 7  m2 starts 1 task for web, from offer 1.1
 8  cache accepts 1 cpu and 3 GB of offer 1.2, for 1 task
 8  offer 1.3 goes to web: 5 cpus and 4 GB on m2
      web    25.0%  2/8 cpus  chosen: lowest eligible share
      cache  37.5%  3/8 GB    higher share
 9  m2 starts 1 task for cache, from offer 1.2
10  web accepts 2 cpus and 1 GB of offer 1.3, for 1 task
10  offer 1.4 goes to cache: 3 cpus and 3 GB on m2
      web    50.0%  4/8 cpus  higher share
      cache  37.5%  3/8 GB    chosen: lowest eligible share
10  lost: a call for m1's report
10  lost: a call for m3's report
11  m2 starts 1 task for web, from offer 1.3
12  cache accepts 1 cpu and 3 GB of offer 1.4, for 1 task
13  m2 starts 1 task for cache, from offer 1.4
15  lost: a call for m1's report
15  lost: a call for m3's report

Dominant shares of running tasks
tick  web                cache
   0    0.0% ··········    0.0% ··········  rebuilding
  15   33.3% ███▍······   16.7% █▋········

Tasks and offers
team   tasks  started  finished  offers  accepted  declined  expired  refused
web        3        2         0       2         2         0        0        0
cache      3        2         0       2         2         0        0        0

The books at the end, in cpus/GB
machine  free  offered  used  capacity
m2        2/0      0/0   6/8       8/8
The books are still missing m1, m3.
