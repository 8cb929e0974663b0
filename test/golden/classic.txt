 0  the allocator starts epoch 1 with empty books, and asks the machines
 2  the books are rebuilt: nothing is running
 2  offer 1.1 goes to cache: 9 cpus and 18 GB on m1
      cache   0.0%  0/9 cpus  chosen: lowest eligible share
      render  0.0%  0/9 cpus  tied, but listed later
 4  cache accepts 1 cpu and 4 GB of offer 1.1, for 1 task
 4  offer 1.2 goes to render: 8 cpus and 14 GB on m1
      cache   22.2%  4/18 GB   higher share
      render   0.0%  0/9 cpus  chosen: lowest eligible share
 5  m1 starts 1 task for cache, from offer 1.1
 6  render accepts 3 cpus and 1 GB of offer 1.2, for 1 task
 6  offer 1.3 goes to cache: 5 cpus and 13 GB on m1
      cache   22.2%  4/18 GB   chosen: lowest eligible share
      render  33.3%  3/9 cpus  higher share
 7  m1 starts 1 task for render, from offer 1.2
 8  cache accepts 1 cpu and 4 GB of offer 1.3, for 1 task
 8  offer 1.4 goes to render: 4 cpus and 9 GB on m1
      cache   44.4%  8/18 GB   higher share
      render  33.3%  3/9 cpus  chosen: lowest eligible share
 9  m1 starts 1 task for cache, from offer 1.3
10  render accepts 3 cpus and 1 GB of offer 1.4, for 1 task
10  offer 1.5 goes to cache: 1 cpu and 8 GB on m1
      cache   44.4%  8/18 GB   chosen: lowest eligible share
      render  66.7%  6/9 cpus  not eligible: its task doesn't fit
11  m1 starts 1 task for render, from offer 1.4
12  cache accepts 1 cpu and 4 GB of offer 1.5, for 1 task
13  m1 starts 1 task for cache, from offer 1.5

Dominant shares of running tasks
tick  cache              render
   0    0.0% ··········    0.0% ··········  rebuilding
   1    0.0% ··········    0.0% ··········  rebuilding
   2    0.0% ··········    0.0% ··········
   3    0.0% ··········    0.0% ··········
   4    0.0% ··········    0.0% ··········
   5   22.2% ██▎·······    0.0% ··········
   6   22.2% ██▎·······    0.0% ··········
   7   22.2% ██▎·······   33.3% ███▍······
   8   22.2% ██▎·······   33.3% ███▍······
   9   44.4% ████▌·····   33.3% ███▍······
  10   44.4% ████▌·····   33.3% ███▍······
  11   44.4% ████▌·····   66.7% ██████▋···
  12   44.4% ████▌·····   66.7% ██████▋···
  13   66.7% ██████▋···   66.7% ██████▋···
  14   66.7% ██████▋···   66.7% ██████▋···

Tasks and offers
team    tasks  started  finished  offers  accepted  declined  expired  refused
cache      10        3         0       3         3         0        0        0
render     10        2         0       2         2         0        0        0

The books at the end, in cpus/GB
machine  free  offered  used  capacity
m1        0/4      0/0  9/14      9/18
