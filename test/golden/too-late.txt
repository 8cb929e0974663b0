 0  the allocator starts epoch 1 with empty books, and asks the machines
 2  the books are rebuilt: nothing is running
 2  offer 1.1 goes to sleepy: 4 cpus and 8 GB on m1
      sleepy  0.0%  0/4 cpus  chosen: lowest eligible share
      web     0.0%  0/4 cpus  tied, but listed later
10  offer 1.1 is withdrawn, with no answer from sleepy in time, but sleepy is let off
10  offer 1.2 goes to web: 4 cpus and 8 GB on m1
      sleepy  0.0%  0/4 cpus  not eligible: says it has no waiting tasks
      web     0.0%  0/4 cpus  chosen: lowest eligible share
11  sleepy accepts offer 1.1, which is no longer open, so this launches nothing
12  web accepts 2 cpus and 1 GB of offer 1.2, for 1 task
12  offer 1.3 goes to sleepy: 2 cpus and 7 GB on m1
      sleepy   0.0%  0/4 cpus  chosen: lowest eligible share
      web     50.0%  2/4 cpus  not eligible: says it has no waiting tasks
13  m1 starts 1 task for web, from offer 1.2
18  the allocator crashes, which withdraws all open offers
20  the allocator starts epoch 2 with empty books, and asks the machines
21  sleepy accepts offer 1.3, which is from before the restart, so this launches nothing
22  the books are rebuilt: web uses 2 cpus and 1 GB
24  offer 2.1 goes to sleepy: 2 cpus and 7 GB on m1
      sleepy   0.0%  0/4 cpus  chosen: lowest eligible share
      web     50.0%  2/4 cpus  not eligible: says it has no waiting tasks
32  offer 2.1 is withdrawn, with no answer from sleepy in time, but sleepy is let off
33  sleepy accepts offer 2.1, which is no longer open, so this launches nothing
33  m1 finishes 1 task for web, from offer 1.2
34  the books free 2 cpus and 1 GB on m1, from offer 1.2

Dominant shares of running tasks
tick  sleepy             web
   0    0.0% ··········    0.0% ··········  rebuilding
   2    0.0% ··········    0.0% ··········
   4    0.0% ··········    0.0% ··········
   6    0.0% ··········    0.0% ··········
   8    0.0% ··········    0.0% ··········
  10    0.0% ··········    0.0% ··········
  12    0.0% ··········    0.0% ··········
  14    0.0% ··········   50.0% █████·····
  16    0.0% ··········   50.0% █████·····
  18    0.0% ··········   50.0% █████·····  allocator down
  20    0.0% ··········   50.0% █████·····  rebuilding
  22    0.0% ··········   50.0% █████·····
  24    0.0% ··········   50.0% █████·····
  26    0.0% ··········   50.0% █████·····
  28    0.0% ··········   50.0% █████·····
  30    0.0% ··········   50.0% █████·····
  32    0.0% ··········   50.0% █████·····
  34    0.0% ··········    0.0% ··········
  35    0.0% ··········    0.0% ··········

Tasks and offers
team    tasks  started  finished  offers  accepted  declined  expired  refused
sleepy      1        0         0       3         0         0        2        3
web         1        1         1       1         1         0        0        0

The books at the end, in cpus/GB
machine  free  offered  used  capacity
m1        4/8      0/0   0/0       4/8
