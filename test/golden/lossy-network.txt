 0  the allocator starts epoch 1 with empty books, and asks the machines
 0  lost: a call for m1's report
 9  the books are rebuilt: nothing is running
 9  offer 1.1 goes to web: 4 cpus and 8 GB on m1
      web    0.0%  0/6 cpus  chosen: lowest eligible share
      cache  0.0%  0/6 cpus  tied, but listed later
 9  offer 1.2 goes to cache: 2 cpus and 8 GB on m2
      web    66.7%  4/6 cpus, with 1 open offer  higher share
      cache   0.0%  0/6 cpus                     chosen: lowest eligible share
 9  lost: offer 1.2, on its way to cache
12  web accepts 1 cpu and 1 GB of offer 1.1, for 1 task
12  offer 1.3 goes to web: 3 cpus and 7 GB on m1
      web    16.7%  1/6 cpus                    chosen: lowest eligible share
      cache  50.0%  8/16 GB, with 1 open offer  higher share
12  lost: offer 1.3, on its way to web
14  web accepts offer 1.1, which is no longer open, so this launches nothing
14  m1 starts 1 task for web, from offer 1.1
17  offer 1.2 is withdrawn, with no answer from cache in time, but cache is let off
17  offer 1.4 goes to cache: 2 cpus and 8 GB on m2
      web    66.7%  4/6 cpus, with 1 open offer  higher share
      cache   0.0%  0/6 cpus                     chosen: lowest eligible share
20  offer 1.3 is withdrawn, with no answer from web in time, but web is let off
20  offer 1.5 goes to web: 3 cpus and 7 GB on m1
      web    16.7%  1/6 cpus                    chosen: lowest eligible share
      cache  50.0%  8/16 GB, with 1 open offer  higher share
22  cache accepts 1 cpu and 5 GB of offer 1.4, for 1 task
22  offer 1.6 goes to web: 1 cpu and 3 GB on m2
      web    66.7%  4/6 cpus, with 1 open offer  chosen: lowest eligible share
      cache  31.3%  5/16 GB                      not eligible: its task doesn't fit
22  lost: orders for m2 to launch offer 1.4
23  web accepts 1 cpu and 1 GB of offer 1.5, for 1 task
23  offer 1.7 goes to cache: 2 cpus and 6 GB on m1
      web    50.0%  3/6 cpus, with 1 open offer  higher share
      cache  31.3%  5/16 GB                      chosen: lowest eligible share
24  m1 starts 1 task for web, from offer 1.5
25  web accepts 1 cpu and 1 GB of offer 1.6, for 1 task
25  lost: orders for m2 to launch offer 1.4, offer 1.6
26  m2 starts 1 task for cache, from offer 1.4
26  m2 starts 1 task for web, from offer 1.6
26  m1 finishes 1 task for web, from offer 1.1
26  lost: cache's answer to offer 1.7
29  the books free 1 cpu and 1 GB on m1, from offer 1.1
31  offer 1.7 is withdrawn, with no answer from cache in time, but cache is let off
36  m1 finishes 1 task for web, from offer 1.5
38  m2 finishes 1 task for web, from offer 1.6
39  the books free 1 cpu and 1 GB on m1, from offer 1.5
39  offer 1.8 goes to cache: 4 cpus and 8 GB on m1
      web    16.7%  1/6 cpus  not eligible: says it has no waiting tasks
      cache  31.3%  5/16 GB   chosen: lowest eligible share
39  lost: offer 1.8, on its way to cache

Dominant shares of running tasks
tick  web                cache
   0    0.0% ··········    0.0% ··········  rebuilding
  20   16.7% █▋········    0.0% ··········
  39    0.0% ··········   31.3% ███▏······

Tasks and offers
team   tasks  started  finished  offers  accepted  declined  expired  refused
web        3        3         3       4         3         0        1        1
cache      2        1         0       4         1         0        2        0

The books at the end, in cpus/GB
machine  free  offered  used  capacity
m1        0/0      4/8   0/0       4/8
m2        0/2      0/0   2/6       2/8
