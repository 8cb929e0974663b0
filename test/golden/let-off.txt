 0  the allocator starts epoch 1 with empty books, and asks the machines
 2  the books are rebuilt: nothing is running
 2  offer 1.1 goes to mute: 4 cpus and 4 GB on m1
      mute  0.0%  0/4 cpus  chosen: lowest eligible share
      web   0.0%  0/4 cpus  tied, but listed later
 3  mute ignores offer 1.1
 5  offer 1.1 is withdrawn, with no answer from mute in time, but mute is let off
 5  offer 1.2 goes to web: 4 cpus and 4 GB on m1
      mute  0.0%  0/4 cpus  tied, but had an offer more recently
      web   0.0%  0/4 cpus  chosen: lowest eligible share
 7  web accepts 1 cpu and 1 GB of offer 1.2, for 1 task
 7  offer 1.3 goes to mute: 3 cpus and 3 GB on m1
      mute   0.0%  0/4 cpus  chosen: lowest eligible share
      web   25.0%  1/4 cpus  higher share
 8  m1 starts 1 task for web, from offer 1.2
 8  mute ignores offer 1.3
10  offer 1.3 is withdrawn, with no answer from mute in time
10  offer 1.4 goes to web: 3 cpus and 3 GB on m1
      mute   0.0%  0/4 cpus  not eligible: passed up this machine lately
      web   25.0%  1/4 cpus  chosen: lowest eligible share
11  web ignores offer 1.4
13  offer 1.4 is withdrawn, with no answer from web in time, but web is let off
13  offer 1.5 goes to web: 3 cpus and 3 GB on m1
      mute   0.0%  0/4 cpus  not eligible: passed up this machine lately
      web   25.0%  1/4 cpus  chosen: lowest eligible share
15  web accepts 1 cpu and 1 GB of offer 1.5, for 1 task
15  offer 1.6 goes to web: 2 cpus and 2 GB on m1
      mute   0.0%  0/4 cpus  not eligible: passed up this machine lately
      web   50.0%  2/4 cpus  chosen: lowest eligible share
16  m1 starts 1 task for web, from offer 1.5
16  web ignores offer 1.6
18  offer 1.6 is withdrawn, with no answer from web in time, but web is let off
18  offer 1.7 goes to web: 2 cpus and 2 GB on m1
      mute   0.0%  0/4 cpus  not eligible: passed up this machine lately
      web   50.0%  2/4 cpus  chosen: lowest eligible share
20  web accepts 1 cpu and 1 GB of offer 1.7, for 1 task
20  offer 1.8 goes to mute: 1 cpu and 1 GB on m1
      mute   0.0%  0/4 cpus  chosen: lowest eligible share
      web   75.0%  3/4 cpus  not eligible: says it has no waiting tasks
21  m1 starts 1 task for web, from offer 1.7
21  mute ignores offer 1.8
23  offer 1.8 is withdrawn, with no answer from mute in time
33  offer 1.9 goes to mute: 1 cpu and 1 GB on m1
      mute   0.0%  0/4 cpus  chosen: lowest eligible share
      web   75.0%  3/4 cpus  not eligible: says it has no waiting tasks
34  mute ignores offer 1.9

Dominant shares of running tasks
tick  mute               web
   0    0.0% ··········    0.0% ··········  rebuilding
  20    0.0% ··········   50.0% █████·····
  35    0.0% ··········   75.0% ███████▌··

Tasks and offers
team  tasks  started  finished  offers  accepted  declined  expired  refused
mute      1        0         0       4         0         0        3        0
web       3        3         0       5         3         0        2        0

The books at the end, in cpus/GB
machine  free  offered  used  capacity
m1        0/0      1/1   3/3       4/4
