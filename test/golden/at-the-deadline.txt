 0  the allocator starts epoch 1 with empty books, and asks the machines
 2  the books are rebuilt: nothing is running
 2  offer 1.1 goes to late: 2 cpus and 2 GB on m1
      late    0.0%  0/2 cpus  chosen: lowest eligible share
      prompt  0.0%  0/2 cpus  tied, but listed later
 6  late accepts offer 1.1, which is no longer open, so this launches nothing
 6  offer 1.1 is withdrawn, with no answer from late in time, but late is let off
 6  offer 1.2 goes to prompt: 2 cpus and 2 GB on m1
      late    0.0%  0/2 cpus  not eligible: says it has no waiting tasks
      prompt  0.0%  0/2 cpus  chosen: lowest eligible share
 9  prompt accepts 1 cpu and 1 GB of offer 1.2, for 1 task
10  m1 starts 1 task for prompt, from offer 1.2
12  offer 1.3 goes to late: 1 cpu and 1 GB on m1
      late     0.0%  0/2 cpus  chosen: lowest eligible share
      prompt  50.0%  1/2 cpus  not eligible: says it has no waiting tasks
16  late accepts offer 1.3, which is no longer open, so this launches nothing
16  offer 1.3 is withdrawn, with no answer from late in time

Dominant shares of running tasks
tick  late               prompt
   0    0.0% ··········    0.0% ··········  rebuilding
  20    0.0% ··········   50.0% █████·····
  21    0.0% ··········   50.0% █████·····

Tasks and offers
team    tasks  started  finished  offers  accepted  declined  expired  refused
late        1        0         0       2         0         0        2        2
prompt      1        1         0       1         1         0        0        0

The books at the end, in cpus/GB
machine  free  offered  used  capacity
m1        1/1      0/0   1/1       2/2
