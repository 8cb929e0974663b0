Dominant shares of running tasks
tick  mute               web
   0    0.0% ··········    0.0% ··········  rebuilding
  20    0.0% ··········    0.0% ··········  rebuilding
  40    0.0% ··········    0.0% ··········  rebuilding
  60    0.0% ··········    0.0% ··········  rebuilding
  80    0.0% ··········    0.0% ··········  rebuilding
  99    0.0% ··········   25.0% ██▌·······

Tasks and offers
team  tasks  started  finished  offers  accepted  declined  expired  refused
mute      5        0         0      10         0         0        0        0
web       5        5         4       5         5         0        0        0

The books at the end, in cpus/GB
machine  free  offered  used  capacity
m1        0/0      3/3   1/1       4/4
