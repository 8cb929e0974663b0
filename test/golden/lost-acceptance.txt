Dominant shares of running tasks
tick  a
   0    0.0% ··········  rebuilding
 500    0.0% ··········  rebuilding
 999    0.0% ··········

Tasks and offers
team  tasks  started  finished  offers  accepted  declined  expired  refused
a         4        4         4       4         1         2        1        0

The books at the end, in cpus/GB
machine  free  offered  used  capacity
m1        4/4      0/0   0/0       4/4
