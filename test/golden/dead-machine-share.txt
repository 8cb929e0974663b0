Dominant shares of running tasks
tick  a                  b
   0    0.0% ··········    0.0% ··········  rebuilding
 500   33.3% ███▍······    0.0% ··········
 999    0.0% ··········   33.3% ███▍······

Tasks and offers
team  tasks  started  finished  offers  accepted  declined  expired  refused
a      9999      224       224      55        55         0        0        0
b      9999      228       224      57        57         0        0        0

The books at the end, in cpus/GB
machine  free  offered  used  capacity
m1        0/0      0/0   8/8       8/8
m2        0/0      0/0   4/4       4/4
