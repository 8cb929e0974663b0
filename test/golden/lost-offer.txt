Dominant shares of running tasks
tick  a                  b
   0    0.0% ··········    0.0% ··········  rebuilding
  10    0.0% ··········    0.0% ··········
  20   25.0% ██▌·······   25.0% ██▌·······
  30   50.0% █████·····   50.0% █████·····
  39   50.0% █████·····   50.0% █████·····

Tasks and offers
team  tasks  started  finished  offers  accepted  declined  expired  refused
a         8        4         0       5         4         0        1        0
b         8        4         0       4         4         0        0        0

The books at the end, in cpus/GB
machine  free  offered  used  capacity
m1        0/0      0/0   8/8       8/8
