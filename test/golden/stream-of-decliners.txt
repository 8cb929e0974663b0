Dominant shares of running tasks
tick  big                j0                 j1                 j2                 j3                 j4                 j5                 j6                 j7
   0    0.0% ··········    0.0% ··········    0.0% ··········    0.0% ··········    0.0% ··········    0.0% ··········    0.0% ··········    0.0% ··········    0.0% ··········  rebuilding
  50   80.0% ████████··    0.0% ··········    0.0% ··········    0.0% ··········    0.0% ··········    0.0% ··········    0.0% ··········    0.0% ··········    0.0% ··········
  99    0.0% ··········    0.0% ··········    0.0% ··········    0.0% ··········    0.0% ··········    0.0% ··········    0.0% ··········    0.0% ··········    0.0% ··········

Tasks and offers
team  tasks  started  finished  offers  accepted  declined  expired  refused
big       1        1         1       3         1         0        2        0
j0        1        1         1       2         1         1        0        0
j1        1        1         1       2         1         1        0        0
j2        1        1         1       2         1         1        0        0
j3        1        1         1       1         1         0        0        0
j4        1        1         1       2         1         1        0        0
j5        1        1         1       2         1         1        0        0
j6        1        1         1       2         1         1        0        0
j7        1        1         1       2         1         1        0        0

The books at the end, in cpus/GB
machine  free  offered  used  capacity
m1        1/1      0/0   1/1       2/2
m2        8/8      0/0   0/0       8/8
