Dominant shares of running tasks
tick  long               big                web                batch
   0    0.0% ··········    0.0% ··········    0.0% ··········    0.0% ··········  rebuilding
1010    0.0% ··········  100.0% ██████████    0.0% ··········    0.0% ··········
2020    0.0% ··········    0.0% ··········   25.0% ██▌·······   50.0% █████·····
2999    0.0% ··········    0.0% ··········   25.0% ██▌·······   50.0% █████·····

Tasks and offers
team   tasks  started  finished  offers  accepted  declined  expired  refused
long       1        1         1       1         1         0        0        0
big        1        1         1       1         1         0        0        0
web     9999      768       767     769       769         0        0        0
batch      9        6         4       6         6         0        0        0

The books at the end, in cpus/GB
machine  free  offered  used  capacity
m1        0/0      0/0   4/4       4/4
