Dominant shares of running tasks
tick  web                big
   0    0.0% ··········    0.0% ··········  rebuilding
2500   96.9% █████████▊    0.0% ··········
4999   96.9% █████████▊    0.0% ··········

Tasks and offers
team  tasks  started  finished  offers  accepted  declined  expired  refused
web    9999     1580      1518    1582      1581         0        0        0
big       1        0         0       0         0         0        0        0

The books at the end, in cpus/GB
machine  free  offered   used  capacity
m1        0/0      1/1  63/63     64/64
