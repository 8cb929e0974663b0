0  the allocator starts epoch 1 with empty books, and asks the machines
0  lost: a call for m2's report
5  lost: a call for m2's report

Dominant shares of running tasks
tick  web
   0    0.0% ··········  rebuilding
   7    0.0% ··········  rebuilding

Tasks and offers
team  tasks  started  finished  offers  accepted  declined  expired  refused
web       1        0         0       0         0         0        0        0

The allocator is still rebuilding its books, and is waiting for m2.
