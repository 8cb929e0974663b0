Dominant shares of running tasks
tick  web
   0    0.0% ··········  rebuilding
  10    0.0% ··········  rebuilding
  20    0.0% ··········  rebuilding
  29    0.0% ··········  rebuilding

Tasks and offers
team  tasks  started  finished  offers  accepted  declined  expired  refused
web       1        0         0       0         0         0        0        0

The allocator is still rebuilding its books, and is waiting for m1, m3.
