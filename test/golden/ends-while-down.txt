Dominant shares of running tasks
tick  sums               store
   0    0.0% ··········    0.0% ··········  rebuilding
   3    0.0% ··········    0.0% ··········
   6  100.0% ██████████    0.0% ··········
   9  100.0% ██████████   60.0% ██████····
  12  100.0% ██████████   90.0% █████████·
  15  100.0% ██████████   90.0% █████████·
  18  100.0% ██████████   90.0% █████████·
  21  100.0% ██████████   90.0% █████████·  allocator down
  24  100.0% ██████████   90.0% █████████·  allocator down
  27  100.0% ██████████   90.0% █████████·  allocator down
  30  100.0% ██████████   90.0% █████████·  allocator down
  33  100.0% ██████████   90.0% █████████·  allocator down
  36    0.0% ··········   90.0% █████████·  allocator down
  39    0.0% ··········   90.0% █████████·  allocator down
  40    0.0% ··········   90.0% █████████·  allocator down

Tasks and offers
team   tasks  started  finished  offers  accepted  declined  expired  refused
sums       3        3         3       1         1         0        0        0
store      3        3         0       3         3         0        0        0

The allocator is down, so there are no books.
