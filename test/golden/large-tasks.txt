Dominant shares of running tasks
tick  web                etl                train
   0    0.0% ··········    0.0% ··········    0.0% ··········  rebuilding
 500   37.5% ███▊······   28.8% ██▉·······   30.0% ███·······
1000   31.9% ███▎······   29.4% ███·······   37.5% ███▊······
1500   30.0% ███·······   30.0% ███·······   22.5% ██▎·······
2000   30.6% ███▏······   28.1% ██▉·······   37.5% ███▊······
2500   27.5% ██▊·······   28.8% ██▉·······   37.5% ███▊······
2999   31.3% ███▏······   28.1% ██▉·······   37.5% ███▊······

Tasks and offers
team     tasks  started  finished  offers  accepted  declined  expired  refused
web    1000000     1654      1604    1655      1655         0        0        0
etl    1000000     2396      2351    2400      2398         0        0        0
train     5000      123       118     123       123         0        0        0

The books at the end, in cpus/GB
machine  free  offered   used  capacity
m0        0/0     1/12  15/52     16/64
m1       0/18      0/0  16/46     16/64
m2       0/10      0/0  16/54     16/64
m3       0/20      0/0  16/44     16/64
m4        0/6      0/0  16/58     16/64
m5        0/6      0/0  16/58     16/64
m6        0/0     1/20  15/44     16/64
m7        0/8      0/0  16/56     16/64
m8        0/4      0/0  16/60     16/64
m9        0/6      0/0  16/58     16/64
