# 60 terms in one to five dimensions, smooth and peaked. With --tolerance 1e-6 they take about two
# billion evaluations, which the weights spread evenly over the seven functions.
7.3e3    gaussian(0.3, 1e-4)       0..1
2.9e5    gaussian(0.62, 1e-3)      0..1 0..1.5
-1.2e5   gaussian(0.41, 0.01)      0..1 0..1 0..1
3.9      gaussian(0.5, 0.4)        0..1 0..1.5 0.2..1
7.4e3    gaussian(0.35, 0.05)      0..1 0..1.5 0.2..1 0..0.8
-3.4     gaussian(0.7, 0.6)        0..1 0..1 0..1 0..1
18       gaussian(0.45, 0.15)      0..1 0..1 0..1 0..1 0..1
4.1      gaussian(0.2, 0.8)        0..1 0..1.5 0.2..1 0..0.8 0.1..1.2
-5.8     gaussian(0.8, 0.3)        0..1 0..1
2.4e5    lorentzian(0.71, 1e-5)    0..1
7.4e6    lorentzian(0.27, 1e-4)    0..1 0..1
-1.1e5   lorentzian(0.55, 0.003)   0..1 0..1.5 0.2..1
14       lorentzian(0.5, 0.5)      0..1 0..1 0..1
4.6e3    lorentzian(0.4, 0.02)     0..1 0..1 0..1 0..1
-24      lorentzian(0.1, 0.7)      0..1 0..1.5 0.2..1 0..0.8
41       lorentzian(0.6, 0.1)      0..1 0..1.5 0.2..1 0..0.8 0.1..1.2
12       lorentzian(0.3, 1)        0..1 0..1 0..1 0..1 0..1
-31      lorentzian(0.9, 0.2)      0..1 0..1.5
0.00042  breit_wigner(0.77, 1e-4)  0..1
0.025    breit_wigner(0.9, 0.004)  0..1 0..1
-0.3     breit_wigner(1.02, 0.05)  0..1 0..1.5
1        breit_wigner(1.2, 0.1)    0..1 0..1 0..1
24       breit_wigner(1.3, 0.9)    0..1 0..1.5 0.2..1
-6.4     breit_wigner(1.4, 0.3)    0..1 0..1.5 0.2..1 0..0.8
42       breit_wigner(1.1, 1.2)    0..1 0..1 0..1 0..1
3.9      breit_wigner(1.5, 0.6)    0..1 0..1 0..1 0..1 0..1
-1.1e2   breit_wigner(1.7, 1.5)    0..1 0..1.5 0.2..1 0..0.8 0.1..1.2
2.5e3    exponential(-300)         0..1
5.4e4    exponential(-80)          0..1 0..1
-0.28    exponential(2)            0..1 0..1.5
8.4e6    exponential(-25)          0..1 0..1.5 0.2..1
0.67     exponential(1.5)          0..1 0..1 0..1
-5.5e4   exponential(-9)           0..1 0..1 0..1 0..1
1.3      exponential(0.8)          0..1 0..1.5 0.2..1 0..0.8
4.3e4    exponential(-6)           0..1 0..1.5 0.2..1 0..0.8 0.1..1.2
-2.3e2   exponential(-1.5)         0..1 0..1 0..1 0..1 0..1
60       cosine(900)               0..1
77       cosine(60)                0..1 0..1.5
-1.5e2   cosine(14)                0..1 0..1 0..1
0.51     cosine(3.3)               0..1 0..1.5 0.2..1
15       cosine(7)                 0..1 0..1.5 0.2..1 0..0.8
-0.2     cosine(2)                 0..1 0..1 0..1 0..1
0.34     cosine(4.3)               0..1 0..1 0..1 0..1 0..1
0.31     cosine(1.5)               0..1 0..1.5 0.2..1 0..0.8 0.1..1.2
-38      power(-0.5)               0..1
47       power(-1.2)               0..1 0..1
99       power(-1.5)               0..1 0..1 0..1
-12      power(2.5)                0..1 0..1.5 0.2..1
1.2e2    power(-0.7)               0..1 0..1 0..1 0..1
0.0052   power(9.5)                0..1 0..1.5 0.2..1 0..0.8
-49      power(-2.2)               0..1 0..1 0..1 0..1 0..1
14       power(1.5)                0..1 0..1.5 0.2..1 0..0.8 0.1..1.2
1.5e3    log()                     0..1
-1.3e4   log()                     0..1 0..1
4.5e3    log()                     0..1 0..1 0..1
2.3e3    log()                     0..1 0..1.5 0.2..1
-2.4e3   log()                     0..1 0..1 0..1 0..1
2.1e3    log()                     0..1 0..1.5 0.2..1 0..0.8
9.6e2    log()                     0..1 0..1 0..1 0..1 0..1
-1.4e3   log()                     0..1 0..1.5 0.2..1 0..0.8 0.1..1.2
