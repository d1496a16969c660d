# weight  factors, each with its axes                                        bounds for each axis
5e6     breit_wigner(91.19, 2.495)[1] * power(-1)[1] * gaussian(0, 0.3)[2, 3]  100..1e6 -1..1 -1..1
1e6     gaussian(0.3, 1e-6)[2] * exponential(-2)[3, 1]                         0..1 0..1 0..1
1e14    gaussian(0.3, 1e-3) * gaussian(0.31, 1e-3)                             0..1
1       power(3) * exponential(-1)                                             0..1e20
1       power(-0.5)[1] * power(-1)                                             0..1 0..1
-3      log()[1] * cosine(2)[2]                                                0..1 -1..1 0..3
20      lorentzian(0.5, 0.1)[1, 2] * exponential(-1)[2, 3, 4] * power(0.5)     0..1 0..1 0..1 0..1
