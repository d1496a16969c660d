# weight  function                  bounds for each dimension
120     breit_wigner(91.19, 2.495)  0..1e6      # the Z
0.3     breit_wigner(125.1, 0.004)  0..1e6      # the Higgs
-2e5    gaussian(0.3, 1e-3)         0..1 0..1
50      lorentzian(0.5, 0.02)       0..1 0..1 0..1
4       exponential(-2)             0..1 0..1 0..1 0..1
-0.5    power(-0.5)                 0..1
1e-6    log()                       0..1 0..1
