Member     Month     Arrears  Recovery  Cause
Ann Price  2026-06            2,000.00  A1: Ann Price as Leader ended 2026-05-31
Bo Singh   2026-06  1,000.00            A1: Ann Price as Leader ended 2026-05-31
Cy Okafor  2026-05              600.00  G2: Ed Novak in group Green ended 2026-04-30
Cy Okafor  2026-06              600.00  G2: Ed Novak in group Green ended 2026-04-30
Ed Novak   2026-05    300.00            G2: Ed Novak in group Green ended 2026-04-30
Ed Novak   2026-06    300.00            A1: Ann Price as Leader ended 2026-05-31
Flo Reid   2026-06    100.00            G2: Ed Novak in group Green ended 2026-04-30

Member       Earned  Waived      Paid   Arrears  Recoveries        Net
Ann Price  4,000.00    0.00  6,000.00      0.00    2,000.00  -2,000.00
Bo Singh   4,000.00    0.00  3,000.00  1,000.00        0.00   1,000.00
Cy Okafor    600.00    0.00  1,800.00      0.00    1,200.00  -1,200.00
Di Evans   1,500.00    0.00  1,500.00      0.00        0.00       0.00
Ed Novak     600.00    0.00      0.00    600.00        0.00     600.00
Flo Reid     200.00  100.00      0.00    100.00        0.00     100.00
