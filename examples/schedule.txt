Member     From        To          Post               Appointment     A year  Status
Ann Price  2026-04-01  2026-05-31  Leader             A1           24,000.00  payable
Bo Singh   2026-04-01  2026-05-31  Deputy Leader      A2           12,000.00  payable
Bo Singh   2026-06-01  2026-06-30  Leader (acting)    A2           24,000.00  payable
Bo Singh   2026-06-01  2026-06-30  Deputy Leader      A2           12,000.00  another post comes first
Cy Okafor  2026-04-01  2026-04-30  Opposition Leader  A3            7,200.00  payable
Cy Okafor  2026-05-01  2026-06-30  Opposition Leader  A3            7,200.00  party group doesn't qualify
Di Evans   2026-04-01  2026-06-30  Planning Chair     A4            6,000.00  payable
Ed Novak   2026-04-01  2026-04-30  Audit Chair        A5            3,600.00  outside the cap
Ed Novak   2026-05-01  2026-06-30  Audit Chair        A5            3,600.00  payable
Flo Reid   2026-04-01  2026-05-31  Licensing Chair    A6            2,400.00  outside the cap
Flo Reid   2026-06-01  2026-06-30  Licensing Chair    A6            2,400.00  payable
