{
  "scheme": {
    "cap": 4,
    "long_vacancy_days": 28,
    "groups": ["Green"],
    "posts": [
      {"name": "Leader", "allowance": 24000, "deputy": "Deputy Leader"},
      {"name": "Deputy Leader", "allowance": 12000},
      {"name": "Opposition Leader", "allowance": 7200, "reserved_for": {"group": "Green", "min_size": 2}},
      {"name": "Planning Chair", "allowance": 6000},
      {"name": "Audit Chair", "allowance": 3600},
      {"name": "Licensing Chair", "allowance": 2400}
    ]
  },
  "period": {"from": "2026-04-01", "to": "2026-06-30"},
  "members": ["Ann Price", "Bo Singh", "Cy Okafor", "Di Evans", "Ed Novak", "Flo Reid"],
  "appointments": [
    {"id": "A1", "member": "Ann Price", "role": {"post": "Leader"}, "from": "2025-05-20"},
    {"id": "A2", "member": "Bo Singh", "role": {"post": "Deputy Leader"}, "from": "2025-05-20"},
    {"id": "A3", "member": "Cy Okafor", "role": {"post": "Opposition Leader"}, "from": "2025-05-20"},
    {"id": "A4", "member": "Di Evans", "role": {"post": "Planning Chair"}, "from": "2025-05-20"},
    {"id": "A5", "member": "Ed Novak", "role": {"post": "Audit Chair"}, "from": "2025-05-20"},
    {"id": "A6", "member": "Flo Reid", "role": {"post": "Licensing Chair"}, "from": "2025-05-20"},
    {"id": "G1", "member": "Cy Okafor", "role": {"group": "Green"}, "from": "2025-05-20"},
    {"id": "G2", "member": "Ed Novak", "role": {"group": "Green"}, "from": "2025-05-20"}
  ],
  "corrections": [
    {"change": "redate", "id": "A1", "to": "2026-05-31"},
    {"change": "redate", "id": "G2", "to": "2026-04-30"}
  ],
  "waivers": [
    {"member": "Flo Reid", "from": "2026-04-01", "yearly": 1200}
  ],
  "payments": [
    {"member": "Ann Price", "month": "2026-04", "amount": 2000.00},
    {"member": "Ann Price", "month": "2026-05", "amount": 2000.00},
    {"member": "Ann Price", "month": "2026-06", "amount": 2000.00},
    {"member": "Bo Singh", "month": "2026-04", "amount": 1000.00},
    {"member": "Bo Singh", "month": "2026-05", "amount": 1000.00},
    {"member": "Bo Singh", "month": "2026-06", "amount": 1000.00},
    {"member": "Cy Okafor", "month": "2026-04", "amount": 600.00},
    {"member": "Cy Okafor", "month": "2026-05", "amount": 600.00},
    {"member": "Cy Okafor", "month": "2026-06", "amount": 600.00},
    {"member": "Di Evans", "month": "2026-04", "amount": 500.00},
    {"member": "Di Evans", "month": "2026-05", "amount": 500.00},
    {"member": "Di Evans", "month": "2026-06", "amount": 500.00},
    {"member": "Ann Price", "month": "2026-06", "amount": -2000.00},
    {"member": "Bo Singh", "month": "2026-06", "amount": 1000.00},
    {"member": "Cy Okafor", "month": "2026-05", "amount": -600.00},
    {"member": "Cy Okafor", "month": "2026-06", "amount": -600.00},
    {"member": "Ed Novak", "month": "2026-05", "amount": 300.00},
    {"member": "Ed Novak", "month": "2026-06", "amount": 300.00},
    {"member": "Flo Reid", "month": "2026-06", "amount": 100.00}
  ]
}
