{
  "places": ["hall", "A", "B"],
  "gates": [
    {
      "name": "A",
      "routes": [{"via": ["hall", "A"]}],
      "passengers": {
        "2025-01": 80000, "2025-02": 78000, "2025-03": 95000, "2025-04": 100000,
        "2025-05": 105000, "2025-06": 118000, "2025-07": 125000, "2025-08": 122000,
        "2025-09": 98000, "2025-10": 100000, "2025-11": 92000, "2025-12": 97000,
        "2026-01": 80000, "2026-02": 78000, "2026-03": 28500, "2026-04": 30000,
        "2026-05": 31500, "2026-06": 35400, "2026-07": 125000, "2026-08": 122000,
        "2026-09": 98000, "2026-10": 100000, "2026-11": 92000, "2026-12": 97000
      }
    },
    {
      "name": "B",
      "routes": [{"via": ["hall", "B"]}],
      "passengers": {
        "2025-01": 80000, "2025-02": 78000, "2025-03": 95000, "2025-04": 100000,
        "2025-05": 105000, "2025-06": 118000, "2025-07": 125000, "2025-08": 122000,
        "2025-09": 98000, "2025-10": 100000, "2025-11": 92000, "2025-12": 97000,
        "2026-01": 80000, "2026-02": 78000, "2026-03": 161500, "2026-04": 170000,
        "2026-05": 178500, "2026-06": 200600, "2026-07": 125000, "2026-08": 122000,
        "2026-09": 98000, "2026-10": 100000, "2026-11": 92000, "2026-12": 97000
      }
    }
  ],
  "kiosks": [
    {
      "name": "Pier A",
      "frontage": ["A"],
      "lease": {
        "minimum": 10000,
        "percent_of_sales": 12,
        "baseline": {"year_starting": "2025-01"},
        "relief": {"threshold": 75, "months_to_start": 3, "months_to_stop": 2, "backdate": true},
        "first_month": "2026-01"
      },
      "accounts": [
        {"month": "2026-01", "sales": 72000, "paid": 10000},
        {"month": "2026-02", "sales": 70200, "paid": 10000},
        {"month": "2026-03", "sales": 25650, "paid": 10000},
        {"month": "2026-04", "sales": 27000, "paid": 10000},
        {"month": "2026-05", "sales": 28350, "paid": 10000},
        {"month": "2026-06", "sales": 31860, "paid": 10000},
        {"month": "2026-07", "sales": 112500, "paid": 13500},
        {"month": "2026-08", "sales": 109800, "paid": 13176},
        {"month": "2026-09", "sales": 88200, "paid": 10584},
        {"month": "2026-10", "sales": 90000, "paid": 10800},
        {"month": "2026-11", "sales": 82800, "paid": 10000},
        {"month": "2026-12", "sales": 87300, "paid": 10476}
      ]
    }
  ]
}
