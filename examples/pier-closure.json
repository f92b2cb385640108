{
  "places": ["security", "hall", "pier A", "pier B", "bridge"],
  "gates": [
    {
      "name": "A1",
      "routes": [{"via": ["security", "hall", "pier A"]}],
      "passengers": {
        "2026-01": 40000, "2026-02": 12000, "2026-03": 0,
        "2026-04": 10000, "2026-05": 36000, "2026-06": 41000
      }
    },
    {
      "name": "B1",
      "routes": [
        {"share": 75, "via": ["security", "hall", "pier B"]},
        {"share": 25, "via": ["security", "hall", "pier A", "hall", "pier B"]}
      ],
      "detours": [
        {"from": "2026-03", "through": "2026-03", "routes": [{"via": ["security", "bridge", "pier B"]}]}
      ],
      "passengers": {
        "2026-01": 40000, "2026-02": 68000, "2026-03": 80000,
        "2026-04": 70000, "2026-05": 44000, "2026-06": 40000
      }
    }
  ],
  "kiosks": [
    {
      "name": "Pier A Coffee",
      "frontage": ["pier A"],
      "lease": {
        "minimum": 9000,
        "percent_of_sales": 12,
        "baseline": {"agreed": 50000},
        "relief": {"threshold": 80, "months_to_start": 2, "months_to_stop": 2}
      },
      "accounts": [
        {"month": "2026-01", "sales": 80000, "paid": 9600},
        {"month": "2026-02", "sales": 45000, "paid": 9000},
        {"month": "2026-03", "sales": 2500, "paid": 9000},
        {"month": "2026-04", "sales": 48000, "paid": 9000},
        {"month": "2026-05", "sales": 66000, "paid": 8000},
        {"month": "2026-06", "sales": 74000, "paid": 9000}
      ]
    }
  ]
}
