{
  "people": [{"name": "Anne"}, {"name": "Bruno"}],
  "rules": {
    "valuation_date": "2024-03-15",
    "heirs": [
      {"name": "Anne", "protected": "1/3", "inherits": "1/2"},
      {"name": "Bruno", "protected": "1/3", "inherits": "1/2"}
    ],
    "rapport": true,
    "rapport_date": "2026-12-01",
    "reduction_order": [["studio"]]
  },
  "division": {
    "lots": [
      {"id": "house", "held_by": "Anne", "valuations": [{"date": "2024-03-15", "value": 200000}]},
      {"id": "shares", "held_by": "Bruno", "valuations": [{"date": "2024-03-15", "value": 200000}]}
    ]
  },
  "surfaced": {
    "gifts": [
      {
        "id": "studio",
        "to": "Bruno",
        "valuations": [
          {"date": "2024-03-15", "value": 180000},
          {"date": "2026-11-02", "value": 260000}
        ]
      }
    ]
  }
}
