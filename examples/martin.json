{
  "people": [
    {"name": "Anne"},
    {"name": "Bruno"},
    {"name": "Claire"},
    {"name": "Denis", "can_pay": 30000},
    {"name": "Musée"},
    {"name": "Banque"}
  ],
  "rules": {
    "valuation_date": "2024-03-15",
    "heirs": [
      {"name": "Anne", "protected": "1/3", "inherits": "1/2"},
      {"name": "Bruno", "protected": "1/3", "inherits": "1/2"}
    ],
    "reduction_order": [["piano", "painting"], ["studio"], ["deposit"]]
  },
  "division": {
    "lots": [
      {"id": "house", "held_by": "Anne", "valuations": [{"date": "2024-03-15", "value": 210000}]},
      {"id": "shares", "held_by": "Bruno", "valuations": [{"date": "2024-03-15", "value": 120000}]}
    ],
    "bequests": [
      {"id": "piano", "to": "Claire", "valuations": [{"date": "2024-03-15", "value": 10000}]},
      {"id": "painting", "to": "Musée", "valuations": [{"date": "2024-03-15", "value": 20000}]}
    ],
    "gifts": [
      {"id": "deposit", "to": "Bruno", "valuations": [{"date": "2009-06-01", "value": 60000}]}
    ],
    "debts": [{"id": "mortgage", "amount": 30000, "borne_by": "Anne"}]
  },
  "surfaced": {
    "assets": [
      {"id": "savings", "held_by": "Anne", "valuations": [{"date": "2024-03-15", "value": 10000}]}
    ],
    "gifts": [
      {
        "id": "studio",
        "to": "Denis",
        "valuations": [
          {"date": "2018-09-10", "value": 150000},
          {"date": "2024-03-15", "value": 210000},
          {"date": "2026-11-02", "value": 225000}
        ]
      }
    ],
    "debts": [{"id": "guarantee", "amount": 70000, "owed_to": "Banque"}]
  },
  "payments_made": []
}
