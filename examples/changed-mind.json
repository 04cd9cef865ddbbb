{
  "deal": {
    "sale": {"price": 20000, "commission": 600, "delivered_on": "2027-01-04", "described_by": "seller"},
    "trade_in": {"agreed_value": 6000, "taken_by": "seller", "is_resold": true},
    "extras": [
      {"name": "Warranty", "price": 1460, "sold_by": "marketplace",
       "cover": {"type": "warranty", "term_days": 730, "term_distance": 26000}},
      {"name": "Service plan", "price": 480, "sold_by": "seller",
       "cover": {"type": "service", "visits": 4, "visits_used": 1}}
    ],
    "fees": [
      {"name": "Registration", "amount": 300, "collected_by": "seller",
       "status": {"type": "passed_on", "recoverable": 120}}
    ]
  },
  "return": {"on": "2027-01-16", "distance": 650, "reason": "changed_mind"}
}
