{
  "deal": {
    "sale": {"price": 9000, "commission": 270, "delivered_on": "2027-01-04", "described_by": "marketplace"},
    "trade_in": {"agreed_value": 12500, "taken_by": "seller", "is_resold": false},
    "extras": [
      {"name": "Warranty", "price": 730, "sold_by": "seller",
       "cover": {"type": "warranty", "term_days": 365, "term_distance": 10000, "claims_paid": 85}},
      {"name": "Service plan", "price": 300, "sold_by": "marketplace",
       "cover": {"type": "service", "visits": 3, "visits_used": 1}}
    ],
    "fees": [
      {"name": "Registration", "amount": 250, "collected_by": "marketplace",
       "status": {"type": "passed_on", "recoverable": 100}},
      {"name": "Title", "amount": 40, "collected_by": "seller", "status": {"type": "held"}}
    ]
  },
  "return": {
    "on": "2027-01-14", "distance": 450, "reason": "wrong_mileage",
    "replacement": {"price": 7000, "sold_by": "marketplace"}
  }
}
