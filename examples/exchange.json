{
  "deal": {
    "sale": {"price": 14000, "delivered_on": "2027-01-04", "described_by": "seller"},
    "trade_in": {"agreed_value": 3500, "taken_by": "seller", "is_resold": false},
    "fees": [
      {"name": "Registration", "amount": 300, "collected_by": "marketplace", "status": {"type": "held"}}
    ]
  },
  "return": {
    "on": "2027-01-20", "distance": 900, "reason": "hidden_damage",
    "replacement": {"price": 12500, "sold_by": "marketplace"}
  }
}
