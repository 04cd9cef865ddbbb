{
  "deal": {
    "sale": {"price": 20000, "commission": 600, "delivered_on": "2027-01-04", "described_by": "marketplace"},
    "loan": {"borrowed": 18000, "installments_paid": 400, "paid_since_quote": 0,
             "quote": 17750, "quote_good_through": "2027-01-14", "per_day": 4.25}
  },
  "return": {
    "on": "2027-01-17", "distance": 350, "reason": "hidden_damage",
    "replacement": {"price": 12000, "sold_by": "seller", "moves_loan": true}
  }
}
