{
  "max_days": 30,
  "max_distance": 1500,
  "free_distance": 250,
  "distance_rate": 0.45,
  "reasons": {
    "changed_mind": "no_fault",
    "broke_down": "no_fault",
    "hidden_damage": "misdescribed",
    "wrong_mileage": "misdescribed"
  }
}
