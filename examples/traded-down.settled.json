{
  "parts": [
    {
      "item": "car",
      "value": 9000.00,
      "holder": "seller",
      "handed_back_to": "seller",
      "paid_out": 8910.00,
      "spent": 90.00
    },
    {
      "item": "trade_in",
      "value": 12500.00,
      "holder": "seller",
      "handed_back_to": "buyer",
      "paid_out": 0.00,
      "spent": 0.00
    },
    {
      "item": {
        "extra": "Warranty"
      },
      "value": 730.00,
      "holder": "seller",
      "paid_out": 612.15,
      "spent": 117.85
    },
    {
      "item": {
        "extra": "Service plan"
      },
      "value": 300.00,
      "holder": "marketplace",
      "paid_out": 200.00,
      "spent": 100.00
    },
    {
      "item": {
        "fee": "Registration"
      },
      "value": 250.00,
      "holder": "marketplace",
      "paid_out": 100.00,
      "spent": 150.00
    },
    {
      "item": {
        "fee": "Title"
      },
      "value": 40.00,
      "holder": "seller",
      "paid_out": 40.00,
      "spent": 0.00
    }
  ],
  "spent_borne_by": "marketplace",
  "debts": [
    {
      "cause": {
        "paid_out": "car"
      },
      "transfer": {
        "from": "seller",
        "to": "buyer",
        "amount": 8910.00
      }
    },
    {
      "cause": {
        "waived": "car"
      },
      "transfer": {
        "from": "marketplace",
        "to": "buyer",
        "amount": 90.00
      }
    },
    {
      "cause": {
        "paid_out": {
          "extra": "Warranty"
        }
      },
      "transfer": {
        "from": "seller",
        "to": "buyer",
        "amount": 612.15
      }
    },
    {
      "cause": {
        "waived": {
          "extra": "Warranty"
        }
      },
      "transfer": {
        "from": "marketplace",
        "to": "buyer",
        "amount": 117.85
      }
    },
    {
      "cause": {
        "paid_out": {
          "extra": "Service plan"
        }
      },
      "transfer": {
        "from": "marketplace",
        "to": "buyer",
        "amount": 200.00
      }
    },
    {
      "cause": {
        "waived": {
          "extra": "Service plan"
        }
      },
      "transfer": {
        "from": "marketplace",
        "to": "buyer",
        "amount": 100.00
      }
    },
    {
      "cause": {
        "paid_out": {
          "fee": "Registration"
        }
      },
      "transfer": {
        "from": "marketplace",
        "to": "buyer",
        "amount": 100.00
      }
    },
    {
      "cause": {
        "waived": {
          "fee": "Registration"
        }
      },
      "transfer": {
        "from": "marketplace",
        "to": "buyer",
        "amount": 150.00
      }
    },
    {
      "cause": {
        "paid_out": {
          "fee": "Title"
        }
      },
      "transfer": {
        "from": "seller",
        "to": "buyer",
        "amount": 40.00
      }
    },
    {
      "cause": "trade_in_credit",
      "transfer": {
        "from": "buyer",
        "to": "seller",
        "amount": 12500.00
      }
    },
    {
      "cause": "commission",
      "transfer": {
        "from": "marketplace",
        "to": "seller",
        "amount": 270.00
      }
    },
    {
      "cause": "replacement",
      "transfer": {
        "from": "buyer",
        "to": "marketplace",
        "amount": 7000.00
      }
    }
  ],
  "balances": {
    "buyer": -9180.00,
    "seller": 3207.85,
    "marketplace": 5972.15
  },
  "payments": [
    {
      "from": "buyer",
      "to": "seller",
      "amount": 3207.85
    },
    {
      "from": "buyer",
      "to": "marketplace",
      "amount": 5972.15
    }
  ],
  "carry": {
    "price": 7000.00,
    "carried": -2180.00,
    "top_up": 9180.00
  }
}
