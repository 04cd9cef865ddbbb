fn ledger_of(transfers: [Transfer]) -> Ledger {
  var ledger = Ledger()
  for transfer in transfers {
    ledger.owe(transfer.from, transfer.to, transfer.amount, :commission)
  }

  ledger
}

test "debts that go round in a circle need no payment" {
  ledger = ledger_of([
    Transfer { from: :buyer, to: :seller, amount: 10 },
    Transfer { from: :seller, to: :marketplace, amount: 10 },
    Transfer { from: :marketplace, to: :buyer, amount: 10 },
  ])
  expect ledger.payments() == []
}

test "money doesn't pass through a party that only forwards it" {
  ledger = ledger_of([
    Transfer { from: :marketplace, to: :seller, amount: 600 },
    Transfer { from: :seller, to: :buyer, amount: 20_000 },
  ])
  expect ledger.payments() == [
    Transfer { from: :seller, to: :buyer, amount: 19_400 },
    Transfer { from: :marketplace, to: :buyer, amount: 600 },
  ]
}

test "a debt of nothing isn't listed" {
  expect ledger_of([Transfer { from: :seller, to: :buyer, amount: 0 }]).debts == []
}

test "debts that add up to more than Money holds are refused" {
  most = Transfer { from: :seller, to: :buyer, amount: Money.units(Int.max_value()) }
  expect ledger_of([most]).payments() == [most]
  expect ledger_of([most, Transfer { ..most, amount: 0.01 }]) fails TooLarge {}
}
