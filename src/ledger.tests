fn ledger_of(transfers: [Transfer]) -> Ledger {
  var ledger = Ledger(has_lender: false)
  for transfer in transfers {
    ledger.owe(transfer.from, transfer.to, transfer.amount, :commission)
  }

  ledger
}

test "debts that go round in a circle need no payment" {
  ledger = ledger_of([
    Transfer { from: :buyer, to: :seller, amount: 10 },
    Transfer { from: :seller, to: :marketplace, amount: 10 },
    Transfer { from: :marketplace, to: :buyer, amount: 10 },
  ])
  expect ledger.payments(through_marketplace: false) == []
}

test "money doesn't pass through a party that only forwards it" {
  ledger = ledger_of([
    Transfer { from: :marketplace, to: :seller, amount: 600 },
    Transfer { from: :seller, to: :buyer, amount: 20_000 },
  ])
  expect ledger.payments(through_marketplace: false) == [
    Transfer { from: :seller, to: :buyer, amount: 19_400 },
    Transfer { from: :marketplace, to: :buyer, amount: 600 },
  ]
}

test "a debt of nothing isn't listed" {
  expect ledger_of([Transfer { from: :seller, to: :buyer, amount: 0 }]).debts == []
}

test "debts that add up to more than Money holds are refused" {
  most = Transfer { from: :seller, to: :buyer, amount: Money.units(Int.max_value()) }
  expect ledger_of([most]).payments(through_marketplace: false) == [most]
  expect ledger_of([most, Transfer { ..most, amount: 0.01 }]) fails TooLarge {}
}

test "the seller pays the lender first, even if the seller is owed money overall" {
  ledger = ledger_of([
    Transfer { from: :buyer, to: :lender, amount: 100 },
    Transfer { from: :buyer, to: :seller, amount: 30 },
    Transfer { from: :marketplace, to: :seller, amount: 5 },
  ])
  expect ledger.payments(through_marketplace: false) == [
    Transfer { from: :seller, to: :lender, amount: 100 },
    Transfer { from: :buyer, to: :seller, amount: 130 },
    Transfer { from: :marketplace, to: :seller, amount: 5 },
  ]
}

test "a lender that's owed nothing has a balance, and gets no payment" {
  expect Ledger(has_lender: false).balances.lender is none
  expect Ledger(has_lender: true).balances.lender == 0
  expect Ledger(has_lender: true).payments(through_marketplace: false) == []
}

test "the payment to the lender doesn't count toward what's too large a second time" {
  amount = Money.units(Int.max_value())
  expect ledger_of([Transfer { from: :buyer, to: :lender, amount }])
      .payments(through_marketplace: false)
    == [
      Transfer { from: :seller, to: :lender, amount },
      Transfer { from: :buyer, to: :seller, amount },
    ]
}

test "a marketplace that handles the money collects before it pays, even with no balance" {
  (from, to) = each((Party.buyer, Party.seller), (Party.seller, Party.buyer))
  amount = each(0.01, Money.units(Int.max_value()))
  expect ledger_of([Transfer { from, to, amount }]).payments(through_marketplace: true)
    == [Transfer { from, to: :marketplace, amount }, Transfer { from: :marketplace, to, amount }]
}

test "of two payments to the marketplace, or two from it, the buyer's comes first" {
  collected = [
    Transfer { from: :buyer, to: :marketplace, amount: 5 },
    Transfer { from: :seller, to: :marketplace, amount: 30 },
  ]
  expect ledger_of(collected.reversed()).payments(through_marketplace: true) == collected

  paid = collected.map(payment => Transfer { ..payment, from: payment.to, to: payment.from })
  expect ledger_of(paid.reversed()).payments(through_marketplace: true) == paid
}

test "the lender's payment doesn't go through the marketplace, but the seller's recovery does" {
  ledger = ledger_of([Transfer { from: :buyer, to: :lender, amount: 100 }])
  expect ledger.payments(through_marketplace: true) == [
    Transfer { from: :seller, to: :lender, amount: 100 },
    Transfer { from: :buyer, to: :marketplace, amount: 100 },
    Transfer { from: :marketplace, to: :seller, amount: 100 },
  ]
}
