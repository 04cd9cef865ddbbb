fn sample_policy() -> Policy {
  Policy {
    max_days: 30,
    max_distance: 1500,
    free_distance: 250,
    distance_rate: 0.45,
    reasons: Map.of_pairs([("changed_mind", :no_fault), ("hidden_damage", :misdescribed)]),
  }
}

fn days_after_delivery(days: Int) -> time.Date {
  time.Date.of(2028, 2, 20)?.plus_days(days) else panic("that's a date")
}

fn plain_deal() -> Deal {
  Deal { sale: Sale { price: 20_000, delivered_on: days_after_delivery(0), described_by: :seller } }
}

fn settled(
  deal: Deal,
  reason: Str = "changed_mind",
  days: Int = 10,
  distance: Count = 0,
) -> Settlement {
  settle(sample_policy(), deal, Return { on: days_after_delivery(days), distance, reason })
}

fn refund(from: Party, amount: Amount) -> Transfer { Transfer { from, to: :buyer, amount } }

test "the guarantee includes its last day and its last mile" {
  expect settled(plain_deal(), days: 0).payments == [refund(:seller, 20_000)]
  expect settled(plain_deal(), days: 30, distance: 1500).payments == [refund(:seller, 19_437.50)]
  expect settled(plain_deal(), days: 31) fails :too_late(31, 30)
  expect settled(plain_deal(), "hidden_damage", days: 31) fails :too_late(31, 30)
  expect settled(plain_deal(), days: 2_000_000) fails :too_late(2_000_000, 30)
  expect settled(plain_deal(), distance: 1501) fails :too_far(1501, 1500)
  expect settled(plain_deal(), days: -1) fails :before_delivery
}

test "a reason has to be spelled as the policy spells it" {
  expect settled(plain_deal(), each("Hidden_damage", "")) fails :unknown_reason
}

test "only distance beyond the free allowance is charged" {
  expect settled(plain_deal(), distance: 250).balances.buyer == 20_000
  expect settled(plain_deal(), distance: 251).balances.buyer == 19_999.55
}

test "the distance charge is rounded down, and stops at the car's price" {
  policy = Policy { ..sample_policy(), free_distance: 0, distance_rate: 0.6599 }
  expect policy.distance_charge(1, 500) == 0.65
  expect policy.distance_charge(each(758, Int.max_value()), 500) == 500
}

test "the marketplace gives up its commission" {
  var deal = plain_deal()
  deal.sale.commission = 600
  expect settled(deal, each("changed_mind", "hidden_damage")).payments
    == [refund(:seller, 19_400), refund(:marketplace, 600)]
}

test "whoever misdescribed the car bears the distance charge" {
  var deal = plain_deal()
  expect settled(deal, "hidden_damage", distance: 1250).payments == [refund(:seller, 20_000)]

  deal.sale.described_by = :marketplace
  expect settled(deal, "hidden_damage", distance: 1250).payments
    == [refund(:seller, 19_550), refund(:marketplace, 450)]
}

test "amounts that are too large to add up are refused" {
  var deal = plain_deal()
  deal.sale.price = Money.units(Int.max_value())
  expect settled(deal).balances.buyer == deal.sale.price

  deal.sale.commission = 0.01
  expect settled(deal) fails :too_large
}

fn deal_with(trade_in: TradeIn) -> Deal { Deal { ..plain_deal(), trade_in } }

test "a trade-in that's still there is handed back, and only the cash is repaid" {
  settlement =
    settled(deal_with(TradeIn { agreed_value: 6000, taken_by: :seller, is_resold: false }))
  expect settlement.parts[1].handed_back_to == :buyer
  expect settlement.payments == [refund(:seller, 14_000)]
}

test "a trade-in that was resold is paid out at its agreed value" {
  settlement = settled(deal_with(TradeIn {
    agreed_value: 6000,
    taken_by: each(:seller, :marketplace),
    is_resold: true,
  }))

  expect settlement.parts[1].handed_back_to is none
  expect settlement.payments == [refund(:seller, 20_000)]
}

test "a marketplace that hands the trade-in back recovers what it paid the seller for it" {
  expect settled(deal_with(TradeIn {
    agreed_value: 6000,
    taken_by: :marketplace,
    is_resold: false,
  })).payments
    == [refund(:seller, 14_000), Transfer { from: :seller, to: :marketplace, amount: 6000 }]
}

test "a buyer who traded down repays the difference to get the trade-in back" {
  expect settled(deal_with(TradeIn {
    agreed_value: 23_000,
    taken_by: :seller,
    is_resold: false,
  })).payments == [Transfer { from: :buyer, to: :seller, amount: 3000 }]
}

test "a trade-in that was worth nothing is still handed back" {
  settlement = settled(deal_with(TradeIn { agreed_value: 0, taken_by: :seller, is_resold: false }))
  expect settlement.parts[1].handed_back_to == :buyer
}

test "an extra's unused share comes from whoever sold it, and a waiver from whoever is to blame" {
  var deal = plain_deal()
  deal.extras.push(Extra {
    name: "Warranty",
    price: 1000,
    sold_by: :marketplace,
    cover: :warranty(Warranty { term_days: 100 }),
  })

  expect settled(deal).payments == [refund(:seller, 20_000), refund(:marketplace, 900)]
  expect settled(deal, "hidden_damage").payments
    == [refund(:seller, 20_100), refund(:marketplace, 900)]
}

fn warranty(
  name: Str = "Warranty",
  price: Amount = 1000,
  claims_paid: Amount = 4000,
  sold_by: Trader = :marketplace,
) -> Extra {
  Extra { name, price, sold_by, cover: :warranty(Warranty { term_days: 730, claims_paid }) }
}

fn deal_with_extras(extras: [Extra]) -> Deal { Deal { ..plain_deal(), extras } }

fn misdescribed(deal: Deal) -> Settlement { settled(deal, "hidden_damage", distance: 200) }

fn seller_to_marketplace(amount: Amount) -> Transfer {
  Transfer { from: :seller, to: :marketplace, amount }
}

fn to_buyer(cause: Cause, from: Party, amount: Amount) -> Debt {
  Debt { cause, transfer: refund(from, amount) }
}

fn repaid_by_seller(amount: Amount) -> Debt {
  Debt { cause: :claims_repaid(:extra("Warranty")), transfer: seller_to_marketplace(amount) }
}

fn repays_claims(settlement: Settlement) -> Bool {
  settlement.debts.any(debt => debt.cause is :claims_repaid(_))
}

test "claims beyond a warranty's price stay with whoever sold it, if nobody is to blame" {
  settlement = settled(deal_with_extras([warranty()]), distance: 200)
  expect not repays_claims(settlement)
  expect settlement.payments == [refund(:seller, 20_000)]
}

test "whoever misdescribed the car repays the claims beyond a warranty's price" {
  settlement = misdescribed(deal_with_extras([warranty()]))
  expect settlement.debts == [
    to_buyer(:paid_out(:car), :seller, 20_000),
    to_buyer(:waived(:extra("Warranty")), :seller, 1000),
    repaid_by_seller(3000),
  ]
  expect settlement.payments == [refund(:seller, 21_000), seller_to_marketplace(3000)]
}

test "claims are repaid from the first cent beyond the price" {
  covered = misdescribed(deal_with_extras([warranty(claims_paid: 1000)]))
  expect not repays_claims(covered)
  expect covered.payments == [refund(:seller, 21_000)]
  expect misdescribed(deal_with_extras([warranty(claims_paid: 1000.01)])).payments
    == [refund(:seller, 21_000), seller_to_marketplace(0.01)]
}

test "a marketplace that misdescribed the car repays the seller's claims" {
  var deal = deal_with_extras([warranty(sold_by: :seller)])
  deal.sale.described_by = :marketplace
  deal.sale.commission = 600
  settlement = misdescribed(deal)
  repayment = Transfer { from: :marketplace, to: :seller, amount: 3000 }
  expect settlement.debts.last_items(2) == [
    Debt { cause: :claims_repaid(:extra("Warranty")), transfer: repayment },
    Debt { cause: :commission, transfer: Transfer { ..repayment, amount: 600 } },
  ]
  expect settlement.payments == [refund(:seller, 16_400), refund(:marketplace, 4600)]
}

test "nobody repays claims to themselves" {
  settlement = misdescribed(deal_with_extras([warranty(sold_by: :seller)]))
  expect not repays_claims(settlement)
  expect settlement.payments == [refund(:seller, 21_000)]
}

test "each warranty's claims are worked out alone" {
  settlement = misdescribed(deal_with_extras([warranty(), warranty("Tires", 500, 100)]))
  expect settlement.parts[2].paid_out == 393.16 and settlement.parts[2].spent == 106.84
  expect settlement.debts[2..] == [
    repaid_by_seller(3000),
    to_buyer(:paid_out(:extra("Tires")), :marketplace, 393.16),
    to_buyer(:waived(:extra("Tires")), :seller, 106.84),
  ]
  expect settlement.payments == [refund(:seller, 21_500), seller_to_marketplace(2606.84)]
}

test "a repayment follows its own warranty's debts, though other parts have the same name" {
  var deal =
    deal_with_extras([warranty(price: 500, sold_by: :seller), warranty(), warranty(price: 0)])
  deal.trade_in = TradeIn { agreed_value: 0, taken_by: :seller, is_resold: each(true, false) }
  deal.fees.push(Fee { name: "Warranty", amount: 30, collected_by: :marketplace, status: :held })
  expect misdescribed(deal).debts[1..] == [
    to_buyer(:waived(:extra("Warranty")), :seller, 500),
    to_buyer(:waived(:extra("Warranty")), :seller, 1000),
    repaid_by_seller(3000),
    repaid_by_seller(4000),
    to_buyer(:paid_out(:fee("Warranty")), :marketplace, 30),
  ]
}

test "a repayment of claims doesn't change what's carried into a replacement" {
  settlement = settle(sample_policy(), deal_with_extras([warranty()]), Return {
    on: days_after_delivery(10),
    distance: 200,
    reason: "hidden_damage",
    replacement: Replacement { price: 25_000, sold_by: :marketplace },
  })

  expect settlement.carry == Carry { price: 25_000, carried: 21_000, top_up: 4000 }
  expect settlement.payments
    == [Transfer { from: :buyer, to: :marketplace, amount: 4000 }, seller_to_marketplace(24_000)]
}

test "claims on a warranty that cost nothing are repaid in full" {
  settlement = misdescribed(deal_with_extras([warranty(price: 0, claims_paid: 250)]))
  expect settlement.debts == [to_buyer(:paid_out(:car), :seller, 20_000), repaid_by_seller(250)]
  expect settlement.payments == [refund(:seller, 20_000), seller_to_marketplace(250)]
}

test "claims can be too large to add up, but only if they're repaid" {
  most = Money.units(Int.max_value())
  expect misdescribed(deal_with_extras([warranty(claims_paid: most - 20_000)])).payments
    == [refund(:seller, 21_000), seller_to_marketplace(most - 21_000)]
  expect misdescribed(deal_with_extras([warranty(claims_paid: most - 19_999.99)])) fails :too_large

  expect settled(deal_with_extras([warranty(claims_paid: most)])).payments
    == [refund(:seller, 20_000)]
  expect misdescribed(deal_with_extras([warranty(claims_paid: most, sold_by: :seller)])).payments
    == [refund(:seller, 21_000)]
}

fn deal_with_fee(status: FeeStatus) -> Deal {
  fee = Fee { name: "Registration", amount: 300, collected_by: :marketplace, status }
  Deal { ..plain_deal(), fees: [fee] }
}

test "a fee that's still held, or can all be recovered, is repaid in full" {
  deal = deal_with_fee(each(:held, :passed_on(PassedOn { recoverable: 300 })))
  expect settled(deal).payments == [refund(:seller, 20_000), refund(:marketplace, 300)]
}

test "what can't be recovered of a fee falls on the buyer, or on whoever is to blame" {
  deal = deal_with_fee(:passed_on(PassedOn { recoverable: 120 }))
  expect settled(deal).parts[1].spent == 180
  expect settled(deal).payments == [refund(:seller, 20_000), refund(:marketplace, 120)]
  expect settled(deal, "hidden_damage").payments
    == [refund(:seller, 20_180), refund(:marketplace, 120)]
}

fn exchanged(deal: Deal, replacement: Replacement) -> Settlement {
  request = Return { on: days_after_delivery(10), distance: 0, reason: "changed_mind", replacement }
  settle(sample_policy(), deal, request)
}

test "the buyer tops up for a dearer replacement" {
  settlement = exchanged(plain_deal(), Replacement { price: 22_000, sold_by: :marketplace })
  expect settlement.carry == Carry { price: 22_000, carried: 20_000, top_up: 2000 }
  expect settlement.payments == [
    Transfer { from: :buyer, to: :marketplace, amount: 2000 },
    Transfer { from: :seller, to: :marketplace, amount: 20_000 },
  ]
}

test "the buyer is repaid what a cheaper replacement leaves over" {
  settlement = exchanged(plain_deal(), Replacement { price: 15_000, sold_by: :seller })
  expect settlement.carry == Carry { price: 15_000, carried: 15_000, top_up: 0 }
  expect settlement.payments == [refund(:seller, 5000)]
}

test "an even swap moves no money" {
  expect exchanged(plain_deal(), Replacement { price: 20_000, sold_by: :seller }).payments == []
}

test "whoever holds the trade-in keeps it toward a replacement of their own" {
  deal = deal_with(TradeIn { agreed_value: 6000, taken_by: :seller, is_resold: false })
  settlement = exchanged(deal, Replacement { price: 20_000, sold_by: :seller })
  expect settlement.parts[1].handed_back_to is none
  expect settlement.payments == []
}

test "what the buyer owes on the old deal is carried too" {
  deal = deal_with(TradeIn { agreed_value: 23_000, taken_by: :seller, is_resold: false })
  settlement = exchanged(deal, Replacement { price: 5000, sold_by: :marketplace })
  expect settlement.parts[1].handed_back_to == :buyer
  expect settlement.carry == Carry { price: 5000, carried: -3000, top_up: 8000 }
}

// Its quote runs out on the day that `returned` brings the car back.
fn sample_loan() -> Loan {
  Loan {
    borrowed: 18_000,
    quote: 18_050,
    quote_good_through: days_after_delivery(10),
    per_day: 4.25,
  }
}

fn financed(loan: Loan = sample_loan()) -> Deal { Deal { ..plain_deal(), loan } }

fn returned(
  deal: Deal,
  reason: Str = "changed_mind",
  days: Int = 10,
  replacement: Replacement? = none,
  max_days: Count = 30,
) -> Settlement {
  request = Return { on: days_after_delivery(days), distance: 350, reason, replacement }
  settle(Policy { ..sample_policy(), max_days }, deal, request)
}

fn interest_of(amount: Amount) -> Part {
  Part { item: :loan_interest, value: amount, holder: :lender, spent: amount }
}

test "a loan's interest is the last part, and is all spent" {
  settlement = returned(Deal { ..deal_with_fee(:held), loan: sample_loan() })
  expect settlement.parts.map(part => part.item) == [:car, :fee("Registration"), :loan_interest]
  expect settlement.parts[2] == interest_of(50)
}

test "interest grows for each day after the quote runs out, and an earlier return doesn't lower it" {
  expect returned(financed(), days: each(0, 9, 10)).parts[1] == interest_of(50)
  expect returned(financed(), days: 11).parts[1] == interest_of(54.25)

  // These 20 days include a leap day.
  stale = Loan { ..sample_loan(), quote_good_through: days_after_delivery(0) }
  expect returned(financed(stale), days: 20).parts[1] == interest_of(135)
}

test "installments count toward the interest, which is listed even at zero" {
  loan = Loan { ..sample_loan(), installments_paid: 400, paid_since_quote: 0, quote: 17_750 }
  expect returned(financed(loan)).parts[1] == interest_of(150)
  expect returned(financed(Loan { ..loan, quote: 17_600 })).parts[1] == interest_of(0)
}

test "a payoff or interest can be too large to add up, but the guarantee is looked at first" {
  costly = financed(Loan { ..sample_loan(), per_day: Rate.units(Int.max_value()) })
  expect returned(costly).parts[1] == interest_of(50)
  expect returned(costly, days: 11).parts[1] == interest_of(922_337_203_685_527.59)

  // The highest rate takes 100 days to pass the most that Money holds.
  expect returned(costly, days: each(110, 200), max_days: 200) fails :too_large
  expect returned(costly, days: 201, max_days: 200) fails :too_late(201, 200)

  most = Money.units(Int.max_value())
  overpaid = Loan { ..sample_loan(), installments_paid: most - 50, paid_since_quote: 0 }
  expect returned(financed(overpaid)).parts[1] == interest_of(most)
  expect returned(financed(Loan { ..overpaid, quote: 18_050.01 })) fails :too_large
}

fn pays(from: Party, to: Party, amount: Amount) -> Transfer { Transfer { from, to, amount } }

fn loan_repaid(amount: Amount) -> Debt {
  Debt { cause: :loan_repaid, transfer: pays(:buyer, :lender, amount) }
}

test "the seller pays off the loan, and the buyer gets what's left of the refund" {
  settlement = returned(financed(), days: each(10, 6))
  expect settlement.parts.size == 2
  expect settlement.parts[0].spent == 45 and settlement.parts[1] == interest_of(50)
  expect settlement.debts == [to_buyer(:paid_out(:car), :seller, 19_955), loan_repaid(18_050)]
  expect settlement.balances
    == Balances { buyer: 1905, seller: -19_955, marketplace: 0, lender: 18_050 }
  expect settlement.loan == LoanPayoff { payoff: 18_050, moved: 0, paid: 18_050 }
  expect settlement.payments == [pays(:seller, :lender, 18_050), refund(:seller, 1905)]
}

test "whoever misdescribed the car bears the interest, so the buyer has the down payment back" {
  var deal = financed()
  deal.sale.described_by = :marketplace
  settlement = returned(deal, "hidden_damage", days: 13)
  expect settlement.loan?.payoff == 18_062.75
  expect settlement.debts[1..] == [
    to_buyer(:waived(:car), :marketplace, 45),
    to_buyer(:waived(:loan_interest), :marketplace, 62.75),
    loan_repaid(18_062.75),
  ]
  expect settlement.payments
    == [pays(:seller, :lender, 18_062.75), refund(:seller, 1892.25), refund(:marketplace, 107.75)]
}

test "the lender isn't paid the installments again" {
  expect returned(financed(Loan {
    ..sample_loan(),
    installments_paid: 400,
    paid_since_quote: 0,
    quote: 17_750,
  })).payments == [pays(:seller, :lender, 17_750), refund(:seller, 2205)]
}

test "a buyer whose refund doesn't cover the loan pays a trader, and still gets the trade-in" {
  var deal = financed()
  deal.sale.commission = 600
  deal.trade_in = TradeIn { agreed_value: 6000, taken_by: :seller, is_resold: false }
  settlement = returned(deal)
  expect settlement.parts[1].handed_back_to == :buyer
  expect settlement.debts.last_items(2).map(debt => debt.cause) == [:commission, :loan_repaid]
  expect settlement.payments == [
    pays(:seller, :lender, 18_050),
    pays(:buyer, :seller, 4095),
    pays(:marketplace, :seller, 600),
  ]
}

test "what's carried into a replacement is what's left after the loan" {
  settlement =
    returned(financed(), replacement: Replacement { price: 25_000, sold_by: :marketplace })
  expect settlement.carry == Carry { price: 25_000, carried: 1905, top_up: 23_095 }
  expect settlement.payments == [
    pays(:seller, :lender, 18_050),
    pays(:buyer, :marketplace, 23_095),
    seller_to_marketplace(1905),
  ]
}

test "a loan for more than the refund carries a debt, and a seller that's owed still pays it off" {
  deal = financed(Loan { ..sample_loan(), borrowed: 22_000, quote: 22_060 })
  settlement = returned(deal, replacement: Replacement { price: 25_000, sold_by: :seller })
  expect settlement.parts[1] == interest_of(60)
  expect settlement.carry == Carry { price: 25_000, carried: -2105, top_up: 27_105 }
  expect settlement.balances.seller == 5045
  expect settlement.payments == [pays(:seller, :lender, 22_060), pays(:buyer, :seller, 27_105)]
}

test "a loan that's already repaid leaves no debt, and its interest can still be waived" {
  deal =
    financed(Loan { ..sample_loan(), installments_paid: 18_020, paid_since_quote: 0, quote: 0 })
  settlement = returned(deal, "hidden_damage")
  expect settlement.debts.all(debt => debt.cause != :loan_repaid)
  expect settlement.balances.lender == 0
  expect settlement.payments == [refund(:seller, 20_020)]
}

test "the debt to the lender counts toward what's too large to add up" {
  room = Money.units(Int.max_value()) - 19_955
  loan = Loan { ..sample_loan(), quote: room }
  expect returned(financed(loan)).payments
    == [pays(:seller, :lender, room), pays(:buyer, :seller, room - 19_955)]
  expect returned(financed(Loan { ..loan, quote: room + 0.01 })) fails :too_large
}

test "a loan that's all moved leaves the lender nothing to be paid, and the same interest" {
  car = Replacement { price: 25_000, sold_by: :marketplace, moves_loan: true }
  settlement = returned(financed(), replacement: car)
  expect settlement.loan == LoanPayoff { payoff: 18_050, moved: 18_050, paid: 0 }
  expect settlement.debts.map(debt => debt.cause) == [:paid_out(:car), :replacement]
  expect settlement.balances.lender == 0
  expect settlement.parts[1] == interest_of(50)
  expect settlement.carry == Carry { price: 25_000, carried: 19_955, top_up: 5045 }
  expect settlement.payments == [pays(:buyer, :marketplace, 5045), seller_to_marketplace(19_955)]
}

test "no more is moved than the replacement's price, and the seller pays the lender the rest" {
  car = Replacement { price: 12_000, sold_by: :seller, moves_loan: true }
  settlement = returned(financed(), replacement: car)
  expect settlement.loan == LoanPayoff { payoff: 18_050, moved: 12_000, paid: 6050 }
  expect settlement.debts[1..]
    == [loan_repaid(6050), Debt { cause: :replacement, transfer: pays(:buyer, :seller, 12_000) }]
  expect settlement.carry == Carry { price: 12_000, carried: 12_000, top_up: 0 }
  expect settlement.payments == [pays(:seller, :lender, 6050), refund(:seller, 1905)]
}

test "without a loan, moves_loan has no effect" {
  car = Replacement { price: 12_000, sold_by: :seller }
  expect exchanged(plain_deal(), Replacement { ..car, moves_loan: true })
    == exchanged(plain_deal(), car)
}

fn commissioned(commission: Amount = 600) -> Deal {
  var deal = plain_deal()
  deal.sale.commission = commission
  deal
}

// The same as `returned`, but the marketplace handles the money.
fn routed(
  deal: Deal,
  reason: Str = "changed_mind",
  replacement: Replacement? = none,
) -> Settlement {
  request = Return { on: days_after_delivery(10), distance: 350, reason, replacement }
  settle(Policy { ..sample_policy(), through_marketplace: true }, deal, request)
}

test "a marketplace that handles the money makes the buyer's two refunds one" {
  direct = returned(commissioned())
  expect direct.balances == Balances { buyer: 19_955, seller: -19_355, marketplace: -600 }
  expect direct.payments == [refund(:seller, 19_355), refund(:marketplace, 600)]
  expect routed(commissioned()) == Settlement {
    ..direct,
    payments: [seller_to_marketplace(19_355), refund(:marketplace, 19_955)],
  }
}

test "the marketplace collects and pays even if its own balance is zero" {
  settlement = routed(commissioned(0))
  expect settlement.balances.marketplace == 0
  expect settlement.payments == [seller_to_marketplace(19_955), refund(:marketplace, 19_955)]
}

test "a marketplace that misdescribed the car adds the waiver to what it passes on" {
  var deal = commissioned()
  deal.sale.described_by = :marketplace
  expect routed(deal, "hidden_damage").payments
    == [seller_to_marketplace(19_355), refund(:marketplace, 20_000)]
}

test "the marketplace collects from both for a replacement of its own" {
  car = Replacement { price: 25_000, sold_by: :marketplace }
  settlement = routed(commissioned(), replacement: car)
  expect settlement.carry == Carry { price: 25_000, carried: 19_955, top_up: 5045 }
  expect settlement.payments == [pays(:buyer, :marketplace, 5045), seller_to_marketplace(19_355)]
}

test "a top-up for the seller's replacement goes through the marketplace" {
  car = Replacement { price: 25_000, sold_by: :seller }
  expect routed(commissioned(), replacement: car).payments
    == [pays(:buyer, :marketplace, 5045), pays(:marketplace, :seller, 5645)]
}

test "a marketplace that owes both pays the buyer first" {
  car = Replacement { price: 19_500, sold_by: :seller }
  expect routed(commissioned(), replacement: car).payments
    == [refund(:marketplace, 455), pays(:marketplace, :seller, 145)]
}

test "a payment of nothing to or from the marketplace isn't listed" {
  car = Replacement { price: 19_955, sold_by: :seller }
  expect routed(commissioned(), replacement: car).payments == [pays(:marketplace, :seller, 600)]
  expect routed(commissioned(0), replacement: car).payments == []
}

test "the seller still pays the lender, and settles what's left with the marketplace" {
  expect routed(Deal { ..commissioned(), loan: sample_loan() }).payments
    == [pays(:seller, :lender, 18_050), seller_to_marketplace(1305), refund(:marketplace, 1905)]
}

test "a seller that pays the lender all that it owes, or more, pays the marketplace nothing" {
  deal = Deal { ..commissioned(), loan: Loan { ..sample_loan(), quote: 19_355 } }
  expect routed(deal).payments == [pays(:seller, :lender, 19_355), refund(:marketplace, 600)]
  expect routed(Deal { ..deal, loan: Loan { ..sample_loan(), quote: 22_060 } }).payments == [
    pays(:seller, :lender, 22_060),
    pays(:buyer, :marketplace, 2105),
    pays(:marketplace, :seller, 2705),
  ]
}

test "if a loan is all moved, every payment goes through the marketplace" {
  car = Replacement { price: 25_000, sold_by: :seller, moves_loan: true }
  expect routed(financed(), replacement: car).payments
    == [pays(:buyer, :marketplace, 5045), pays(:marketplace, :seller, 5045)]
}
