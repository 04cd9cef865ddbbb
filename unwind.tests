fn sample_policy() -> Policy {
  Policy {
    max_days: 30,
    max_distance: 1500,
    free_distance: 250,
    distance_rate: 0.45,
    reasons: Map.of_pairs([("changed_mind", :no_fault), ("hidden_damage", :misdescribed)]),
  }
}

fn days_after_delivery(days: Int) -> time.Date {
  time.Date.of(2028, 2, 20)?.plus_days(days) else panic("that's a date")
}

fn plain_deal() -> Deal {
  Deal { sale: Sale { price: 20_000, delivered_on: days_after_delivery(0), described_by: :seller } }
}

fn settled(
  deal: Deal,
  reason: Str = "changed_mind",
  days: Int = 10,
  distance: Count = 0,
) -> Settlement {
  settle(sample_policy(), deal, Return { on: days_after_delivery(days), distance, reason })
}

fn refund(from: Party, amount: Amount) -> Transfer { Transfer { from, to: :buyer, amount } }

test "the guarantee includes its last day and its last mile" {
  expect settled(plain_deal(), days: 0).payments == [refund(:seller, 20_000)]
  expect settled(plain_deal(), days: 30, distance: 1500).payments == [refund(:seller, 19_437.50)]
  expect settled(plain_deal(), days: 31) fails :too_late(31, 30)
  expect settled(plain_deal(), "hidden_damage", days: 31) fails :too_late(31, 30)
  expect settled(plain_deal(), days: 2_000_000) fails :too_late(2_000_000, 30)
  expect settled(plain_deal(), distance: 1501) fails :too_far(1501, 1500)
  expect settled(plain_deal(), days: -1) fails :before_delivery
}

test "a reason has to be spelled as the policy spells it" {
  expect settled(plain_deal(), each("Hidden_damage", "")) fails :unknown_reason
}

test "only distance beyond the free allowance is charged" {
  expect settled(plain_deal(), distance: 250).balances.buyer == 20_000
  expect settled(plain_deal(), distance: 251).balances.buyer == 19_999.55
}

test "the distance charge is rounded down, and stops at the car's price" {
  policy = Policy { ..sample_policy(), free_distance: 0, distance_rate: 0.6599 }
  expect policy.distance_charge(1, 500) == 0.65
  expect policy.distance_charge(each(758, Int.max_value()), 500) == 500
}

test "the marketplace gives up its commission" {
  var deal = plain_deal()
  deal.sale.commission = 600
  expect settled(deal, each("changed_mind", "hidden_damage")).payments
    == [refund(:seller, 19_400), refund(:marketplace, 600)]
}

test "whoever misdescribed the car bears the distance charge" {
  var deal = plain_deal()
  expect settled(deal, "hidden_damage", distance: 1250).payments == [refund(:seller, 20_000)]

  deal.sale.described_by = :marketplace
  expect settled(deal, "hidden_damage", distance: 1250).payments
    == [refund(:seller, 19_550), refund(:marketplace, 450)]
}

test "amounts that are too large to add up are refused" {
  var deal = plain_deal()
  deal.sale.price = Money.units(Int.max_value())
  expect settled(deal).balances.buyer == deal.sale.price

  deal.sale.commission = 0.01
  expect settled(deal) fails :too_large
}

fn deal_with(trade_in: TradeIn) -> Deal { Deal { ..plain_deal(), trade_in } }

test "a trade-in that's still there is handed back, and only the cash is repaid" {
  settlement =
    settled(deal_with(TradeIn { agreed_value: 6000, taken_by: :seller, is_resold: false }))
  expect settlement.parts[1].handed_back_to == :buyer
  expect settlement.payments == [refund(:seller, 14_000)]
}

test "a trade-in that was resold is paid out at its agreed value" {
  settlement = settled(deal_with(TradeIn {
    agreed_value: 6000,
    taken_by: each(:seller, :marketplace),
    is_resold: true,
  }))

  expect settlement.parts[1].handed_back_to is none
  expect settlement.payments == [refund(:seller, 20_000)]
}

test "a marketplace that hands the trade-in back recovers what it paid the seller for it" {
  expect settled(deal_with(TradeIn {
    agreed_value: 6000,
    taken_by: :marketplace,
    is_resold: false,
  })).payments
    == [refund(:seller, 14_000), Transfer { from: :seller, to: :marketplace, amount: 6000 }]
}

test "a buyer who traded down repays the difference to get the trade-in back" {
  expect settled(deal_with(TradeIn {
    agreed_value: 23_000,
    taken_by: :seller,
    is_resold: false,
  })).payments == [Transfer { from: :buyer, to: :seller, amount: 3000 }]
}

test "a trade-in that was worth nothing is still handed back" {
  settlement = settled(deal_with(TradeIn { agreed_value: 0, taken_by: :seller, is_resold: false }))
  expect settlement.parts[1].handed_back_to == :buyer
}

test "an extra's unused share comes from whoever sold it, and a waiver from whoever is to blame" {
  var deal = plain_deal()
  deal.extras.push(Extra {
    name: "Warranty",
    price: 1000,
    sold_by: :marketplace,
    cover: :warranty(Warranty { term_days: 100 }),
  })

  expect settled(deal).payments == [refund(:seller, 20_000), refund(:marketplace, 900)]
  expect settled(deal, "hidden_damage").payments
    == [refund(:seller, 20_100), refund(:marketplace, 900)]
}

fn warranty(
  name: Str = "Warranty",
  price: Amount = 1000,
  claims_paid: Amount = 4000,
  sold_by: Trader = :marketplace,
) -> Extra {
  Extra { name, price, sold_by, cover: :warranty(Warranty { term_days: 730, claims_paid }) }
}

fn deal_with_extras(extras: [Extra]) -> Deal { Deal { ..plain_deal(), extras } }

fn misdescribed(deal: Deal) -> Settlement { settled(deal, "hidden_damage", distance: 200) }

fn seller_to_marketplace(amount: Amount) -> Transfer {
  Transfer { from: :seller, to: :marketplace, amount }
}

test "claims beyond a warranty's price stay with whoever sold it, if nobody is to blame" {
  expect settled(deal_with_extras([warranty()]), distance: 200).payments
    == [refund(:seller, 20_000)]
}

test "whoever misdescribed the car repays the claims beyond a warranty's price" {
  expect misdescribed(deal_with_extras([warranty()])).payments
    == [refund(:seller, 21_000), seller_to_marketplace(3000)]
}

fn deal_with_fee(status: FeeStatus) -> Deal {
  fee = Fee { name: "Registration", amount: 300, collected_by: :marketplace, status }
  Deal { ..plain_deal(), fees: [fee] }
}

test "a fee that's still held, or can all be recovered, is repaid in full" {
  deal = deal_with_fee(each(:held, :passed_on(PassedOn { recoverable: 300 })))
  expect settled(deal).payments == [refund(:seller, 20_000), refund(:marketplace, 300)]
}

test "what can't be recovered of a fee falls on the buyer, or on whoever is to blame" {
  deal = deal_with_fee(:passed_on(PassedOn { recoverable: 120 }))
  expect settled(deal).parts[1].spent == 180
  expect settled(deal).payments == [refund(:seller, 20_000), refund(:marketplace, 120)]
  expect settled(deal, "hidden_damage").payments
    == [refund(:seller, 20_180), refund(:marketplace, 120)]
}

fn exchanged(deal: Deal, replacement: Replacement) -> Settlement {
  request = Return { on: days_after_delivery(10), distance: 0, reason: "changed_mind", replacement }
  settle(sample_policy(), deal, request)
}

test "the buyer tops up for a dearer replacement" {
  settlement = exchanged(plain_deal(), Replacement { price: 22_000, sold_by: :marketplace })
  expect settlement.carry == Carry { price: 22_000, carried: 20_000, top_up: 2000 }
  expect settlement.payments == [
    Transfer { from: :buyer, to: :marketplace, amount: 2000 },
    Transfer { from: :seller, to: :marketplace, amount: 20_000 },
  ]
}

test "the buyer is repaid what a cheaper replacement leaves over" {
  settlement = exchanged(plain_deal(), Replacement { price: 15_000, sold_by: :seller })
  expect settlement.carry == Carry { price: 15_000, carried: 15_000, top_up: 0 }
  expect settlement.payments == [refund(:seller, 5000)]
}

test "an even swap moves no money" {
  expect exchanged(plain_deal(), Replacement { price: 20_000, sold_by: :seller }).payments == []
}

test "whoever holds the trade-in keeps it toward a replacement of their own" {
  deal = deal_with(TradeIn { agreed_value: 6000, taken_by: :seller, is_resold: false })
  settlement = exchanged(deal, Replacement { price: 20_000, sold_by: :seller })
  expect settlement.parts[1].handed_back_to is none
  expect settlement.payments == []
}

test "what the buyer owes on the old deal is carried too" {
  deal = deal_with(TradeIn { agreed_value: 23_000, taken_by: :seller, is_resold: false })
  settlement = exchanged(deal, Replacement { price: 5000, sold_by: :marketplace })
  expect settlement.parts[1].handed_back_to == :buyer
  expect settlement.carry == Carry { price: 5000, carried: -3000, top_up: 8000 }
}
