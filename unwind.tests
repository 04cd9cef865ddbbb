import time

// A distance of up to 250 is free. The 350 that many of these tests drive costs 100 * 0.45 = 45.00.
const sample_policy = Policy {
  max_days: 30,
  max_distance: 1500,
  free_distance: 250,
  distance_rate: 0.45,
  reasons: Map.of_pairs([("changed_mind", :no_fault), ("hidden_damage", :misdescribed)]),
}

const routing_policy = Policy { ..sample_policy, through_marketplace: true }

const sample_loan = Loan {
  borrowed: 18_000,
  quote: 18_050,
  quote_good_through: days_after_delivery(10),
  per_day: 4.25,
}

const most = Money.units(Int.max_value())

fn days_after_delivery(days: Int) -> time.Date {
  time.Date.of(2028, 2, 20)?.plus_days(days) else panic("that's a date")
}

// A car for 20,000, with only what the test adds to it.
fn sample_deal(
  commission: Amount = 0,
  described_by: Trader = :seller,
  trade_in: TradeIn? = none,
  extras: [Extra] = [],
  fees: [Fee] = [],
  loan: Loan? = none,
) -> Deal {
  sale = Sale { price: 20_000, commission, delivered_on: days_after_delivery(0), described_by }
  Deal { sale, trade_in, extras, fees, loan }
}

fn warranty(
  name: Str = "Warranty",
  price: Amount = 1000,
  claims_paid: Amount = 4000,
  sold_by: Trader = :marketplace,
  term_days: Term = 730,
) -> Extra {
  Extra { name, price, sold_by, cover: :warranty(Warranty { term_days, claims_paid }) }
}

fn registration(status: FeeStatus) -> Fee {
  Fee { name: "Registration", amount: 300, collected_by: :marketplace, status }
}

// By default the car comes back undriven, on the last day that the sample loan's quote is good for.
fn settled(
  deal: Deal,
  reason: Str = "changed_mind",
  days: Int = 10,
  distance: Count = 0,
  replacement: Replacement? = none,
  policy: Policy = sample_policy,
) -> Settlement {
  settle(policy, deal, Return { on: days_after_delivery(days), distance, reason, replacement })
}

fn pays(from: Party, to: Party, amount: Amount) -> Transfer { Transfer { from, to, amount } }

fn owes(cause: Cause, from: Party, to: Party, amount: Amount) -> Debt {
  Debt { cause, transfer: pays(from, to, amount) }
}

fn interest_of(amount: Amount) -> Part {
  Part { item: :loan_interest, value: amount, holder: :lender, spent: amount }
}

fn repays_claims(settlement: Settlement) -> Bool {
  settlement.debts.any(debt => debt.cause is :claims_repaid(_))
}

// --- The guarantee

test "the guarantee includes its last day and its last mile" {
  expect settled(sample_deal(), days: 0).payments == [pays(:seller, :buyer, 20_000)]
  expect settled(sample_deal(), days: 30, distance: 1500).payments
    == [pays(:seller, :buyer, 19_437.50)]
  expect settled(sample_deal(), days: 31) fails :too_late(31, 30)
  expect settled(sample_deal(), "hidden_damage", days: 31) fails :too_late(31, 30)
  expect settled(sample_deal(), days: 2_000_000) fails :too_late(2_000_000, 30)
  expect settled(sample_deal(), distance: 1501) fails :too_far(1501, 1500)
  expect settled(sample_deal(), days: -1) fails :before_delivery
}

test "a reason has to be spelled as the policy spells it" {
  expect settled(sample_deal(), each("Hidden_damage", "")) fails :unknown_reason
}

// --- The car and the commission

test "only distance beyond the free allowance is charged" {
  expect settled(sample_deal(), distance: 250).balances.buyer == 20_000
  expect settled(sample_deal(), distance: 251).balances.buyer == 19_999.55
}

test "the distance charge is rounded down, and stops at the car's price" {
  policy = Policy { ..sample_policy, free_distance: 0, distance_rate: 0.6599 }
  expect policy.distance_charge(1, 500) == 0.65
  expect policy.distance_charge(each(758, Int.max_value()), 500) == 500
}

test "whoever misdescribed the car bears the distance charge" {
  expect settled(sample_deal(described_by: :seller), "hidden_damage", distance: 1250).payments
    == [pays(:seller, :buyer, 20_000)]
  expect settled(sample_deal(described_by: :marketplace), "hidden_damage", distance: 1250).payments
    == [pays(:seller, :buyer, 19_550), pays(:marketplace, :buyer, 450)]
}

test "the marketplace gives up its commission" {
  expect settled(sample_deal(commission: 600), each("changed_mind", "hidden_damage")).payments
    == [pays(:seller, :buyer, 19_400), pays(:marketplace, :buyer, 600)]
}

// --- The trade-in

test "a trade-in that's still there is handed back, and only the cash is repaid" {
  trade_in = TradeIn { agreed_value: 6000, taken_by: :seller, is_resold: false }
  settlement = settled(sample_deal(trade_in: trade_in))
  expect settlement.parts[1].handed_back_to == :buyer
  expect settlement.payments == [pays(:seller, :buyer, 14_000)]
}

test "a trade-in that was resold is paid out at its agreed value" {
  trade_in = TradeIn { agreed_value: 6000, taken_by: each(:seller, :marketplace), is_resold: true }
  settlement = settled(sample_deal(trade_in: trade_in))
  expect settlement.parts[1].handed_back_to is none
  expect settlement.payments == [pays(:seller, :buyer, 20_000)]
}

test "a marketplace that hands the trade-in back recovers what it paid the seller for it" {
  trade_in = TradeIn { agreed_value: 6000, taken_by: :marketplace, is_resold: false }
  expect settled(sample_deal(trade_in: trade_in)).payments
    == [pays(:seller, :buyer, 14_000), pays(:seller, :marketplace, 6000)]
}

test "a buyer who traded down repays the difference to get the trade-in back" {
  trade_in = TradeIn { agreed_value: 23_000, taken_by: :seller, is_resold: false }
  expect settled(sample_deal(trade_in: trade_in)).payments == [pays(:buyer, :seller, 3000)]
}

test "a trade-in that was worth nothing is still handed back" {
  trade_in = TradeIn { agreed_value: 0, taken_by: :seller, is_resold: false }
  expect settled(sample_deal(trade_in: trade_in)).parts[1].handed_back_to == :buyer
}

test "whoever holds the trade-in keeps it toward a replacement of their own" {
  deal = sample_deal(trade_in: TradeIn { agreed_value: 6000, taken_by: :seller, is_resold: false })
  settlement = settled(deal, replacement: Replacement { price: 20_000, sold_by: :seller })
  expect settlement.parts[1].handed_back_to is none
  expect settlement.payments == []
}

// --- Extras and fees

test "an extra's unused share comes from whoever sold it, and a waiver from whoever is to blame" {
  deal = sample_deal(extras: [warranty(claims_paid: 0, term_days: 100)])
  expect settled(deal).payments == [pays(:seller, :buyer, 20_000), pays(:marketplace, :buyer, 900)]
  expect settled(deal, "hidden_damage").payments
    == [pays(:seller, :buyer, 20_100), pays(:marketplace, :buyer, 900)]
}

test "a fee that's still held, or can all be recovered, is repaid in full" {
  deal = sample_deal(fees: [registration(each(:held, :passed_on(PassedOn { recoverable: 300 })))])
  expect settled(deal).payments == [pays(:seller, :buyer, 20_000), pays(:marketplace, :buyer, 300)]
}

test "what can't be recovered of a fee falls on the buyer, or on whoever is to blame" {
  deal = sample_deal(fees: [registration(:passed_on(PassedOn { recoverable: 120 }))])
  expect settled(deal).parts[1].spent == 180
  expect settled(deal).payments == [pays(:seller, :buyer, 20_000), pays(:marketplace, :buyer, 120)]
  expect settled(deal, "hidden_damage").payments
    == [pays(:seller, :buyer, 20_180), pays(:marketplace, :buyer, 120)]
}

// --- Claims beyond a warranty's price

test "claims beyond a warranty's price stay with whoever sold it, if nobody is to blame" {
  settlement = settled(sample_deal(extras: [warranty()]), distance: 200)
  expect not repays_claims(settlement)
  expect settlement.payments == [pays(:seller, :buyer, 20_000)]
}

test "whoever misdescribed the car repays the claims beyond a warranty's price" {
  settlement = settled(sample_deal(extras: [warranty()]), "hidden_damage", distance: 200)
  expect settlement.debts == [
    owes(:paid_out(:car), :seller, :buyer, 20_000),
    owes(:waived(:extra("Warranty")), :seller, :buyer, 1000),
    owes(:claims_repaid(:extra("Warranty")), :seller, :marketplace, 3000),
  ]
  expect settlement.payments == [pays(:seller, :buyer, 21_000), pays(:seller, :marketplace, 3000)]
}

test "claims are repaid from the first cent beyond the price" {
  at_price = sample_deal(extras: [warranty(claims_paid: 1000)])
  covered = settled(at_price, "hidden_damage", distance: 200)
  expect not repays_claims(covered)
  expect covered.payments == [pays(:seller, :buyer, 21_000)]

  a_cent_more = sample_deal(extras: [warranty(claims_paid: 1000.01)])
  expect settled(a_cent_more, "hidden_damage", distance: 200).payments
    == [pays(:seller, :buyer, 21_000), pays(:seller, :marketplace, 0.01)]
}

test "claims on a warranty that cost nothing are repaid in full" {
  deal = sample_deal(extras: [warranty(price: 0, claims_paid: 250)])
  settlement = settled(deal, "hidden_damage", distance: 200)
  expect settlement.debts == [
    owes(:paid_out(:car), :seller, :buyer, 20_000),
    owes(:claims_repaid(:extra("Warranty")), :seller, :marketplace, 250),
  ]
  expect settlement.payments == [pays(:seller, :buyer, 20_000), pays(:seller, :marketplace, 250)]
}

test "a marketplace that misdescribed the car repays the seller's claims" {
  deal =
    sample_deal(commission: 600, described_by: :marketplace, extras: [warranty(sold_by: :seller)])
  settlement = settled(deal, "hidden_damage", distance: 200)
  expect settlement.debts.last_items(2) == [
    owes(:claims_repaid(:extra("Warranty")), :marketplace, :seller, 3000),
    owes(:commission, :marketplace, :seller, 600),
  ]
  expect settlement.payments == [pays(:seller, :buyer, 16_400), pays(:marketplace, :buyer, 4600)]
}

test "nobody repays claims to themselves" {
  settlement =
    settled(sample_deal(extras: [warranty(sold_by: :seller)]), "hidden_damage", distance: 200)
  expect not repays_claims(settlement)
  expect settlement.payments == [pays(:seller, :buyer, 21_000)]
}

test "each warranty's claims are worked out alone" {
  deal = sample_deal(extras: [warranty(), warranty("Tires", 500, 100)])
  settlement = settled(deal, "hidden_damage", distance: 200)
  expect settlement.parts[2].paid_out == 393.16 and settlement.parts[2].spent == 106.84
  expect settlement.debts[2..] == [
    owes(:claims_repaid(:extra("Warranty")), :seller, :marketplace, 3000),
    owes(:paid_out(:extra("Tires")), :marketplace, :buyer, 393.16),
    owes(:waived(:extra("Tires")), :seller, :buyer, 106.84),
  ]
  expect settlement.payments
    == [pays(:seller, :buyer, 21_500), pays(:seller, :marketplace, 2606.84)]
}

test "a repayment follows its own warranty's debts, though other parts have the same name" {
  deal = sample_deal(
    trade_in: TradeIn { agreed_value: 0, taken_by: :seller, is_resold: each(true, false) },
    extras: [warranty(price: 500, sold_by: :seller), warranty(), warranty(price: 0)],
    fees: [Fee { name: "Warranty", amount: 30, collected_by: :marketplace, status: :held }],
  )
  expect settled(deal, "hidden_damage", distance: 200).debts[1..] == [
    owes(:waived(:extra("Warranty")), :seller, :buyer, 500),
    owes(:waived(:extra("Warranty")), :seller, :buyer, 1000),
    owes(:claims_repaid(:extra("Warranty")), :seller, :marketplace, 3000),
    owes(:claims_repaid(:extra("Warranty")), :seller, :marketplace, 4000),
    owes(:paid_out(:fee("Warranty")), :marketplace, :buyer, 30),
  ]
}

// --- A loan's interest

test "a loan's interest is the last part, and is all spent" {
  settlement = settled(sample_deal(fees: [registration(:held)], loan: sample_loan), distance: 350)
  expect settlement.parts.map(part => part.item) == [:car, :fee("Registration"), :loan_interest]
  expect settlement.parts[2] == interest_of(50)
}

test "interest grows for each day after the quote runs out, and an earlier return doesn't lower it" {
  deal = sample_deal(loan: sample_loan)
  expect settled(deal, days: each(0, 9, 10), distance: 350).parts[1] == interest_of(50)
  expect settled(deal, days: 11, distance: 350).parts[1] == interest_of(54.25)

  // These 20 days include a leap day.
  stale = Loan { ..sample_loan, quote_good_through: days_after_delivery(0) }
  expect settled(sample_deal(loan: stale), days: 20, distance: 350).parts[1] == interest_of(135)
}

test "installments count toward the interest, which is listed even at zero" {
  loan = Loan { ..sample_loan, installments_paid: 400, paid_since_quote: 0, quote: 17_750 }
  expect settled(sample_deal(loan: loan), distance: 350).parts[1] == interest_of(150)
  expect settled(sample_deal(loan: Loan { ..loan, quote: 17_600 }), distance: 350).parts[1]
    == interest_of(0)
}

test "whoever misdescribed the car bears the interest, so the buyer has the down payment back" {
  deal = sample_deal(described_by: :marketplace, loan: sample_loan)
  settlement = settled(deal, "hidden_damage", days: 13, distance: 350)
  expect settlement.loan?.payoff == 18_062.75
  expect settlement.debts[1..] == [
    owes(:waived(:car), :marketplace, :buyer, 45),
    owes(:waived(:loan_interest), :marketplace, :buyer, 62.75),
    owes(:loan_repaid, :buyer, :lender, 18_062.75),
  ]
  expect settlement.payments == [
    pays(:seller, :lender, 18_062.75),
    pays(:seller, :buyer, 1892.25),
    pays(:marketplace, :buyer, 107.75),
  ]
}

// --- Paying the lender

test "the seller pays off the loan, and the buyer gets what's left of the refund" {
  settlement = settled(sample_deal(loan: sample_loan), days: each(10, 6), distance: 350)
  expect settlement.parts.size == 2
  expect settlement.parts[0].spent == 45 and settlement.parts[1] == interest_of(50)
  expect settlement.debts
    == [owes(:paid_out(:car), :seller, :buyer, 19_955), owes(:loan_repaid, :buyer, :lender, 18_050)]
  expect settlement.balances
    == Balances { buyer: 1905, seller: -19_955, marketplace: 0, lender: 18_050 }
  expect settlement.loan == LoanPayoff { payoff: 18_050, moved: 0, paid: 18_050 }
  expect settlement.payments == [pays(:seller, :lender, 18_050), pays(:seller, :buyer, 1905)]
}

test "the lender isn't paid the installments again" {
  loan = Loan { ..sample_loan, installments_paid: 400, paid_since_quote: 0, quote: 17_750 }
  expect settled(sample_deal(loan: loan), distance: 350).payments
    == [pays(:seller, :lender, 17_750), pays(:seller, :buyer, 2205)]
}

test "a buyer whose refund doesn't cover the loan pays a trader, and still gets the trade-in" {
  trade_in = TradeIn { agreed_value: 6000, taken_by: :seller, is_resold: false }
  deal = sample_deal(commission: 600, trade_in: trade_in, loan: sample_loan)
  settlement = settled(deal, distance: 350)
  expect settlement.parts[1].handed_back_to == :buyer
  expect settlement.debts.last_items(2).map(debt => debt.cause) == [:commission, :loan_repaid]
  expect settlement.payments == [
    pays(:seller, :lender, 18_050),
    pays(:buyer, :seller, 4095),
    pays(:marketplace, :seller, 600),
  ]
}

test "a loan that's already repaid leaves no debt, and its interest can still be waived" {
  loan = Loan { ..sample_loan, installments_paid: 18_020, paid_since_quote: 0, quote: 0 }
  settlement = settled(sample_deal(loan: loan), "hidden_damage", distance: 350)
  expect settlement.debts.all(debt => debt.cause != :loan_repaid)
  expect settlement.balances.lender == 0
  expect settlement.payments == [pays(:seller, :buyer, 20_020)]
}

// --- A replacement

test "the buyer tops up for a dearer replacement" {
  settlement =
    settled(sample_deal(), replacement: Replacement { price: 22_000, sold_by: :marketplace })
  expect settlement.carry == Carry { price: 22_000, carried: 20_000, top_up: 2000 }
  expect settlement.payments
    == [pays(:buyer, :marketplace, 2000), pays(:seller, :marketplace, 20_000)]
}

test "the buyer is repaid what a cheaper replacement leaves over" {
  settlement = settled(sample_deal(), replacement: Replacement { price: 15_000, sold_by: :seller })
  expect settlement.carry == Carry { price: 15_000, carried: 15_000, top_up: 0 }
  expect settlement.payments == [pays(:seller, :buyer, 5000)]
}

test "an even swap moves no money" {
  car = Replacement { price: 20_000, sold_by: :seller }
  expect settled(sample_deal(), replacement: car).payments == []
}

test "what the buyer owes on the old deal is carried too" {
  deal =
    sample_deal(trade_in: TradeIn { agreed_value: 23_000, taken_by: :seller, is_resold: false })
  settlement = settled(deal, replacement: Replacement { price: 5000, sold_by: :marketplace })
  expect settlement.parts[1].handed_back_to == :buyer
  expect settlement.carry == Carry { price: 5000, carried: -3000, top_up: 8000 }
}

test "a repayment of claims doesn't change what's carried into a replacement" {
  car = Replacement { price: 25_000, sold_by: :marketplace }
  settlement =
    settled(sample_deal(extras: [warranty()]), "hidden_damage", distance: 200, replacement: car)
  expect settlement.carry == Carry { price: 25_000, carried: 21_000, top_up: 4000 }
  expect settlement.payments
    == [pays(:buyer, :marketplace, 4000), pays(:seller, :marketplace, 24_000)]
}

test "what's carried into a replacement is what's left after the loan" {
  car = Replacement { price: 25_000, sold_by: :marketplace }
  settlement = settled(sample_deal(loan: sample_loan), distance: 350, replacement: car)
  expect settlement.carry == Carry { price: 25_000, carried: 1905, top_up: 23_095 }
  expect settlement.payments == [
    pays(:seller, :lender, 18_050),
    pays(:buyer, :marketplace, 23_095),
    pays(:seller, :marketplace, 1905),
  ]
}

test "a loan for more than the refund carries a debt, and a seller that's owed still pays it off" {
  deal = sample_deal(loan: Loan { ..sample_loan, borrowed: 22_000, quote: 22_060 })
  settlement =
    settled(deal, distance: 350, replacement: Replacement { price: 25_000, sold_by: :seller })
  expect settlement.parts[1] == interest_of(60)
  expect settlement.carry == Carry { price: 25_000, carried: -2105, top_up: 27_105 }
  expect settlement.balances.seller == 5045
  expect settlement.payments == [pays(:seller, :lender, 22_060), pays(:buyer, :seller, 27_105)]
}

// --- Moving a loan onto a replacement

test "a loan that's all moved leaves the lender nothing to be paid, and the same interest" {
  car = Replacement { price: 25_000, sold_by: :marketplace, moves_loan: true }
  settlement = settled(sample_deal(loan: sample_loan), distance: 350, replacement: car)
  expect settlement.loan == LoanPayoff { payoff: 18_050, moved: 18_050, paid: 0 }
  expect settlement.debts.map(debt => debt.cause) == [:paid_out(:car), :replacement]
  expect settlement.balances.lender == 0
  expect settlement.parts[1] == interest_of(50)
  expect settlement.carry == Carry { price: 25_000, carried: 19_955, top_up: 5045 }
  expect settlement.payments
    == [pays(:buyer, :marketplace, 5045), pays(:seller, :marketplace, 19_955)]
}

test "no more is moved than the replacement's price, and the seller pays the lender the rest" {
  car = Replacement { price: 12_000, sold_by: :seller, moves_loan: true }
  settlement = settled(sample_deal(loan: sample_loan), distance: 350, replacement: car)
  expect settlement.loan == LoanPayoff { payoff: 18_050, moved: 12_000, paid: 6050 }
  expect settlement.debts[1..]
    == [owes(:loan_repaid, :buyer, :lender, 6050), owes(:replacement, :buyer, :seller, 12_000)]
  expect settlement.carry == Carry { price: 12_000, carried: 12_000, top_up: 0 }
  expect settlement.payments == [pays(:seller, :lender, 6050), pays(:seller, :buyer, 1905)]
}

test "without a loan, moves_loan has no effect" {
  car = Replacement { price: 12_000, sold_by: :seller }
  expect settled(sample_deal(), replacement: Replacement { ..car, moves_loan: true })
    == settled(sample_deal(), replacement: car)
}

// --- Payments through the marketplace

test "a marketplace that handles the money makes the buyer's two refunds one" {
  deal = sample_deal(commission: 600)
  direct = settled(deal, distance: 350)
  expect direct.balances == Balances { buyer: 19_955, seller: -19_355, marketplace: -600 }
  expect direct.payments == [pays(:seller, :buyer, 19_355), pays(:marketplace, :buyer, 600)]
  expect settled(deal, distance: 350, policy: routing_policy) == Settlement {
    ..direct,
    payments: [pays(:seller, :marketplace, 19_355), pays(:marketplace, :buyer, 19_955)],
  }
}

test "the marketplace collects and pays even if its own balance is zero" {
  settlement = settled(sample_deal(), distance: 350, policy: routing_policy)
  expect settlement.balances.marketplace == 0
  expect settlement.payments
    == [pays(:seller, :marketplace, 19_955), pays(:marketplace, :buyer, 19_955)]
}

test "a marketplace that misdescribed the car adds the waiver to what it passes on" {
  deal = sample_deal(commission: 600, described_by: :marketplace)
  expect settled(deal, "hidden_damage", distance: 350, policy: routing_policy).payments
    == [pays(:seller, :marketplace, 19_355), pays(:marketplace, :buyer, 20_000)]
}

test "the marketplace collects from both for a replacement of its own" {
  car = Replacement { price: 25_000, sold_by: :marketplace }
  settlement =
    settled(sample_deal(commission: 600), distance: 350, replacement: car, policy: routing_policy)
  expect settlement.carry == Carry { price: 25_000, carried: 19_955, top_up: 5045 }
  expect settlement.payments
    == [pays(:buyer, :marketplace, 5045), pays(:seller, :marketplace, 19_355)]
}

test "a top-up for the seller's replacement goes through the marketplace" {
  car = Replacement { price: 25_000, sold_by: :seller }
  deal = sample_deal(commission: 600)
  expect settled(deal, distance: 350, replacement: car, policy: routing_policy).payments
    == [pays(:buyer, :marketplace, 5045), pays(:marketplace, :seller, 5645)]
}

test "a marketplace that owes both pays the buyer first" {
  car = Replacement { price: 19_500, sold_by: :seller }
  deal = sample_deal(commission: 600)
  expect settled(deal, distance: 350, replacement: car, policy: routing_policy).payments
    == [pays(:marketplace, :buyer, 455), pays(:marketplace, :seller, 145)]
}

test "a payment of nothing to or from the marketplace isn't listed" {
  car = Replacement { price: 19_955, sold_by: :seller }
  deal = sample_deal(commission: 600)
  expect settled(deal, distance: 350, replacement: car, policy: routing_policy).payments
    == [pays(:marketplace, :seller, 600)]
  expect settled(sample_deal(), distance: 350, replacement: car, policy: routing_policy).payments
    == []
}

test "the seller still pays the lender, and settles what's left with the marketplace" {
  deal = sample_deal(commission: 600, loan: sample_loan)
  expect settled(deal, distance: 350, policy: routing_policy).payments == [
    pays(:seller, :lender, 18_050),
    pays(:seller, :marketplace, 1305),
    pays(:marketplace, :buyer, 1905),
  ]
}

test "a seller that pays the lender all that it owes, or more, pays the marketplace nothing" {
  deal = sample_deal(commission: 600, loan: Loan { ..sample_loan, quote: 19_355 })
  expect settled(deal, distance: 350, policy: routing_policy).payments
    == [pays(:seller, :lender, 19_355), pays(:marketplace, :buyer, 600)]

  larger = sample_deal(commission: 600, loan: Loan { ..sample_loan, quote: 22_060 })
  expect settled(larger, distance: 350, policy: routing_policy).payments == [
    pays(:seller, :lender, 22_060),
    pays(:buyer, :marketplace, 2105),
    pays(:marketplace, :seller, 2705),
  ]
}

test "if a loan is all moved, every payment goes through the marketplace" {
  car = Replacement { price: 25_000, sold_by: :seller, moves_loan: true }
  deal = sample_deal(loan: sample_loan)
  expect settled(deal, distance: 350, replacement: car, policy: routing_policy).payments
    == [pays(:buyer, :marketplace, 5045), pays(:marketplace, :seller, 5045)]
}

// --- Amounts that are too large

test "amounts that are too large to add up are refused" {
  var deal = sample_deal()
  deal.sale.price = most
  expect settled(deal).balances.buyer == deal.sale.price

  deal.sale.commission = 0.01
  expect settled(deal) fails :too_large
}

test "claims can be too large to add up, but only if they're repaid" {
  fits = sample_deal(extras: [warranty(claims_paid: most - 20_000)])
  expect settled(fits, "hidden_damage", distance: 200).payments
    == [pays(:seller, :buyer, 21_000), pays(:seller, :marketplace, most - 21_000)]

  a_cent_more = sample_deal(extras: [warranty(claims_paid: most - 19_999.99)])
  expect settled(a_cent_more, "hidden_damage", distance: 200) fails :too_large

  blameless = sample_deal(extras: [warranty(claims_paid: most)])
  expect settled(blameless).payments == [pays(:seller, :buyer, 20_000)]

  sellers_own = sample_deal(extras: [warranty(claims_paid: most, sold_by: :seller)])
  expect settled(sellers_own, "hidden_damage", distance: 200).payments
    == [pays(:seller, :buyer, 21_000)]
}

test "a payoff or interest can be too large to add up, but the guarantee is looked at first" {
  costly = sample_deal(loan: Loan { ..sample_loan, per_day: Rate.units(Int.max_value()) })
  expect settled(costly, distance: 350).parts[1] == interest_of(50)
  expect settled(costly, days: 11, distance: 350).parts[1] == interest_of(922_337_203_685_527.59)

  // The highest rate takes 100 days to pass the most that Money holds.
  long_guarantee = Policy { ..sample_policy, max_days: 200 }
  days = each(110, 200)
  expect settled(costly, days: days, distance: 350, policy: long_guarantee) fails :too_large
  expect settled(costly, days: 201, distance: 350, policy: long_guarantee) fails :too_late(201, 200)

  overpaid = Loan { ..sample_loan, installments_paid: most - 50, paid_since_quote: 0 }
  expect settled(sample_deal(loan: overpaid), distance: 350).parts[1] == interest_of(most)

  a_cent_more = Loan { ..overpaid, quote: 18_050.01 }
  expect settled(sample_deal(loan: a_cent_more), distance: 350) fails :too_large
}

test "the debt to the lender counts toward what's too large to add up" {
  room = most - 19_955
  loan = Loan { ..sample_loan, quote: room }
  expect settled(sample_deal(loan: loan), distance: 350).payments
    == [pays(:seller, :lender, room), pays(:buyer, :seller, room - 19_955)]

  a_cent_more = Loan { ..loan, quote: room + 0.01 }
  expect settled(sample_deal(loan: a_cent_more), distance: 350) fails :too_large
}
