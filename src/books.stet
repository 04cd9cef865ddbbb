// Goes through a deal once, listing each part and posting who owes whom for it.
import ./deal { Deal, Extra, Party, Replacement, Trader, Usage }
import ./extras { excess_claims }
import ./ledger { Ledger }
import ./loan { ClosedLoan }
import ./money { Money }
import ./parts { car_part, extra_part, fee_part, interest_part, trade_in_part }
import ./policy { Policy }
import ./rules {
  adds_extras, adds_fees, credits, debts_for_parts, debts_of, is_breakdown, lists_deal, lists_spent,
  owed_by, owed_to_buyer, returns_once, total_for_extras, total_for_fees, total_for_parts,
  total_handed_back, total_paid_out, total_repaid, total_spent,
}
import ./settlement { Carry, Part }

part rules/books_methods

// Its methods are inline because calling them makes `settle` about a tenth slower.
pub data Books { spent_borne_by: Party, parts: List<Part> = [], ledger: Ledger }

// The part's holder pays out what's left of it, and whoever is to blame makes good what was spent.
inline fn Books.add(edit self, take part: Part) {
  @ledger.owe(part.holder, :buyer, part.paid_out, :paid_out(part.item))
  if @spent_borne_by != :buyer {
    @ledger.owe(@spent_borne_by, :buyer, part.spent, :waived(part.item))
  }

  @parts.push(part)
}

// Whoever is to blame also repays the other trader's claims beyond a warranty's price.
inline fn Books.repay_claims(edit self, extra: Extra) {
  if @spent_borne_by == :buyer or @spent_borne_by == extra.sold_by.party { return }
  @ledger.owe(
    @spent_borne_by,
    extra.sold_by.party,
    excess_claims(extra),
    :claims_repaid(:extra(extra.name)),
  )
}

// The parts, and every debt: first those for the parts, and then those for the deal as a whole.
pub fn post_deal(
  policy: Policy,
  deal: Deal,
  usage: Usage,
  loan: ClosedLoan?,
  replacement: Replacement?,
  spent_borne_by: Party,
) -> Books {
  spec interest = loan?.interest.units
  spec for_parts =
    total_for_parts(policy, deal, usage, interest else 0, replacement, spent_borne_by)
  spec to_lender = loan?.figures.paid else 0
  spec owing = deal.trade_in_value()
    + to_lender.units
    + (if replacement is some(car) { car.price.units } else { 0 })
  spec repaid = total_repaid(deal.extras, spent_borne_by)

  proved require spent_borne_by != :lender
  claim fails == (for_parts + owing + deal.sale.commission.units > Int.max_value())
  claim if succeeds {
    result.ledger.balances.buyer.units == owed_to_buyer(result.parts, spent_borne_by) - owing
  }

  claim if succeeds {
    is_breakdown(result.parts, policy, deal, usage, interest, replacement)
  }

  claim if succeeds { result.ledger.balances.lender == loan?.figures.paid }
  claim if succeeds {
    result.ledger.debts == debts_of(result.parts, spent_borne_by, deal, to_lender, replacement)
  }

  claim if succeeds {
    every trader: Trader {
      result.ledger.balances.of(trader.party).units
        == credits(trader, deal, replacement)
          - owed_by(trader, result.parts, spent_borne_by, repaid)
    }
  }

  var books = post_parts(policy, deal, usage, loan, replacement, spent_borne_by)

  // Prices are repaid in full, though the trade-in paid for some of them. Without this debt, the
  // buyer would get its value twice.
  if deal.trade_in is some(trade_in) {
    books.ledger.owe(:buyer, trade_in.taken_by.party, trade_in.agreed_value, :trade_in_credit)
  }

  books.ledger.owe(:marketplace, :seller, deal.sale.commission, :commission)
  if loan is some(closed) {
    books.ledger.owe(:buyer, :lender, closed.figures.paid, :loan_repaid)
  }

  if replacement is some(car) {
    books.ledger.owe(:buyer, car.sold_by.party, car.price, :replacement)
  }

  books
}

// Lists the car, the trade-in, the extras, the fees and the loan's interest, in that order, and
// posts the debts for each as it's listed.
fn post_parts(
  policy: Policy,
  deal: Deal,
  usage: Usage,
  loan: ClosedLoan?,
  replacement: Replacement?,
  spent_borne_by: Party,
) -> Books {
  spec interest = loan?.interest.units
  spec total = total_for_parts(policy, deal, usage, interest else 0, replacement, spent_borne_by)
  spec repaid = total_repaid(deal.extras, spent_borne_by)

  proved require spent_borne_by != :lender
  claim fails == (total > Int.max_value())
  claim if succeeds { result.ledger.turnover.units == total }
  claim if succeeds {
    is_breakdown(result.parts, policy, deal, usage, interest, replacement)
  }

  claim if succeeds {
    result.spent_borne_by == spent_borne_by and result.is_posted(deal, repaid)
  }

  claim if succeeds {
    result.ledger.balances.lender == if loan is none { none } else { 0 }
  }

  var books = Books { spent_borne_by, ledger: Ledger(has_lender: loan is not none) }
  books.parts.reserve(deal.extras.size + deal.fees.size + 3)  // with a car, a trade-in and interest
  books.add(car_part(policy, deal.sale, usage))
  if deal.trade_in is some(trade_in) { books.add(trade_in_part(trade_in, replacement)) }

  spec before_extras = books
  for at, extra in deal.extras {
    spec done = deal.extras[..at]

    invariant adds_extras(before_extras.parts, books.parts, done, usage)
    invariant books.is_posted(deal, total_repaid(done, spent_borne_by))
    invariant books.ledger.turnover.units
      == before_extras.ledger.turnover.units + total_for_extras(done, usage, spent_borne_by)

    prove total_for_extras(deal.extras[..at + 1], usage, spent_borne_by)
      <= total_for_extras(deal.extras, usage, spent_borne_by)
    books.add(extra_part(extra, usage))
    books.repay_claims(extra)
  }

  spec before_fees = books
  for at, fee in deal.fees {
    spec done = deal.fees[..at]

    invariant adds_fees(before_fees.parts, books.parts, done)
    invariant books.is_posted(deal, repaid)
    invariant books.ledger.turnover.units
      == before_fees.ledger.turnover.units + total_for_fees(done, spent_borne_by)

    prove total_for_fees(deal.fees[..at + 1], spent_borne_by)
      <= total_for_fees(deal.fees, spent_borne_by)
    books.add(fee_part(fee))
  }

  if loan is some(closed) { books.add(interest_part(closed.interest)) }
  prove lists_deal(books.parts, deal, interest, replacement)
  prove lists_spent(books.parts, policy, deal, usage.days, usage.distance)
  prove every part in books.parts { part.is_accounted_for() and part.is_repaid_by_trader() }
  prove if deal.trade_in is some(trade_in) { returns_once(books.parts, trade_in) }
  prove total_handed_back(books.parts, deal)
      + total_paid_out(books.parts)
      + total_spent(books.parts)
    == deal.cost() + (interest else 0) + deal.trade_in_value()
  prove 0 <= total_spent(books.parts) <= deal.cost() + (interest else 0)
  books
}

// `balance` is the buyer's, after paying for the replacement.
pub fn carry_into(car: Replacement, balance: Money) -> Carry {
  require balance.units > Int.min_value()

  top_up = max(-balance, 0)
  Carry { price: car.price, carried: car.price - top_up, top_up }
}
