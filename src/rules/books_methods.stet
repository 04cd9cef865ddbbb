// The term that's a method of the books.
part of books

// The ledger has the debts for the parts that are listed so far, and `repaid` cents of claims.
spec fn Books.is_posted(self, deal: Deal, repaid: Int) -> Bool {
  @ledger.debts == debts_for_parts(@parts, @spent_borne_by, deal)
    and @ledger.balances.buyer.units == owed_to_buyer(@parts, @spent_borne_by)
    and @ledger.turnover.units == @ledger.balances.buyer.units + repaid
    and every trader: Trader {
      @ledger.balances.of(trader.party).units == -owed_by(trader, @parts, @spent_borne_by, repaid)
    }
}
