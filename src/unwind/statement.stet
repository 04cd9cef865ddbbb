// Writes a settlement out for people to read.
import unicode
import unwind { Carry, Cause, Debt, Item, LoanPayoff, Money, Part, Settlement, Transfer }

pub fn statement(settlement: Settlement) -> Text {
  var sections: List<Text> = [parts_table(settlement.parts), blame_line(settlement)]
  if not settlement.debts.is_empty() { sections.push(debts_table(settlement.debts)) }
  if settlement.loan is some(loan) { sections.push(loan_table(loan)) }
  if settlement.carry is some(carry) { sections.push(carry_table(carry)) }
  sections.push(payment_lines(settlement.payments))
  sections.join("\n")
}

fn figure(money: Money) -> Text { money.text().with_commas() }

fn item_label(item: Item) -> Text {
  match item {
    :car => "Car"
    :trade_in => "Trade-in"
    :extra(name) | :fee(name) => name
    :loan_interest => "Loan interest"
  }
}

fn cause_label(cause: Cause) -> Text {
  match cause {
    :paid_out(item) => "{item_label(item)}, paid out"
    :waived(item) => "{item_label(item)}, charge waived"
    :claims_repaid(item) => "{item_label(item)}, claims repaid"
    :trade_in_credit => "Trade-in credit, reversed"
    :commission => "Commission, returned"
    :loan_repaid => "Loan, repaid"
    :replacement => "Replacement car"
  }
}

// In characters. Every row is padded to the longest label that's lined up.
const max_aligned_label = 80

fn has_long_label(row: [Text]) -> Bool { row[0].char_count() > max_aligned_label }

// Lines up the rows, except that one with a long label is laid out by itself.
fn labeled_table(rows: [List<Text>], alignments: [unicode.Align]) -> Text {
  aligned = unicode.format_table(rows.filter(row => not has_long_label(row)), alignments)
  aligned_lines = aligned.lines()
  var text = "", next = 0
  for row in rows {
    if has_long_label(row) {
      text.add(unicode.format_table([row], alignments))
    } else {
      text.add("{aligned_lines[next]}\n")
      next += 1
    }
  }

  text
}

fn parts_table(parts: [Part]) -> Text {
  var rows: List<List<Text>> = [["Part", "Value", "Paid out", "Spent", "Handed back to"]]
  for part in parts {
    var row: List<Text> = [
      item_label(part.item),
      figure(part.value),
      figure(part.paid_out),
      figure(part.spent),
    ]
    if part.handed_back_to is some(party) { row.push(party.name) }
    rows.push(row)
  }

  labeled_table(rows, [:left, :right, :right, :right])
}

fn blame_line(settlement: Settlement) -> Text {
  if settlement.spent_borne_by == :buyer { return "The buyer bears what's spent.\n" }
  "The {settlement.spent_borne_by.name} misdescribed the car, and bears what's spent.\n"
}

fn debts_table(debts: [Debt]) -> Text {
  var rows: List<List<Text>> = [["Owed for", "By", "To", "Amount"]]
  for debt in debts {
    Transfer { from, to, amount } = debt.transfer
    rows.push([cause_label(debt.cause), from.name, to.name, figure(amount)])
  }

  labeled_table(rows, [:left, :left, :left, :right])
}

fn loan_table(loan: LoanPayoff) -> Text {
  rows: List<List<Text>> = [
    ["Loan payoff", figure(loan.payoff)],
    ["Loan moved", figure(loan.moved)],
    ["Paid to the lender", figure(loan.paid)],
  ]
  unicode.format_table(rows, [:left, :right])
}

fn carry_table(carry: Carry) -> Text {
  rows: List<List<Text>> = [
    ["Replacement car", figure(carry.price)],
    ["Balance carried", figure(carry.carried)],
    ["Left to pay", figure(carry.top_up)],
  ]
  unicode.format_table(rows, [:left, :right])
}

fn payment_lines(payments: [Transfer]) -> Text {
  if payments.is_empty() { return "Nobody has to pay anything.\n" }
  payments
    .map(payment => "The {payment.from.name} pays the {payment.to.name} {figure(payment.amount)}\n")
    .join("")
}
