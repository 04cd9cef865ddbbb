// Reads statements back, and checks each word and figure against the settlement.
import random
import unwind { Cover, Extra, Fee, ServicePlan, settle }
import ../samples { draw_deal, draw_policy, draw_return }

test figure {
  0            => "0.00"
  -0.05        => "-0.05"
  -100         => "-100.00"
  999.99       => "999.99"
  1000         => "1,000.00"
  -100_000     => "-100,000.00"
  1_234_567.89 => "1,234,567.89"
}

// The words on each line that isn't blank, without the padding or the commas.
fn plain_lines(text: Str) -> List<Text> {
  text.replace(",", "")
    .lines()
    .filter(line => not line.is_empty())
    .map(line => line.words().list().join(" "))
}

fn name_of(item: Item) -> Text {
  match item {
    :car => "Car"
    :trade_in => "Trade-in"
    :extra(name) => name
    :fee(name) => name
    :loan_interest => "Loan interest"
  }
}

fn expected_lines(settlement: Settlement) -> List<Text> {
  var lines: List<Text> = ["Part Value Paid out Spent Handed back to"]
  for part in settlement.parts {
    recipient: Text = if part.handed_back_to is some(party) { " {party.name}" } else { "" }
    lines.push("{name_of(part.item)} {part.value} {part.paid_out} {part.spent}{recipient}")
  }

  lines.push(match settlement.spent_borne_by {
    :buyer => "The buyer bears what's spent."
    :seller => "The seller misdescribed the car and bears what's spent."
    :marketplace => "The marketplace misdescribed the car and bears what's spent."
    :lender => panic("a lender never bears what's spent")
  })

  if settlement.debts.size > 0 { lines.push("Owed for By To Amount") }
  for debt in settlement.debts {
    cause: Text = match debt.cause {
      :paid_out(item) => "{name_of(item)} paid out"
      :waived(item) => "{name_of(item)} charge waived"
      :claims_repaid(item) => "{name_of(item)} claims repaid"
      :trade_in_credit => "Trade-in credit reversed"
      :commission => "Commission returned"
      :loan_repaid => "Loan repaid"
      :replacement => "Replacement car"
    }

    lines.push("{cause} {debt.transfer.from.name} {debt.transfer.to.name} {debt.transfer.amount}")
  }

  if settlement.loan is some(loan) {
    lines.push("Loan payoff {loan.payoff}")
    lines.push("Loan moved {loan.moved}")
    lines.push("Paid to the lender {loan.paid}")
  }

  if settlement.carry is some(carry) {
    lines.push("Replacement car {carry.price}")
    lines.push("Balance carried {carry.carried}")
    lines.push("Left to pay {carry.top_up}")
  }

  if settlement.payments.size == 0 { lines.push("Nobody has to pay anything.") }
  for payment in settlement.payments {
    lines.push("The {payment.from.name} pays the {payment.to.name} {payment.amount}")
  }

  lines
}

test "a statement says all that its settlement does, and nothing else" {
  var rng = random.new(2)
  for _ in 0..2000 {
    settlement = settle(draw_policy(edit rng), draw_deal(edit rng), draw_return(edit rng))
    expect plain_lines(statement(settlement)) == expected_lines(settlement)
  }
}

// The lines of a random statement in which an extra and a fee have this name.
fn lines_with_name(seed: u8, name: Str) -> List<Text> {
  var rng = random.new(seed)
  var deal = draw_deal(edit rng)
  cover = Cover.service(ServicePlan { visits: 2, visits_used: 1 })
  extra = Extra { name, price: 50, sold_by: :seller, cover }

  // The extra's twin sets the columns' widths, so that a name of one character never does.
  deal.extras += [extra, Extra { ..extra, name: "Twin" }]
  deal.fees.push(Fee { name, amount: 50, collected_by: :seller, status: :held })
  statement(settle(draw_policy(edit rng), deal, draw_return(edit rng))).lines().map(line => line)
}

// A control character has no width of its own, but is printed as a mark that has one.
test "a long name is printed whole, and changes only its own lines" (seed: u8, ending: Text) {
  name = "#" + each("x", "車", "\t", " ").repeat(each(200, 1000)) + ending + "#"
  printed_name = unicode.format_table([[name]], []).trim_suffix("\n")
  usual_lines = lines_with_name(seed, "#")
  lines = lines_with_name(seed, name)

  expect lines.size == usual_lines.size
  for at, usual in usual_lines {
    if usual.starts_with("#") {
      expect plain_lines(lines[at]) == plain_lines(usual.replace("#", printed_name))
    } else {
      expect lines[at] == usual
    }
  }
}

test "a label of up to 80 characters is lined up with the rest" {
  longest = "é".repeat(80)
  rows: List<List<Text>> = [["a", "1"], ["{longest}é", "2"], [longest, "3"]]
  expect labeled_table(rows, []) == "a{" ".repeat(79)}  1\n{longest}é  2\n{longest}  3\n"
}
