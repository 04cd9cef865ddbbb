// These tests run the real main on a simulated machine.
import server/scenarios { CommandResult, run_command, start_command, write_file }

const policy_json: [u8] = embed "../../examples/policy.json"
const changed_mind_json: [u8] = embed "../../examples/changed-mind.json"
const changed_mind_statement: [u8] = embed "../../examples/changed-mind.txt"
const exchange_json: [u8] = embed "../../examples/exchange.json"
const exchange_statement: [u8] = embed "../../examples/exchange.txt"
const financed_json: [u8] = embed "../../examples/financed.json"
const financed_statement: [u8] = embed "../../examples/financed.txt"
const traded_down_json: [u8] = embed "../../examples/traded-down.json"
const traded_down_statement: [u8] = embed "../../examples/traded-down.txt"
const traded_down_settlement: [u8] = embed "../../examples/traded-down.settled.json"

const plain_case =
  `{"deal":{"sale":{"price":9000,"delivered_on":"2027-01-04","described_by":"seller"}},`
    + `"return":{"on":"2027-01-08","distance":350,"reason":"changed_mind"}}`

fn with_tool(scene: fn()) {
  scenarios.run(main, autostart: false, () => {
    write_file("policy", policy_json)
    scene()
  })
}

fn run_changed(original: Str, changed: Str) -> CommandResult {
  run_command("policy", input: plain_case.replace(original, changed))
}

fn failure(exit_code: u8, message: Str) -> CommandResult {
  CommandResult { exit_code, stderr: "unwind: {message}\n" }
}

test "a case is read from a file or from standard input" with scenarios {
  with_tool(() => {
    write_file("case", plain_case)
    from_file = run_command("--json policy case")
    expect from_file == run_command("--json policy", input: plain_case)
    expect from_file.stdout.words()
      .list()
      .join("")
      .contains(`"payments":[{"from":"seller","to":"buyer","amount":8955.00}]`)
  })
}

test "a refusal exits with 1, and says why" with scenarios {
  with_tool(() => {
    expect run_changed("01-08", "02-04")
      == failure(1, "refused: the car came back on day 31, and the guarantee ends on day 30")
    expect run_changed("01-08", "01-03")
      == failure(1, "refused: the return is dated before the delivery")
    expect run_changed("350", "1501")
      == failure(1, "refused: the distance driven is 1501, and the guarantee allows 1500")
    expect run_changed("changed_mind", "bored")
      == failure(1, "refused: the policy doesn't list that reason")
    expect run_changed("9000", `92233720368547758.07,"commission":1000`)
      == failure(1, "refused: the amounts are too large to add up")
  })
}

test "input that makes no sense exits with 2, and says where" with scenarios {
  with_tool(() => {
    expect run_command("missing") == failure(2, `"missing": no such file or folder`)
    expect run_changed("9000", "-1")
      == failure(2, `in the case: "deal.sale.price": can't be negative`)
  })
}

test "a mistake in the arguments exits with 2" with scenarios {
  arguments = each("", "--jsn policy", "policy case extra")
  with_tool(() => {
    outcome = run_command(arguments)
    expect outcome.exit_code == 2 and outcome.stdout == ""
    expect outcome.stderr.ends_with("(see --help)\n")
  })
}

test "a settlement that nobody is left to read exits with 3" with scenarios {
  arguments = each("policy", "--json policy")
  with_tool(() => {
    tool = start_command(arguments)
    tool.close_output()
    tool.type_text(plain_case)
    tool.close_input()
    expect tool.wait_for_exit(5s) == 3
    expect tool.stderr().starts_with("unwind: the output is incomplete: ")
  })
}

test "each example prints the statement that's beside it" with scenarios {
  with_tool(() => {
    write_file("changed-mind", changed_mind_json)
    write_file("exchange", exchange_json)
    write_file("financed", financed_json)
    write_file("traded-down", traded_down_json)
    expect run_command("policy changed-mind")
      == CommandResult { stdout: changed_mind_statement.utf8_lossy() }
    expect run_command("policy exchange")
      == CommandResult { stdout: exchange_statement.utf8_lossy() }
    expect run_command("policy financed")
      == CommandResult { stdout: financed_statement.utf8_lossy() }
    expect run_command("policy traded-down")
      == CommandResult { stdout: traded_down_statement.utf8_lossy() }
  })
}

// Other programs read these names. Apart from a loan's, this example has every field, and every
// cause of a debt but the one in the next test.
test "--json prints the whole settlement" with scenarios {
  with_tool(() => {
    expect run_command("--json policy", input: traded_down_json)
      == CommandResult { stdout: traded_down_settlement.utf8_lossy() }
  })
}

test "repaid claims are named in the statement and in the JSON" with scenarios {
  input = `{"deal":{"sale":{"price":20000,"delivered_on":"2027-01-04","described_by":"seller"},`
    + `"extras":[{"name":"Warranty","price":1000,"sold_by":"marketplace",`
    + `"cover":{"type":"warranty","term_days":730,"claims_paid":4000}}]},`
    + `"return":{"on":"2027-01-14","distance":200,"reason":"hidden_damage"}}`
  with_tool(() => {
    expect run_command("policy", input: input).stdout.lines().last_items(7) == [
      "Owed for                 By      To              Amount",
      "Car, paid out            seller  buyer        20,000.00",
      "Warranty, charge waived  seller  buyer         1,000.00",
      "Warranty, claims repaid  seller  marketplace   3,000.00",
      "",
      "The seller pays the buyer 21,000.00",
      "The seller pays the marketplace 3,000.00",
    ]
    expect run_command("--json policy", input: input).stdout
      .words()
      .list()
      .join("")
      .contains(
        `{"cause":{"claims_repaid":{"extra":"Warranty"}},`
          + `"transfer":{"from":"seller","to":"marketplace","amount":3000.00}}`
      )
  })
}

test "--json keeps empty lists, and leaves out the carry if there's no replacement" with scenarios {
  with_tool(() => {
    output = run_command("--json policy", input: plain_case.replace("9000", "45")).stdout
    expect output.words().list().join("")
      == `{"parts":[{"item":"car","value":45.00,"holder":"seller","handed_back_to":"seller",`
        + `"paid_out":0.00,"spent":45.00}],"spent_borne_by":"buyer","debts":[],`
        + `"balances":{"buyer":0.00,"seller":0.00,"marketplace":0.00},"payments":[]}`
  })
}

test "a statement says so when no money moves" with scenarios {
  with_tool(() => {
    expect run_changed("9000", "45").stdout
      .ends_with("what's spent.\n\nNobody has to pay anything.\n")
  })
}

test "a name can't add a line to the statement" with scenarios {
  with_tool(() => {
    forged = exchange_json.utf8_lossy().replace("Registration", `\nThe seller pays the buyer 1.00`)
    lines = run_command("policy", input: forged).stdout.count("\n")
    expect lines == exchange_statement.utf8_lossy().count("\n")
  })
}

// Each of these spoils the example in one place.
table Mistake     | original: Str | changed: Str | message: Str {
  part_of_a_cent  | "20000"       | "20000.001"  | "must have at most 2 digits after the point"
  huge_price      | "20000"       | "1e30"       | "is out of range"
  high_commission | "20000"       | "599.99"     | "the commission is more than the price"
  no_term         | "730"         | "0"          | "must be at least 1"
  extra_visits    | `used": 1`    | `used": 5`   | "more visits were used than the plan has"
  high_recovery   | "120"         | "300.01"     | "more is recoverable than the fee's amount"
  misspelled      | "trade_in"    | "tradein"    | "tradein isn't allowed here"
  no_such_day     | "01-16"       | "02-30"      | "must be a date"
  driven_backward | "650"         | "-1"         | "can't be negative"
}

test "a deal that can't be right isn't settled" with scenarios {
  mistake = each(Mistake.all)
  with_tool(() => {
    input = changed_mind_json.utf8_lossy().replace(mistake.original, mistake.changed)
    outcome = run_command("policy", input: input)
    expect outcome.exit_code == 2 and outcome.stdout == ""
    expect outcome.stderr.contains(mistake.message)
  })
}

// Runs the traded-down example with one field set to other JSON, or left out if that's none. The
// path is written as in an error message, and the policy's fields are the ones with no dot.
fn run_with_field(path: Str, value: Str?) -> CommandResult {
  var policy = parsed(policy_json), case = parsed(traded_down_json)
  edit file = if path.contains(".") { case } else { policy }
  dotted = path.replace("[", ".").replace("]", "")
  steps = dotted.split('.').list()
  if value is some(text) {
    expect file.put_at(steps, parsed(text))
  } else {
    expect file.remove_at(steps) is not none
  }

  write_file("policy", policy.json())
  run_command("policy", input: case.json())
}

fn parsed(text: [u8]) -> json.Tree {
  json.Tree.read_json(text.utf8_lossy()) else panic("that's JSON")
}

fn bad_field(path: Str, problem: Str) -> CommandResult {
  file = if path.contains(".") { "case" } else { "policy" }
  failure(2, "in the {file}: \"{path}\": {problem}")
}

// A default for any of these would settle a deal on a guess.
test "a field that decides who gets what can't be left out" with scenarios {
  path = each(
    "max_days",
    "free_distance",
    "distance_rate",
    "reasons",
    "deal.sale.price",
    "deal.sale.delivered_on",
    "deal.sale.described_by",
    "deal.trade_in.agreed_value",
    "deal.trade_in.taken_by",
    "deal.trade_in.is_resold",
    "deal.extras[0].price",
    "deal.extras[0].sold_by",
    "deal.extras[0].cover",
    "deal.extras[0].cover.term_days",
    "deal.extras[1].cover.visits",
    "deal.extras[1].cover.visits_used",
    "deal.fees[0].amount",
    "deal.fees[0].collected_by",
    "deal.fees[0].status",
    "deal.fees[0].status.recoverable",
    "return.on",
    "return.distance",
    "return.reason",
    "return.replacement.price",
    "return.replacement.sold_by",
  )
  with_tool(() => {
    expect run_with_field(path, none) == bad_field(path, "is needed")
  })
}

test "no amount, rate or count can be negative" with scenarios {
  path = each(
    "max_days",
    "max_distance",
    "free_distance",
    "distance_rate",
    "deal.sale.price",
    "deal.sale.commission",
    "deal.trade_in.agreed_value",
    "deal.extras[0].price",
    "deal.extras[0].cover.claims_paid",
    "deal.extras[1].cover.visits_used",
    "deal.fees[0].amount",
    "deal.fees[0].status.recoverable",
    "return.distance",
    "return.replacement.price",
  )
  with_tool(() => {
    expect run_with_field(path, "-1") == bad_field(path, "can't be negative")
  })
}

test "a misspelled field of the policy isn't ignored" with scenarios {
  with_tool(() => {
    write_file("policy", policy_json.utf8_lossy().replace("max_distance", "max_distnce"))
    outcome = run_command("policy", input: plain_case)
    expect outcome.exit_code == 2 and outcome.stdout == ""
    expect outcome.stderr.contains("max_distnce isn't allowed here")
  })
}

test "a share can be all of its whole" with scenarios {
  with_tool(() => {
    expect run_with_field("deal.sale.commission", "9000").exit_code == 0
    expect run_with_field("deal.extras[1].cover.visits_used", "3").exit_code == 0
    expect run_with_field("deal.fees[0].status.recoverable", "250").exit_code == 0
  })
}

test "one long name doesn't multiply the size of the statement" with scenarios {
  with_tool(() => {
    input = traded_down_json.utf8_lossy().replace("Title", "x".repeat(10_000))

    // The name is on two lines: its part's and its debt's.
    expect run_command("policy", input: input).stdout.size <= traded_down_statement.size + 20_000
  })
}

const financed_case =
  `{"deal":{"sale":{"price":20000,"delivered_on":"2027-01-04","described_by":"seller"},`
    + `"loan":{"borrowed":18000,"quote":18050,"quote_good_through":"2027-01-14","per_day":4.25}},`
    + `"return":{"on":"2027-01-14","distance":350,"reason":"changed_mind"}}`

fn run_financed(original: Str, changed: Str) -> CommandResult {
  run_command("policy", input: financed_case.replace(original, changed))
}

test "a loan's quote and installments have to cover what was borrowed" with scenarios {
  with_tool(() => {
    expect run_financed("18050", `17600,"installments_paid":400,"paid_since_quote":0`).exit_code
      == 0
    expect run_financed("18050", `17599.99,"installments_paid":400,"paid_since_quote":0`)
      == bad_field("deal.loan", "the quote and the installments add up to less than was borrowed")
  })
}

test "a loan whose amounts can't be added up is refused, and isn't bad input" with scenarios {
  most = "92233720368547758.07"
  with_tool(() => {
    expect run_financed("18050", "{most},\"installments_paid\":{most},\"paid_since_quote\":0")
      == failure(1, "refused: the amounts are too large to add up")
  })
}

test "a loan needs every field but its installments" with scenarios {
  field = each("borrowed", "quote", "quote_good_through", "per_day")
  with_tool(() => {
    var case = parsed(financed_case)
    expect case.remove_at(["deal", "loan", field]) is not none
    expect run_command("policy", input: case.json()) == bad_field("deal.loan.{field}", "is needed")
  })
}

test "no amount of a loan can be negative" with scenarios {
  field = each("borrowed", "installments_paid", "paid_since_quote", "quote", "per_day")
  with_tool(() => {
    var case = parsed(financed_case)
    expect case.put_at(["deal", "loan", field], parsed("-0.01"))
    expect run_command("policy", input: case.json())
      == bad_field("deal.loan.{field}", "can't be negative")
  })
}

test "--json has the lender's balance and the loan's payoff" with scenarios {
  with_tool(() => {
    expect run_command("--json policy", input: financed_case).stdout.words().list().join("")
      == `{"parts":[{"item":"car","value":20000.00,"holder":"seller","handed_back_to":"seller",`
        + `"paid_out":19955.00,"spent":45.00},{"item":"loan_interest","value":50.00,`
        + `"holder":"lender","paid_out":0.00,"spent":50.00}],"spent_borne_by":"buyer",`
        + `"debts":[{"cause":{"paid_out":"car"},`
        + `"transfer":{"from":"seller","to":"buyer","amount":19955.00}},{"cause":"loan_repaid",`
        + `"transfer":{"from":"buyer","to":"lender","amount":18050.00}}],`
        + `"balances":{"buyer":1905.00,"seller":-19955.00,"marketplace":0.00,"lender":18050.00},`
        + `"payments":[{"from":"seller","to":"lender","amount":18050.00},`
        + `{"from":"seller","to":"buyer","amount":1905.00}],`
        + `"loan":{"payoff":18050.00,"moved":0.00,"paid":18050.00}}`
  })
}

const commissioned_case =
  `{"deal":{"sale":{"price":20000,"commission":600,"delivered_on":"2027-01-04",`
    + `"described_by":"seller"}},`
    + `"return":{"on":"2027-01-14","distance":350,"reason":"changed_mind"}}`

// Runs a case with the policy's `through_marketplace` set to this JSON.
fn run_with_setting(
  value: Str,
  input: Str = commissioned_case,
  arguments: Str = "routing",
) -> CommandResult {
  var policy = parsed(policy_json)
  expect policy.put_at(["through_marketplace"], parsed(value))
  write_file("routing", policy.json())
  run_command(arguments, input: input)
}

test "through_marketplace changes only the payments, and is off by default" with scenarios {
  direct = "The seller pays the buyer 19,355.00\nThe marketplace pays the buyer 600.00\n"
  routed = "The seller pays the marketplace 19,355.00\nThe marketplace pays the buyer 19,955.00\n"
  with_tool(() => {
    usual = run_command("policy", input: commissioned_case)
    expect usual.stdout.ends_with("\n\n{direct}")
    expect run_with_setting("false") == usual
    expect run_with_setting("true")
      == CommandResult { stdout: usual.stdout.replace(direct, routed) }
  })
}

test "--json lists payments through the marketplace as it does any others" with scenarios {
  with_tool(() => {
    output = run_with_setting("true", arguments: "--json routing").stdout
    expect output.words()
      .list()
      .join("")
      .ends_with(
        `"balances":{"buyer":19955.00,"seller":-19355.00,"marketplace":-600.00},`
          + `"payments":[{"from":"seller","to":"marketplace","amount":19355.00},`
          + `{"from":"marketplace","to":"buyer","amount":19955.00}]}`
      )
  })
}

test "a statement says so when no money goes through the marketplace" with scenarios {
  even_swap = commissioned_case
    .replace(`"commission":600,`, "")
    .replace(`"reason"`, `"replacement":{"price":19955,"sold_by":"seller"},"reason"`)
  with_tool(() => {
    expect run_with_setting("true", even_swap).stdout.ends_with("\n\nNobody has to pay anything.\n")
  })
}

test "through_marketplace can only be true or false" with scenarios {
  value = each(`"yes"`, `"true"`, "1", "0", "null", "[]")
  problem = if value == "null" { "is null" } else { "must be true or false" }
  with_tool(() => {
    expect run_with_setting(value) == bad_field("through_marketplace", problem)
  })
}

// A financed deal with a commission, whose car comes back ten days after its quote ran out. Each
// change sets the field at a dotted path to other JSON.
fn late_case(changes: [(Str, Str)]) -> Text {
  var case = parsed(financed_case)
  expect case.put_at(["deal", "sale", "commission"], parsed("600"))
  expect case.put_at(["return", "on"], parsed(`"2027-01-24"`))
  for (path, value) in changes { expect case.put_at(path.split('.').list(), parsed(value)) }
  case.json()
}

fn run_late(changes: [(Str, Str)]) -> CommandResult {
  run_command("policy", input: late_case(changes))
}

fn installments(paid: Str, since_quote: Str) -> List<(Str, Str)> {
  [("deal.loan.installments_paid", paid), ("deal.loan.paid_since_quote", since_quote)]
}

// A statement's lines without their padding.
fn lines_of(outcome: CommandResult) -> List<Text> {
  expect outcome.exit_code == 0 and outcome.stderr == ""
  outcome.stdout.lines().map(line => line.words().list().join(" "))
}

fn expect_loan(outcome: CommandResult, payoff: Str, interest: Str) {
  expect lines_of(outcome).has("Loan payoff {payoff}")
  expect lines_of(outcome).has("Loan interest {interest} 0.00 {interest}")
}

fn payments_of(outcome: CommandResult) -> List<Text> {
  lines_of(outcome).filter(line => line.contains(" pays "))
}

test "an installment that was paid since the quote comes off the payoff" with scenarios {
  with_tool(() => {
    outcome = run_late(installments("400", "400"))
    expect_loan(outcome, payoff: "17,692.50", interest: "92.50")
    expect payments_of(outcome) == [
      "The seller pays the lender 17,692.50",
      "The seller pays the buyer 1,662.50",
      "The marketplace pays the buyer 600.00",
    ]
  })
}

test "a loan with installments has to say how much was paid since the quote" with scenarios {
  with_tool(() => {
    needed = bad_field("deal.loan", "paid_since_quote is needed if any installments were paid")
    expect run_late([("deal.loan.installments_paid", each("400", "0.01"))]) == needed
    expect run_late(installments("400", "null")) == needed
  })
}

test "an installment that the quote already counts doesn't come off the payoff" with scenarios {
  with_tool(() => {
    expect_loan(run_late(installments("400", "0")), payoff: "18,092.50", interest: "492.50")
  })
}

test "a loan with no installments needn't say what was paid since the quote" with scenarios {
  with_tool(() => {
    outcome = run_late([])
    expect_loan(outcome, payoff: "18,092.50", interest: "92.50")
    expect run_late([("deal.loan.installments_paid", "0")]) == outcome
    expect run_late([("deal.loan.paid_since_quote", each("0", "null"))]) == outcome
  })
}

test "what was paid since the quote is a part of the installments" with scenarios {
  with_tool(() => {
    too_much = bad_field("deal.loan", "paid_since_quote is more than installments_paid")
    expect run_late(installments("400", "400.01")) == too_much
    expect run_late([("deal.loan.paid_since_quote", "0.01")]) == too_much
    expect run_late(installments("400", "-1"))
      == bad_field("deal.loan.paid_since_quote", "can't be negative")
  })
}

test "the whole quote can have been paid since it was given, but no more" with scenarios {
  misdescribed: List<(Str, Str)> = [
    ("return.on", `"2027-01-14"`),
    ("return.reason", `"hidden_damage"`),
  ]
  with_tool(() => {
    outcome = run_late(misdescribed + installments("18050", "18050"))
    expect_loan(outcome, payoff: "0.00", interest: "50.00")
    expect payments_of(outcome)
      == ["The seller pays the buyer 19,450.00", "The marketplace pays the buyer 600.00"]
    expect run_late(misdescribed + installments("18050.01", "18050.01"))
      == bad_field("deal.loan", "paid_since_quote is more than the quote")
  })
}

test "an installment since the quote doesn't help to cover what was borrowed" with scenarios {
  changes = installments("800", "400") + [("return.on", `"2027-01-14"`)]
  with_tool(() => {
    outcome = run_late(changes + [("deal.loan.quote", "17600")])
    expect_loan(outcome, payoff: "17,200.00", interest: "0.00")
    expect run_late(changes + [("deal.loan.quote", "17599.99")]) == bad_field(
      "deal.loan",
      "the quote and the installments, less paid_since_quote, add up to less than was borrowed",
    )
  })
}

test "an installment since the quote isn't moved onto a replacement" with scenarios {
  car = `{"price":17800,"sold_by":"seller","moves_loan":true}`
  with_tool(() => {
    input = late_case(installments("400", "400") + [("return.replacement", car)])
    expect lines_of(run_with_setting("true", input)).last_items(10) == [
      "Loan payoff 17,692.50",
      "Loan moved 17,692.50",
      "Paid to the lender 0.00",
      "",
      "Replacement car 17,800.00",
      "Balance carried 17,800.00",
      "Left to pay 0.00",
      "",
      "The seller pays the marketplace 1,555.00",
      "The marketplace pays the buyer 2,155.00",
    ]
  })
}

fn run_with_quote_through(date: Str) -> CommandResult {
  run_late([("deal.loan.quote_good_through", json.quote(date))])
}

test "a quote that ran out before the day of delivery is bad input" with scenarios {
  date = each("2026-01-14", "2027-01-03")
  with_tool(() => {
    expect run_with_quote_through(date)
      == failure(2, `in the case: "deal": the loan's quote ran out before the day of delivery`)
  })
}

test "a quote can be good through the day of delivery, or any later day" with scenarios {
  with_tool(() => {
    expect_loan(run_with_quote_through("2027-01-04"), payoff: "18,135.00", interest: "135.00")
    expect_loan(run_with_quote_through("9999-12-31"), payoff: "18,050.00", interest: "50.00")
  })
}

fn run_with_per_day(value: Str) -> CommandResult { run_late([("deal.loan.per_day", value)]) }

test "daily interest can have four decimal places, and its total is rounded up" with scenarios {
  with_tool(() => {
    outcome = run_with_per_day("4.2466")
    expect_loan(outcome, payoff: "18,092.47", interest: "92.47")
    expect payments_of(outcome) == [
      "The seller pays the lender 18,092.47",
      "The seller pays the buyer 1,262.53",
      "The marketplace pays the buyer 600.00",
    ]
    expect_loan(run_with_per_day(each("4.2401", "4.241")), payoff: "18,092.41", interest: "92.41")
    expect run_with_per_day("4.24661")
      == bad_field("deal.loan.per_day", "must have at most 4 digits after the point")
  })
}

type DaysLate = Int where 0 <= it <= 17

// The lender's books are in hundredths of a cent.
test "any daily rate closes the loan, with under a cent to spare" (
  per_day: u32,
  days_late: DaysLate,
) with scenarios {
  owed = 18_050 * 10_000 + Int(per_day) * days_late
  with_tool(() => {
    input = late_case([
      ("deal.loan.per_day", "{per_day / 10_000}.{Int(per_day % 10_000).zero_pad(4)}"),
      ("return.on", json.quote("2027-01-{14 + days_late}")),
    ])
    outcome = run_command("--json policy", input: input)
    expect outcome.exit_code == 0

    answer = parsed(outcome.stdout)
    payment = answer.at("payments").item(0)
    expect payment.at("to").text() == "lender"
    expect owed <= payment.at("amount").decimal(0, Int.max_value(), places: 4) < owed + 100
  })
}

test "a policy has to give its limit on distance, or null for none" with scenarios {
  input = commissioned_case.replace("350", "40000").replace("changed_mind", "hidden_damage")
  with_tool(() => {
    expect run_command("policy", input: input)
      == failure(1, "refused: the distance driven is 40000, and the guarantee allows 1500")

    write_file("policy", policy_json.utf8_lossy().replace(`"max_distance": 1500,`, ""))
    expect run_command("policy", input: input) == bad_field("max_distance", "is needed")

    write_file("policy", policy_json.utf8_lossy().replace("1500", "null"))
    expect payments_of(run_command("policy", input: input))
      == ["The seller pays the buyer 19,400.00", "The marketplace pays the buyer 600.00"]
  })
}
