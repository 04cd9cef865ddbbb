// These tests run the real main on a simulated machine.
import server/scenarios { CommandResult, run_command, start_command, write_file }

const policy_json: [u8] = embed "../../examples/policy.json"
const changed_mind_json: [u8] = embed "../../examples/changed-mind.json"
const changed_mind_statement: [u8] = embed "../../examples/changed-mind.txt"
const exchange_json: [u8] = embed "../../examples/exchange.json"
const exchange_statement: [u8] = embed "../../examples/exchange.txt"
const financed_json: [u8] = embed "../../examples/financed.json"
const financed_statement: [u8] = embed "../../examples/financed.txt"
const traded_down_json: [u8] = embed "../../examples/traded-down.json"
const traded_down_statement: [u8] = embed "../../examples/traded-down.txt"
const traded_down_settlement: [u8] = embed "../../examples/traded-down.settled.json"

// The car comes back on day 20. The policy leaves 250 of the distance free, and charges
// 100 * 0.45 = 45.00 for the rest.
const sample_case = `{"deal":{"sale":{"price":20000,"commission":600,"delivered_on":"2027-01-04",`
  + `"described_by":"seller"}},`
  + `"return":{"on":"2027-01-24","distance":350,"reason":"changed_mind"}}`

// The most that Money holds.
const most = "92233720368547758.07"

// Sets one field to other JSON, or leaves it out if that's none. The path is written as in an error
// message, and may be one of the case's or one of the policy's.
data Change { path: Text, value: Text? }

fn set(path: Str, value: Str) -> Change { Change { path, value } }
fn without(path: Str) -> Change { Change { path, value: none } }
fn is_in_case(path: Str) -> Bool { path.starts_with("deal") or path.starts_with("return") }

// Its quote runs out ten days before the sample case's return, which adds 10 * 4.25 = 42.50.
const add_loan = set(
  "deal.loan",
  `{"borrowed":18000,"quote":18050,"quote_good_through":"2027-01-14","per_day":4.25}`,
)

const return_within_quote = set("return.on", `"2027-01-14"`)
const misdescribed = set("return.reason", `"hidden_damage"`)
const through_marketplace = set("through_marketplace", "true")

fn installments(paid: Str, since_quote: Str) -> List<Change> {
  [set("deal.loan.installments_paid", paid), set("deal.loan.paid_since_quote", since_quote)]
}

fn with_tool(scene: fn()) {
  scenarios.run(main, autostart: false, () => {
    write_file("policy", policy_json)
    scene()
  })
}

// Runs the command on the example policy and a case, with these changes made to them in order.
fn run_case(changes: [Change], base: [u8] = sample_case, flags: Str = "") -> CommandResult {
  var policy = parsed(policy_json), case = parsed(base)
  for change in changes {
    edit file = if is_in_case(change.path) { case } else { policy }
    dotted = change.path.replace("[", ".").replace("]", "")
    steps = dotted.split('.').list()
    if change.value is some(text) {
      expect file.put_at(steps, parsed(text))
    } else {
      expect file.remove_at(steps) is not none
    }
  }

  write_file("changed-policy", policy.json())
  run_command("{flags} changed-policy", input: case.json())
}

fn parsed(text: [u8]) -> json.Tree {
  json.Tree.read_json(text.utf8_lossy()) else panic("that's JSON")
}

fn failure(exit_code: u8, message: Str) -> CommandResult {
  CommandResult { exit_code, stderr: "unwind: {message}\n" }
}

fn bad_field(path: Str, problem: Str) -> CommandResult {
  file = if is_in_case(path) { "case" } else { "policy" }
  failure(2, "in the {file}: \"{path}\": {problem}")
}

// What --json printed, without its spaces and line breaks.
fn json_of(outcome: CommandResult) -> Text {
  expect outcome.exit_code == 0 and outcome.stderr == ""
  parsed(outcome.stdout).json()
}

// A statement's lines without their padding.
fn lines_of(outcome: CommandResult) -> List<Text> {
  expect outcome.exit_code == 0 and outcome.stderr == ""
  outcome.stdout.lines().map(line => line.words().list().join(" "))
}

fn payments_of(outcome: CommandResult) -> List<Text> {
  lines_of(outcome).filter(line => line.contains(" pays "))
}

fn expect_loan(outcome: CommandResult, payoff: Str, interest: Str) {
  expect lines_of(outcome).has("Loan payoff {payoff}")
  expect lines_of(outcome).has("Loan interest {interest} 0.00 {interest}")
}

// --- Arguments, input and exit codes

test "a case is read from a file or from standard input" with scenarios {
  with_tool(() => {
    write_file("case", sample_case)
    from_file = run_command("--json policy case")
    expect from_file == run_command("--json policy", input: sample_case)
    expect json_of(from_file).contains(
      `"payments":[{"from":"seller","to":"buyer","amount":19355.00},`
        + `{"from":"marketplace","to":"buyer","amount":600.00}]`
    )
  })
}

test "a mistake in the arguments exits with 2" with scenarios {
  arguments = each("", "--jsn policy", "policy case extra")
  with_tool(() => {
    outcome = run_command(arguments)
    expect outcome.exit_code == 2 and outcome.stdout == ""
    expect outcome.stderr.ends_with("(see --help)\n")
  })
}

test "a refusal exits with 1, and says why" with scenarios {
  with_tool(() => {
    expect run_case([set("return.on", `"2027-02-04"`)])
      == failure(1, "refused: the car came back on day 31, and the guarantee ends on day 30")
    expect run_case([set("return.on", `"2027-01-03"`)])
      == failure(1, "refused: the return is dated before the delivery")
    expect run_case([set("return.distance", "1501")])
      == failure(1, "refused: the distance driven is 1501, and the guarantee allows 1500")
    expect run_case([set("return.reason", `"bored"`)])
      == failure(1, "refused: the policy doesn't list that reason")
    expect run_case([set("deal.sale.price", most)])
      == failure(1, "refused: the amounts are too large to add up")
  })
}

test "bad input is reported first, and then the reason, the date and the distance" with scenarios {
  far = set("return.distance", "1501")
  late = set("return.on", `"2027-02-04"`)
  early = set("return.on", `"2027-01-03"`)
  bored = set("return.reason", `"bored"`)
  stale = set("deal.loan.quote_good_through", `"2027-01-03"`)
  with_tool(() => {
    expect run_case([add_loan, far, late])
      == failure(1, "refused: the car came back on day 31, and the guarantee ends on day 30")
    expect run_case([add_loan, far, early])
      == failure(1, "refused: the return is dated before the delivery")
    expect run_case([add_loan, far, late, bored])
      == failure(1, "refused: the policy doesn't list that reason")
    expect run_case([add_loan, far, late, bored, stale])
      == bad_field("deal", "the loan's quote ran out before the day of delivery")
  })
}

test "input that makes no sense exits with 2, and says where" with scenarios {
  with_tool(() => {
    expect run_command("missing") == failure(2, `"missing": no such file or folder`)
    expect run_case([set("deal.sale.price", "-1")])
      == failure(2, `in the case: "deal.sale.price": can't be negative`)
  })
}

test "a settlement that nobody is left to read exits with 3" with scenarios {
  arguments = each("policy", "--json policy")
  with_tool(() => {
    tool = start_command(arguments)
    tool.close_output()
    tool.type_text(sample_case)
    tool.close_input()
    expect tool.wait_for_exit(5s) == 3
    expect tool.stderr().starts_with("unwind: the output is incomplete: ")
  })
}

// --- The statement

test "each example prints the statement that's beside it" with scenarios {
  with_tool(() => {
    write_file("changed-mind", changed_mind_json)
    write_file("exchange", exchange_json)
    write_file("financed", financed_json)
    write_file("traded-down", traded_down_json)
    expect run_command("policy changed-mind")
      == CommandResult { stdout: changed_mind_statement.utf8_lossy() }
    expect run_command("policy exchange")
      == CommandResult { stdout: exchange_statement.utf8_lossy() }
    expect run_command("policy financed")
      == CommandResult { stdout: financed_statement.utf8_lossy() }
    expect run_command("policy traded-down")
      == CommandResult { stdout: traded_down_statement.utf8_lossy() }
  })
}

test "a statement says so when no money moves" with scenarios {
  with_tool(() => {
    expect run_case([without("deal.sale.commission"), set("deal.sale.price", "45")]).stdout
      .ends_with("what's spent.\n\nNobody has to pay anything.\n")
  })
}

test "a name can't add a line to the statement" with scenarios {
  forged = set("deal.fees[0].name", `"\nThe seller pays the buyer 1.00"`)
  with_tool(() => {
    lines = run_case([forged], exchange_json).stdout.count("\n")
    expect lines == exchange_statement.utf8_lossy().count("\n")
  })
}

test "one long name doesn't multiply the size of the statement" with scenarios {
  long_name = set("deal.fees[1].name", json.quote("x".repeat(10_000)))
  with_tool(() => {
    // The name is on two lines: its part's and its debt's.
    expect run_case([long_name], traded_down_json).stdout.size
      <= traded_down_statement.size + 20_000
  })
}

test "repaid claims are named in the statement and in the JSON" with scenarios {
  warranty = `{"name":"Warranty","price":1000,"sold_by":"marketplace",`
    + `"cover":{"type":"warranty","term_days":730,"claims_paid":4000}}`
  changes = [
    without("deal.sale.commission"),
    set("deal.extras", "[{warranty}]"),
    set("return.distance", "200"),
    misdescribed,
  ]
  with_tool(() => {
    expect run_case(changes).stdout.lines().last_items(7) == [
      "Owed for                 By      To              Amount",
      "Car, paid out            seller  buyer        20,000.00",
      "Warranty, charge waived  seller  buyer         1,000.00",
      "Warranty, claims repaid  seller  marketplace   3,000.00",
      "",
      "The seller pays the buyer 21,000.00",
      "The seller pays the marketplace 3,000.00",
    ]
    expect json_of(run_case(changes, flags: "--json")).contains(
      `{"cause":{"claims_repaid":{"extra":"Warranty"}},`
        + `"transfer":{"from":"seller","to":"marketplace","amount":3000.00}}`
    )
  })
}

test "a fee that's named like a loan's interest is a part of its own" with scenarios {
  fee = `{"name":"Loan interest","amount":30,"collected_by":"marketplace","status":{"type":"held"}}`
  changes = [add_loan, set("deal.fees", "[{fee}]")]
  with_tool(() => {
    outcome = run_case(changes)
    expect lines_of(outcome)[2..5]
      == ["Loan interest 30.00 30.00 0.00", "Loan interest 92.50 0.00 92.50", ""]
    expect payments_of(outcome) == [
      "The seller pays the lender 18,092.50",
      "The seller pays the buyer 1,262.50",
      "The marketplace pays the buyer 630.00",
    ]

    answer = json_of(run_case(changes, flags: "--json"))
    expect answer.contains(`{"item":{"fee":"Loan interest"},"value":30.00,`)
    expect answer.contains(`{"item":"loan_interest","value":92.50,`)
  })
}

test "a deal with every kind of part is settled in one statement" with scenarios {
  sellers_warranty = `{"name":"Warranty","price":730,"sold_by":"seller",`
    + `"cover":{"type":"warranty","term_days":730}}`
  marketplaces_warranty = `{"name":"Warranty","price":1000,"sold_by":"marketplace",`
    + `"cover":{"type":"warranty","term_days":730,"claims_paid":4000}}`
  fee = `{"name":"Registration","amount":300,"collected_by":"seller",`
    + `"status":{"type":"passed_on","recoverable":120}}`
  changes = [
    misdescribed,
    through_marketplace,
    add_loan,
    set("deal.loan.per_day", "4.2466"),
    set("deal.trade_in", `{"agreed_value":6000,"taken_by":"marketplace","is_resold":false}`),
    set("deal.extras", "[{sellers_warranty},{marketplaces_warranty}]"),
    set("deal.fees", "[{fee}]"),
    set("return.replacement", `{"price":12000,"sold_by":"seller","moves_loan":true}`),
  ]
  with_tool(() => {
    expect lines_of(run_case(changes + installments("400", "400"))) == [
      "Part Value Paid out Spent Handed back to",
      "Car 20,000.00 19,955.00 45.00 seller",
      "Trade-in 6,000.00 0.00 0.00 buyer",
      "Warranty 730.00 710.00 20.00",
      "Warranty 1,000.00 0.00 1,000.00",
      "Registration 300.00 120.00 180.00",
      "Loan interest 92.47 0.00 92.47",
      "",
      "The seller misdescribed the car, and bears what's spent.",
      "",
      "Owed for By To Amount",
      "Car, paid out seller buyer 19,955.00",
      "Car, charge waived seller buyer 45.00",
      "Warranty, paid out seller buyer 710.00",
      "Warranty, charge waived seller buyer 20.00",
      "Warranty, charge waived seller buyer 1,000.00",
      "Warranty, claims repaid seller marketplace 3,000.00",
      "Registration, paid out seller buyer 120.00",
      "Registration, charge waived seller buyer 180.00",
      "Loan interest, charge waived seller buyer 92.47",
      "Trade-in credit, reversed buyer marketplace 6,000.00",
      "Commission, returned marketplace seller 600.00",
      "Loan, repaid buyer lender 5,692.47",
      "Replacement car buyer seller 12,000.00",
      "",
      "Loan payoff 17,692.47",
      "Loan moved 12,000.00",
      "Paid to the lender 5,692.47",
      "",
      "Replacement car 12,000.00",
      "Balance carried 10,430.00",
      "Left to pay 1,570.00",
      "",
      "The seller pays the lender 5,692.47",
      "The buyer pays the marketplace 1,570.00",
      "The seller pays the marketplace 6,830.00",
    ]
  })
}

// --- The JSON answer

// Other programs read these names. Apart from a loan's, this example has every field, and every
// cause of a debt but repaid claims.
test "--json prints the whole settlement" with scenarios {
  with_tool(() => {
    expect run_command("--json policy", input: traded_down_json)
      == CommandResult { stdout: traded_down_settlement.utf8_lossy() }
  })
}

test "--json keeps empty lists, and leaves out the carry if there's no replacement" with scenarios {
  changes = [without("deal.sale.commission"), set("deal.sale.price", "45")]
  with_tool(() => {
    expect json_of(run_case(changes, flags: "--json"))
      == `{"parts":[{"item":"car","value":45.00,"holder":"seller","handed_back_to":"seller",`
        + `"paid_out":0.00,"spent":45.00}],"spent_borne_by":"buyer","debts":[],`
        + `"balances":{"buyer":0.00,"seller":0.00,"marketplace":0.00},"payments":[]}`
  })
}

test "--json has the lender's balance and the loan's payoff" with scenarios {
  changes = [without("deal.sale.commission"), add_loan, return_within_quote]
  with_tool(() => {
    expect json_of(run_case(changes, flags: "--json"))
      == `{"parts":[{"item":"car","value":20000.00,"holder":"seller","handed_back_to":"seller",`
        + `"paid_out":19955.00,"spent":45.00},{"item":"loan_interest","value":50.00,`
        + `"holder":"lender","paid_out":0.00,"spent":50.00}],"spent_borne_by":"buyer",`
        + `"debts":[{"cause":{"paid_out":"car"},`
        + `"transfer":{"from":"seller","to":"buyer","amount":19955.00}},{"cause":"loan_repaid",`
        + `"transfer":{"from":"buyer","to":"lender","amount":18050.00}}],`
        + `"balances":{"buyer":1905.00,"seller":-19955.00,"marketplace":0.00,"lender":18050.00},`
        + `"payments":[{"from":"seller","to":"lender","amount":18050.00},`
        + `{"from":"seller","to":"buyer","amount":1905.00}],`
        + `"loan":{"payoff":18050.00,"moved":0.00,"paid":18050.00}}`
  })
}

test "--json lists payments through the marketplace as it does any others" with scenarios {
  with_tool(() => {
    expect json_of(run_case([through_marketplace], flags: "--json")).ends_with(
      `"balances":{"buyer":19955.00,"seller":-19355.00,"marketplace":-600.00},`
        + `"payments":[{"from":"seller","to":"marketplace","amount":19355.00},`
        + `{"from":"marketplace","to":"buyer","amount":19955.00}]}`
    )
  })
}

// --- Fields that are left out, null or impossible

// A default for any of these would settle a deal on a guess.
test "a field that decides who gets what can't be left out" with scenarios {
  path = each(
    "max_days",
    "free_distance",
    "distance_rate",
    "reasons",
    "deal.sale.price",
    "deal.sale.delivered_on",
    "deal.sale.described_by",
    "deal.trade_in.agreed_value",
    "deal.trade_in.taken_by",
    "deal.trade_in.is_resold",
    "deal.extras[0].price",
    "deal.extras[0].sold_by",
    "deal.extras[0].cover",
    "deal.extras[0].cover.term_days",
    "deal.extras[1].cover.visits",
    "deal.extras[1].cover.visits_used",
    "deal.fees[0].amount",
    "deal.fees[0].collected_by",
    "deal.fees[0].status",
    "deal.fees[0].status.recoverable",
    "deal.loan.borrowed",
    "deal.loan.quote",
    "deal.loan.quote_good_through",
    "deal.loan.per_day",
    "return.on",
    "return.distance",
    "return.reason",
    "return.replacement.price",
    "return.replacement.sold_by",
  )
  with_tool(() => {
    expect run_case([add_loan, without(path)], traded_down_json) == bad_field(path, "is needed")
  })
}

test "a null loan, trade-in or replacement is the same as none" with scenarios {
  nulls = ["deal.loan", "deal.trade_in", "return.replacement"].map(path => set(path, "null"))
  with_tool(() => {
    expect run_case(nulls) == run_case([])
    expect payments_of(run_case(nulls))
      == ["The seller pays the buyer 19,355.00", "The marketplace pays the buyer 600.00"]
  })
}

test "a null isn't taken for zero or an empty list" with scenarios {
  path = each("deal.sale.commission", "deal.extras", "deal.fees", "deal.loan.installments_paid")
  with_tool(() => {
    expect run_case([add_loan, set(path, "null")]) == bad_field(path, "is null")
  })
}

test "a warranty has no limit on distance unless it gives one" with scenarios {
  warranty = `{"name":"Warranty","price":730,"sold_by":"marketplace",`
    + `"cover":{"type":"warranty","term_days":730}}`
  add_warranty = set("deal.extras", "[{warranty}]")
  term = "deal.extras[0].cover.term_distance"
  with_tool(() => {
    unlimited = run_case([add_warranty])
    expect lines_of(unlimited).has("Warranty 730.00 710.00 20.00")
    expect payments_of(unlimited)
      == ["The seller pays the buyer 19,355.00", "The marketplace pays the buyer 1,310.00"]
    expect run_case([add_warranty, set(term, "null")]) == unlimited

    limited = run_case([add_warranty, set(term, "3500")])
    expect lines_of(limited).has("Warranty 730.00 657.00 73.00")
    expect payments_of(limited)
      == ["The seller pays the buyer 19,355.00", "The marketplace pays the buyer 1,257.00"]
  })
}

test "no amount, rate or count can be negative" with scenarios {
  counts = [
    "max_days",
    "max_distance",
    "free_distance",
    "deal.extras[1].cover.visits_used",
    "return.distance",
  ]
  amounts = [
    "distance_rate",
    "deal.sale.price",
    "deal.sale.commission",
    "deal.trade_in.agreed_value",
    "deal.extras[0].price",
    "deal.extras[0].cover.claims_paid",
    "deal.fees[0].amount",
    "deal.fees[0].status.recoverable",
    "deal.loan.borrowed",
    "deal.loan.installments_paid",
    "deal.loan.paid_since_quote",
    "deal.loan.quote",
    "deal.loan.per_day",
    "return.replacement.price",
  ]
  (path, value) = each(
    counts.map(count => (count, "-1"))
      + amounts.map(amount => (amount, "-1"))
      + amounts.map(amount => (amount, "-0.01"))
  )
  with_tool(() => {
    expect run_case([add_loan, set(path, value)], traded_down_json)
      == bad_field(path, "can't be negative")
  })
}

test "a deal that can't be right isn't settled" with scenarios {
  (path, value, problem) = each(
    ("deal.sale.price", "20000.001", "must have at most 2 digits after the point"),
    ("deal.sale.price", "1e30", "is out of range"),
    ("deal.sale.price", "599.99", "the commission is more than the price"),
    ("deal.extras[0].cover.term_days", "0", "must be at least 1"),
    ("deal.extras[1].cover.visits_used", "5", "more visits were used than the plan has"),
    ("deal.fees[0].status.recoverable", "300.01", "more is recoverable than the fee's amount"),
    ("deal.tradein", `{"agreed_value":6000}`, "tradein isn't allowed here"),
    ("return.on", `"2027-02-30"`, "must be a date"),
    ("return.distance", "-1", "can't be negative"),
  )
  with_tool(() => {
    outcome = run_case([set(path, value)], changed_mind_json)
    expect outcome.exit_code == 2 and outcome.stdout == ""
    expect outcome.stderr.contains(problem)
  })
}

test "a share can be all of its whole" with scenarios {
  change = each(
    set("deal.sale.commission", "9000"),
    set("deal.extras[1].cover.visits_used", "3"),
    set("deal.fees[0].status.recoverable", "250"),
  )
  with_tool(() => { expect run_case([change], traded_down_json).exit_code == 0 })
}

// --- The policy's fields

test "a misspelled field of the policy isn't ignored" with scenarios {
  with_tool(() => {
    outcome = run_case([without("max_distance"), set("max_distnce", "1500")])
    expect outcome.exit_code == 2 and outcome.stdout == ""
    expect outcome.stderr.contains("max_distnce isn't allowed here")
  })
}

test "a policy has to give its limit on distance, or null for none" with scenarios {
  far = [set("return.distance", "40000"), misdescribed]
  with_tool(() => {
    expect run_case(far)
      == failure(1, "refused: the distance driven is 40000, and the guarantee allows 1500")
    expect run_case(far + [without("max_distance")]) == bad_field("max_distance", "is needed")
    expect payments_of(run_case(far + [set("max_distance", "null")]))
      == ["The seller pays the buyer 19,400.00", "The marketplace pays the buyer 600.00"]
  })
}

test "through_marketplace can only be true or false" with scenarios {
  value = each(`"yes"`, `"true"`, "1", "0", "null", "[]")
  problem = if value == "null" { "is null" } else { "must be true or false" }
  with_tool(() => {
    expect run_case([set("through_marketplace", value)])
      == bad_field("through_marketplace", problem)
  })
}

// --- Payments through the marketplace

test "through_marketplace changes only the payments, and is off by default" with scenarios {
  direct = "The seller pays the buyer 19,355.00\nThe marketplace pays the buyer 600.00\n"
  routed = "The seller pays the marketplace 19,355.00\nThe marketplace pays the buyer 19,955.00\n"
  with_tool(() => {
    usual = run_case([])
    expect usual.stdout.ends_with("\n\n{direct}")
    expect run_case([set("through_marketplace", "false")]) == usual
    expect run_case([through_marketplace])
      == CommandResult { stdout: usual.stdout.replace(direct, routed) }
  })
}

test "a statement says so when no money goes through the marketplace" with scenarios {
  even_swap = [
    through_marketplace,
    without("deal.sale.commission"),
    set("return.replacement", `{"price":19955,"sold_by":"seller"}`),
  ]
  with_tool(() => {
    expect run_case(even_swap).stdout.ends_with("\n\nNobody has to pay anything.\n")
  })
}

// --- A loan's quote

test "a loan's quote and installments have to cover what was borrowed" with scenarios {
  loan = [add_loan, return_within_quote] + installments("400", "0")
  with_tool(() => {
    expect run_case(loan + [set("deal.loan.quote", "17600")]).exit_code == 0
    expect run_case(loan + [set("deal.loan.quote", "17599.99")])
      == bad_field("deal.loan", "the quote and the installments add up to less than was borrowed")
  })
}

test "a quote that ran out before the day of delivery is bad input" with scenarios {
  date = each(`"2026-01-14"`, `"2027-01-03"`)
  with_tool(() => {
    expect run_case([add_loan, set("deal.loan.quote_good_through", date)])
      == bad_field("deal", "the loan's quote ran out before the day of delivery")
  })
}

test "a quote can be good through the day of delivery, or any later day" with scenarios {
  with_tool(() => {
    earliest = run_case([add_loan, set("deal.loan.quote_good_through", `"2027-01-04"`)])
    expect_loan(earliest, payoff: "18,135.00", interest: "135.00")

    latest = run_case([add_loan, set("deal.loan.quote_good_through", `"9999-12-31"`)])
    expect_loan(latest, payoff: "18,050.00", interest: "50.00")
  })
}

test "a loan whose amounts can't be added up is refused, and isn't bad input" with scenarios {
  loan = [add_loan, return_within_quote, set("deal.loan.quote", most)]
  with_tool(() => {
    expect run_case(loan + installments(most, "0"))
      == failure(1, "refused: the amounts are too large to add up")
  })
}

// --- A loan's installments

test "an installment that was paid since the quote comes off the payoff" with scenarios {
  with_tool(() => {
    outcome = run_case([add_loan] + installments("400", "400"))
    expect_loan(outcome, payoff: "17,692.50", interest: "92.50")
    expect payments_of(outcome) == [
      "The seller pays the lender 17,692.50",
      "The seller pays the buyer 1,662.50",
      "The marketplace pays the buyer 600.00",
    ]
  })
}

test "an installment that the quote already counts doesn't come off the payoff" with scenarios {
  with_tool(() => {
    expect_loan(
      run_case([add_loan] + installments("400", "0")),
      payoff: "18,092.50",
      interest: "492.50",
    )
  })
}

test "a loan with installments has to say how much was paid since the quote" with scenarios {
  with_tool(() => {
    needed = bad_field("deal.loan", "paid_since_quote is needed if any installments were paid")
    expect run_case([add_loan, set("deal.loan.installments_paid", each("400", "0.01"))]) == needed
    expect run_case([add_loan] + installments("400", "null")) == needed
  })
}

test "a loan with no installments needn't say what was paid since the quote" with scenarios {
  with_tool(() => {
    outcome = run_case([add_loan])
    expect_loan(outcome, payoff: "18,092.50", interest: "92.50")
    expect run_case([add_loan, set("deal.loan.installments_paid", "0")]) == outcome
    expect run_case([add_loan, set("deal.loan.paid_since_quote", each("0", "null"))]) == outcome
  })
}

test "what was paid since the quote is a part of the installments" with scenarios {
  with_tool(() => {
    too_much = bad_field("deal.loan", "paid_since_quote is more than installments_paid")
    expect run_case([add_loan] + installments("400", "400.01")) == too_much
    expect run_case([add_loan, set("deal.loan.paid_since_quote", "0.01")]) == too_much
    expect run_case([add_loan] + installments("400", "-1"))
      == bad_field("deal.loan.paid_since_quote", "can't be negative")
  })
}

test "the whole quote can have been paid since it was given, but no more" with scenarios {
  loan = [add_loan, return_within_quote, misdescribed]
  with_tool(() => {
    outcome = run_case(loan + installments("18050", "18050"))
    expect_loan(outcome, payoff: "0.00", interest: "50.00")
    expect payments_of(outcome)
      == ["The seller pays the buyer 19,450.00", "The marketplace pays the buyer 600.00"]
    expect run_case(loan + installments("18050.01", "18050.01"))
      == bad_field("deal.loan", "paid_since_quote is more than the quote")
  })
}

test "an installment since the quote doesn't help to cover what was borrowed" with scenarios {
  loan = [add_loan, return_within_quote] + installments("800", "400")
  with_tool(() => {
    outcome = run_case(loan + [set("deal.loan.quote", "17600")])
    expect_loan(outcome, payoff: "17,200.00", interest: "0.00")
    expect run_case(loan + [set("deal.loan.quote", "17599.99")]) == bad_field(
      "deal.loan",
      "the quote and the installments, less paid_since_quote, add up to less than was borrowed",
    )
  })
}

test "an installment since the quote isn't moved onto a replacement" with scenarios {
  car = set("return.replacement", `{"price":17800,"sold_by":"seller","moves_loan":true}`)
  changes = [through_marketplace, car, add_loan] + installments("400", "400")
  with_tool(() => {
    expect lines_of(run_case(changes)).last_items(10) == [
      "Loan payoff 17,692.50",
      "Loan moved 17,692.50",
      "Paid to the lender 0.00",
      "",
      "Replacement car 17,800.00",
      "Balance carried 17,800.00",
      "Left to pay 0.00",
      "",
      "The seller pays the marketplace 1,555.00",
      "The marketplace pays the buyer 2,155.00",
    ]
  })
}

test "daily interest still runs after the whole quote was paid" with scenarios {
  with_tool(() => {
    outcome = run_case([add_loan] + installments("18050", "18050"))
    expect_loan(outcome, payoff: "42.50", interest: "92.50")
    expect payments_of(outcome) == [
      "The seller pays the lender 42.50",
      "The seller pays the buyer 19,312.50",
      "The marketplace pays the buyer 600.00",
    ]
  })
}

// --- A loan's daily interest

test "daily interest can have four decimal places, and its total is rounded up" with scenarios {
  with_tool(() => {
    outcome = run_case([add_loan, set("deal.loan.per_day", "4.2466")])
    expect_loan(outcome, payoff: "18,092.47", interest: "92.47")
    expect payments_of(outcome) == [
      "The seller pays the lender 18,092.47",
      "The seller pays the buyer 1,262.53",
      "The marketplace pays the buyer 600.00",
    ]

    same_cent = run_case([add_loan, set("deal.loan.per_day", each("4.2401", "4.241"))])
    expect_loan(same_cent, payoff: "18,092.41", interest: "92.41")
    expect run_case([add_loan, set("deal.loan.per_day", "4.24661")])
      == bad_field("deal.loan.per_day", "must have at most 4 digits after the point")
  })
}

type DaysLate = Int where 0 <= it <= 17

// The lender's books are in hundredths of a cent.
test "any daily rate closes the loan, with under a cent to spare" (
  per_day: u32,
  days_late: DaysLate,
) with scenarios {
  owed = 18_050 * 10_000 + Int(per_day) * days_late
  changes = [
    add_loan,
    set("deal.loan.per_day", "{per_day / 10_000}.{Int(per_day % 10_000).zero_pad(4)}"),
    set("return.on", json.quote("2027-01-{14 + days_late}")),
  ]
  with_tool(() => {
    outcome = run_case(changes, flags: "--json")
    expect outcome.exit_code == 0

    answer = parsed(outcome.stdout)
    payment = answer.at("payments").item(0)
    expect payment.at("to").text() == "lender"
    expect owed <= payment.at("amount").decimal(0, Int.max_value(), places: 4) < owed + 100
  })
}
