// What a settlement has to say, in the terms that the claims use. Every term is in src/rules/, with
// a file for each subject. The files there that aren't listed below hold methods, so they have to
// be parts of their types' modules.
//
// These functions repeat some of the code's arithmetic on purpose. If they called that code, one
// slip would change both. So this module imports only those that declare the types.
import time
import ./deal { Deal, Extra, Fee, Loan, Party, Replacement, Return, Sale, TradeIn, Trader, Usage }
import ./money { Amount, Money }
import ./policy { Policy }
import ./settlement { Balances, Cause, Debt, Part, Refusal, Settlement, Transfer }

part rules/guarantee, rules/parts, rules/warranty_claims, rules/loan
part rules/debts, rules/payments, rules/outcome, rules/books
