Part               Value   Paid out   Spent  Handed back to
Car            20,000.00  19,955.00   45.00  seller
Loan interest     162.75       0.00  162.75

The marketplace misdescribed the car, and bears what's spent.

Owed for                      By           To         Amount
Car, paid out                 seller       buyer   19,955.00
Car, charge waived            marketplace  buyer       45.00
Loan interest, charge waived  marketplace  buyer      162.75
Commission, returned          marketplace  seller     600.00
Loan, repaid                  buyer        lender   5,762.75
Replacement car               buyer        seller  12,000.00

Loan payoff         17,762.75
Loan moved          12,000.00
Paid to the lender   5,762.75

Replacement car  12,000.00
Balance carried  12,000.00
Left to pay           0.00

The seller pays the lender 5,762.75
The seller pays the buyer 1,592.25
The marketplace pays the buyer 807.75
