Part              Value   Paid out   Spent  Handed back to
Car           20,000.00  19,820.00  180.00  seller
Trade-in       6,000.00   6,000.00    0.00
Warranty       1,460.00   1,423.50   36.50
Service plan     480.00     360.00  120.00
Registration     300.00     120.00  180.00

The buyer bears what's spent.

Owed for                   By           To         Amount
Car, paid out              seller       buyer   19,820.00
Trade-in, paid out         seller       buyer    6,000.00
Warranty, paid out         marketplace  buyer    1,423.50
Service plan, paid out     seller       buyer      360.00
Registration, paid out     seller       buyer      120.00
Trade-in credit, reversed  buyer        seller   6,000.00
Commission, returned       marketplace  seller     600.00

The seller pays the buyer 19,700.00
The marketplace pays the buyer 2,023.50
