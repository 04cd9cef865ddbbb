Part              Value   Paid out   Spent  Handed back to
Car           14,000.00  13,707.50  292.50  seller
Trade-in       3,500.00       0.00    0.00  buyer
Registration     300.00     300.00    0.00

The seller misdescribed the car, and bears what's spent.

Owed for                   By           To              Amount
Car, paid out              seller       buyer        13,707.50
Car, charge waived         seller       buyer           292.50
Registration, paid out     marketplace  buyer           300.00
Trade-in credit, reversed  buyer        seller        3,500.00
Replacement car            buyer        marketplace  12,500.00

Replacement car  12,500.00
Balance carried  10,800.00
Left to pay       1,700.00

The buyer pays the marketplace 1,700.00
The seller pays the marketplace 10,500.00
