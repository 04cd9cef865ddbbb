Part              Value  Paid out   Spent  Handed back to
Car            9,000.00  8,910.00   90.00  seller
Trade-in      12,500.00      0.00    0.00  buyer
Warranty         730.00    612.15  117.85
Service plan     300.00    200.00  100.00
Registration     250.00    100.00  150.00
Title             40.00     40.00    0.00

The marketplace misdescribed the car, and bears what's spent.

Owed for                     By           To              Amount
Car, paid out                seller       buyer         8,910.00
Car, charge waived           marketplace  buyer            90.00
Warranty, paid out           seller       buyer           612.15
Warranty, charge waived      marketplace  buyer           117.85
Service plan, paid out       marketplace  buyer           200.00
Service plan, charge waived  marketplace  buyer           100.00
Registration, paid out       marketplace  buyer           100.00
Registration, charge waived  marketplace  buyer           150.00
Title, paid out              seller       buyer            40.00
Trade-in credit, reversed    buyer        seller       12,500.00
Commission, returned         marketplace  seller          270.00
Replacement car              buyer        marketplace   7,000.00

Replacement car   7,000.00
Balance carried  -2,180.00
Left to pay       9,180.00

The buyer pays the seller 3,207.85
The buyer pays the marketplace 5,972.15
