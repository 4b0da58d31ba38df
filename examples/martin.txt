The estate at 2024-03-15, in euros
  Net estate      270,000.00
  Lifetime gifts  270,000.00
  Mass            540,000.00
  Protected       360,000.00
  Disposable      180,000.00

Bequests and gifts, in the order of reduction
  Item      Kind     To           Value  Cut for debts  Cut for shares
  piano     bequest  Claire   10,000.00           0.00       10,000.00
  painting  bequest  Musée    20,000.00           0.00       20,000.00
  studio    gift     Denis   210,000.00           0.00       30,000.00
  deposit   gift     Bruno    60,000.00           0.00            0.00

Balances (negative if owed by the person)
  Person    Received   Protected   For debts  For shares  Already paid     Balance
  Anne    190,000.00  180,000.00  -46,000.00   36,000.00          0.00  -10,000.00
  Bruno   180,000.00  180,000.00  -24,000.00   24,000.00          0.00        0.00
  Claire   10,000.00        0.00        0.00  -10,000.00          0.00  -10,000.00
  Denis   210,000.00        0.00        0.00  -30,000.00          0.00  -30,000.00
  Musée    20,000.00        0.00        0.00  -20,000.00          0.00  -20,000.00
  Banque        0.00        0.00   70,000.00        0.00          0.00   70,000.00

Payments
  From    To         Amount
  Anne    Banque  10,000.00
  Claire  Banque  10,000.00
  Denis   Banque  30,000.00
  Musée   Banque  20,000.00
  Total           70,000.00

Nothing is uncollectible.

Valued before 2024-03-15
  Item     Date            Value
  deposit  2009-06-01  60,000.00
