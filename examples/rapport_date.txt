The estate at 2024-03-15, in euros
  Net estate      400,000.00
  Lifetime gifts  180,000.00
  Mass            580,000.00
  Protected       386,666.66
  Disposable      193,333.34

Bequests and gifts, in the order of reduction
  Item    Kind  To          Value  Cut for debts  Cut for shares
  studio  gift  Bruno  180,000.00           0.00            0.00

Valued for rapport at 2026-12-01
  Item    Date             Value
  studio  2026-11-02  260,000.00

Rapport (negative if owed by the heir)
  Heir   Brought back        Gain        Part      Rapport
  Anne           0.00        0.00  130,000.00   130,000.00
  Bruno    260,000.00  260,000.00  130,000.00  -130,000.00

Balances (negative if owed by the person)
  Person    Received   Protected  For debts  For shares  For rapport  Already paid      Balance
  Anne    200,000.00  193,333.33       0.00        0.00   130,000.00          0.00   130,000.00
  Bruno   380,000.00  193,333.33       0.00        0.00  -130,000.00          0.00  -130,000.00

Payments
  From   To        Amount
  Bruno  Anne  130,000.00
  Total        130,000.00

Nothing is uncollectible.
