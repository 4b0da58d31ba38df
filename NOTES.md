# Notes
README.md explains the terms, and lists the limits.

## Rules that must always hold
1. Gifts are reduced in the supplied order: none is touched while an earlier one has more to give.
2. Gifts are reduced only as far as the protected shares require.
3. Every protected heir ends up with their share, or what they lack is shown as a shortfall. An heir's
   shortfall counts first against their own surplus, their repayment and their refund. While one goes
   beyond those, and so cuts into a protected share, nobody is paid a surplus. Rapport that's due
   counts as a surplus, here and in rule 8.
4. Nobody returns more than the value they received, or is asked for more than they can pay. Nor is
   anyone asked for the uncut part of a gift, beyond the rapport that they owe.
5. Payments made and received match to the cent.
6. What can't be collected is shown separately, and is never hidden in a payment. Nobody loses more
   than they were due as an heir, as a repayment and as a refund, or more as a refund than they
   overpaid. The one exception is what's missing, which may also fall on a surplus that's held, and on
   protected lots.
7. Nobody pays twice: once the payments are made and recorded, reopening proposes no more. Recording
   them includes taking each off its payer's `can_pay`.
8. No creditor loses any of what's missing while someone who could still bear more has any surplus or
   protected lots left.
9. Outside creditors, taken together, never give back what they were due.
10. A legacy that's still to be paid is never settled. A dossier is refused unless each bequest that
    surfaced is marked `delivered`.
11. Rapport is between the sharing heirs alone, and adds up to 0 among them. There's none unless
    `rules.rapport` is true. Neither it nor its date changes a cut, a protected share or any other
    part of a balance, and a `rapport_date` that equals `valuation_date` changes no figure.
12. No heir owes rapport beyond what they bring back, or out of their protected share, judged at
    `valuation_date` and as if everyone paid.

## Other rules
- **Who bears a loss.** Someone who can't pay everything pays toward the debts, then the shares, and
  rapport last. Anything more that they can't pay is an overpayment that can't be returned. The losses
  fall in four stages:

  | Stage | The loss | What it falls on, in turn |
  |-|-|-|
  | 1 | What's unpaid to the heirs | For unpaid rapport alone, the rapport that's due. Then the surpluses that are due, the rest of that rapport, and the protected shares that are due. |
  | 2 | What's missing, which includes the rest of stage 1 as far as that keeps the assets' holders from paying | What's left of the surpluses, held or due. Then the protected lots. |
  | 3 | The rest of stages 1 and 2, and all else that's unpaid toward the debts, such as an heir's own part | The repayments. |
  | 4 | The rest of stage 3, and the overpayments that can't be returned | The refunds. Then the surpluses that are due, and then all else that's due. |

  - Each turn is pro rata, by what each person had or was due before any payments, or by each refund.
    What one has no means to bear passes to the others in that turn, and then on, but never back to
    an earlier stage.
  - Stage 4 only shrinks what someone has still to receive, so it can reach a creditor while the heirs
    keep a surplus. The others can ask for cash, even from someone who was paid in full or is a payer
    on balance.
  - The outside creditors together lose no more than they still have to receive, less any overpayment
    that they return.
  - From stage 2 on, what's left of the rapport that's due counts as a surplus that's due. In every
    stage, the rapport that an heir owes comes off their surplus, down to 0, and what they're due for
    the shares beyond that ranks with the protected shares. So an heir may still pay toward rapport
    while a shortfall cuts into their own protected share.
- **Debts that were borne.** Someone who bore more in debts than their lots are worth is owed the
  difference, even a legatee or a donee, and even if nothing has surfaced. It's set off in full against
  the bequests and surfaced assets that they hold, and comes off what they count as having received.
  For any more they're an ordinary creditor, so a donee whom the estate can't repay can still have
  their gift cut in full.
- **An insolvent estate.** Its creditors share pro rata, so one who was repaid at an earlier reopening
  may have to give some back.
- **Cuts within a rank.** Gifts of one rank are cut in proportion to the part of each that can be cut.
  Odd cents fall on the largest remainders, and then on whoever is listed first, as in any pro rata
  cut. Of an heir's advances in one rank, the one that's listed last makes up their share first.
- **Refusals.** A dossier is refused if it has an unknown field or name, a repeated name or id, an
  item with no valuation by the date, or two different values on the day that would be used.
