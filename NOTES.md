# Notes

## Rules that must always hold
1. Gifts are reduced in the supplied order: none is touched while an earlier one has more to give.
2. Gifts are reduced only as far as the protected shares require.
3. Every protected heir ends up with their share, or what they lack is shown as a shortfall. While
   one goes short of it, nobody is paid a *surplus*, which is an inheritance beyond their own.
   Rapport that's due counts as a surplus, here and in rule 8.
4. Nobody returns more than the value they received, or is asked for more than they can pay.
5. Payments made and received match to the cent.
6. What can't be collected is shown separately, and is never hidden in a payment. It falls only on
   someone who was due money, and by no more than they were due, rapport included. The one exception
   is what's missing (rule 8), which may also fall on a surplus that's held, and on protected lots.
   A creditor is due their *repayment*: what the estate should repay them, before their own part of
   the debts comes off. Only the debts that they bore at the settlement are set off.
7. Nobody pays twice: once the payments are made and recorded, reopening proposes no more. Recording
   them includes taking each off its payer's `can_pay`.
8. No creditor loses any of what's *missing* while someone who could still bear more has any surplus
   or *protected lots* left.
   - What's missing is what someone can't pay toward the debts, up to what the debts take from the
     surfaced assets that they hold, even if that's because a share or rapport never comes to them.
   - An heir's protected lots are the smaller of what the debts leave of their lots, and what their
     advances leave of their protected share.
9. Nobody is asked for the uncut part of a gift, beyond the rapport that they owe.
10. A legacy that's still to be paid is never settled. A dossier is refused unless each bequest that
    surfaced is marked `delivered`.
11. Rapport is between the *sharing heirs* alone, who are those whose `inherits` is above 0. It adds
    up to 0 among them, and changes no cut, no protected share and nobody else's balance. There's
    none unless `rules.rapport` is true.
12. No heir owes rapport out of their protected share, judged at `valuation_date` and as if everyone
    paid, or beyond what they *bring back*. For each of their advances that surfaced, that's its
    value less its cuts, or 0 if they exceed it. The value is that at `rapport_date`, if there's one.
13. The rapport date changes no cut, no protected share, and no part of a balance but the rapport.
    The mass, each gift's `value` and each person's `received` stay at `valuation_date`. If the two
    dates are equal, every figure is as it is without a rapport date.
14. *Outside creditors*, taken together, never give back what they were due. They're the creditors
    who aren't among the heirs, and hold no lot, asset, bequest or gift, even one that's worth 0.
15. Nobody loses more as a *refund* than they overpaid. That's what they've paid, less what they've
    been paid, what they owe for the shares and for rapport, and what they've paid creditors toward
    their own part of the debts.

## Other rules
- A protected share is rounded down to the cent, so equal heirs have equal shares.
- In a pro rata cut, odd cents fall on the largest remainders, and then on whoever is listed first.
- Gifts of one rank are cut in proportion to the part of each that can be cut.
- Of an heir's advances, those that would be reduced last are the ones that make up their share.
  Within a rank, that's the one that's listed last.
- An unequal original division is left alone, unless it leaves an heir below their protected share.
- Someone who bore more in debts than their lots are worth is owed the difference. It's set off in
  full against the bequests and surfaced assets that they hold, and comes off what they count as
  having received. For any more they're an ordinary creditor, even if they hold a lifetime gift.
- So a debt that a legatee or a donee bore is owed back to them, even if nothing has surfaced. If
  the estate can't repay a donee, their gift can still be cut in full.
- Creditors of an insolvent estate share pro rata, and nothing from a lifetime gift goes to increase
  what they're due. One who was repaid at an earlier reopening may have to give some back.
- If an earlier payment turns out to have been too large, the difference is refunded.
- Any payment to a creditor counts toward the payer's own part of the debts, until that's covered.
  What the same creditor has paid them comes off it.
- Someone who can't pay everything pays toward the debts, then the shares, and rapport last. What
  they leave unpaid is lost pro rata by those it was meant for: the heirs, the creditors, or whoever
  was due a refund.
- Unpaid rapport falls on the rapport that's due, even for an heir who is a payer on balance. What
  those heirs can't bear falls as an unpaid share does.
- An unpaid share falls on the surpluses that are due, then on what's left of the rapport that's
  due, and then on the protected shares. If an heir can't then pay their part of a debt, their extra
  loss falls on what the other heirs are due. The rest is missing as far as it keeps the holders of
  surfaced assets from paying, and any more falls on the creditors.
- For what's missing, and for any later loss, what's left of the rapport due to someone counts as a
  surplus due to them. For every loss, the rapport that an heir owes comes off their surplus, down
  to 0. What they're due for the shares beyond that surplus ranks with the protected shares.
- So an heir who goes short because someone else defaults may still pay toward rapport, even if the
  shortfall cuts into their own protected share.
- Once the heirs have borne what's unpaid toward the shares, all that's missing falls pro rata on
  what's left of the surpluses, held or due, then on the protected lots, and then on the creditors.
  What one person can't bear passes to the others in that step, and then to the next step. Anything
  else that's unpaid toward the debts, such as an heir's own part, is the creditors' loss.
- Equals bear a loss equally, whoever was paid first, since it's shared by what each had or was due
  before any payments. So an heir or a creditor who was paid in full may have to give some back.
- Creditors share a loss by their repayments. But the outside creditors together lose no more than
  they still have to receive, less any overpayment that they return. The rest of the creditors' loss
  falls on the other creditors. So does what one of them has no means to bear, which isn't missing
  even if they hold a surfaced asset.
- An overpayment that can't be returned falls on the refunds, in proportion to each refund and not
  to all that its owner is due. So does a loss that the creditors can't be made to bear. What's
  beyond the refunds falls on the surpluses, and then on all the rest. That too goes by what each
  was due before any payments, but it only shrinks what someone has still to receive. It comes after
  what's missing, so it can reach a creditor while the heirs keep a surplus.
- Payers are paired with receivers in the order of `people`, and nobody both pays and receives.
- A dossier is refused if it has an unknown field or name, a repeated name or id, an item with no
  valuation by the date, or two different values on the day that would be used.
- A `rapport_date` is refused if it's before `valuation_date`, or if rapport isn't on. Only the
  advances that are brought back are valued at that date, so only their values can clash there.
- A dossier's amounts, with its `payments_made`, may add up to 10^15 euros, and its shares' common
  denominator has to fit in 63 bits. Both limits come from the arithmetic. An advance that's valued
  at both dates counts at the larger of its two values.
