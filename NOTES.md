# Notes

## Open questions
SPEC.md is silent on these. Each says what the program does today.

1. **Should a payment follow later changes in value?** Everything is valued on one date, which the
   rule table gives. French law also scales an indemnity to the gift's value on the day of the
   division (Code civil, article 924-2). That isn't done, since someone could then return more than
   the value that they're shown to have received.
2. **Should heirs be made equal again (*rapport*)?** They aren't. A gift that surfaces is cut only
   as far as the protected shares require, even if it leaves one child with more than another.
3. **Should an earlier gift make up for someone who can't pay?** It doesn't. The missing money is
   shown as a shortfall, and no other gift is cut further.
4. **Do heirs owe debts beyond what they inherited?** Not here, as nobody returns more than they
   received. The rest of the debt is shown separately. An heir who accepted outright may owe it in law.

## Rules that must always hold
1. Gifts are reduced in the supplied order: none is touched while an earlier one has more to give.
2. Gifts are reduced only as far as the protected shares require.
3. Every protected heir ends up with their share, or the missing part is shown as a shortfall. While
   one goes short of it, nobody is paid a *surplus*, which is an inheritance beyond their own.
4. Nobody returns more than the value they received, or is asked for more than they can pay.
5. Payments made and received match to the cent.
6. What can't be collected is shown separately, and is never hidden in a payment. It falls only on
   someone who was due money, and by no more than they were due.
7. Nobody pays twice: once the payments are made and recorded, reopening proposes no more. Recording
   them includes taking each off its payer's `can_pay`.

## Other rules
- A protected share is rounded down to the cent, so equal heirs have equal shares.
- In a pro rata cut, odd cents fall on the largest remainders, and then on whoever is listed first.
- Gifts of one rank are cut in proportion to the part of each that can be cut.
- Of an heir's advances, those that would be reduced last are the ones that make up their share.
  Within a rank, that's the one that's listed last.
- An unequal original division is left alone, unless it leaves an heir below their protected share.
- Someone who bore more in debts than their lots are worth is owed the difference. It's set off in
  full against the bequests and surfaced assets that they hold, and comes off what they count as
  having received. For any more they're an ordinary creditor, even if they hold a lifetime gift.
- Creditors of an insolvent estate share pro rata, and nothing from a lifetime gift goes to increase
  what they're due. One who was repaid at an earlier reopening may have to give some back.
- If an earlier payment turns out to have been too large, the difference is refunded.
- Someone who can't pay everything pays toward the debts first. What they leave unpaid is lost pro
  rata by those it was meant for: the heirs, the creditors, or whoever was due a refund. Among the
  heirs it falls on the surpluses that are due, and then on the protected shares. If an heir can't
  then pay their part of a debt, their extra loss falls on the other heirs, and then on the
  creditors.
- That loss is shared by what each was due before any payments, so an heir or a creditor who has
  already been paid in full may have to give some back.
- An overpayment that can't be returned falls on the refunds, in proportion to each refund and not
  to all that its owner is due. So does a loss that the creditors have no means left to bear. What's
  beyond the refunds falls on the surpluses, and then on all the rest. That too goes by what each
  was due before any payments, but it only shrinks what someone has still to receive.
- Payers are paired with receivers in the order of `people`, and nobody both pays and receives.
- A dossier is refused if it has an unknown field or name, a repeated name or id, an item with no
  valuation by the date, or two different values on the day that would be used.
- A dossier's amounts, with its `payments_made`, may add up to 10^15 euros, and its shares' common
  denominator has to fit in 63 bits. Both limits come from the arithmetic.
