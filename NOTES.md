# Notes

## Open questions
SPEC.md is silent on these. Each says what the program does today.

1. **Should a payment follow later changes in value?** Everything is valued on one date, which the
   rule table gives. French law also scales an indemnity to the gift's value on the day of the
   division (Code civil, article 924-2). That isn't done, since someone could then return more than
   the value that they're shown to have received.
2. **Should heirs be made equal again (*rapport*)?** They aren't. A gift that surfaces is cut only
   as far as the protected shares require, even if it leaves one child with more than another.
3. **Should an earlier gift make up for someone who can't pay?** It doesn't. The missing money is
   shown as a shortfall, and no other gift is cut further.
4. **Do heirs owe debts beyond what they inherited?** Not here, as nobody returns more than they
   received. The rest of the debt is shown separately. An heir who accepted outright may owe it in law.

## Rules that must always hold
1. Gifts are reduced in the supplied order: none is touched while an earlier one has more to give.
2. Gifts are reduced only as far as the protected shares require.
3. Every protected heir ends up with their share, or the missing part is shown as a shortfall.
4. Nobody returns more than the value they received, or is asked for more than they can pay.
5. Payments made and received match to the cent.
6. What can't be collected is shown separately, and is never hidden in a payment.
7. Nobody pays twice: once the payments are made and recorded, reopening proposes no more.
