# An Estate Reopened

This is a library, with a small command, for a French notary who has to revisit a settled estate
because an asset, a debt or an earlier gift has surfaced. You describe the estate in a *dossier*. The
program recomputes what could freely be given away, cuts back the excess in the order that you supply,
and proposes cash payments that meet the debts and restore the heirs' protected shares. It can also
have the heirs share an advance that surfaces (*rapport*). No property changes hands.

Read the [limits](#limits) before you rely on an answer.

## An example
Monsieur Martin left two children, Anne and Bruno, who each have a protected share of a third. Anne
took the house, worth 210,000 euros, with its mortgage of 30,000. Bruno took shares worth 120,000, and
had been given 60,000 years before. The will left Claire a piano worth 10,000, and a museum a painting
worth 20,000.

After the estate was closed, three things surfaced. A bank is owed 70,000, Anne has found savings of
10,000, and Martin had given Denis a studio that was worth 210,000 at his death.
[examples/martin.json](examples/martin.json) is the dossier. Build the command, and run it from the
top of the project:

    stet build
    tmp/main examples/martin.json

It prints the report in [examples/martin.txt](examples/martin.txt), which proposes these payments:

    Payments
      From    To         Amount
      Anne    Banque  10,000.00
      Claire  Banque  10,000.00
      Denis   Banque  30,000.00
      Musée   Banque  20,000.00
      Total           70,000.00

    Nothing is uncollectible.

After its debts, and with the lifetime gifts added back, the estate comes to 540,000. So each child
must have 180,000, and only 180,000 could be given to others. The piano, the painting and the studio
exceed that by 60,000. The two bequests come first in the order of reduction, so they're cut in full,
and the studio is cut by 30,000. Their holders keep them, and pay in cash. That money is due to the
children, but they owe the bank as much, so it goes straight there, and Anne adds the savings.

The command reads standard input if you name no file, and `--json` prints the settlement as JSON. It
exits with 1 if the dossier is refused, 2 if it can't be read, and 3 if the output is lost. It isn't
an error if someone can't pay.

## The dossier
Start from [examples/martin.json](examples/martin.json). Amounts are in euros, to the cent. One
that's written with more than two digits after the point and no exponent, such as `180.000` or
`"180.000"`, is refused, and the message names its field.

| Field | What it holds |
|-|-|
| `people` | Everyone who's named, with the outside creditors, such as a bank, last. `can_pay` is the most that someone can raise now, if there's a limit. |
| `rules.valuation_date` | Usually the date of death. Each item takes its latest valuation dated then or earlier, and the report points out the earlier ones. |
| `rules.heirs` | Each heir's `protected` share, and `inherits`, their share of an asset that surfaces. The first add up to 1 at most, and the second to exactly 1. |
| `rules.reduction_order` | The id of every bequest and gift, starting with the first to be reduced. Those in one inner list are reduced pro rata. |
| `rules.rapport` | `true` if the heirs share the advances that have surfaced. It's off if it's left out. |
| `rules.rapport_date` | Usually the day of the division. If it's given, those advances are brought back at what they're worth then. |
| `division` | The original `lots`, `bequests` and lifetime `gifts`, and the `debts` with who bore them. |
| `surfaced` | New `assets` with who holds them, `bequests`, `gifts`, and `debts` with who they're owed to. |
| `payments_made` | Balancing payments that were made at the settlement or since, each with `from`, `to` and `amount`. |

- A lifetime gift is an *advance*, which counts toward its holder's protected share, and a bequest
  comes on top of that share. To say otherwise, set its `is_advance`.
- If an heir was bought out (a *soulte*), list the part that they sold as their lot. Leave the price
  out of `payments_made`, or it would be refunded.
- If someone has already paid a debt that surfaced, list it as owed to the creditor, and what they
  paid in `payments_made`.
- A bequest under `surfaced` needs `"delivered": true` to say that the legatee holds it, or the
  dossier is refused. That field is refused anywhere else.
- If a bequest was already reduced, list its full value, and the reduction in `payments_made`.
- For money that's still in your own account, list the office among the people, as its holder.
- To reopen an estate again, keep the dossier, add the payments that were made, and update `can_pay`.
  If a refund can't be made in full, or a creditor has to give some back, wait until all the proposed
  payments are in (see the [limits](#limits)).

## How it decides
1. **Debts** are met from the assets that surfaced, then from the inheritances in proportion to their
   size, and then from the bequests in order. They never reach a lifetime gift. What remains of the
   new assets is shared among the heirs.
2. **Protected shares** are fractions of the *mass*, which is what's left with the lifetime gifts
   added back. Each is rounded down to the cent, and the rest of the mass is disposable.
3. **What an heir lacks** comes first from what others inherited above their own protected share, and
   then from the bequests and gifts in order. An advance is never cut below its holder's own share.
   Beyond that, an unequal division isn't evened out.
4. **Rapport,** if it's on, shares the advances that surfaced among the heirs. See below.
5. **Payments** settle each person's net balance, so nobody both pays and receives, and a legatee may
   pay a creditor in an heir's place. If an earlier payment was too large, the difference is refunded.

### When someone can't pay
What someone owes beyond their `can_pay` is shown as *uncollectible*, and whoever goes without it has
a *shortfall*. Debts that exceed the whole estate are shown apart from that. No bequest or gift is cut
further for a shortfall. In outline, the loss falls as follows, and [NOTES.md](NOTES.md) has the exact
order.

- **The heirs lose what was meant for them.** They lose any *surplus*, which is an inheritance beyond
  a protected share, and any rapport, before they lose part of a protected share.
- **The heirs also bear what's *missing*.** That's what the debts take from a surfaced asset and its
  holder can't pay, even if that's because a share or rapport never comes to the holder. It falls on
  the surpluses, even those already held, and then on each heir's *protected lots*. Those are the
  smaller of what the debts leave of their lots, and what their advances leave of their protected share.
- **The creditors lose whatever else is unpaid toward the debts.** They share it by their
  *repayments*, which are what the estate should repay each, before their own part of the debts comes
  off. Only debts that were borne at the settlement are set off.
- ***Outside creditors* together lose no more than they still have to receive,** though one may give
  some back to share a loss with another. They're the creditors who are no heir, and hold no lot,
  asset, bequest or gift, even one that's worth 0.
- **An overpayment that can't be returned falls first on the *refunds*.** A refund is only what
  someone overpaid. It leaves out what they owe for the shares and for rapport, and what they've paid
  any creditor toward their own part of the debts, net of what that creditor paid them.

## Rapport
Anne and Bruno had lots of 200,000 each, and an advance of 180,000 to Bruno surfaces. No protected
share is touched, so nothing is cut. With `"rapport": true` in `rules`, he pays her 90,000:

    tmp/main examples/rapport.json          # prints examples/rapport.txt, which has this table

    Rapport (negative if owed by the heir)
      Heir   Brought back        Gain       Part     Rapport
      Anne           0.00        0.00  90,000.00   90,000.00
      Bruno    180,000.00  180,000.00  90,000.00  -90,000.00

The *sharing heirs* are those whose `inherits` is above 0. Rapport comes after the debts and the
reduction, at the same valuations unless there's a `rapport_date`, and ignores what anyone has paid
or can pay.
1. Each *brings back* what the cuts leave of their advances under `surfaced`, whether gifts or
   bequests. Those under `division` were allowed for at the settlement.
2. Their *gain* is that, plus what the reduction gives them for what they lacked, less what it takes
   from their inheritance. It may be negative.
3. The sum of the gains, or 0 if that's negative, is divided by `inherits`. That's each one's *part*.
4. An heir owes what their gain exceeds their part by, but no more than they bring back, nor than
   they'd have above their protected share. That counts their inheritance after the reduction and
   what the cuts leave of all their advances, and no other gift.
5. All that's owed is due to those whose gain is below their part, in proportion to those gaps.

Odd cents go to the largest remainders, and then to whoever is first in `people`.

Rapport joins each balance, so it's netted, paid and recorded with the rest.

Every statement has `brought_back` and `for_rapport`, which are 0 where rapport doesn't apply. With
rapport on, the settlement also has the table above, as `rapport`.

### At what an advance is worth now
Rapport goes by the value on the day of the division (Code civil, article 860). Say that Bruno's
studio is now worth 260,000. Add that valuation, and `"rapport_date": "2026-12-01"` to `rules`, and
he pays Anne 130,000:

    tmp/main examples/rapport_date.json     # prints examples/rapport_date.txt, which has this table

    Valued for rapport at 2026-12-01
      Item    Date             Value
      studio  2026-11-02  260,000.00

- Each advance that a sharing heir brings back takes its latest valuation dated then or earlier.
  What's brought back for it is that value less its cuts, or 0 if they exceed it. The gains, the
  parts and the rapport follow from those amounts.
- The mass, the protected shares, the cuts, each gift's `value` and each person's `received` stay at
  `valuation_date`.
- So does what an heir has above their protected share, in step 4. However far the studio rises,
  Bruno owes no more than 186,666.67, which is his 380,000 less his protected 193,333.33.
- The dossier is refused if `rapport_date` is before `valuation_date`, if rapport isn't on, or if such
  an advance has two different values on the day that would be used.

Only when the date is given, the settlement has `rapport_date` and `rapport_valuations`, which lists
the `id`, `date` and `value` used for each such advance, in the order of reduction. If there's no such
advance, that list is empty and the report leaves the table out.

## Calling the library
To call the library from another project, run `stet add THIS_FOLDER notary/estate` there:

```stet
import notary/estate

fn print_payments(source: [u8]) {
  settlement = estate.reopen(estate.read(source))
  for payment in settlement.payments {
    Console.print("{payment.from} pays {payment.to} {payment.amount}")
  }
}
```

You can also build a `Dossier` yourself. estate.stet lists the types, and src/dossier.stet and
src/reopening.stet describe them.

## Limits
The program stops short of the Code civil in places, keeps its rules on losses simple, and trusts the
dossier. Unless an example says otherwise, the heirs are Anne and Bruno, each with 1/3 protected and
1/2 inherited.

- **A new debt follows the lots, and not `inherits`.** If Anne's lot was 300 and Bruno's was 100, she
  bears 60 of a debt of 80, even if his lot was smaller because he'd had an advance.
- **Heirs owe no debts beyond what they received,** though one who accepted outright may in law. Even
  what they chose to pay comes back. If each had a lot of 30 and has paid 60 of a debt of 120, the
  bank is told to refund each 30, and 60 of its debt is shown as beyond the estate.
- **A legacy that's still to be paid can't be settled here.** A bequest counts as property that its
  legatee already holds, apart from the lots.
- **Apart from rapport, there's one valuation date,** even for what someone has received. A donee
  whose gift was worth 1,000 at the death and 50 today can be asked for 500. An indemnity isn't scaled
  to the gift's value on the day of the division (Code civil, article 924-2).
- **What an heir has above their protected share stays at `valuation_date`,** since nobody returns
  more than they received. That caps the rapport on an advance that has risen in value.
- **Rapport covers only the advances that surfaced.** Those under `division` are taken to have been
  allowed for at the settlement, even if that left one child with more than another.
- **Nobody makes up for what's unpaid toward an heir's share.** It's shown as a shortfall. No earlier
  gift is cut further for it, and nobody gives up more of a lot, except for what's missing.
- **Heirs share a loss by what each is due on balance,** so one who holds a surfaced asset may bear
  none.
- **What's missing doesn't fall on a protected share that's still due.** So an heir can be paid while
  a creditor goes short, and rapport can add to that loss.
- **No bequest or gift is cut further for what's missing.** So a creditor can go short while a
  legatee or a donee keeps the rest of theirs.
- **A lost refund can still reach a creditor who is yet to be paid.**
- **A lost refund can leave an heir below their protected share while another is paid a surplus.**
  Say that Anne has 1/2 protected and 3/4 inherited, Bruno has 0 and 1/4, and each has a lot of 100.
  She has paid Denis 50 that he can't return, and an asset of 40 surfaces in the notary's account.
  Bruno is paid 10 of it, though Anne ends with 80 of her protected 120.
- **A payment doesn't say what it was for,** so a refund that's partly made looks like a smaller
  refund. Two people who are each due 50 back from someone who has only 50 get 25 each. But if the
  estate is reopened when just the first has been paid, they end up with 33.33 and 16.67.
- **Payers are paired with receivers in the order of `people`, so list the outside creditors last.**
  Otherwise a bank that gives some back for another creditor can be named as paying an heir, while a
  second heir pays that creditor in its place. Everyone ends up the same. But if the estate is
  reopened before the bank has paid, it may no longer pay the first heir, who then bears that loss.
- **Recorded payments aren't checked for slips.** One that's listed twice counts twice. One from a
  person to themselves is accepted, and changes nothing.
- **Names are matched exactly.** If `people` lists both `"Anne"` and `"Anne "`, with a space, they're
  two people, and the report may have one pay the other.
- **A dossier's amounts may add up to 10^15 euros,** counting its `payments_made`, and its shares'
  common denominator has to fit in 63 bits. Both limits come from the arithmetic. An advance that's
  valued at both dates counts at the larger of its two values.

## What's proved, and what's tested
These are proved of `reopen`, for every dossier that it settles. src/guarantees.stet states them in
terms of the dossier and the settlement alone, and src/terms.stet says how they read a dossier.
Apart from what's brought back in rapport, every value is at `valuation_date`, whatever the property
is worth today.
- **The figures are the dossier's.** That covers the mass, what each person has received, and each
  gift's holder and value, by the latest valuation up to the date. Each protected share is its
  fraction of the mass, rounded down. Every person and gift is listed once.
- **An unpaid legacy is never settled:** every bequest that surfaced is marked `delivered`.
- **Debts never cut a lifetime gift.** They cut bequests in the supplied order, and only by what the
  rest of the estate lacks. They go unmet only as far as they exceed the estate, or as a shortfall
  that's shown.
- **Gifts then lose exactly their excess** over the disposable portion. None is touched while an
  earlier one has anything left, apart from the advances that make up an heir's own share, which are
  those that would be reduced last.
- **A cut is charged to the gift's holder.** If any gift is cut, nobody is due more than their
  protected share, what the estate repays them and what's left of their own gifts, apart from
  rapport. Nobody is asked for the uncut part of a gift, beyond the rapport that they owe, whoever
  else can't pay.
- **Rapport is between the sharing heirs alone.** Each brings back what the cuts leave of their
  advances that surfaced, and it adds up to 0. Nobody else has any, and nobody does if it's off.
- **With a rapport date, an advance is brought back at its latest value by then,** less its cuts and
  never below 0. That date is never accepted if it's before `valuation_date`, or if rapport is off.
- **No heir owes rapport out of their protected share,** or beyond what they bring back. That's
  judged as if everyone paid, so an heir who has a shortfall may still owe it.
- **Nobody pays more than they've received,** or more than their `can_pay`. The debts that they bore
  at the settlement come off what they received from the estate, but not off a lifetime gift.
- **Each heir ends up with their protected share** at least, less any shortfall that's shown for them.
- **The payments match to the cent.** Those that name a person add up to their `pays` and `receives`,
  which differ from their balance only by what's shown as uncollectible or as a shortfall.
- **The shortfalls add up to what's uncollectible,** and only someone who pays all their `can_pay` has
  an uncollectible amount.
- **Nobody pays twice** (src/proofs/repeating.stet). Record the payments, and take each off its payer's
  `can_pay`. Reopening then proposes none, and shows the same cuts and shortfalls. A receiver's
  `can_pay` may rise by up to what they received.

**Who bears a loss is only partly proved.** Here a surplus includes the rapport that someone is due,
and what they owe of it comes off, down to 0.
- **Protected shares come first.** While a shortfall cuts into one, no proposed payment gives anyone
  a surplus. An heir's shortfall counts first against their own surplus, their repayment and their
  refund.
- **The heirs bear what's missing.** Their shortfalls cover it, out of their surpluses and protected
  lots, unless each has lost all of those or pays all that they can. This counts a shortfall whatever
  its cause. A share or rapport that never comes to the holder is missing only as far as what's due to
  the other heirs can't bear it. Any other loss may reach a creditor while the heirs keep their lots.
- **Outside creditors, taken together, never give back what they were due.** If any of them has a
  shortfall, they receive at least as much in all as they pay.
- **The refunds bear an overpayment that can't be returned,** which here is what someone can't pay
  beyond all that they owe. Their owners' shortfalls cover it, unless everyone who receives a payment
  has lost their whole refund or is an outside creditor. This too counts a shortfall whatever its
  cause.
- **Nobody's shortfall is more than they were due** as an heir or a creditor, plus what they overpaid.
  Only what's missing can go beyond that, and only onto the surplus and protected lots that they
  already hold.

Apart from the one on outside creditors, those rules share two gaps:
- They judge each person's whole shortfall. That no more of it is lost as a refund than they overpaid
  is only tested, against a model.
- They rely on how a balance divides into `for_debts` and `for_shares`, which is only tested.

The proofs start from a `Dossier` and stop at a `Settlement`. They cover calls that return one, so
they don't say that a dossier is accepted. These are only tested:
- Reading the JSON, the command, the report and the settlement's lists of the valuations used.
- That a sound dossier is accepted, and that each kind of faulty one gets its message.
- Who gets a new asset or keeps their lot, beyond the protected shares, and the proportions in which
  people share a debt, a cut within one rank, or what an heir lacks. So is how a balance divides into
  `for_debts` and `for_shares`. Generated estates are compared with a model of a notary's method.
- How much rapport each heir owes or is due within those bounds, and the table of gains and parts,
  against the same model. So is that turning rapport on changes no cut and no other part of a balance.
- That a rapport date leaves each cut and every other part of a balance exactly as it was, and that
  one equal to `valuation_date` changes no figure. Generated estates are settled with and without it.
- The proportions in which a shortfall is shared, also against a model. Part of that is proved of
  `collect`, the step that `reopen` calls: what it counts as unpaid to the heirs or to the creditors
  falls on them pro rata, and so does what's missing in its three steps, as far as each can bear it.
  The creditors go by their repayments, within the outside creditors' limit.
- That recording just some of the payments changes no shortfall, unless one of them goes to someone
  who has so far paid more than they've been paid, or the outside creditors both pay others and are
  paid by them.
- That nothing overflows, up to the largest total.

Overflows are checked at run time, and so are the conditions that the steps rely on, such as that
the gifts are listed by rank, the shares add up, and no outside creditor is due anything as an heir.
A fault there would stop the program, and not give a wrong figure.

## Working on the code
`reopen`, in src/reopening.stet, is the place to start. It has intake.stet check the dossier, and then
balancing.stet runs the rules in turn.

| Job | Where it's done, under src/ |
|-|-|
| Meeting the debts and the protected shares | apportionment.stet, with debts.stet and reduction.stet |
| Sharing the advances | rapport.stet |
| Deciding who bears a loss | collection.stet, with accounts.stet, losses.stet and spreading.stet |
| Pairing the payers with the receivers | transfers.stet |
| Proving the guarantees | proofs/, where guarantees.stet begins with a map |
| Testing worked examples | reopening.tests, shortfalls.tests and limits.tests, with the builders in samples.tests |
| Testing generated estates against two models | generated/ |

The scripts in test/ run the largest dossiers, and call the library from another project. A change has
to pass `stet prove --thorough`, and then `stet test --thorough --scripts`.
