# An Estate Reopened

A library, with a small command, for a French notary who has to revisit a settled estate because an
asset, a debt or an earlier gift has surfaced. It recomputes what could freely be given away, cuts
back the excess in the order that you supply, and proposes cash payments that restore the protected
shares. No property changes hands. NOTES.md lists where this stops short of the Code civil.

## Running it

    stet build                              # writes tmp/main
    tmp/main examples/martin.json           # prints examples/martin.txt
    tmp/main --json < examples/martin.json

It exits with 1 if the dossier is refused, 2 if it can't be read, and 3 if the output is lost. A
shortfall isn't an error.

To call the library from another project, run `stet add THIS_FOLDER notary/estate` there:

```stet
import notary/estate

fn print_payments(source: [u8]) {
  settlement = estate.reopen(estate.read(source))
  for payment in settlement.payments {
    Console.print("{payment.from} pays {payment.to} {payment.amount}")
  }
}
```

You can also build a `Dossier` yourself. estate.stet lists the types, and src/dossier.stet and
src/reopening.stet describe them.

## The dossier
Start from [examples/martin.json](examples/martin.json). Amounts are in euros, to the cent.

| Field | What it holds |
|-|-|
| `people` | Everyone who's named, creditors included. `can_pay` is the most that someone can raise now, if there's a limit. |
| `rules.valuation_date` | Usually the date of death. Each item takes its latest valuation dated then or earlier, and the report points out the earlier ones. |
| `rules.heirs` | Each heir's `protected` share, and `inherits`, their share of an asset that surfaces. The first add up to 1 at most, and the second to exactly 1. |
| `rules.reduction_order` | The id of every bequest and gift, starting with the first to be reduced. Those in one inner list are reduced pro rata. |
| `division` | The original `lots`, `bequests` and lifetime `gifts`, and the `debts` with who bore them. |
| `surfaced` | New `assets` with who holds them, `bequests`, `gifts`, and `debts` with who they're owed to. |
| `payments_made` | Balancing payments that were made at the settlement or since, each with `from`, `to` and `amount`. |

- A lifetime gift counts toward its holder's protected share, and a bequest comes on top of it. To
  say otherwise, give it `is_advance`.
- If an heir was bought out (a *soulte*), list the part that they sold as their lot. Leave the price
  out of `payments_made`, or it would be refunded.
- If someone has already paid a debt that surfaced, list it as owed to the creditor, and what they
  paid in `payments_made`.
- A bequest counts as property that its legatee already holds, apart from the lots. So a legacy
  that's still to be paid can't be settled here. A bequest under `surfaced` needs `"delivered": true`
  to say that the legatee holds it, or the dossier is refused. That field is refused anywhere else.
- If a bequest was already reduced, list its full value, and the reduction in `payments_made`.
- For money that's still in your own account, list the office among the people, as its holder.
- To reopen an estate again, keep the dossier, add the payments that were made, and update `can_pay`.
  If a refund can't be made in full, wait until all the proposed payments are in (see NOTES.md).

## How it decides
1. **Debts** are met from the assets that surfaced, then from the inheritances in proportion to their
   size, and then from the bequests in order. They never reach a lifetime gift. What remains of the
   new assets is shared among the heirs.
2. **Protected shares** are fractions of the *mass*, which is what's left with the lifetime gifts
   added back. The rest of the mass is disposable.
3. **What an heir lacks** comes first from what others inherited above their own protected share, and
   then from the bequests and gifts in order. An advance is never cut below its holder's own share.
4. **Payments** settle each person's net balance, so a legatee may pay a creditor in an heir's place.
   What someone can't pay is shown as uncollectible, with who goes without it. Debts that exceed the
   estate are shown apart from that.
5. **Creditors come before the heirs** when the holder of a surfaced asset can't pay what the debts
   take from it. What's *missing* falls on what people inherit beyond their protected shares, then on
   the part of each protected share that the heir's own lots make up, and only then on the creditors.
   It's shown as a shortfall, even for an heir who was due no payment. No bequest or gift is cut
   further for it, so a creditor can go short while a legatee or a donee keeps the rest of theirs.

## What's proved, and what's tested
These are proved of `reopen`, for every dossier that it settles. src/guarantees.stet states them in
terms of the dossier and the settlement alone, and src/terms.stet says how they read a dossier.
- **The figures are the dossier's.** That covers the mass, what each person has received, and each
  gift's holder and value, by the latest valuation up to the date. Each protected share is its
  fraction of the mass, rounded down. Every person and gift is listed once.
- **An unpaid legacy is never settled:** every bequest that surfaced is marked `delivered`.
- **Debts** cut only bequests, in the supplied order, and only by what the rest of the estate lacks.
  They go unmet only as far as they exceed the estate, or as a shortfall that's shown.
- **Gifts then lose exactly their excess** over the disposable portion. None is touched while an
  earlier one has anything left, apart from the advances that make up an heir's own share, which are
  those that would be reduced last.
- **A cut is charged to the gift's holder.** If any gift is cut, nobody is due more than their
  protected share, what the estate repays them and what's left of their own gifts. Nobody is asked
  for the uncut part of a gift, whoever else can't pay.
- **Nobody pays more than they've received,** or more than their `can_pay`. The debts that they bore
  at the settlement come off what they received from the estate, but not off a lifetime gift.
- **Each heir ends up with their protected share** at least, less any shortfall that's shown for them.
- **Protected shares come first.** While a shortfall cuts into one, nobody is paid an inheritance
  beyond their own. Here a shortfall counts first against whatever else that heir was due.
- **The heirs bear what's missing.** Counting each shortfall only up to what that person inherits
  beyond their protected share, plus the part of that share that their lots make up, the shortfalls
  cover all that's missing. Or else each person has lost that much, or pays all that they can.
  This counts a shortfall whatever its cause, and a creditor may still bear a loss of another kind.
- **The payments match to the cent.** Those that name a person add up to their `pays` and `receives`,
  which differ from their balance only by what's shown as uncollectible or as a shortfall.
- **The shortfalls add up to what's uncollectible,** and only someone who pays all their `can_pay` has
  an uncollectible amount. Nobody's shortfall is more than they were due as a creditor, as an heir
  and as a refund. That's their due before earlier payments to them are counted. The exception is
  what's missing: shortfalls may exceed those dues by that much in all, and each by no more than
  that person already holds of the two parts that bear it.
- **Nobody pays twice** (src/repeating.stet). Record the payments, and take each off its payer's
  `can_pay`. Reopening then proposes none, and shows the same cuts and shortfalls. A receiver's
  `can_pay` may rise by up to what they received.

The proofs start from a `Dossier` and stop at a `Settlement`. They cover calls that return one, so
they don't say that a dossier is accepted. These are only tested:
- Reading the JSON, the command, the report and the settlement's list of the valuations used.
- That a sound dossier is accepted, and that each kind of faulty one gets its message.
- Who gets a new asset or keeps their lot, beyond the protected shares, and the proportions in which
  people share a debt, a cut within one rank, or what an heir lacks. So is how a balance divides into
  `for_debts` and `for_shares`. Generated estates are compared with a model of a notary's method.
- The proportions in which a shortfall is shared, also against a model. Part of that is proved of
  `collect`, the step that `reopen` calls: what's unpaid falls pro rata on the heirs or the creditors
  it was meant for, and what's missing falls pro rata in its three steps, as far as each can bear it.
- That recording just some of the payments changes no shortfall, unless someone is being refunded.
- That nothing overflows, up to the largest total.

Overflows are checked at run time, and so are the conditions that the steps rely on, such as that
the gifts are listed by rank and the shares add up. A fault there would stop the program, and not
give a wrong figure.
