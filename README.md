# An Estate Reopened

A library, with a small command, for a French notary who has to revisit a settled estate because an
asset, a debt or an earlier gift has surfaced. It recomputes what could freely be given away, cuts
back the excess in the order that you supply, and proposes cash payments that restore the protected
shares. No property changes hands. NOTES.md lists where this stops short of the Code civil.

## Running it

    stet build                              # writes tmp/main
    tmp/main examples/martin.json           # prints examples/martin.txt
    tmp/main --json < examples/martin.json

It exits with 1 if the dossier is refused, 2 if it can't be read, and 3 if the output is lost. A
shortfall isn't an error.

To call the library from a module in src/:

```stet
import ./dossier
import ./reopening

fn print_payments(source: [u8]) {
  settlement = reopening.reopen(dossier.read(source))
  for payment in settlement.payments {
    Console.print("{payment.from} pays {payment.to} {payment.amount}")
  }
}
```

You can also build a `Dossier` yourself (src/dossier.stet). src/reopening.stet describes the result.

## The dossier
Start from [examples/martin.json](examples/martin.json). Amounts are in euros, to the cent.

| Field | What it holds |
|-|-|
| `people` | Everyone who's named, creditors included. `can_pay` is the most that someone can raise now, if there's a limit. |
| `rules.valuation_date` | Usually the date of death. Each item takes its latest valuation dated then or earlier, and the report points out the earlier ones. |
| `rules.heirs` | Each heir's `protected` share, and `inherits`, their share of an asset that surfaces. The first add up to 1 at most, and the second to exactly 1. |
| `rules.reduction_order` | The id of every bequest and gift, starting with the first to be reduced. Those in one inner list are reduced pro rata. |
| `division` | The original `lots`, `bequests` and lifetime `gifts`, and the `debts` with who bore them. |
| `surfaced` | New `assets` with who holds them, `bequests`, `gifts`, and `debts` with who they're owed to. |
| `payments_made` | Balancing payments that were made at the settlement or since, each with `from`, `to` and `amount`. |

- A lifetime gift counts toward its holder's protected share, and a bequest comes on top of it. To
  say otherwise, give it `is_advance`.
- If an heir was bought out (a *soulte*), list the part that they sold as their lot.
- If a bequest was already reduced, list its full value, and the reduction in `payments_made`.
- For money that's still in your own account, list the office among the people, as its holder.
- To reopen an estate again, keep the dossier, add the payments that were made, and update `can_pay`.

## How it decides
1. **Debts** are met from the assets that surfaced, then from the inheritances in proportion to their
   size, and then from the bequests in order. They never reach a lifetime gift. What remains of the
   new assets is shared among the heirs.
2. **Protected shares** are fractions of the *mass*, which is what's left with the lifetime gifts
   added back. The rest of the mass is disposable.
3. **What an heir lacks** comes first from what others inherited above their own protected share, and
   then from the bequests and gifts in order. An advance is never cut below its holder's own share.
4. **Payments** settle each person's net balance, so a legatee may pay a creditor in an heir's place.
   What someone can't pay is shown as uncollectible, with who goes without it. Debts that exceed the
   estate are shown apart from that.

## What's proved, and what's tested
These are proved for every estate, from the point where its names, ranks and values are resolved:
- The mass is as described above, and each protected share is its fraction of it, rounded down.
- Once the debts are met, the gifts lose exactly their excess over the disposable portion. None is
  touched while an earlier one has anything left, apart from advances that make up an heir's share.
- Nobody pays more than they've received, or more than they can pay.
- Each heir ends up with at least their protected share, less any shortfall that's shown for them.
- The payments add up to the cent to what's paid, and to what's received.
- The shortfalls add up to what's uncollectible, and only someone who pays all that they can has an
  uncollectible amount.

It's also proved that a valuation that's picked is the latest one by the date.

These are only tested:
- Reading the dossier and resolving it, putting names on the payments, and the report.
- Who bears what within each step. Generated estates are compared with a separate model, which
  follows a notary's method. Who bears a shortfall is tested by examples.
- That reopening proposes nothing more, once the payments are recorded.
- That nothing overflows, up to the largest total. The proofs cover calls that return, and an
  overflow is checked at run time, so it would stop the program and not give a wrong figure.
