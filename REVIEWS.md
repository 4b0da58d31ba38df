# Reviews

## 2027-01-08, at 3c76439
Two bugs were found. Both put a lost refund on the wrong person, with no warning. No fault was found
in the cuts, the protected shares or the amounts of rapport.

Unless a case says otherwise, the heirs are Anne and Bruno, each with 1/3 protected and 1/2 inherited.

### Bug 1: a bank that was paid in full is told to pay an heir's refund
This is case 3 of the rapport date's ticket, with a debt of 120 added. The two recorded payments are
the ones that the program proposes before `rapport_date` and Anne's `can_pay` are given. Then the
studio turns out to have fallen, so Anne owes Bruno 40 back, and she can't pay.

```json
{
  "people": [{"name": "Anne", "can_pay": 0}, {"name": "Bruno"}, {"name": "Banque"}],
  "rules": {
    "valuation_date": "2024-03-15", "rapport": true, "rapport_date": "2026-12-01",
    "heirs": [{"name": "Anne", "protected": "1/3", "inherits": "1/2"},
              {"name": "Bruno", "protected": "1/3", "inherits": "1/2"}],
    "reduction_order": [["studio"]]
  },
  "division": {"lots": [
    {"id": "house", "held_by": "Anne", "valuations": [{"date": "2024-03-15", "value": 200}]},
    {"id": "shares", "held_by": "Bruno", "valuations": [{"date": "2024-03-15", "value": 200}]}]},
  "surfaced": {
    "gifts": [{"id": "studio", "to": "Bruno", "valuations": [
      {"date": "2024-03-15", "value": 180}, {"date": "2026-11-02", "value": 100}]}],
    "debts": [{"id": "loan", "amount": 120, "owed_to": "Banque"}]
  },
  "payments_made": [{"from": "Bruno", "to": "Anne", "amount": 30},
                    {"from": "Bruno", "to": "Banque", "amount": 120}]
}
```

- **Right answer:** no payment, with 40 uncollectible from Anne and a shortfall of 40 for Bruno.
  NOTES.md says that "an overpayment that can't be returned falls on the refunds", and that someone
  who can't pay everything pays toward the debts first. None of the debt is unpaid.
- **The program:** Banque is to pay Bruno 40. Banque has the shortfall, and Bruno has none.

It shows in these ways too:
- The answer is the same if Bruno paid Anne 90 and each paid Banque 60, so that she has herself paid
  her whole part of the debt.
- If only the 90 is recorded and Anne can pay 60, she pays Banque her whole 60. But Bruno, who has
  no limit, pays only 20 of his, and Banque goes without 40.
- Without rapport: the lots are 500 and 100, and the debt is 60. Anne has paid Bruno 90 and Banque 50,
  and he has paid Banque 10, which settles it. Then an advance of 150 to Bruno surfaces, and he can
  pay nothing. Anne should lose her refund of 90. She loses 80, and Banque is told to pay her 10.

### Bug 2: an heir who has paid her part of a debt loses protected share to a legatee
At the settlement, Denis's bequest was reduced by 300 for Bruno. Now an advance to Bruno surfaces, so
he owes 240 of that back, and can pay 180. A debt of 120 has also surfaced. It all falls on Anne's
lot, and she has paid it, which is recorded as README.md says.

```json
{
  "people": [{"name": "Anne"}, {"name": "Bruno", "can_pay": 180}, {"name": "Denis"},
             {"name": "Banque"}],
  "rules": {
    "valuation_date": "2024-03-15",
    "heirs": [{"name": "Anne", "protected": "1/3", "inherits": "1/2"},
              {"name": "Bruno", "protected": "1/3", "inherits": "1/2"}],
    "reduction_order": [["painting"], ["studio"]]
  },
  "division": {
    "lots": [
      {"id": "house", "held_by": "Anne", "valuations": [{"date": "2024-03-15", "value": 300}]}],
    "bequests": [
      {"id": "painting", "to": "Denis", "valuations": [{"date": "2024-03-15", "value": 600}]}]
  },
  "surfaced": {
    "gifts": [
      {"id": "studio", "to": "Bruno", "valuations": [{"date": "2024-03-15", "value": 300}]}],
    "debts": [{"id": "loan", "amount": 120, "owed_to": "Banque"}]
  },
  "payments_made": [{"from": "Denis", "to": "Bruno", "amount": 300},
                    {"from": "Anne", "to": "Banque", "amount": 120}]
}
```

- **Right answer:** Bruno pays Anne 180, which makes up her protected 360, and Denis loses his refund
  of 60. He alone overpaid: her 120 was exactly her `for_debts`, and all the 180 that she's due is for
  her share. NOTES.md puts this loss on the refunds first, and on a protected share last. The
  program itself puts all 60 on Denis if her payment is left out.
- **The program:** Bruno pays Anne 140 and Denis 40. She ends with 320, so paying the bank promptly
  has cost her 40 of her protected share.

It also breaks "equals bear a loss equally". Add Claire as a third heir with a lot of 300 (1/4 and 1/3
each), and let Bruno pay 210. Anne has paid her 60 of the debt, and Claire hasn't. Anne goes without
25.71, and Claire loses nothing.

### Gaps for the owner to decide
These follow the rules as written, but could hurt a user. Each was run.
1. **A donee's default can make a paid creditor give it all back,** with rapport off. Anne holds a
   surfaced asset of 60, Bruno has a lot of 300, and a debt is 60. As proposed, he pays her 40 and
   Banque 60. Then a gift of 600 to Denis surfaces, and neither Denis nor Anne can pay. Banque is told
   to pay Bruno 60, since none of that loss counts as missing.
2. **Unpaid rapport can cost a creditor,** just as NOTES.md says. That's already waiting to be mended.
   **But so can rapport owed by someone who can pay.** The lots are 120 each, Bruno had a gift of 120
   that's no advance, and Anne's advance surfaces at 600, now 360. A debt is 240, and Denis holds a
   surfaced asset of 480 and can pay 30. Banque loses 10 without rapport, and 30 with it.
3. **An heir can be paid while a creditor loses what's missing.** Anne has a lot of 300, and Bruno none.
   A debt is 300, and Denis holds a surfaced asset of 300 and can pay nothing. Anne pays Bruno 100
   and Banque 200. She's left with nothing, Banque loses 100, and Bruno bears none of the loss.
4. **A surplus can be paid while a lost refund leaves an heir short,** which rule 3 in NOTES.md doesn't
   allow for. Here Anne (1/2 and 3/4) and a spouse (0 and 1/4) are the heirs, with lots of 100. She
   paid Denis 50 that's gone, and the office holds a new 40. The spouse gets 10, though Anne ends
   with 80 of her protected 120.
5. **"180.000" is read as 180 euros,** even as a string, though a French reader may mean 180,000.
   "1,000" and 1.005 are refused.
6. **Rapport is capped at the old value,** which is the open question in NOTES.md. Both its examples
   give the figures that it states. The report doesn't say why a part of 500 yields only 186.67.
7. **The limits that the owner has accepted** behave as NOTES.md says. A gift that's now worth 50 is
   charged 500, an insolvent donee's cut passes to no earlier gift, debts beyond the estate stay
   unpaid, and reopening halfway through a refund turns 25 and 25 into 33.33 and 16.67.

### What else was tried
- 40,000 random dossiers, half of them second reopenings with the first payments recorded. Each
  person's dues and rapport agreed with a separate model in exact fractions, to within rounding.
  Shuffling `people` moved only odd cents.
- 6,000 dossiers with totals of a few cents or up to 10^15 euros, and denominators of up to 63 bits.
  None panicked or was refused. One with 100,000 heirs and 100,000 gifts took 2 s.
- Odd amounts, fractions and dates, repeated keys, a file cut short or given twice, other encodings,
  deep nesting, control characters in names, a full disk, and the program's output as its input.

## 2027-01-08, second review, at 6eb6dae
One new bug was found. The code hasn't changed since the review above, so its two bugs are still open.
This one looked at people who have two roles, at the library from another project, and at how the
answer moves when one thing in a dossier changes. The heirs are again Anne and Bruno.

### Bug 3: an heir who is also a creditor is paid in full, and the bank bears the whole loss
The estate owes 120 to Anne, who had lent it to her father, and 120 to Banque. Each heir's part is
120, which is 60 of each debt. Bruno can pay nothing. No earlier payment is involved.

```json
{
  "people": [{"name": "Anne"}, {"name": "Bruno", "can_pay": 0}, {"name": "Banque"}],
  "rules": {
    "valuation_date": "2024-03-15",
    "heirs": [{"name": "Anne", "protected": "1/3", "inherits": "1/2"},
              {"name": "Bruno", "protected": "1/3", "inherits": "1/2"}]
  },
  "division": {"lots": [
    {"id": "house", "held_by": "Anne", "valuations": [{"date": "2024-03-15", "value": 300}]},
    {"id": "shares", "held_by": "Bruno", "valuations": [{"date": "2024-03-15", "value": 300}]}]},
  "surfaced": {"debts": [{"id": "family loan", "amount": 120, "owed_to": "Anne"},
                         {"id": "bank loan", "amount": 120, "owed_to": "Banque"}]}
}
```

- **Right answer:** Anne pays Banque 60, and each of them has a shortfall of 60. NOTES.md says that
  what someone leaves unpaid "is lost pro rata by those it was meant for", and that "equals bear a
  loss equally". The only set-off that it gives a creditor is for debts borne at the settlement. The
  program itself shares the loss 60 and 60 if the family loan is owed to Denis, who is no heir.
- **The program:** "No payments to propose." Banque goes without all 120, and Anne loses nothing. She
  has no limit on what she can pay, and isn't asked even for her own half of the bank's loan.

It shows in these ways too:
- If she has rightly paid Banque her 60, and that's recorded, Banque is told to give it back to her.
- With three equal heirs and lots of 300, Anne is owed 180, Banque is owed 90, and Claire can't pay her
  90. They should lose 60 and 30. Each loses 45.
- It isn't only heirs. With lots of 300, Denis holds a surfaced asset of 120 and is owed 120, Banque is
  owed 120, and Bruno can't pay his 60. Each creditor should lose 30. Banque loses all 60.

The proved bound on a shortfall takes what a creditor "was due" to be their `for_debts`, which is 0
for Anne. So it forbids the right answer, and will have to change with the fix.

### More gaps for the owner to decide
These follow the rules as written, but could hurt a user. Each was run. The first matters most.

8. **An heir who happens to hold a surfaced asset bears none of a loss.** There are no lots. Anne and
   Denis each hold a surfaced asset of 120, and he can pay nothing. She keeps 120, which is 40 above
   her protected share, and Bruno gets nothing of his 80. If the office holds her 120, each gets 60.
   Likewise if Anne and Denis have bequests of 300 in one rank: she keeps the 200 that's cut from hers,
   and Bruno loses all his 200. Rule 6 allows this, since on balance she's due nothing, but it goes
   against "equals bear a loss equally". It's best decided with bug 3.
9. **A surfaced asset can still make a paid bank give everything back.** There are no lots, and Claire's
   bequest of 120 went to pay a debt of 120. Then an asset of 120 surfaces, held by Denis, who can pay
   nothing. Banque is told to pay 40 each to Anne, Bruno and Claire. It's like gap 3, but here what the
   heirs get is a bequest, which the debts should reach before they do.
10. **A new debt makes equal heirs unequal.** Anne's lot was 300, and Bruno's was 100 because he'd had
    an advance of 200. Of a debt of 80 she bears 60 and he 20, though each `inherits` 1/2 and a new
    asset would be shared equally. README.md says so, but a notary may expect 40 each.
11. **A debt that the heirs chose to pay in full is clawed back.** The lots are 30 each, and each heir
    has paid 60 of a debt of 120, recorded as README.md says. Banque, the only creditor, is told to
    refund 30 to each, and is then shown as owed 60 beyond the estate.
12. **Slips in the dossier pass without a word.** With lots of 300 and a debt of 120, Anne's payment of
    60 listed twice has Bruno pay her, and Banque gets no more. A payment from Anne to Anne is accepted.
    So are both "Anne" and "Anne " in `people`, and the report then has Anne pay Anne.

### What else was tried
- Batches of 20,000 and 30,000 random dossiers, rerun with one change. Nothing moved by over 5 cents
  when an asset or a debt was split in two, a limit wasn't reached, payments went round in a circle,
  only some payments were recorded, or a defaulter paid later. Nobody lost by a defaulter's paying more.
  A dearer advance never lowered its holder's rapport, though once that's capped (gap 6), it can shift
  some of it from one of the other heirs to another.
- The library, added to a new project. README.md's sample runs, and the dossiers and settlements of
  two of the examples come back the same after being written as JSON and read again.
- 100,000 each of people, gifts in one rank, debts, recorded payments and valuations of one asset, all
  in one dossier, with and without ties. Each run took under 2 s.
- Null, empty and mistyped fields, a byte order mark, CRLF, wide and combining characters, negative
  cents in the report, and bad arguments. One blemish: the message for an unknown field gives its line
  number twice.
