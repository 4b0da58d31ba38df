# Reviews

## 2027-01-08, at 3c76439
Two bugs were found. Both put a lost refund on the wrong person, with no warning. No fault was found
in the cuts, the protected shares or the amounts of rapport.

Unless a case says otherwise, the heirs are Anne and Bruno, each with 1/3 protected and 1/2 inherited.

### Bug 1: a bank that was paid in full is told to pay an heir's refund
This is case 3 of the rapport date's ticket, with a debt of 120 added. The two recorded payments are
the ones that the program proposes before `rapport_date` and Anne's `can_pay` are given. Then the
studio turns out to have fallen, so Anne owes Bruno 40 back, and she can't pay.

```json
{
  "people": [{"name": "Anne", "can_pay": 0}, {"name": "Bruno"}, {"name": "Banque"}],
  "rules": {
    "valuation_date": "2024-03-15", "rapport": true, "rapport_date": "2026-12-01",
    "heirs": [{"name": "Anne", "protected": "1/3", "inherits": "1/2"},
              {"name": "Bruno", "protected": "1/3", "inherits": "1/2"}],
    "reduction_order": [["studio"]]
  },
  "division": {"lots": [
    {"id": "house", "held_by": "Anne", "valuations": [{"date": "2024-03-15", "value": 200}]},
    {"id": "shares", "held_by": "Bruno", "valuations": [{"date": "2024-03-15", "value": 200}]}]},
  "surfaced": {
    "gifts": [{"id": "studio", "to": "Bruno", "valuations": [
      {"date": "2024-03-15", "value": 180}, {"date": "2026-11-02", "value": 100}]}],
    "debts": [{"id": "loan", "amount": 120, "owed_to": "Banque"}]
  },
  "payments_made": [{"from": "Bruno", "to": "Anne", "amount": 30},
                    {"from": "Bruno", "to": "Banque", "amount": 120}]
}
```

- **Right answer:** no payment, with 40 uncollectible from Anne and a shortfall of 40 for Bruno.
  NOTES.md says that "an overpayment that can't be returned falls on the refunds", and that someone
  who can't pay everything pays toward the debts first. None of the debt is unpaid.
- **The program:** Banque is to pay Bruno 40. Banque has the shortfall, and Bruno has none.

It shows in these ways too:
- The answer is the same if Bruno paid Anne 90 and each paid Banque 60, so that she has herself paid
  her whole part of the debt.
- If only the 90 is recorded and Anne can pay 60, she pays Banque her whole 60. But Bruno, who has
  no limit, pays only 20 of his, and Banque goes without 40.
- Without rapport: the lots are 500 and 100, and the debt is 60. Anne has paid Bruno 90 and Banque 50,
  and he has paid Banque 10, which settles it. Then an advance of 150 to Bruno surfaces, and he can
  pay nothing. Anne should lose her refund of 90. She loses 80, and Banque is told to pay her 10.

### Bug 2: an heir who has paid her part of a debt loses protected share to a legatee
At the settlement, Denis's bequest was reduced by 300 for Bruno. Now an advance to Bruno surfaces, so
he owes 240 of that back, and can pay 180. A debt of 120 has also surfaced. It all falls on Anne's
lot, and she has paid it, which is recorded as README.md says.

```json
{
  "people": [{"name": "Anne"}, {"name": "Bruno", "can_pay": 180}, {"name": "Denis"},
             {"name": "Banque"}],
  "rules": {
    "valuation_date": "2024-03-15",
    "heirs": [{"name": "Anne", "protected": "1/3", "inherits": "1/2"},
              {"name": "Bruno", "protected": "1/3", "inherits": "1/2"}],
    "reduction_order": [["painting"], ["studio"]]
  },
  "division": {
    "lots": [
      {"id": "house", "held_by": "Anne", "valuations": [{"date": "2024-03-15", "value": 300}]}],
    "bequests": [
      {"id": "painting", "to": "Denis", "valuations": [{"date": "2024-03-15", "value": 600}]}]
  },
  "surfaced": {
    "gifts": [
      {"id": "studio", "to": "Bruno", "valuations": [{"date": "2024-03-15", "value": 300}]}],
    "debts": [{"id": "loan", "amount": 120, "owed_to": "Banque"}]
  },
  "payments_made": [{"from": "Denis", "to": "Bruno", "amount": 300},
                    {"from": "Anne", "to": "Banque", "amount": 120}]
}
```

- **Right answer:** Bruno pays Anne 180, which makes up her protected 360, and Denis loses his refund
  of 60. He alone overpaid: her 120 was exactly her `for_debts`, and all the 180 that she's due is for
  her share. NOTES.md puts this loss on the refunds first, and on a protected share last. The
  program itself puts all 60 on Denis if her payment is left out.
- **The program:** Bruno pays Anne 140 and Denis 40. She ends with 320, so paying the bank promptly
  has cost her 40 of her protected share.

It also breaks "equals bear a loss equally". Add Claire as a third heir with a lot of 300 (1/4 and 1/3
each), and let Bruno pay 210. Anne has paid her 60 of the debt, and Claire hasn't. Anne goes without
25.71, and Claire loses nothing.

### Gaps for the owner to decide
These follow the rules as written, but could hurt a user. Each was run.
1. **A donee's default can make a paid creditor give it all back,** with rapport off. Anne holds a
   surfaced asset of 60, Bruno has a lot of 300, and a debt is 60. As proposed, he pays her 40 and
   Banque 60. Then a gift of 600 to Denis surfaces, and neither Denis nor Anne can pay. Banque is told
   to pay Bruno 60, since none of that loss counts as missing.
2. **Unpaid rapport can cost a creditor,** just as NOTES.md says. That's already waiting to be mended.
   **But so can rapport owed by someone who can pay.** The lots are 120 each, Bruno had a gift of 120
   that's no advance, and Anne's advance surfaces at 600, now 360. A debt is 240, and Denis holds a
   surfaced asset of 480 and can pay 30. Banque loses 10 without rapport, and 30 with it.
3. **An heir can be paid while a creditor loses what's missing.** Anne has a lot of 300, and Bruno none.
   A debt is 300, and Denis holds a surfaced asset of 300 and can pay nothing. Anne pays Bruno 100
   and Banque 200. She's left with nothing, Banque loses 100, and Bruno bears none of the loss.
4. **A surplus can be paid while a lost refund leaves an heir short,** which rule 3 in NOTES.md doesn't
   allow for. Here Anne (1/2 and 3/4) and a spouse (0 and 1/4) are the heirs, with lots of 100. She
   paid Denis 50 that's gone, and the office holds a new 40. The spouse gets 10, though Anne ends
   with 80 of her protected 120.
5. **"180.000" is read as 180 euros,** even as a string, though a French reader may mean 180,000.
   "1,000" and 1.005 are refused.
6. **Rapport is capped at the old value,** which is the open question in NOTES.md. Both its examples
   give the figures that it states. The report doesn't say why a part of 500 yields only 186.67.
7. **The limits that the owner has accepted** behave as NOTES.md says. A gift that's now worth 50 is
   charged 500, an insolvent donee's cut passes to no earlier gift, debts beyond the estate stay
   unpaid, and reopening halfway through a refund turns 25 and 25 into 33.33 and 16.67.

### What else was tried
- 40,000 random dossiers, half of them second reopenings with the first payments recorded. Each
  person's dues and rapport agreed with a separate model in exact fractions, to within rounding.
  Shuffling `people` moved only odd cents.
- 6,000 dossiers with totals of a few cents or up to 10^15 euros, and denominators of up to 63 bits.
  None panicked or was refused. One with 100,000 heirs and 100,000 gifts took 2 s.
- Odd amounts, fractions and dates, repeated keys, a file cut short or given twice, other encodings,
  deep nesting, control characters in names, a full disk, and the program's output as its input.
