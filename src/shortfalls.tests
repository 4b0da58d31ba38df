// Worked examples of who bears a loss, in the order of the stages in NOTES.md.
import ./dossier as dossiers
import ./money { Amount }
import ./reopening { Settlement, reopen }
import ./samples {
  Sample, by_name, cuts, for_rapport, gains_and_parts, payment_lines, shortfalls, statement_of,
  uncollectible, with_advance, with_lots, with_missing_asset, with_only_child, with_people,
  with_revalued,
}

const martin: [u8] = embed "../examples/martin.json"

// A cousin holds 300 that has surfaced. The child is due 225 of it as a protected share, and the
// spouse, who has none, is due the other 75.
fn with_cousin(can_pay: Amount) -> Sample {
  var sample = with_people(["Child", "Spouse", "Cousin", "Stranger"])
  sample.add_heir("Child", protected: "1/2", inherits: "3/4")
  sample.add_heir("Spouse", protected: "0", inherits: "1/4")
  sample.add_lot("Spouse", 150)
  sample.add_asset("Cousin", 300)
  sample.set_can_pay("Cousin", can_pay)
  sample.set_can_pay("Stranger", 0)
  sample
}

// Denis's bequest was reduced by 300 for Bruno, whose advance of 300 has now surfaced.
fn with_refund_to_denis(lots: [Amount], anne_paid: Amount, bruno_can_pay: Amount) -> Settlement {
  var sample = with_lots(lots)
  sample.add_debt("Banque", 120)
  sample.add_gift("Bruno", 300)
  sample.add_bequest("Denis", 600)
  sample.add_payment("Denis", "Bruno", 300)
  sample.add_payment("Anne", "Banque", anne_paid)
  sample.set_can_pay("Bruno", bruno_can_pay)
  sample.settle()
}

// Claire has paid Denis 30 by mistake, and it's gone.
fn add_lost_overpayment(edit sample: Sample) {
  sample.add_payment("Claire", "Denis", 30)
  sample.set_can_pay("Denis", 0)
}

// Stage 1: what's unpaid to the heirs

test "what a donee can't pay isn't taken from an earlier gift" {
  settlement = reopen(dossiers.read(martin.replace(`"can_pay": 30000`, `"can_pay": 20000`)))
  expect settlement.gifts.map(gift => gift.cut_for_shares) == [10_000, 20_000, 30_000, 0]
  expect settlement.uncollectible == 10_000
  expect shortfalls(settlement) == [("Anne", 6000), ("Bruno", 4000)]
  expect statement_of("Banque", settlement).receives == 70_000
}

test "what can be collected goes to a protected share before anyone's surplus" {
  expect by_name(with_cousin(can_pay: 240).settle(), person => person.receives)
    == [("Child", 225), ("Spouse", 15)]
  expect by_name(with_cousin(can_pay: 200).settle(), person => person.receives) == [("Child", 200)]
}

test "an heir doesn't give back part of a protected share toward another's surplus" {
  var sample = with_cousin(can_pay: 0)
  sample.add_payment("Cousin", "Child", 225)
  expect sample.settle().payments.is_empty()
}

test "unpaid rapport is the heirs' loss, even if that leaves them paying the creditor" {
  var sample = with_advance([300, 300, 300], 150)
  sample.add_gift("Claire", 30)
  sample.add_debt("Banque", 90)
  sample.set_can_pay("Bruno", 60)

  settlement = sample.settle()
  expect for_rapport(settlement) == [("Anne", 60), ("Bruno", -90), ("Claire", 30)]
  expect payment_lines(settlement)
    == ["Anne pays Banque 10.00", "Bruno pays Banque 60.00", "Claire pays Banque 20.00"]
  expect uncollectible(settlement) == [("Bruno", 60)]
  expect shortfalls(settlement) == [("Anne", 40), ("Claire", 20)]

  for paid in settlement.payments { sample.add_payment(paid.from, paid.to, paid.amount) }
  sample.set_can_pay("Bruno", 0)
  expect sample.settle().payments.is_empty()
  expect shortfalls(sample.settle()) == [("Anne", 40), ("Claire", 20)]
}

test "what an heir can't pay of the new rapport is a shortfall" {
  var sample = with_revalued([200, 200], 180, 260)
  sample.set_can_pay("Bruno", 100)

  settlement = sample.settle()
  expect payment_lines(settlement) == ["Bruno pays Anne 100.00"]
  expect uncollectible(settlement) == [("Bruno", 30)]
  expect shortfalls(settlement) == [("Anne", 30)]
}

test "what a donee can't pay falls on the rapport before a protected share" {
  var sample = with_advance([300, 0, 240], 480)
  sample.add_gift("Denis", 180)
  sample.set_can_pay("Denis", 0)

  settlement = sample.settle()
  expect cuts(settlement) == [60, 0]
  expect gains_and_parts(settlement) == [("Anne", 0, 180), ("Bruno", 480, 180), ("Claire", 60, 180)]
  expect for_rapport(settlement) == [("Anne", 108), ("Bruno", -180), ("Claire", 72)]
  expect payment_lines(settlement) == ["Bruno pays Anne 72.00", "Bruno pays Claire 108.00"]
  expect uncollectible(settlement) == [("Denis", 60)]
  expect shortfalls(settlement) == [("Anne", 36), ("Claire", 24)]
}

// Each heir is due 150 of the asset. Bruno owes 30 in rapport, so his surplus is 60 and not 90. The
// surpluses and the rapport bear 120, and the other 180 falls on her 120 and his 90. See NOTES.md.
test "rapport that's owed comes off a surplus that's due, too" {
  var sample = with_advance([0, 0], 60)
  sample.add_asset("Denis", 300)
  sample.set_can_pay("Denis", 0)

  settlement = sample.settle()
  expect shortfalls(settlement) == [("Anne", 162.86), ("Bruno", 137.14)]
  expect payment_lines(settlement) == ["Bruno pays Anne 17.14"]
}

// Stage 2: what's missing

test "the heirs pay the creditor when the holder of a surfaced asset can't" {
  settlement = with_missing_asset([600, 600]).settle()
  expect payment_lines(settlement) == ["Anne pays Banque 60.00", "Bruno pays Banque 60.00"]
  expect shortfalls(settlement) == [("Anne", 60), ("Bruno", 60)]
  expect uncollectible(settlement) == [("Denis", 120)]
}

test "a creditor who was paid gives nothing back when an asset surfaces and can't be collected" {
  var sample = with_missing_asset([600, 600])
  sample.add_payment("Anne", "Banque", 60)
  sample.add_payment("Bruno", "Banque", 60)
  expect sample.settle().payments.is_empty()
  expect shortfalls(sample.settle()) == [("Anne", 60), ("Bruno", 60)]

  sample.set_can_pay("Denis", 40)
  expect payment_lines(sample.settle()) == ["Denis pays Anne 20.00", "Denis pays Bruno 20.00"]
  expect shortfalls(sample.settle()) == [("Anne", 40), ("Bruno", 40)]
}

test "what's missing falls on the surpluses in proportion" {
  settlement = with_missing_asset([700, 500], denis_can_pay: 20).settle()
  expect payment_lines(settlement)
    == ["Anne pays Banque 75.00", "Bruno pays Banque 25.00", "Denis pays Banque 20.00"]
  expect shortfalls(settlement) == [("Anne", 75), ("Bruno", 25)]
  expect uncollectible(settlement) == [("Denis", 100)]
}

test "what one heir can't bear of what's missing passes to the other" {
  var sample = with_missing_asset([600, 600])
  sample.set_can_pay("Bruno", 10)

  settlement = sample.settle()
  expect payment_lines(settlement) == ["Anne pays Banque 110.00", "Bruno pays Banque 10.00"]
  expect shortfalls(settlement) == [("Anne", 110), ("Bruno", 10)]
  expect uncollectible(settlement) == [("Denis", 120)]
}

test "what's missing beyond the surpluses falls on the protected part of the lots" {
  settlement = with_missing_asset([100, 50]).settle()
  expect payment_lines(settlement) == ["Anne pays Banque 85.00", "Bruno pays Banque 35.00"]
  expect shortfalls(settlement) == [("Anne", 85), ("Bruno", 35)]
}

test "what's missing beyond the lots is the creditor's loss, and no gift is cut for it" {
  var sample = with_missing_asset([30, 30])
  sample.add_gift("Claire", 540)
  sample.move_gifts_to_division()

  settlement = sample.settle()
  expect settlement.gifts.map(gift => (gift.cut_for_debts, gift.cut_for_shares)) == [(0, 340)]
  expect payment_lines(settlement)
    == ["Claire pays Anne 140.00", "Claire pays Bruno 140.00", "Claire pays Banque 60.00"]
  expect shortfalls(settlement) == [("Anne", 30), ("Bruno", 30), ("Banque", 60)]
}

// Bruno owes the asset's 40, and 40 from his lot.
test "no more is missing than the debts take from the asset" {
  var sample = with_lots([600, 600])
  sample.add_debt("Banque", 120)
  sample.add_asset("Bruno", 40)
  sample.set_can_pay("Bruno", 10)

  settlement = sample.settle()
  expect shortfalls(settlement) == [("Anne", 40), ("Banque", 30)]
  expect uncollectible(settlement) == [("Bruno", 70)]
}

test "an odd cent of what's missing falls on the first of two equal heirs" {
  expect shortfalls(with_missing_asset([600, 600], denis_can_pay: 0.01).settle())
    == [("Anne", 60), ("Bruno", 59.99)]
}

test "what's missing falls on the surpluses as rapport leaves them" {
  var sample = with_missing_asset([600, 600])
  sample.dossier.rules.rapport = true
  sample.add_gift("Bruno", 180)

  settlement = sample.settle()
  expect payment_lines(settlement) == ["Bruno pays Anne 30.00", "Bruno pays Banque 120.00"]
  expect shortfalls(settlement) == [("Anne", 60), ("Bruno", 60)]
}

// Anne holds the asset, and could pay the debt only out of the rapport.
test "what an asset's holder can't pay for want of rapport is missing" {
  var sample = with_advance([300, 300, 300], 180)
  sample.add_asset("Anne", 60)
  sample.add_debt("Banque", 60)
  sample.set_can_pay("Anne", 0)
  sample.set_can_pay("Bruno", 0)

  settlement = sample.settle()
  expect payment_lines(settlement) == ["Claire pays Banque 60.00"]
  expect uncollectible(settlement) == [("Bruno", 120)]
  expect shortfalls(settlement) == [("Claire", 120)]

  sample.dossier.rules.rapport = false
  expect payment_lines(sample.settle()) == ["Claire pays Banque 60.00"]
}

test "what an asset's holder can't pay for want of a share is missing" {
  var sample = with_lots([0, 300])
  sample.add_asset("Anne", 60)
  sample.add_debt("Banque", 60)
  sample.add_gift("Denis", 600)
  sample.set_can_pay("Anne", 0)
  sample.set_can_pay("Denis", 0)

  settlement = sample.settle()
  expect payment_lines(settlement) == ["Bruno pays Banque 60.00"]
  expect uncollectible(settlement) == [("Denis", 300)]
  expect shortfalls(settlement) == [("Anne", 240), ("Bruno", 60)]
}

// Stage 3: the creditors' loss

test "an heir's own unpaid part of a debt is the creditor's loss" {
  var sample = with_lots([600, 600])
  sample.add_debt("Banque", 120)
  sample.set_can_pay("Bruno", 10)

  settlement = sample.settle()
  expect payment_lines(settlement) == ["Anne pays Banque 60.00", "Bruno pays Banque 10.00"]
  expect shortfalls(settlement) == [("Banque", 50)]
  expect uncollectible(settlement) == [("Bruno", 50)]
}

test "creditors share a loss by what they're owed, before their own part of the debts" {
  var sample = with_lots([300, 300, 300])
  sample.add_debt("Anne", 180)
  sample.add_debt("Banque", 90)
  sample.set_can_pay("Claire", 0)

  expect payment_lines(sample.settle()) == ["Bruno pays Anne 30.00", "Bruno pays Banque 60.00"]
  expect shortfalls(sample.settle()) == [("Anne", 60), ("Banque", 30)]
}

test "an heir who is a creditor shares a loss with the bank, unless she has paid it in full" {
  var sample = with_lots([300, 300])
  sample.add_debt("Anne", 120)
  sample.add_debt("Banque", 120)
  sample.set_can_pay("Bruno", 0)
  expect payment_lines(sample.settle()) == ["Anne pays Banque 60.00"]
  expect shortfalls(sample.settle()) == [("Anne", 60), ("Banque", 60)]

  sample.add_payment("Anne", "Banque", 60)
  expect payment_lines(sample.settle()) == []
  expect shortfalls(sample.settle()) == [("Anne", 60), ("Banque", 60)]

  sample.add_payment("Anne", "Banque", 60)
  expect payment_lines(sample.settle()) == []
  expect shortfalls(sample.settle()) == [("Anne", 120)]
}

test "a creditor who holds a surfaced asset shares a loss, except for a debt that he bore" {
  var sample = with_lots([300, 300])
  sample.add_asset("Denis", 120)
  sample.add_debt("Denis", 120)
  sample.add_debt("Banque", 120)
  sample.set_can_pay("Bruno", 0)
  expect payment_lines(sample.settle()) == ["Anne pays Banque 60.00", "Denis pays Banque 30.00"]
  expect shortfalls(sample.settle()) == [("Denis", 30), ("Banque", 30)]

  borne: Amount = each(120, 60)
  sample.dossier.surfaced.debts[0].amount = 120 - borne
  sample.add_settled_debt("Denis", borne)
  expect shortfalls(sample.settle())
    == if borne == 120 { [("Banque", 60)] } else { [("Denis", 20), ("Banque", 40)] }
}

test "a bank that was paid in full shares a loss with another bank, and not with an heir" {
  var sample = with_lots([300, 300])
  sample.add_debt("Banque", 120)
  sample.add_payment("Bruno", "Banque", 120)
  sample.set_can_pay("Anne", 0)
  expect payment_lines(sample.settle()) == []
  expect shortfalls(sample.settle()) == [("Bruno", 60)]

  sample.add_person("Caisse")
  sample.add_debt("Caisse", 120)
  expect payment_lines(sample.settle()) == ["Banque pays Caisse 60.00"]
  expect shortfalls(sample.settle()) == [("Banque", 60), ("Caisse", 60)]
}

test "a bank that was overpaid returns the excess, and shares a loss with another bank" {
  var sample = with_lots([300, 300])
  sample.add_person("Caisse")
  sample.add_debt("Banque", 120)
  sample.add_debt("Caisse", 120)
  sample.add_payment("Bruno", "Banque", 150)
  sample.set_can_pay("Anne", 0)

  settlement = sample.settle()
  expect payment_lines(settlement) == ["Banque pays Caisse 75.00"]
  expect uncollectible(settlement) == [("Anne", 120)]
  expect shortfalls(settlement) == [("Bruno", 30), ("Banque", 45), ("Caisse", 45)]
}

// Denis is an outside creditor too. Anne pays nothing, and keeps 30 that was meant for Claire.
test "what a bank gives back for another outside creditor doesn't go to a protected share" {
  var sample = with_lots([300, 300, 0])
  sample.add_debt("Banque", 120)
  sample.add_debt("Denis", 120)
  sample.add_payment("Bruno", "Banque", 120)
  sample.add_payment("Bruno", "Anne", 30)
  sample.set_can_pay("Anne", 0)

  settlement = sample.settle()
  expect payment_lines(settlement) == ["Bruno pays Claire 15.00", "Banque pays Denis 60.00"]
  expect shortfalls(settlement) == [("Claire", 75), ("Denis", 60), ("Banque", 60)]
}

// The friend has paid the boat's whole value toward a debt, and Anne can't repay it.
test "a legatee who isn't repaid for a debt doesn't pay an heir from their own pocket" {
  var sample = with_people(["Anne", "Bruno", "Friend"])
  sample.add_heir("Anne", protected: "1/3", inherits: "1/2")
  sample.add_heir("Bruno", protected: "1/3", inherits: "1/2")
  sample.add_lot("Anne", 90)
  sample.add_bequest("Friend", 90)
  sample.add_settled_debt("Friend", 90)
  sample.set_can_pay("Anne", 0)

  settlement = sample.settle()
  expect settlement.payments.is_empty()
  expect shortfalls(settlement) == [("Bruno", 30), ("Friend", 30)]
}

// A cousin holds the 30 that should repay the friend, and is 10 short. The friend is already paying
// all that they can toward the children's shares, so the children lose those 10.
test "a loss doesn't move to an heir because their payment is the last to be recorded" {
  var sample = with_people(["Anne", "Bruno", "Friend", "Cousin"])
  sample.add_heir("Anne", protected: "1/3", inherits: "1/2")
  sample.add_heir("Bruno", protected: "1/3", inherits: "1/2")
  sample.add_bequest("Friend", 90)
  sample.add_asset("Cousin", 30)
  sample.add_debt("Friend", 30)
  sample.set_can_pay("Friend", 30)
  sample.set_can_pay("Cousin", 20)

  expect payment_lines(sample.settle())
    == ["Friend pays Anne 25.00", "Friend pays Bruno 5.00", "Cousin pays Bruno 20.00"]

  sample.add_payment("Cousin", "Bruno", 20)
  sample.set_can_pay("Cousin", 0)
  expect shortfalls(sample.settle()) == [("Anne", 5), ("Bruno", 5)]
}

// Stage 4: overpayments that can't be returned

// The bank and the friend paid the child 1 and 100 by mistake, and the child can't give it back.
test "a creditor who's also due a small refund loses no more than that refund" {
  var sample = with_only_child(["Office", "Bank", "Friend"])
  sample.add_asset("Office", 900)
  sample.add_debt("Bank", 900)
  sample.add_payment("Bank", "Child", 1)
  sample.add_payment("Friend", "Child", 100)
  sample.set_can_pay("Child", 0)

  settlement = sample.settle()
  expect shortfalls(settlement) == [("Bank", 1), ("Friend", 100)]
  expect payment_lines(settlement) == ["Office pays Bank 900.00"]
}

test "an heir who has paid her part of a debt bears none of a legatee's lost refund" {
  two = with_refund_to_denis([300, 0], anne_paid: 120, bruno_can_pay: 180)
  expect payment_lines(two) == ["Bruno pays Anne 180.00"]
  expect shortfalls(two) == [("Denis", 60)]

  three = with_refund_to_denis([300, 0, 300], anne_paid: 60, bruno_can_pay: 210)
  expect payment_lines(three)
    == ["Bruno pays Anne 105.00", "Bruno pays Claire 45.00", "Bruno pays Banque 60.00"]
  expect shortfalls(three) == [("Denis", 45)]
}

test "what a creditor has paid for the shares or in rapport isn't a refund" {
  var sample = with_advance([100, 100], 400)
  sample.add_debt("Bruno", 60)
  sample.add_asset("Anne", 60)
  sample.add_payment("Bruno", "Anne", 200)
  add_lost_overpayment(edit sample)
  expect shortfalls(sample.settle()) == [("Claire", 30)]
}

// Anne's part of the debts is 120.
test "only what a creditor has kept counts as paid toward someone's part of the debts" {
  var sample = with_lots([300, 300])
  sample.add_debt("Anne", 120)
  sample.add_debt("Banque", 120)
  sample.add_payment("Anne", "Banque", 60)
  add_lost_overpayment(edit sample)
  expect shortfalls(sample.settle()) == [("Claire", 30)]

  sample.add_payment("Banque", "Anne", 60)
  sample.add_payment("Anne", "Anne", 60)
  sample.add_payment("Anne", "Denis", 60)
  expect shortfalls(sample.settle()) == [("Anne", 60), ("Claire", 30)]
}

test "a mistaken payment that's lost falls on a surplus before a protected share" {
  var sample = with_cousin(can_pay: 240)
  sample.add_payment("Cousin", "Stranger", 60)

  settlement = sample.settle()
  expect by_name(settlement, person => person.receives) == [("Child", 225), ("Spouse", 15)]
}

// Claire has paid her part of the debts to Denis by mistake, and it's gone.
test "creditors share a lost overpayment by what they're owed, too" {
  var sample = with_lots([300, 300, 300])
  sample.add_debt("Anne", 180)
  sample.add_debt("Banque", 90)
  sample.add_payment("Claire", "Denis", 90)
  sample.set_can_pay("Denis", 0)
  expect shortfalls(sample.settle()) == [("Anne", 60), ("Banque", 30)]
}

// Anne paid Claire 100 by mistake, and it's gone. That loss only shrinks what people receive.
test "a lost overpayment costs the creditor the same as if the asset hadn't surfaced" {
  var sample = with_missing_asset([600, 600])
  sample.set_can_pay("Claire", 0)
  sample.add_payment("Anne", "Claire", 100)
  expect shortfalls(sample.settle()) == [("Anne", 100), ("Bruno", 60), ("Banque", 60)]

  sample.dossier.surfaced.assets = []
  expect shortfalls(sample.settle()) == [("Anne", 40), ("Banque", 60)]
}

test "a bank that was paid in full doesn't pay for rapport that can't be refunded" {
  var sample = with_revalued([200, 200], 180, 100)
  sample.add_debt("Banque", 120)
  sample.set_can_pay("Anne", 0)
  if each(true, false) {
    sample.add_payment("Bruno", "Anne", 30)
    sample.add_payment("Bruno", "Banque", 120)
  } else {
    sample.add_payment("Bruno", "Anne", 90)
    sample.add_payment("Bruno", "Banque", 60)
    sample.add_payment("Anne", "Banque", 60)
  }

  settlement = sample.settle()
  expect payment_lines(settlement) == []
  expect uncollectible(settlement) == [("Anne", 40)]
  expect shortfalls(settlement) == [("Bruno", 40)]
}

test "a bank that was paid in full doesn't pay for a share that can't be refunded" {
  var sample = with_lots([500, 100])
  sample.add_debt("Banque", 60)
  sample.add_gift("Bruno", 150)
  sample.add_payment("Anne", "Bruno", 90)
  sample.add_payment("Anne", "Banque", 50)
  sample.add_payment("Bruno", "Banque", 10)
  sample.set_can_pay("Bruno", 0)

  expect payment_lines(sample.settle()) == []
  expect shortfalls(sample.settle()) == [("Anne", 90)]
}
