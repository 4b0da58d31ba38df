// Worked examples in which everyone can pay. shortfalls.tests has those in which someone can't, and
// limits.tests has those of the limits in README.md.
import ./dossier as dossiers
import ./money { Amount }
import ./samples {
  brought_back, by_name, cuts, day, for_rapport, gains_and_parts, payment_lines, statement_of,
  valued_for_rapport, with_advance, with_only_child, with_revalued,
}

const martin: [u8] = embed "../examples/martin.json"

type NoRapport = turned_off | not_an_advance | in_the_division | not_a_sharing_heir

fn with_legatee(advance: Amount) -> Settlement {
  var sample = with_advance([50, 50], advance)
  sample.add_bequest("Denis", 200)
  sample.settle()
}

// Debts and protected shares

// Worked by hand. The net estate is 370,000 less 100,000 of debts, and the gifts are 270,000. The
// savings meet 10,000 of the guarantee, and Anne and Bruno bear 36,000 and 24,000. That leaves Anne
// with 144,000 and Bruno with 96,000 and his advance of 60,000, so they lack 36,000 and 24,000.
test "the Martin estate" {
  settlement = reopen(dossiers.read(martin))
  expect (settlement.net_estate, settlement.lifetime_gifts) == (270_000, 270_000)
  expect (settlement.mass, settlement.protected, settlement.disposable)
    == (540_000, 360_000, 180_000)
  expect settlement.gifts.map(gift => gift.cut_for_shares) == [10_000, 20_000, 30_000, 0]
  expect payment_lines(settlement) == [
    "Anne pays Banque 10000.00",
    "Claire pays Banque 10000.00",
    "Denis pays Banque 30000.00",
    "Musée pays Banque 20000.00",
  ]
  expect settlement.uncollectible == 0 and settlement.unfunded_debts == 0
}

test "debts beyond the estate leave the heirs their share of the lifetime gifts" {
  settlement =
    reopen(dossiers.read(martin.replace("70000", "500000").replace(`, "can_pay": 30000`, "")))
  expect (settlement.net_estate, settlement.mass) == (-160_000, 270_000)
  expect settlement.unfunded_debts == 160_000
    and statement_of("Banque", settlement).receives == 340_000
  expect settlement.gifts.map(gift => gift.cut_for_debts) == [10_000, 20_000, 0, 0]
  expect settlement.gifts.map(gift => gift.cut_for_shares) == [0, 0, 120_000, 0]
}

test "a legatee who bore a debt returns only what's left of the bequest" {
  var sample = with_only_child(["Friend", "Bank"])
  sample.add_bequest("Friend", 100)
  sample.add_settled_debt("Friend", 40)
  sample.add_debt("Bank", 160)

  settlement = sample.settle()
  expect payment_lines(settlement) == ["Friend pays Bank 60.00"]
  expect by_name(settlement, person => person.received) == [("Friend", 60)]
  expect by_name(settlement, person => person.unfunded_debt) == [("Bank", 100)]
}

test "an heir who has paid a surfaced debt with all their inheritance is asked for no more" {
  var sample = with_only_child(["Bank", "Builder"])
  sample.add_lot("Child", 100)
  sample.add_debt("Bank", 100)
  sample.add_debt("Builder", 100)
  sample.add_payment("Child", "Bank", 100)

  settlement = sample.settle()
  expect payment_lines(settlement) == ["Bank pays Builder 50.00"]
}

test "an asset that surfaces refunds a reduction that's no longer needed" {
  var sample = with_only_child(["Friend"])
  sample.add_bequest("Friend", 100)
  sample.add_payment("Friend", "Child", 50)
  sample.add_asset("Child", 60)

  settlement = sample.settle()
  expect settlement.gifts[0].cut_for_shares == 20
  expect payment_lines(settlement) == ["Child pays Friend 30.00"]
}

// Rapport

test "the heirs share an advance that touches no protected share, and only once" {
  var sample = with_advance([200, 200], 180)
  settlement = sample.settle()
  expect brought_back(settlement) == [("Bruno", 180)]
  expect for_rapport(settlement) == [("Anne", 90), ("Bruno", -90)]
  expect cuts(settlement) == [0]
  expect payment_lines(settlement) == ["Bruno pays Anne 90.00"]

  sample.add_payment("Bruno", "Anne", 90)
  expect sample.settle().payments.is_empty()
}

test "an odd cent of an advance goes to the first of two equal heirs" {
  expect payment_lines(with_advance([200, 200], 180.01).settle()) == ["Bruno pays Anne 90.01"]
}

test "an advance is shared by what each heir inherits" {
  var sample = with_advance([200, 200], 180)
  sample.set_inherits("Anne", "3/4")
  sample.set_inherits("Bruno", "1/4")
  expect payment_lines(sample.settle()) == ["Bruno pays Anne 135.00"]
}

test "two advances are shared among three heirs" {
  var sample = with_advance([300, 300, 300], 150)
  sample.add_gift("Claire", 30)
  expect payment_lines(sample.settle()) == ["Bruno pays Anne 60.00", "Bruno pays Claire 30.00"]
}

test "there's rapport only if it's on, and for a sharing heir's advance that surfaced" {
  var sample = with_advance([200, 200], 180)
  match each(NoRapport.all) {
    :turned_off => sample.dossier.rules.rapport = false
    :not_an_advance => sample.dossier.surfaced.gifts[0].is_advance = false
    :in_the_division => sample.move_gifts_to_division()
    :not_a_sharing_heir => {
      sample.set_inherits("Anne", "4/4")
      sample.set_inherits("Bruno", "0/4")
    }
  }

  settlement = sample.settle()
  expect brought_back(settlement) == []
  expect for_rapport(settlement) == []
  expect settlement.payments.is_empty()
}

test "what the reduction takes from an inheritance isn't owed again in rapport" {
  settlement = with_advance([100, 100], 400).settle()
  anne = statement_of("Anne", settlement)
  expect (anne.for_shares, anne.for_rapport) == (100, 100)
  expect gains_and_parts(settlement) == [("Anne", 100, 200), ("Bruno", 300, 200)]
  expect payment_lines(settlement) == ["Bruno pays Anne 200.00"]
}

test "what's cut from an advance isn't brought back" {
  settlement = with_advance([0, 0], 600).settle()
  expect cuts(settlement) == [200]
  expect brought_back(settlement) == [("Bruno", 400)]
  expect for_rapport(settlement) == [("Anne", 100), ("Bruno", -100)]
  expect payment_lines(settlement) == ["Bruno pays Anne 300.00"]
}

test "a legatee gains nothing by rapport" {
  large = with_legatee(300)
  expect cuts(large) == [100, 0] and for_rapport(large) == [("Anne", 50), ("Bruno", -50)]
  expect payment_lines(large) == ["Bruno pays Anne 100.00", "Denis pays Anne 100.00"]

  small = with_legatee(150)
  expect cuts(small) == [50, 0] and for_rapport(small) == []
  expect payment_lines(small) == ["Bruno pays Anne 50.00", "Denis pays Anne 50.00"]
}

test "rapport doesn't undo an unequal division" {
  expect payment_lines(with_advance([340, 140], 120).settle()) == ["Bruno pays Anne 60.00"]
}

test "rapport leaves an heir their protected share" {
  settlement = with_advance([360, 120], 120).settle()
  expect payment_lines(settlement) == ["Bruno pays Anne 40.00"]
  expect statement_of("Bruno", settlement).protected_share == 200 and settlement.uncollectible == 0
}

// Rapport at a later date

test "an advance is brought back at what it's worth by the rapport date" {
  settlement = with_revalued([200, 200], 180, 260).settle()
  expect settlement.mass == 580 and settlement.gifts[0].value == 180
  expect by_name(settlement, person => person.protected_share)
    == [("Anne", 193.33), ("Bruno", 193.33)]
  expect statement_of("Bruno", settlement).received == 380
  expect brought_back(settlement) == [("Bruno", 260)]
  expect settlement.rapport_date == day("2026-12-01")
  expect valued_for_rapport(settlement) == ["gift to Bruno: 260.00 on 2026-11-02"]
  expect payment_lines(settlement) == ["Bruno pays Anne 130.00"]

  expect payment_lines(with_revalued([200, 200], 180, 100).settle()) == ["Bruno pays Anne 50.00"]
}

test "a valuation counts for rapport from its own day" {
  var sample = with_revalued([200, 200], 180, 260)
  sample.dossier.rules.rapport_date = day("2026-11-02")
  expect payment_lines(sample.settle()) == ["Bruno pays Anne 130.00"]

  sample.dossier.rules.rapport_date = day(each("2026-11-01", "2024-03-15"))
  expect payment_lines(sample.settle()) == ["Bruno pays Anne 90.00"]
  expect valued_for_rapport(sample.settle()) == ["gift to Bruno: 180.00 on 2024-03-15"]

  sample.dossier.rules.rapport_date = none
  expect payment_lines(sample.settle()) == ["Bruno pays Anne 90.00"]
  expect sample.settle().rapport_date is none and sample.settle().rapport_valuations is none
}

test "rapport that was paid at the old value is topped up or refunded" {
  var risen = with_revalued([200, 200], 180, 260), fallen = with_revalued([200, 200], 180, 100)
  risen.add_payment("Bruno", "Anne", 90)
  expect payment_lines(risen.settle()) == ["Bruno pays Anne 40.00"]
  risen.add_payment("Bruno", "Anne", 40)
  expect risen.settle().payments.is_empty()

  fallen.add_payment("Bruno", "Anne", 90)
  expect payment_lines(fallen.settle()) == ["Anne pays Bruno 40.00"]
}

test "a cut stays as it was, and comes off the new value" {
  settlement = with_revalued([0, 0], 600, 700).settle()
  expect cuts(settlement) == [200]
  expect brought_back(settlement) == [("Bruno", 500)]
  expect gains_and_parts(settlement) == [("Anne", 200, 350), ("Bruno", 500, 350)]
  expect for_rapport(settlement) == [("Anne", 150), ("Bruno", -150)]
  expect payment_lines(settlement) == ["Bruno pays Anne 350.00"]
}

test "an advance that's now worth less than its cut brings back 0, and takes nothing off another" {
  var sample = with_revalued([0, 0], 540, 150)
  sample.add_gift("Bruno", 60, what: "boat")
  sample.dossier.rules.reduction_order = [["gift to Bruno"], ["boat to Bruno"]]

  settlement = sample.settle()
  expect cuts(settlement) == [200, 0]
  expect brought_back(settlement) == [("Bruno", 60)]
  expect payment_lines(settlement) == ["Bruno pays Anne 200.00"]
}

test "one advance may fall while another rises" {
  var sample = with_revalued([300, 300, 300], 150, 90)
  sample.add_gift("Claire", 30)
  sample.revalue_gift("Claire", 120)

  settlement = sample.settle()
  expect gains_and_parts(settlement) == [("Anne", 0, 70), ("Bruno", 90, 70), ("Claire", 120, 70)]
  expect payment_lines(settlement) == ["Bruno pays Anne 20.00", "Claire pays Anne 50.00"]

  // Claire's is listed second in the dossier, but is the first to be reduced.
  expect valued_for_rapport(settlement)
    == ["gift to Claire: 120.00 on 2026-11-02", "gift to Bruno: 90.00 on 2026-11-02"]
}

test "neither a lot nor a stranger's gift is valued at the rapport date" {
  var sample = with_revalued([200, 200], 180, 260)
  sample.revalue_lot("Anne", 900)
  sample.add_gift("Denis", 20)
  sample.revalue_gift("Denis", 500)

  settlement = sample.settle()
  expect settlement.mass == 600 and cuts(settlement) == [0, 0]
  expect valued_for_rapport(settlement) == ["gift to Bruno: 260.00 on 2026-11-02"]
  expect payment_lines(settlement) == ["Bruno pays Anne 130.00"]
}
