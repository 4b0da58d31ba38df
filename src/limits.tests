// Worked examples of the limits in README.md, in the order of that list.
import ./samples {
  by_name, gains_and_parts, payment_lines, shortfalls, statement_of, with_lots, with_people,
  with_revalued,
}

test "a new debt follows the lots, and not what each heir inherits" {
  var sample = with_lots([300, 100])
  sample.add_gift("Bruno", 200)
  sample.move_gifts_to_division()
  sample.add_debt("Banque", 80)
  expect payment_lines(sample.settle()) == ["Anne pays Banque 60.00", "Bruno pays Banque 20.00"]
}

test "what the heirs have paid of a debt beyond the estate is refunded" {
  var sample = with_lots([30, 30])
  sample.add_debt("Banque", 120)
  sample.add_payment("Anne", "Banque", 60)
  sample.add_payment("Bruno", "Banque", 60)

  settlement = sample.settle()
  expect payment_lines(settlement) == ["Banque pays Anne 30.00", "Banque pays Bruno 30.00"]
  expect by_name(settlement, person => person.unfunded_debt) == [("Banque", 60)]
  expect shortfalls(settlement) == []
}

test "a donee is charged by the value at the valuation date, however far the gift has fallen" {
  var sample = with_people(["Anne", "Denis"])
  sample.add_heir("Anne", protected: "1/2", inherits: "1")
  sample.add_gift("Denis", 1000)
  sample.revalue_gift("Denis", 50)

  settlement = sample.settle()
  expect payment_lines(settlement) == ["Denis pays Anne 500.00"]
  expect shortfalls(settlement) == []
}

test "what an heir has above their protected share stays at the valuation date" {
  risen = with_revalued([200, 200], 180, 1000).settle()
  expect gains_and_parts(risen) == [("Anne", 0, 500), ("Bruno", 1000, 500)]
  expect payment_lines(risen) == ["Bruno pays Anne 186.67"] and risen.uncollectible == 0

  expect payment_lines(with_revalued([360, 120], 120, 60).settle()) == ["Bruno pays Anne 30.00"]
}

test "an heir who holds a surfaced asset, and is due nothing on balance, bears none of a loss" {
  var sample = with_lots([0, 0])
  sample.add_asset("Anne", 120)
  sample.add_asset("Denis", 120)
  sample.set_can_pay("Denis", 0)
  expect shortfalls(sample.settle()) == [("Bruno", 120)]
}

test "what's missing doesn't fall on a protected share that's still due" {
  var sample = with_lots([300, 0])
  sample.add_asset("Denis", 300)
  sample.add_debt("Banque", 300)
  sample.set_can_pay("Denis", 0)
  expect payment_lines(sample.settle()) == ["Anne pays Bruno 100.00", "Anne pays Banque 200.00"]
}

test "a lost refund can leave an heir below her protected share while another is paid a surplus" {
  var sample = with_people(["Anne", "Bruno", "Denis", "Office"])
  sample.add_heir("Anne", protected: "1/2", inherits: "3/4")
  sample.add_heir("Bruno", protected: "0", inherits: "1/4")
  sample.add_lot("Anne", 100)
  sample.add_lot("Bruno", 100)
  sample.add_asset("Office", 40)
  sample.add_payment("Anne", "Denis", 50)
  sample.set_can_pay("Denis", 0)

  settlement = sample.settle()
  expect payment_lines(settlement) == ["Office pays Anne 30.00", "Office pays Bruno 10.00"]
  expect shortfalls(settlement) == [("Anne", 50)]

  anne = statement_of("Anne", settlement)
  expect anne.received + anne.receives == 80 and anne.protected_share == 120
}

test "a refund that's partly made looks like a smaller refund" {
  var sample = with_lots([100, 100])
  sample.add_payment("Anne", "Denis", 50)
  sample.add_payment("Bruno", "Denis", 50)
  sample.set_can_pay("Denis", 50)
  expect payment_lines(sample.settle()) == ["Denis pays Anne 25.00", "Denis pays Bruno 25.00"]

  sample.add_payment("Denis", "Anne", 25)
  sample.set_can_pay("Denis", 25)
  expect payment_lines(sample.settle()) == ["Denis pays Anne 8.33", "Denis pays Bruno 16.67"]
  expect shortfalls(sample.settle()) == [("Anne", 16.67), ("Bruno", 33.33)]
}

test "a soulte that's recorded as a payment is refunded, down to the protected share" {
  var sample = with_people(["Anne", "Bruno"])
  sample.add_heir("Anne", protected: "1/3", inherits: "1/2")
  sample.add_heir("Bruno", protected: "1/3", inherits: "1/2")
  sample.add_lot("Anne", 400)
  sample.add_payment("Anne", "Bruno", 200)

  settlement = sample.settle()
  expect payment_lines(settlement) == ["Bruno pays Anne 66.67"]
  expect shortfalls(settlement) == []
}

// Banque is listed first, so it pays Claire for Bruno, who pays Denis for it.
test "a loss can move if the estate is reopened before an outside creditor has paid on" {
  var sample = with_lots([300, 300, 0])
  sample.add_debt("Banque", 120)
  sample.add_debt("Denis", 120)
  sample.add_payment("Bruno", "Banque", 120)
  sample.set_can_pay("Anne", 0)
  sample.swap_people("Anne", "Banque")
  expect payment_lines(sample.settle())
    == ["Banque pays Claire 45.00", "Banque pays Denis 15.00", "Bruno pays Denis 45.00"]
  expect shortfalls(sample.settle()) == [("Banque", 60), ("Claire", 45), ("Denis", 60)]

  sample.add_payment("Bruno", "Denis", 45)
  expect shortfalls(sample.settle()) == [("Banque", 37.5), ("Claire", 90), ("Denis", 37.5)]
}

test "a payment that's listed twice counts twice" {
  var sample = with_lots([300, 300])
  sample.add_debt("Banque", 120)
  sample.add_payment("Anne", "Banque", 60)
  sample.add_payment("Anne", "Banque", 60)

  settlement = sample.settle()
  expect payment_lines(settlement) == ["Bruno pays Anne 60.00"]
  expect shortfalls(settlement) == []
}

test "a payment to oneself is accepted, and changes nothing" {
  var sample = with_lots([300, 300])
  sample.add_debt("Banque", 120)
  sample.add_payment("Anne", "Anne", 60)

  settlement = sample.settle()
  expect payment_lines(settlement) == ["Anne pays Banque 60.00", "Bruno pays Banque 60.00"]
  expect shortfalls(settlement) == []
}

test "a name with a space after it is another person's" {
  var sample = with_people(["Anne", "Bruno", "Anne "])
  sample.add_heir("Anne", protected: "1/3", inherits: "1/2")
  sample.add_heir("Bruno", protected: "1/3", inherits: "1/2")
  sample.add_lot("Anne ", 300)
  sample.add_lot("Bruno", 300)

  settlement = sample.settle()
  expect settlement.payments.map(each => (each.from, each.to, each.amount))
    == [("Bruno", "Anne", 50), ("Anne ", "Anne", 150)]
  expect shortfalls(settlement) == []
}
