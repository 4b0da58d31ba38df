// Worked examples of the limits in README.md, in the order of that list.
import ./samples { gains_and_parts, payment_lines, shortfalls, with_lots, with_revalued }

// See the limits in README.md.
test "what an heir has above their protected share stays at the valuation date" {
  risen = with_revalued([200, 200], 180, 1000).settle()
  expect gains_and_parts(risen) == [("Anne", 0, 500), ("Bruno", 1000, 500)]
  expect payment_lines(risen) == ["Bruno pays Anne 186.67"] and risen.uncollectible == 0

  expect payment_lines(with_revalued([360, 120], 120, 60).settle()) == ["Bruno pays Anne 30.00"]
}

// See the limits in README.md.
test "an heir who holds a surfaced asset, and is due nothing on balance, bears none of a loss" {
  var sample = with_lots([0, 0])
  sample.add_asset("Anne", 120)
  sample.add_asset("Denis", 120)
  sample.set_can_pay("Denis", 0)
  expect shortfalls(sample.settle()) == [("Bruno", 120)]
}

// See the limits in README.md.
test "what's missing doesn't fall on a protected share that's still due" {
  var sample = with_lots([300, 0])
  sample.add_asset("Denis", 300)
  sample.add_debt("Banque", 300)
  sample.set_can_pay("Denis", 0)
  expect payment_lines(sample.settle()) == ["Anne pays Bruno 100.00", "Anne pays Banque 200.00"]
}

// Banque is listed first, so it pays Claire for Bruno, who pays Denis for it. See the limits in
// README.md.
test "a loss can move if the estate is reopened before an outside creditor has paid on" {
  var sample = with_lots([300, 300, 0])
  sample.add_debt("Banque", 120)
  sample.add_debt("Denis", 120)
  sample.add_payment("Bruno", "Banque", 120)
  sample.set_can_pay("Anne", 0)
  sample.swap_people("Anne", "Banque")
  expect payment_lines(sample.settle())
    == ["Banque pays Claire 45.00", "Banque pays Denis 15.00", "Bruno pays Denis 45.00"]
  expect shortfalls(sample.settle()) == [("Banque", 60), ("Claire", 45), ("Denis", 60)]

  sample.add_payment("Bruno", "Denis", 45)
  expect shortfalls(sample.settle()) == [("Banque", 37.5), ("Claire", 90), ("Denis", 37.5)]
}
