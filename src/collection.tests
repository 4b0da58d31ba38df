import ./money { Amount }

test "heirs share what a donee can't pay, by what each was due" {
  collection = collect([
    Account { for_shares: -90, limit: 30 },
    Account { for_shares: 60, limit: 0 },
    Account { for_shares: 30, limit: 0 },
  ])

  expect collection.net == [-30, 20, 10]
  expect collection.uncollectible == [60, 0, 0]
  expect collection.shortfalls == [0, 40, 20]
}

test "an heir still pays the creditor when a donee pays nothing" {
  collection = collect([
    Account { for_shares: -150, limit: 0 },
    Account { own_part: 100, for_shares: 150, limit: 100 },
    Account { repayment: 100, limit: 0 },
  ])

  expect collection.net == [0, -100, 100]
  expect collection.shortfalls == [0, 150, 0]
}

test "an heir's unpaid part of a debt is the creditor's loss, and not the other heir's" {
  collection = collect([
    Account { for_shares: -40, limit: 40 },
    Account { own_part: 50, for_shares: 20, limit: 50 },
    Account { own_part: 50, for_shares: 20, limit: 0 },
    Account { repayment: 100, limit: 0 },
  ])

  expect collection.net == [-40, -30, 0, 70]
  expect collection.shortfalls == [0, 0, 0, 30]
}

test "an heir with no cash bears an equal loss for as long as they can" {
  (pays, expected) = each(
    (Euros(200), [Euros(0), 50, 50, 0]),
    (Euros(160), [Euros(0), 50, 90, 0]),
    (Euros(0), [Euros(0), 50, 150, 100]),
  )
  collection = collect([
    Account { for_shares: -300, limit: pays },
    Account { own_part: 100, for_shares: 150, limit: 0 },
    Account { for_shares: 150, limit: 0 },
    Account { repayment: 100, limit: 0 },
  ])

  expect collection.shortfalls == expected
}

// The first heir's surplus of 100 is all due, and 60 of it doesn't come. The second holds 120.
test "what's missing is shared by what the unpaid shares leave of each surplus" {
  collection = collect([
    Account { own_part: 80, from_found: 80, limit: 0 },
    Account { for_shares: -100, limit: 40 },
    Account { for_shares: 100, surplus: 100, limit: 0 },
    Account { surplus: 120, limit: 120 },
    Account { repayment: 80, limit: 0 },
  ])

  expect collection.shortfalls == [0, 0, 80, 60, 0]
}

test "an unpaid share that an asset's holder can't bear is missing, up to what the debts take of it" {
  (from_found, expected) = each(
    (Amount(120), [Euros(0), 80, 120, 0]),
    (Amount(50), [Euros(0), 80, 50, 70]),
    (Amount(0), [Euros(0), 80, 0, 120]),
  )
  collection = collect([
    Account { for_shares: -200, limit: 0 },
    Account { own_part: 120, from_found, for_shares: 200, limit: 0 },
    Account { protected_lots: 200, limit: 200 },
    Account { repayment: 120, limit: 0 },
  ])

  expect collection.shortfalls == expected
}

test "a refund that can't be made is lost by whoever was due it" {
  collection = collect([
    Account { paid_already: -50, limit: 0 },
    Account { paid_already: 50, limit: 10 },
    Account { own_part: 70, limit: 70 },
    Account { repayment: 70, limit: 0 },
  ])

  expect collection.net == [10, -10, -70, 70]
  expect collection.shortfalls == [40, 0, 0, 0]
}

test "what the refunds can't absorb falls on all who still have something to receive" {
  collection = collect([
    Account { paid_already: 40, limit: 0 },
    Account { own_part: 60, for_shares: -30, paid_already: -30, limit: 60 },
    Account { repayment: 60, paid_already: -10, limit: 0 },
    Account { for_shares: 30, limit: 0 },
  ])

  expect collection.shortfalls == [0, 0, 30, 10]
}

test "a creditor who has had part of their due bears such a loss like one who has had none" {
  collection = collect([
    Account { own_part: 200, paid_already: -100, limit: 100 },
    Account { paid_already: 40, limit: 0 },
    Account { repayment: 100, paid_already: 60, limit: 0 },
    Account { repayment: 100, limit: 0 },
  ])

  expect collection.shortfalls == [0, 0, 20, 20]
}

test "someone who can't pay everything pays the debts, then the shares, and rapport last" {
  (pays, expected) = each(
    (Euros(80), [Euros(0), 0, 0, 10]),
    (Euros(50), [Euros(0), 0, 10, 30]),
    (Euros(20), [Euros(0), 10, 30, 30]),
  )
  collection = collect([
    Account { own_part: 30, for_shares: -30, for_rapport: -30, limit: pays },
    Account { repayment: 30, limit: 0 },
    Account { for_shares: 30, surplus: 30, limit: 0 },
    Account { for_rapport: 30, limit: 0 },
  ])

  expect collection.shortfalls == expected
}

// The second heir has no cash, and needs 40 of the rapport to pay their part of a debt.
test "unpaid rapport that an heir can't bear falls as an unpaid share does" {
  collection = collect([
    Account { for_rapport: -60, limit: 0 },
    Account { own_part: 40, for_rapport: 60, limit: 0 },
    Account { for_shares: 30, surplus: 30, limit: 0 },
    Account { for_shares: 30, limit: 0 },
    Account { for_shares: -60, limit: 60 },
    Account { repayment: 40, limit: 0 },
  ])

  expect collection.shortfalls == [0, 20, 30, 10, 0, 0]
}

test "an unpaid share falls on the surpluses, then on the rapport, and then on protected shares" {
  (pays, expected) = each(
    (Euros(70), [Euros(0), 20, 0, 0, 0]),
    (Euros(50), [Euros(0), 30, 10, 0, 0]),
    (Euros(20), [Euros(0), 30, 25, 15, 0]),
  )
  collection = collect([
    Account { for_shares: -90, limit: pays },
    Account { for_shares: 30, surplus: 30, limit: 0 },
    Account { for_rapport: 25, limit: 0 },
    Account { for_shares: 60, limit: 0 },
    Account { for_rapport: -25, limit: 25 },
  ])

  expect collection.shortfalls == expected
}

test "what's missing is shared by the surpluses and by what's left of the rapport" {
  collection = collect([
    Account { own_part: 80, from_found: 80, limit: 0 },
    Account { for_rapport: -100, limit: 40 },
    Account { for_rapport: 100, limit: 0 },
    Account { surplus: 120, limit: 120 },
    Account { repayment: 80, limit: 0 },
  ])

  expect collection.shortfalls == [0, 0, 80, 60, 0]
}

test "a lost overpayment falls alike on rapport and a surplus, before a protected share" {
  collection = collect([
    Account { paid_already: 40, limit: 0 },
    Account { for_shares: -50, for_rapport: -60, paid_already: -40, limit: 70 },
    Account { for_rapport: 60, limit: 0 },
    Account { for_shares: 20, surplus: 20, limit: 0 },
    Account { for_shares: 30, limit: 0 },
  ])

  expect collection.shortfalls == [0, 0, 30, 10, 0]
}

// One outside creditor is due 100 back and another returns 60, so together they can lose 40.
test "an outside creditor's refund bears its full part of a loss, up to what they can lose together" {
  (limit, expected) = each((Euros(80), [Euros(0), 30, 0, 30]), (Euros(40), [Euros(0), 40, 0, 60]))
  collection = collect([
    Account { paid_already: 140, limit },
    Account { paid_already: -100, is_outside_creditor: true, limit: 0 },
    Account { paid_already: 60, is_outside_creditor: true, limit: 60 },
    Account { paid_already: -100, limit: 0 },
  ])

  expect collection.shortfalls == expected
}

type Few = Int where -9 <= it <= 9

// Each person is drawn as their cents for debts, for shares and as a limit.
fn is_settled_by_one_collection(drawn: [(Few, Few, Few)]) -> Bool {
  var accounts = drawn.map(((debts, shares, limit)) => Account {
    repayment: Euros.units(max(debts, 0)),
    own_part: Euros.units(max(-debts, 0)),
    for_shares: Euros.units(shares),
    limit: Euros.units(max(limit, 0)),
  })

  for_debts = -accounts.sum(account => account.for_debts())
  accounts.push(Account {
    repayment: max(for_debts, 0),
    own_part: max(-for_debts, 0),
    for_shares: -accounts.sum(account => account.for_shares),
    limit: 0,
  })

  first = collect(accounts)
  for i, amount in first.net {
    accounts[i].paid_already = amount
    accounts[i].limit += min(amount, 0)
  }

  collect(accounts).net.all(amount => amount == 0)
}

// Amounts of a few cents make the rounding matter.
test "collecting again moves nothing, even by a cent" (drawn: [(Few, Few, Few); 7]) {
  expect is_settled_by_one_collection(drawn)
}

// Sharing a loss by largest remainders moved a cent here.
expect is_settled_by_one_collection([
  (3, 0, 0),
  (1, -1, 0),
  (3, 0, 0),
  (1, 0, 0),
  (-6, 0, 6),
  (0, 0, 0),
  (7, -1, 1),
])
