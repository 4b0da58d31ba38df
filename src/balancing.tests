import ./estate { Gift, Person }

// Anne and Bruno each inherited 100, and a friend was left 60.
fn outcome_with(found: Amount = 0, owed: Amount = 0, friend_can_pay: Amount? = none) -> Outcome {
  estate = Estate {
    people: [
      Person { name: "Anne", protected_parts: 2, inherited_parts: 3, inherited: 100, found },
      Person { name: "Bruno", protected_parts: 2, inherited_parts: 3, inherited: 100 },
      Person { name: "Friend" },
      Person { name: "Bank", owed },
    ],
    gifts: [Gift { id: "car", kind: :bequest, holder: 2, rank: 0, value: 60, is_advance: false }],
    parts: 6,
  }

  balance(estate, [Purse {}, Purse {}, Purse { can_pay: friend_can_pay }, Purse {}])
}

expect outcome_with().transfers.is_empty()
expect outcome_with(found: 50).transfers == [Transfer { from: 0, to: 1, amount: 25 }]
expect outcome_with(owed: 80).collection.net == [-40, -40, 0, 80]

test "a debt shrinks the disposable portion, and so the bequest" {
  outcome = outcome_with(owed: 140)
  expect outcome.apportionment.mass == 120
  expect outcome.apportionment.reduction.from_gifts == [20]
  expect outcome.collection.net == [-60, -60, -20, 140]
}

test "what the legatee can't pay is the heirs' shortfall" {
  outcome = outcome_with(owed: 140, friend_can_pay: 4)
  expect outcome.collection.net == [-68, -68, -4, 140]
  expect outcome.collection.shortfalls == [8, 8, 0, 0]
}

test "a debt larger than the estate takes no more than was received" {
  expect outcome_with(owed: 1000).collection.net == [-100, -100, -60, 260]
}
