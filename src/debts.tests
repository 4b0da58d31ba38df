import ./estate { Person }
import ./money { Amount }

// The lifetime gift is ranked first, to show that the order doesn't open it to creditors.
fn owing(bank: Amount, builder: Amount = 0) -> Estate {
  Estate {
    people: [
      Person { name: "Anne", inherited_parts: 1, inherited: 60, found: 10 },
      Person { name: "Bruno", inherited_parts: 1, inherited: 30 },
      Person { name: "Bank", owed: bank },
      Person { name: "Builder", owed: builder },
    ],
    gifts: [
      Gift { id: "flat", kind: :lifetime_gift, holder: 0, rank: 0, value: 900, is_advance: true },
      Gift { id: "piano", kind: :bequest, holder: 1, rank: 1, value: 20, is_advance: false },
      Gift { id: "car", kind: :bequest, holder: 0, rank: 2, value: 30, is_advance: false },
    ],
    parts: 2,
  }
}

test "an asset that surfaced pays first, and then the heirs by what they took" {
  expect fund(owing(40)) == Funding {
    from_found: [10, 0, 0, 0],
    from_inherited: [20, 10, 0, 0],
    from_gifts: [0, 0, 0],
    repaid: [0, 0, 40, 0],
    set_off: [0, 0, 0, 0],
  }
}

test "bequests pay in order once the inheritances are gone" {
  expect fund(owing(100)).from_gifts == [0, 0, 0]
  expect fund(owing(125)).from_gifts == [0, 20, 5]
}

test "creditors share an insolvent estate, and the lifetime gift stays whole" {
  funding = fund(owing(200, 100))
  expect funding.from_gifts == [0, 20, 30]
  expect funding.repaid == [0, 0, 100, 50]
}

test "a debt that someone bore is set off against their bequests and assets, and not their gifts" {
  var estate = owing(140)
  estate.people[0] = Person { name: "Anne", inherited_parts: 1, found: 10, owed: 100, outlay: 100 }
  funding = fund(estate)
  expect funding.set_off == [40, 0, 0, 0]
  expect funding.repaid == [55, 0, 35, 0]
}

expect owing(0).by_holder([1, 2, 4]) == [5, 2, 0, 0]
