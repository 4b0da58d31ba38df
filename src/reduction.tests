import ./estate { Person }

const anne = 0
const bruno = 1
const friend = 2

// Two children, who each have a protected third. Each gift is a holder, a rank and whether it's an
// advance. Its value is given to `reduce`.
fn family(gifts: [(Size, Size, Bool)]) -> Estate {
  Estate {
    people: [
      Person { name: "Anne", protected_parts: 2, inherited_parts: 3 },
      Person { name: "Bruno", protected_parts: 2, inherited_parts: 3 },
      Person { name: "Friend" },
    ],
    gifts: gifts.map(((holder, rank, is_advance)) => {
      Gift { id: "gift", kind: :lifetime_gift, holder, rank, value: 0, is_advance }
    }),
    parts: 6,
  }
}

test "a gift that just fits the disposable portion is left alone" {
  reduction = reduce(family([(friend, 0, false)]), [100, 100, 0], [100])
  expect reduction.protected == [100, 100, 0]
  expect reduction.from_gifts == [0]
}

test "the excess comes from the gifts in order" {
  estate = family([(friend, 0, false), (friend, 1, false), (friend, 2, false)])
  reduction = reduce(estate, [60, 60, 0], [50, 100, 30])
  expect reduction.lacking == [40, 40, 0]
  expect reduction.from_gifts == [50, 30, 0]
}

test "an heir's spare inheritance goes before any gift" {
  reduction = reduce(family([(friend, 0, false)]), [130, 50, 0], [120])
  expect reduction.from_inherited == [30, 0, 0]
  expect reduction.from_gifts == [20]
}

test "an advance is cut only down to its holder's own share" {
  reduction = reduce(family([(anne, 0, true), (friend, 1, false)]), [0, 0, 0], [120, 180])
  expect reduction.lacking == [0, 100, 0]
  expect reduction.from_gifts == [20, 80]
}

test "of two advances, the one that's reduced last makes up the share" {
  estate = family([(anne, 0, true), (friend, 1, false), (anne, 2, true)])
  reduction = reduce(estate, [0, 0, 0], [80, 140, 80])
  expect reduction.sheltered == [20, 0, 80]
  expect reduction.from_gifts == [60, 40, 0]
}

test "of two advances of one rank, the one that's listed last makes up the share" {
  estate = family([(anne, 0, true), (anne, 0, true), (friend, 1, false)])
  expect reduce(estate, [0, 0, 0], [80, 80, 140]).sheltered == [20, 80, 0]
}

test "a gift on top of an heir's share doesn't count toward it" {
  reduction = reduce(family([(friend, 0, false), (bruno, 1, false)]), [60, 60, 0], [80, 100])
  expect reduction.lacking == [40, 40, 0]
  expect reduction.from_gifts == [80, 0]
}

test "a part of a cent stays with the gift" {
  reduction = reduce(family([(friend, 0, false)]), [0, 0, 0], [100.01])
  expect reduction.protected == [33.33, 33.33, 0]
  expect reduction.from_gifts == [66.66]
}
