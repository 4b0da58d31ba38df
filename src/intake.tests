import ./dossier as dossiers

const martin: [u8] = embed "../examples/martin.json"

// Takes in the example, after replacing some of its text.
fn changed(before: Str, after: Str) -> Intake {
  take_in(dossiers.read(martin.replace(before, after)))
}

fn day(text: Str) -> Date { Date.read(text) else panic("that's a date") }

test "takes in the example" {
  Intake { estate, purses, .. } = take_in(dossiers.read(martin))
  expect estate.parts == 6
  expect estate.people[0] == Person {
    name: "Anne",
    protected_parts: 2,
    inherited_parts: 3,
    inherited: 180_000,
    found: 10_000,
  }

  expect estate.people[3] == Person { name: "Denis" } and purses[3] == Purse { can_pay: 30_000 }
  expect estate.people[5] == Person { name: "Banque", owed: 70_000, is_outside_creditor: true }
  expect estate.gifts == [
    Gift { id: "piano", kind: :bequest, holder: 2, rank: 0, value: 10_000, is_advance: false },
    Gift { id: "painting", kind: :bequest, holder: 4, rank: 0, value: 20_000, is_advance: false },
    Gift {
      id: "studio",
      kind: :lifetime_gift,
      holder: 3,
      rank: 1,
      value: 210_000,
      is_advance: true,
      has_surfaced: true,
    },
    Gift {
      id: "deposit",
      kind: :lifetime_gift,
      holder: 1,
      rank: 2,
      value: 60_000,
      is_advance: true,
    },
  ]
}

test "the valuation is the latest by the rule table's date, in any order" {
  valuations = [
    Valuation { date: day("2021-01-01"), value: 2 },
    Valuation { date: day("9999-12-31"), value: 3 },
    Valuation { date: day("2020-01-01"), value: 1 },
    Valuation { date: day("2021-01-01"), value: 2 },
  ]

  expect valuation_at(day("2021-01-01"), "x", valuations).value == 2
  expect valuation_at(day("2020-12-31"), "x", valuations).value == 1
  expect valuation_at(day("2019-12-31"), "x", valuations) fails :no_valuation(_, _)
  expect valuation_at(day("2019-12-31"), "x", []) fails :no_valuation(_, _)
}

test "an heir who bore more than they inherited is a creditor for the rest" {
  anne = changed(`"amount": 30000`, `"amount": 250000`).estate.people[0]
  expect anne.inherited == 0 and anne.owed == 40_000
}

test "the notary can say that a gift is on top of a share" {
  expect not changed(
    `"id": "deposit",`,
    `"id": "deposit", "is_advance": false,`,
  ).estate.gifts[3].is_advance
}

test "there's rapport only if the rules ask for it" {
  expect changed(`"heirs"`, `"rapport": true, "heirs"`).estate.has_rapport
  expect not changed(`"heirs"`, each(`"rapport": false, "heirs"`, `"heirs"`)).estate.has_rapport
}

// The example with a rapport date, and with the studio as an advance to Bruno.
fn with_rapport_date(date: Str = "2026-12-01") -> Dossier {
  var dossier = dossiers.read(martin)
  dossier.rules.rapport = true
  dossier.rules.rapport_date = day(date)
  dossier.surfaced.gifts[0].to = "Bruno"
  dossier
}

fn revalued_in(dossier: Dossier) -> List<Valuation> {
  take_in(dossier).estate.gifts.filter_map(gift => gift.revalued)
}

test "an advance that's brought back also takes its latest valuation by the rapport date" {
  expect revalued_in(with_rapport_date(each("2026-11-02", "9999-12-31")))
    == [Valuation { date: day("2026-11-02"), value: 225_000 }]
  expect revalued_in(with_rapport_date(each("2024-03-15", "2026-11-01")))
    == [Valuation { date: day("2024-03-15"), value: 210_000 }]
}

test "a rapport date is refused if it's too early, or if rapport isn't on" {
  expect take_in(with_rapport_date("2024-03-14")) fails Problem(early)
    and "{early}" == "the rapport_date, 2024-03-14, is before the valuation_date, 2024-03-15"

  rules = each(`"rapport": false, `, "") + `"rapport_date": "2026-12-01", "heirs"`
  expect changed(`"heirs"`, rules) fails Problem(off)
    and "{off}"
      == `there's a rapport_date, but rapport isn't on. Set "rapport": true, or leave the date out`
}

test "two later values are refused only where rapport would use them" {
  var dossier = with_rapport_date()
  dossier.surfaced.gifts[0].valuations.push(Valuation { date: day("2026-11-02"), value: 270_000 })
  expect take_in(dossier) fails Problem(problem)
    and "{problem}" == `"studio" has two different values on 2026-11-02`

  dossier.surfaced.gifts[0].to = "Denis"
  expect revalued_in(dossier).is_empty()

  latest = Valuation { date: day("2026-11-03"), value: 280_000 }
  dossier.surfaced.gifts[0].to = "Bruno"
  dossier.surfaced.gifts[0].valuations.push(latest)
  expect revalued_in(dossier) == [latest]
}

test "an advance counts toward the total at the larger of its two values" {
  var dossier = with_rapport_date()
  larger = each(0, 1)
  dossier.surfaced.gifts[0].valuations =
    ["2024-03-15", "2026-11-02"].map(date => Valuation { date: day(date), value: 1 })

  // The example's other amounts add up to 530,000.
  dossier.surfaced.gifts[0].valuations[larger].value = max_total - 530_000
  expect revalued_in(dossier).size == 1

  cent = dossiers.Payment { from: "Anne", to: "Bruno", amount: 0.01 }
  expect take_in(Dossier { ..dossier, payments_made: [cent] }) fails :too_large

  dossier.surfaced.gifts[0].valuations[larger].value += 0.01
  expect take_in(dossier) fails :too_large
}

test "a dossier that doesn't add up is refused" {
  cases = [
    (`{"name": "Claire"}`, `{"name": "Anne"}`, `"Anne" is listed twice among the people`),
    (`"owed_to": "Banque"`, `"owed_to": "Bank"`, `"Bank" isn't listed among the people`),
    (`"held_by": "Bruno"`, `"held_by": "X"`, `"X" isn't listed among the people`),
    (`"borne_by": "Anne"`, `"borne_by": "X"`, `"X" isn't listed among the people`),
    (`"to": "Denis"`, `"to": "X"`, `"X" isn't listed among the people`),
    (`"Bruno", "protected"`, `"X", "protected"`, `"X" isn't listed among the people`),
    ("[]", `[{"from": "X", "to": "Anne", "amount": 1}]`, `"X" isn't listed among the people`),
    ("[]", `[{"from": "Anne", "to": "X", "amount": 1}]`, `"X" isn't listed among the people`),
    (
      "[]",
      `[{"from": "Anne", "to": "Bruno", "amount": 999999999999999}]`,
      "the amounts add up to more than 1,000,000,000,000,000.00 euros",
    ),
    (`"guarantee"`, `"mortgage"`, `two items have the id "mortgage"`),
    (`"Bruno", "protected"`, `"Anne", "protected"`, `"Anne" is listed twice among the heirs`),
    (`2009-06-01`, `2024-03-16`, `"deposit" has no valuation dated 2024-03-15 or earlier`),
    (`2026-11-02`, `2024-03-15`, `"studio" has two different values on 2024-03-15`),
    (`"1/3"`, `"2/3"`, "the protected shares add up to more than 1"),
    (`"1/2"`, `"1/3"`, "the shares that the heirs inherit must add up to 1"),
    (`"1/2"`, `"2/3"`, "the shares that the heirs inherit must add up to 1"),
    (
      `"1/3"`,
      `"1/9223372036854775807"`,
      "the shares' common denominator is too large to work with",
    ),
    (`["studio"], `, "", `"studio" is missing from the reduction order`),
    (`["studio"]`, `["studio", "piano"]`, `"piano" is in the reduction order twice`),
    (
      `["studio"]`,
      `["studio", "house"]`,
      `"house" is in the reduction order, but isn't a bequest or a gift`,
    ),
    (
      `70000`,
      `90000000000000000`,
      "the amounts add up to more than 1,000,000,000,000,000.00 euros",
    ),
  ]

  for (before, after, message) in cases {
    expect changed(before, after) fails Problem(problem) and "{problem}" == message
  }
}

test "a creditor who holds anything or is an heir isn't an outside creditor" {
  (before, after) = each(
    (`"house", "held_by": "Anne"`, `"house", "held_by": "Banque"`),
    (`"savings", "held_by": "Anne"`, `"savings", "held_by": "Banque"`),
    (`"to": "Claire"`, `"to": "Banque"`),
    (`"to": "Bruno"`, `"to": "Banque"`),
    (`"to": "Denis"`, `"to": "Banque"`),
    (`"heirs": [`, `"heirs": [{"name": "Banque", "protected": 0, "inherits": 0},`),
  )
  expect not changed(before, after).estate.people[5].is_outside_creditor
}
