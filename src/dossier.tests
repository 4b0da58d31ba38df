const martin: [u8] = embed "../examples/martin.json"

test "reads the example, and reads back what it writes" {
  dossier = read(martin)
  expect dossier.people[3] == Party { name: "Denis", can_pay: 30_000 }
  expect dossier.rules.heirs[0].protected == Fraction { numerator: 1, denominator: 3 }
  expect dossier.surfaced.gifts[0].valuations[1].value == 210_000
  expect read(json.encode(dossier)) == dossier
}

test "says where a mistake is" {
  (right, wrong, place) = each(
    (`"amount": 70000`, `"amount": -1`, "surfaced.debts[0].amount"),
    (`"amount": 70000`, `"amount": 0.001`, "surfaced.debts[0].amount"),
    (`"1/3"`, `"4/3"`, "rules.heirs[0].protected"),
    (`"2009-06-01"`, `"2009-02-30"`, "division.gifts[0].valuations[0].date"),
    (`"name": "Claire"`, `"name": " "`, "people[2].name"),
    (`"can_pay"`, `"canpay"`, "people[3].canpay"),
    (`"heirs"`, `"rapport": "yes", "heirs"`, "rules.rapport"),
    (`"heirs"`, `"rapport_date": "2026-02-30", "heirs"`, "rules.rapport_date"),
  )
  expect read(martin.replace(right, wrong)) fails json.Error(problem) and problem.path == place
}

type Zeros = Int where 1 <= it <= 20

// Every amount is written with a point and two digits, so this finds them in any field.
test "no amount may have more than two digits after the point" (paid: Amount, zeros: Zeros) {
  payment = Payment { from: "Anne", to: "Banque", amount: paid }
  dossier = Dossier { ..read(martin), payments_made: [payment] }
  source = json.encode(dossier)
  quote = each("", `"`)
  for point, byte in source.bytes {
    if byte != '.' { continue }
    start = 1 + (source[..point].find_last(':') else panic("an amount is a field"))
    before = "{source[..start]}{quote}{source[start..point + 3]}"
    after = "{quote}{source[point + 3..]}"

    expect read("{before}{after}") == dossier
    expect read("{before}{"0".repeat(zeros)}{after}") fails json.Error(problem)
      and problem.offset == start
  }
}

expect read(martin.replace("70000", `"70\u002e000"`)) fails json.Error(_)

expect Fraction.read("0") == Fraction { numerator: 0, denominator: 1 }
expect Fraction.read("1") == Fraction { numerator: 1, denominator: 1 }
expect Fraction.read(each("", "0/0", "-1/2", "-1/-2", "2", "0.5", "1/", "1/2/3")) is none
