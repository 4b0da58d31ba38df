// Tries the cuts, the balances and the rapport on generated estates.
import ../reopening { Settlement, reopen }
import ../report
import ./cases {
  Case, Cents, Delay, RapportCase, Who, amount, dossier_of, is_brought_back, rows_under,
  statement_of, valued_for_rapport, with_payments,
}
import ./notary_model { model }

fn expect_model_dues(case: Case) {
  settlement = reopen(dossier_of(case))
  expected = model(case)

  // The model doesn't round. The library rounds each person's amounts and each gift's by less than
  // a cent at each step.
  rounding = F64(10 + 2 * expected.gifts.size)
  for gift in expected.gifts {
    line = settlement.gifts.first_where(each => each.id == gift.id) else panic("it's listed")
    kept = line.value - line.cut_for_debts - line.cut_for_shares
    expect (F64(kept.units) - gift.kept).abs() < rounding
  }

  for who in 0..5 {
    person = statement_of(who, settlement)
    due = person.received + person.for_debts + person.for_shares
    expect (F64(due.units) - expected.due[who]).abs() < rounding
    expect (F64(person.for_debts.units) - expected.for_debts[who]).abs() < rounding

    rapport = expected.rapport[who]
    expect (F64(person.brought_back.units) - rapport.brought_back).abs() < rounding
    expect (F64(person.for_rapport.units) - rapport.due).abs() < rounding

    lines = (settlement.rapport else []).filter(line => line.name == person.name)
    expect lines.size == if case.is_sharing_heir(who) { 1 } else { 0 }
    for line in lines {
      expect (line.brought_back, line.for_rapport) == (person.brought_back, person.for_rapport)
      expect (F64(line.gain.units) - rapport.gain).abs() < rounding
      expect (F64(line.part.units) - rapport.part).abs() < rounding
    }
  }
}

test "the cuts and the balances agree with a notary's method" (case: Case) {
  expect_model_dues(case)
}

test "rapport agrees with a notary's method" (drawn: RapportCase) {
  expect_model_dues(drawn.with_items(each(0, 3, 99)))
}

test "rapport changes no cut, no protected share and no other part of a balance" (
  drawn: RapportCase,
) {
  case = drawn.with_items(each(3, 99))
  on = reopen(dossier_of(case))
  off = reopen(dossier_of(Case { ..case, has_rapport: false }))
  expect on.gifts == off.gifts
  for i, person in on.people {
    without = off.people[i]
    expect person.protected_share == without.protected_share
    expect (person.for_debts, person.for_shares) == (without.for_debts, without.for_shares)
  }
}

test "rapport at a later date agrees with a notary's method" (drawn: RapportCase, delay: Delay) {
  case = Case { ..drawn.with_items(each(0, 3, 99)), rapport_delay: each(delay, 400) }
  expect_model_dues(case)

  advances = model(case).gifts.filter(gift => is_brought_back(gift.given, gift.is_bequest, case))
  expected = advances.sorted_by(gift => gift.given.rank).map(gift => {
    (date, cents) = valued_for_rapport(gift.given.worth, case)
    "{gift.id} {date} {amount(cents)}"
  })

  settlement = reopen(dossier_of(case))
  listed = settlement.rapport_valuations else panic("there's a rapport date")
  expect listed.map(used => "{used.id} {used.date} {used.value}") == expected
  expect rows_under("Valued for rapport at", report.render(settlement)) == expected
}

test "the rapport date changes no cut, no protected share and no other part of a balance" (
  drawn: RapportCase,
  earlier: List<(Who, Who, Cents)>,
  delay: Delay,
) {
  case = drawn.with_items(each(3, 99))
  dated = reopen(with_payments(Case { ..case, rapport_delay: each(delay, 400) }, earlier))
  plain = reopen(with_payments(Case { ..case, rapport_delay: none }, earlier))
  expect dated.mass == plain.mass and dated.gifts == plain.gifts
  expect dated.valuations == plain.valuations
  for i, person in dated.people {
    without = plain.people[i]
    expect person.protected_share == without.protected_share
    expect (person.for_debts, person.for_shares) == (without.for_debts, without.for_shares)
    expect (person.received, person.paid_already) == (without.received, without.paid_already)
  }
}

test "a rapport date that equals the valuation date changes no figure" (
  drawn: RapportCase,
  earlier: List<(Who, Who, Cents)>,
) {
  case = drawn.with_items(each(3, 99))
  dated = reopen(with_payments(Case { ..case, rapport_delay: 0 }, earlier))
  expect Settlement { ..dated, rapport_date: none, rapport_valuations: none }
    == reopen(with_payments(Case { ..case, rapport_delay: none }, earlier))
}
