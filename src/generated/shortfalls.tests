// Tries who bears a loss on generated estates, against a model and against the rules in NOTES.md.
import ../reopening { reopen }
import ./cases {
  Case, Cents, DebtCase, Given, Little, RapportCase, Who, Worth, amount, dossier_of,
  is_outside_creditor, names, statement_of, with_payments, worth_of,
}
import ./loss_model { model_shortfalls }
import ./notary_model { covered, model }

fn expect_model_shortfalls(case: Case, earlier: [(Who, Who, Cents)]) {
  settlement = reopen(with_payments(case, earlier))
  people = settlement.people
  for i, expected in model_shortfalls(case, earlier, settlement) {
    expect (F64(people[i].shortfall.units) - expected).abs() < 5.0  // The model doesn't round.
  }
}

test "shortfalls fall where a model puts them" (
  case: Case,
  earlier: List<(Who, Who, Cents)>,
  poor: [(Who, Little); 2],
) {
  var can_pay = case.can_pay
  for (who, cents) in poor { can_pay[who] = cents }
  expect_model_shortfalls(Case { ..case, can_pay }, earlier.first_items(each(0, 2, 99)))
}

// Every heir has a lot, and a debt falls on an asset whose holder has little to pay with.
test "what's missing from a surfaced asset falls where the model puts it" (
  case: Case,
  lots: [Worth; 3],
  asset: (Who, Worth, Little),
  debt: (Who, Cents),
  earlier: List<(Who, Who, Cents)>,
) {
  (holder, worth, means) = asset
  var items = copy case.items.first_items(each(0, 2, 99)), can_pay = case.can_pay
  for who in 0..3 { items.push(:lot(who, lots[who])) }
  items.push(:asset(holder, worth))
  items.push(:debt(debt.0, debt.1))
  can_pay[holder] = means
  expect_model_shortfalls(Case { ..case, items, can_pay }, earlier.first_items(each(0, 2)))
}

// An asset and a debt have surfaced too, and the asset's holder or the heir has little to pay with.
test "with rapport, shortfalls fall where the model puts them" (
  drawn: RapportCase,
  asset: (Who, Worth),
  debt: (Who, Cents),
  means: Little,
  earlier: List<(Who, Who, Cents)>,
) {
  var case = drawn.with_items(each(0, 3))
  case.items.push(:asset(asset.0, asset.1))
  case.items.push(:debt(debt.0, debt.1))
  case.can_pay[each(asset.0, Who(drawn.to))] = means
  expect_model_shortfalls(case, earlier.first_items(each(0, 2)))
}

test "with debts that have been paid, shortfalls fall where the model puts them" (drawn: DebtCase) {
  (case, earlier) = drawn.with_others(each(0, 1, 3))
  expect_model_shortfalls(case, earlier)
}

// Anne's asset just covers the debt. She may be due a share or rapport from
// Bruno or Denis, who can pay as little as she can.
test "a creditor loses none of a surfaced asset while an heir can make it up from her lot" (
  lots: [Cents; 2],
  gifts: [Cents; 2],
  debt: Cents,
  means: [Little; 3],
  has_rapport: Bool,
) {
  settlement = reopen(dossier_of(Case {
    family: :three_children,
    has_rapport,
    rapport_delay: none,
    items: [
      :lot(0, worth_of(lots[0])),
      :lot(2, worth_of(lots[1])),
      :asset(0, worth_of(debt)),
      :debt(4, debt),
      :gift(Given {
        to: 1,
        worth: worth_of(gifts[0]),
        rank: 0,
        is_advance: none,
        has_surfaced: true,
      }),
      :gift(Given {
        to: 3,
        worth: worth_of(gifts[1]),
        rank: 0,
        is_advance: none,
        has_surfaced: true,
      }),
    ],
    can_pay: [means[0], means[1], none, means[2], none],
    people_places: [0; 5],
    heir_places: [0; 3],
  }))

  lot_left = amount(lots[1]) + min(statement_of(2, settlement).for_shares, 0)
  expect statement_of(4, settlement).shortfall <= max(amount(debt) - lot_left, 0)
}

test "outside creditors together give back only what they were overpaid" (drawn: DebtCase) {
  (case, earlier) = drawn.with_others(each(0, 1, 3))
  outside =
    reopen(with_payments(case, earlier)).people.filter(each => is_outside_creditor(each.name, case))
  overpaid = outside.sum(creditor => creditor.paid_already - creditor.for_debts)
  expect outside.sum(creditor => creditor.pays - creditor.receives) <= max(overpaid, 0)
}

fn owed_cents(name: Str, case: Case) -> Int {
  case.items.sum(item => match item {
    :debt(who, cents) if names[who] == name => Int(cents)
    else => 0
  })
}

// Only one heir has a limit, and nothing has been paid or set off. What the estate should repay
// each creditor is read from the debts, and not from a balance.
test "creditors lose the same fraction of their debts, whatever else they hold or bear" (
  drawn: DebtCase,
  asset: (Who, Worth)?,
) {
  var case = drawn.with_others(each(0, 1, 3)).0
  case.items.retain(item => item is not :settled_debt(_, _))
  if asset is some((holder, worth)) { case.items.push(:asset(holder, worth)) }
  case.family = :nothing_protected
  case.has_rapport = false
  case.can_pay = [0, none, none, none, none]

  settlement = reopen(dossier_of(case))
  others = [1, 2, 3, 4].map(who => statement_of(who, settlement))

  // An unpaid share or a missing asset would add losses that aren't a creditor's.
  if others.any(person => person.for_shares != 0) or model(case).from_assets[0] > 0.0 { return }

  owed = others.map(person => F64(owed_cents(person.name, case) - person.unfunded_debt.units))
  fraction = covered(F64(settlement.uncollectible.units), owed.sum())
  for i, person in others {
    expect (F64(person.shortfall.units) - owed[i] * fraction).abs() < 2.0  // Losses are rounded.
  }
}
