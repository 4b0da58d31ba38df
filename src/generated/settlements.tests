// Tries the payments, a second reopening, the refusals and the report on generated estates.
import ../dossier { Payment }
import ../intake { Problem, max_total }
import ../money { Euros }
import ../reopening { Settlement, reopen }
import ../report
import ./cases {
  Case, Cents, DebtCase, Given, Little, Place, Who, amount, dossier_of, is_brought_back,
  is_outside_creditor, names, rows_under, statement_of, valued_for_rapport, with_payments,
}

fn paid_by(name: Str, settlement: Settlement) -> Euros {
  settlement.payments.sum(payment => if payment.from == name { payment.amount } else { 0 })
}

fn paid_to(name: Str, settlement: Settlement) -> Euros {
  settlement.payments.sum(payment => if payment.to == name { payment.amount } else { 0 })
}

test "the named payments agree with each statement, and with what each person had" (
  case: Case,
  earlier: List<(Who, Who, Cents)>,
) {
  settlement = reopen(with_payments(case, earlier))
  for who in 0..5 {
    person = statement_of(who, settlement)
    expect paid_by(names[who], settlement) == person.pays
    expect paid_to(names[who], settlement) == person.receives
    expect person.receives - person.pays
      == person.for_debts
        + person.for_shares
        + person.for_rapport
        - person.paid_already
        + person.uncollectible
        - person.shortfall
    if case.can_pay[who] is some(most) { expect person.pays.units <= most }

    var from_estate = 0, rest = 0
    for item in case.items {
      match item {
        :lot(holder, worth) | :asset(holder, worth) if holder == who => from_estate += worth.cents
        :settled_debt(holder, cents) if holder == who => from_estate -= cents
        :bequest(given) if given.to == who => from_estate += given.worth.cents
        :gift(given) if given.to == who => rest += given.worth.cents
        else => {}
      }
    }

    for (from, to, cents) in earlier {
      if from == who { rest -= cents }
      if to == who { rest += cents }
    }

    expect person.received.units == max(from_estate, 0) + rest
  }

  expect settlement.mass == max(settlement.net_estate, 0) + settlement.lifetime_gifts
  expect settlement.unfunded_debts == max(-settlement.net_estate, 0)
}

fn expect_settled_at_once(case: Case, earlier: [(Who, Who, Cents)], can_spend_receipts: Bool) {
  var dossier = with_payments(case, earlier)
  first = reopen(dossier)
  for payment in first.payments {
    dossier.payments_made.push(Payment {
      from: payment.from,
      to: payment.to,
      amount: payment.amount,
    })
  }

  for at, person in first.people {
    means = dossier.people[at].can_pay else continue
    dossier.people[at].can_pay = means
      - person.pays
      + if can_spend_receipts { person.receives } else { 0 }
  }

  second = reopen(dossier)
  expect second.payments.is_empty()
  expect second.uncollectible == first.uncollectible and second.gifts == first.gifts
  expect second.people.map(each => each.shortfall) == first.people.map(each => each.shortfall)
}

test "once the payments are recorded, reopening proposes no more" (
  case: Case,
  earlier: List<(Who, Who, Cents)>,
  can_spend_receipts: Bool,
) {
  expect_settled_at_once(case, earlier, can_spend_receipts)
}

test "once the creditors have shared a loss, reopening proposes no more payments" (
  drawn: DebtCase,
) {
  (case, earlier) = drawn.with_others(each(0, 1, 3))
  expect_settled_at_once(case, earlier, each(true, false))
}

type Quarters = Int where 0 <= it <= 4

// Each proposed payment is made in full, in part or not at all.
fn expect_same_shortfalls_midway(case: Case, earlier: [(Who, Who, Cents)], made: [Quarters; 4]) {
  var dossier = with_payments(case, earlier)
  first = reopen(dossier)

  // A dossier doesn't say which payments were refunds. See the limits in README.md.
  if first.people.any(person => person.paid_already < 0 and person.receives > 0) { return }

  // Nor does it say that someone paid one outside creditor in another's place.
  crossing = first.payments.filter(payment => {
    is_outside_creditor(payment.from, case) != is_outside_creditor(payment.to, case)
  })

  if crossing.any(payment => is_outside_creditor(payment.from, case))
      and crossing.any(payment => is_outside_creditor(payment.to, case)) {
    return
  }

  for at, payment in first.payments {
    paid = amount(payment.amount.units * made[at] / 4)
    dossier.payments_made.push(Payment { from: payment.from, to: payment.to, amount: paid })

    for edit party in dossier.people {
      if party.name == payment.from { party.can_pay = party.can_pay.map(most => most - paid) }
    }
  }

  second = reopen(dossier)
  expect second.people.map(each => each.shortfall) == first.people.map(each => each.shortfall)
}

test "who goes short doesn't depend on which of the payments have been made" (
  case: Case,
  earlier: (Who, Who, Cents),
  poor: [(Who, Little); 2],
  made: [Quarters; 4],
) {
  var can_pay = case.can_pay
  for (who, cents) in poor { can_pay[who] = cents }
  expect_same_shortfalls_midway(Case { ..case, can_pay }, [earlier].first_items(each(0, 1)), made)
}

test "which creditor goes short doesn't depend on which of the payments have been made" (
  drawn: DebtCase,
  made: [Quarters; 4],
) {
  (case, earlier) = drawn.with_others(each(0, 1, 3))
  expect_same_shortfalls_midway(case, earlier, made)
}

test "nothing overflows when the amounts add up to nearly the most that's allowed" (
  case: Case,
  payments: List<(Who, Who, Cents)>,
) {
  earlier = payments.first_items(each(0, 99))
  total = earlier.sum(payment => Int(payment.2)) + case.items.sum(item => match item {
    :lot(_, worth) | :asset(_, worth) => Int(worth.cents)
    :settled_debt(_, cents) | :debt(_, cents) => Int(cents)
    :bequest(given) | :gift(given) if is_brought_back(given, item is :bequest(_), case) =>
      max(given.worth.cents, valued_for_rapport(given.worth, case).1)
    :bequest(given) | :gift(given) => Int(given.worth.cents)
  })

  // Limits on what people can pay are scaled too, and have to fit in an amount.
  settlement = reopen(with_payments(case, earlier, max_total.units / max(total, 2000)))
  expect settlement.mass == max(settlement.net_estate, 0) + settlement.lifetime_gifts
}

test "any legacy that's still to be paid is refused by name" (
  case: Case,
  given: Given,
  place: Place,
) {
  var items = case.items
  items.push(:bequest(Given { ..given, has_surfaced: true }))
  var dossier = dossier_of(Case { ..case, items })
  at = place % dossier.surfaced.bequests.size
  dossier.surfaced.bequests[at].delivered = false

  id = dossier.surfaced.bequests[at].id
  expect reopen(dossier) fails Problem(problem) and "{problem}".contains("bequest \"{id}\"")
}

test "the report has every payment and every loss" (case: Case, earlier: List<(Who, Who, Cents)>) {
  settlement = reopen(with_payments(case, earlier))
  printed = report.render(settlement)

  var payments = settlement.payments.map(payment => "{payment.from} {payment.to} {payment.amount}")
  expect printed.contains("No payments to propose.") == payments.is_empty()
  if not payments.is_empty() {
    payments.push("Total {settlement.people.sum(person => person.pays)}")
  }

  expect rows_under("Payments", printed) == payments

  losses = settlement.people
    .filter(person => person.uncollectible + person.shortfall > 0)
    .map(person => "{person.name} {person.uncollectible} {person.shortfall}")
  expect printed.contains("Nothing is uncollectible.") == losses.is_empty()
  expect rows_under("Uncollectible", printed) == losses
}
