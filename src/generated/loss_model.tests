// A model of who bears a loss, by the rule in NOTES.md. It shares no code with the library.
import ../intake { max_total }
import ../money { Euros }
import ../reopening { Settlement, Statement }
import ./cases { Case, Cents, Who, amount, is_advance, is_outside_creditor, names }
import ./notary_model { covered, model }

// What a loss falls on, in order. From the refunds on, it only shrinks what someone receives.
table Turn          | can_ask_for_cash: Bool {
  rapport_due       | true
  surplus_due       | true
  rapport_left      | true
  protected_due     | true
  surplus_left      | true
  protected_lots    | true
  creditors         | true
  refunds           | false
  surplus_still_due | false
  other_dues        | false
}

fn cents_paid(from: Int, to: Int, earlier: [(Who, Who, Cents)]) -> Int {
  earlier.filter(payment => payment.0 == from and payment.1 == to).sum(payment => Int(payment.2))
}

// Who goes without what, by the rules in NOTES.md, given each person's position.
pub fn model_shortfalls(
  case: Case,
  earlier: [(Who, Who, Cents)],
  settlement: Settlement,
) -> List<F64> {
  people = settlement.people
  modeled = model(case)
  surpluses = people.map(person => surplus_cents(person, case, settlement))
  outside = people.map(person => is_outside_creditor(person.name, case))

  var to_rapport = 0.0, to_heirs = 0.0, missing = 0.0, to_creditors = 0.0, to_others = 0.0
  var net = List<F64>(), room = List<F64>(), in_lots = List<F64>()
  var repayments = List<F64>(), refunds = List<F64>()
  for person in people {
    who = names.find(person.name) else panic("they're listed")
    in_lots.push(min(modeled.lots_left[who], F64(needed_cents(person, case))))

    repaid = modeled.owed[who] - F64(person.unfunded_debt.units)
    taken = repaid - F64(person.for_debts.units)
    repayments.push(repaid - min(modeled.set_off[who], taken))

    own_part = max(taken - modeled.set_off[who], 0.0)
    creditors = [0, 1, 2, 3, 4].filter(other => modeled.owed[other] > 0.0)
    to_them = creditors.sum(
      other => max(cents_paid(who, other, earlier) - cents_paid(other, who, earlier), 0)
    )
    paid_beyond = min(person.for_shares, 0) + min(person.for_rapport, 0) - person.paid_already
    refunds.push(max(F64(paid_beyond.units) - min(F64(to_them), own_part), 0.0))

    balance = person.for_debts + person.for_shares + person.for_rapport - person.paid_already
    means =
      max(min(case.can_pay[who].map(cents => amount(cents)) else max_total, person.received), 0)
    unpaid = positive_cents(-balance - means)
    net.push(F64(balance.units) + unpaid)
    room.push(positive_cents(balance + means))

    of_rapport = min(unpaid, positive_cents(-person.for_rapport))
    of_shares = min(unpaid - of_rapport, positive_cents(-person.for_shares))
    of_debts = min(unpaid - of_rapport - of_shares, positive_cents(-person.for_debts))
    of_assets = min(of_debts, modeled.from_assets[who])
    to_rapport += of_rapport
    to_heirs += of_rapport + of_shares
    missing += of_assets
    to_creditors += of_debts - of_assets
    to_others += unpaid - of_rapport - of_shares - of_debts
  }

  var surplus_due =
    List.filled_by(people.size, i => min(positive_cents(people[i].for_shares), surpluses[i]))
  var rapport_due = people.map(person => positive_cents(person.for_rapport))
  var other_dues = List.filled_by(people.size, i => {
    positive_cents(people[i].for_shares) - surplus_due[i] + repayments[i]
  })

  var lost = List.filled(people.size, 0.0), loss = 0.0
  for turn in Turn.all {
    match turn {
      :rapport_due => loss = to_rapport
      :surplus_due => loss = to_heirs
      :surplus_left => {
        // What the heirs couldn't bear leaves some of them unable to pay toward the debts.
        from_holders = List.filled_by(people.size, i => {
          person = people[i]
          who = names.find(person.name) else panic("they're listed")
          never_comes =
            positive_cents(person.for_shares) + positive_cents(person.for_rapport) - lost[i]
          paid_last = positive_cents(-person.for_shares) + positive_cents(-person.for_rapport)
          cap = min(positive_cents(-person.for_debts), modeled.from_assets[who])
          (F64(person.uncollectible.units) + never_comes - paid_last).clamp(0.0, cap)
        })

        loss = min(to_heirs + missing, lost.sum() + from_holders.sum())
        for i, left in rapport_due { surplus_due[i] += left }
      }
      :creditors => loss = to_heirs + missing + to_creditors
      :refunds => loss += to_others
      else => {}
    }

    claims = List.filled_by(people.size, i => match turn {
      :rapport_due | :rapport_left => rapport_due[i]
      :surplus_due | :surplus_still_due => surplus_due[i]
      :protected_due => max(positive_cents(people[i].for_shares) - surpluses[i], 0.0)
      :surplus_left => max(surpluses[i] + positive_cents(people[i].for_rapport) - lost[i], 0.0)
      :protected_lots => in_lots[i]
      :creditors => repayments[i]
      :refunds => min(refunds[i], max(net[i] - lost[i], 0.0))
      :other_dues => other_dues[i]
    })

    to_receive = max(kept_where(outside, net).sum() - kept_where(outside, lost).sum(), 0.0)
    most = if turn.can_ask_for_cash { room } else { net }
    shares = share_sparing(
      loss - lost.sum(),
      claims,
      List.filled_by(people.size, i => max(most[i] - lost[i], 0.0)),
      outside,
      to_receive,
    )
    for i, share in shares {
      lost[i] += share
      match turn {
        :rapport_due | :rapport_left => rapport_due[i] -= share
        :surplus_due | :surplus_left => surplus_due[i] = max(surplus_due[i] - share, 0.0)
        :protected_due | :creditors => other_dues[i] -= share
        else => {}
      }
    }
  }

  lost
}

// Shares a loss by the claims, and shares what's beyond anyone's room among the others again.
fn share_loss(loss: F64, claims: [F64], room: [F64]) -> List<F64> {
  var lost = List.filled(claims.size, 0.0)
  for _ in claims {
    open = List.filled_by(claims.size, i => if lost[i] < room[i] { claims[i] } else { 0.0 })
    rate = covered(loss - lost.sum(), open.sum())
    for i in 0..claims.size {
      lost[i] = min(lost[i] + open[i] * rate, min(claims[i], room[i]))
    }
  }

  lost
}

// As `share_loss`, but the outside creditors share no more than `most`, and the others the rest.
fn share_sparing(loss: F64, claims: [F64], room: [F64], outside: [Bool], most: F64) -> List<F64> {
  theirs = min(kept_where(outside, share_loss(loss, claims, room)).sum(), most)
  on_them = share_loss(theirs, kept_where(outside, claims), room)
  on_others = share_loss(loss - theirs, kept_where(outside.map(each => not each), claims), room)
  List.filled_by(claims.size, i => on_them[i] + on_others[i])
}

fn kept_where(is_kept: [Bool], amounts: [F64]) -> List<F64> {
  List.filled_by(amounts.size, i => if is_kept[i] { amounts[i] } else { 0.0 })
}

fn positive_cents(euros: Euros) -> F64 { F64(max(euros.units, 0)) }

// What a person's advances leave of their protected share.
fn needed_cents(person: Statement, case: Case) -> Int {
  advances = case.items.sum(item => match item {
    :bequest(given) | :gift(given) if names[given.to] == person.name => {
      if is_advance(given, item is :bequest(_)) { Int(given.worth.cents) } else { 0 }
    }
    else => 0
  })

  max(person.protected_share.units - advances, 0)
}

// What a person would inherit beyond their protected share if everyone paid, less rapport owed.
fn surplus_cents(person: Statement, case: Case, settlement: Settlement) -> F64 {
  if settlement.gifts.any(gift => gift.cut_for_debts + gift.cut_for_shares > 0) { return 0.0 }
  var inherited = (person.for_debts + person.for_shares + person.unfunded_debt).units
  for item in case.items {
    match item {
      :lot(who, worth) | :asset(who, worth) if names[who] == person.name => inherited += worth.cents
      :settled_debt(who, cents) | :debt(who, cents) if names[who] == person.name =>
        inherited -= cents
      else => {}
    }
  }

  max(F64(inherited - needed_cents(person, case)) - positive_cents(-person.for_rapport), 0.0)
}
