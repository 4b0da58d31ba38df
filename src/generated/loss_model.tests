// A model of who bears a loss, by the rule in NOTES.md. It shares no code with the library.
import ../intake { max_total }
import ../money { Euros }
import ../reopening { Settlement, Statement }
import ./cases { Case, Cents, Who, amount, is_advance, is_outside_creditor, names }
import ./notary_model { Model, covered, model }

// Who goes without what, in cents that aren't rounded.
pub fn model_shortfalls(
  case: Case,
  earlier: [(Who, Who, Cents)],
  settlement: Settlement,
) -> List<F64> {
  modeled = model(case)
  people = settlement.people.map(person => position_of(person, case, earlier, modeled, settlement))
  to_heirs = people.sum(person => person.unpaid.rapport + person.unpaid.shares)
  to_creditors = people.sum(person => person.unpaid.debts)
  in_all = to_heirs + to_creditors + people.sum(person => person.unpaid.overpayment)

  var losses = Losses {
    lost: List.filled(people.size, 0.0),
    most: people.map(person => person.room),
    to_receive: people.map(person => person.to_receive),
    outside: people.map(person => person.is_outside_creditor),
  }

  // Each of these shrinks as a loss falls on it.
  var rapport_due = people.map(person => person.rapport_due)
  var surplus_due = people.map(person => min(person.share_due, person.surplus))
  var protected_due = people.map(person => max(person.share_due - person.surplus, 0.0))
  var repayments = people.map(person => person.repayment)

  // Stage 1: what's unpaid to the heirs.
  unpaid_rapport = people.sum(person => person.unpaid.rapport)
  rapport_due = less(rapport_due, losses.raise_to(unpaid_rapport, rapport_due))
  surplus_due = less(surplus_due, losses.raise_to(to_heirs, surplus_due))
  rapport_due = less(rapport_due, losses.raise_to(to_heirs, rapport_due))
  protected_due = less(protected_due, losses.raise_to(to_heirs, protected_due))

  // Stage 2: what's missing. From here on, the rest of the rapport counts as a surplus.
  with_missing = losses.lost.sum() + missing_cents(people, losses.lost, to_heirs)
  surpluses = less(people.map(person => person.surplus + person.rapport_due), losses.lost)
  surplus_due = less(plus(surplus_due, rapport_due), losses.raise_to(with_missing, surpluses))
  _ = losses.raise_to(with_missing, people.map(person => person.protected_lots))

  // Stage 3: the creditors' loss.
  repayments = less(repayments, losses.raise_to(to_heirs + to_creditors, repayments))

  // Stage 4: overpayments that can't be returned. These only shrink what someone receives.
  losses.most = losses.to_receive
  still_due = less(losses.to_receive, losses.lost)
  _ = losses.raise_to(in_all, List.filled_by(people.size, i => min(people[i].refund, still_due[i])))
  _ = losses.raise_to(in_all, surplus_due)
  _ = losses.raise_to(in_all, plus(protected_due, repayments))

  losses.lost
}

// What the heirs couldn't bear of the loss `to_heirs` leaves some of them unable to pay toward the
// debts. That's missing too, as far as they hold surfaced assets.
fn missing_cents(people: [Position], lost: [F64], to_heirs: F64) -> F64 {
  at_first = people.sum(person => min(person.unpaid.debts, person.owed_from_assets))
  from_holders = List.filled_by(people.size, i => {
    person = people[i]
    never_comes = person.share_due + person.rapport_due - lost[i]
    (person.uncollectible + never_comes - person.owed_to_heirs).clamp(0.0, person.owed_from_assets)
  })

  min(at_first + to_heirs - lost.sum(), from_holders.sum())
}

// Each list has an entry for each person.
data Losses {
  lost: List<F64>,        // so far
  most: List<F64>,        // what they can be made to lose in all
  to_receive: List<F64>,  // before any loss
  outside: List<Bool>,    // whether they're an outside creditor
}

// Takes one turn, which shares by the claims as much of `total` as isn't lost yet. Returns what
// each person loses in it.
fn Losses.raise_to(edit self, total: F64, claims: [F64]) -> List<F64> {
  theirs = max(kept_where(@outside, @to_receive).sum() - kept_where(@outside, @lost).sum(), 0.0)
  shares = share_sparing(total - @lost.sum(), claims, less(@most, @lost), @outside, theirs)
  @lost = plus(@lost, shares)
  shares
}

// Shares a loss by the claims, and shares what's beyond anyone's room among the others again.
fn share_loss(loss: F64, claims: [F64], room: [F64]) -> List<F64> {
  var lost = List.filled(claims.size, 0.0)
  for _ in claims {
    open = List.filled_by(claims.size, i => if lost[i] < room[i] { claims[i] } else { 0.0 })
    rate = covered(loss - lost.sum(), open.sum())
    for i in 0..claims.size {
      lost[i] = min(lost[i] + open[i] * rate, min(claims[i], room[i]))
    }
  }

  lost
}

// As `share_loss`, but the outside creditors share no more than `most`, and the others the rest.
fn share_sparing(loss: F64, claims: [F64], room: [F64], outside: [Bool], most: F64) -> List<F64> {
  theirs = min(kept_where(outside, share_loss(loss, claims, room)).sum(), most)
  on_them = share_loss(theirs, kept_where(outside, claims), room)
  on_others = share_loss(loss - theirs, kept_where(outside.map(each => not each), claims), room)
  List.filled_by(claims.size, i => on_them[i] + on_others[i])
}

fn kept_where(is_kept: [Bool], amounts: [F64]) -> List<F64> {
  List.filled_by(amounts.size, i => if is_kept[i] { amounts[i] } else { 0.0 })
}

fn plus(amounts: [F64], more: [F64]) -> List<F64> {
  List.filled_by(amounts.size, i => amounts[i] + more[i])
}

// What's left of each amount, down to 0.
fn less(amounts: [F64], lost: [F64]) -> List<F64> {
  List.filled_by(amounts.size, i => max(amounts[i] - lost[i], 0.0))
}

// Where a person stands before any loss, in cents.
data Position {
  is_outside_creditor: Bool,
  to_receive: F64,  // negative if they're to pay
  room: F64,        // what they can lose before they'd have to pay more than they can

  // What they have to lose.
  share_due: F64,
  rapport_due: F64,
  surplus: F64,
  protected_lots: F64,
  repayment: F64,
  refund: F64,

  // What they owe, and can't pay.
  owed_to_heirs: F64,
  owed_from_assets: F64,
  uncollectible: F64,
  unpaid: Unpaid,
}

// What a person can't pay, by what it was meant for.
data Unpaid { rapport: F64, shares: F64, debts: F64, overpayment: F64 }

fn position_of(
  person: Statement,
  case: Case,
  earlier: [(Who, Who, Cents)],
  modeled: Model,
  settlement: Settlement,
) -> Position {
  who = names.find(person.name) else panic("they're listed")
  repaid = modeled.owed[who] - F64(person.unfunded_debt.units)
  taken = repaid - F64(person.for_debts.units)

  own_part = max(taken - modeled.set_off[who], 0.0)
  creditors = [0, 1, 2, 3, 4].filter(other => modeled.owed[other] > 0.0)
  to_them = creditors.sum(
    other => max(cents_paid(who, other, earlier) - cents_paid(other, who, earlier), 0)
  )
  paid_beyond = min(person.for_shares, 0) + min(person.for_rapport, 0) - person.paid_already

  balance = person.for_debts + person.for_shares + person.for_rapport - person.paid_already
  means = max(min(case.can_pay[who].map(cents => amount(cents)) else max_total, person.received), 0)
  unpaid = positive_cents(-balance - means)

  Position {
    is_outside_creditor: is_outside_creditor(person.name, case),
    to_receive: F64(balance.units) + unpaid,
    room: positive_cents(balance + means),
    share_due: positive_cents(person.for_shares),
    rapport_due: positive_cents(person.for_rapport),
    surplus: surplus_cents(person, case, settlement),
    protected_lots: min(modeled.lots_left[who], F64(needed_cents(person, case))),
    repayment: repaid - min(modeled.set_off[who], taken),
    refund: max(F64(paid_beyond.units) - min(F64(to_them), own_part), 0.0),
    owed_to_heirs: positive_cents(-person.for_shares) + positive_cents(-person.for_rapport),
    owed_from_assets: min(positive_cents(-person.for_debts), modeled.from_assets[who]),
    uncollectible: F64(person.uncollectible.units),
    unpaid: divide_unpaid(unpaid, person),
  }
}

// Rapport is paid last, so it's the first to go unpaid.
fn divide_unpaid(unpaid: F64, person: Statement) -> Unpaid {
  rapport = min(unpaid, positive_cents(-person.for_rapport))
  shares = min(unpaid - rapport, positive_cents(-person.for_shares))
  debts = min(unpaid - rapport - shares, positive_cents(-person.for_debts))
  Unpaid { rapport, shares, debts, overpayment: unpaid - rapport - shares - debts }
}

fn cents_paid(from: Int, to: Int, earlier: [(Who, Who, Cents)]) -> Int {
  earlier.filter(payment => payment.0 == from and payment.1 == to).sum(payment => Int(payment.2))
}

fn positive_cents(euros: Euros) -> F64 { F64(max(euros.units, 0)) }

// What a person's advances leave of their protected share.
fn needed_cents(person: Statement, case: Case) -> Int {
  advances = case.items.sum(item => match item {
    :bequest(given) | :gift(given) if names[given.to] == person.name => {
      if is_advance(given, item is :bequest(_)) { Int(given.worth.cents) } else { 0 }
    }
    else => 0
  })

  max(person.protected_share.units - advances, 0)
}

// What a person would inherit beyond their protected share if everyone paid, less rapport owed.
fn surplus_cents(person: Statement, case: Case, settlement: Settlement) -> F64 {
  if settlement.gifts.any(gift => gift.cut_for_debts + gift.cut_for_shares > 0) { return 0.0 }
  var inherited = (person.for_debts + person.for_shares + person.unfunded_debt).units
  for item in case.items {
    match item {
      :lot(who, worth) | :asset(who, worth) if names[who] == person.name => inherited += worth.cents
      :settled_debt(who, cents) | :debt(who, cents) if names[who] == person.name =>
        inherited -= cents
      else => {}
    }
  }

  max(F64(inherited - needed_cents(person, case)) - positive_cents(-person.for_rapport), 0.0)
}
