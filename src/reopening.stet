// The library's entry: give `reopen` a dossier, and it returns the settlement to propose.
import json { Json }
import time { Date }
import ./balancing { Outcome, balance }
import ./dossier { Dossier, Rules }
import ./estate { Estate, Kind }
import ./guarantees
import ./intake { Intake, Problem, UsedValuation, take_in }
import ./money { Euros }
import ./rapport { Rapport, is_sharing }
import ./terms { has_sound_dates }

pub data Settlement is Json {
  valuation_date: Date,
  rapport_date: Date?,
  net_estate: Euros,  // all that was left at death, less the debts, so it may be negative
  lifetime_gifts: Euros,
  mass: Euros,  // those two together, with a negative net estate counted as 0
  protected: Euros,
  disposable: Euros,            // what could freely be given away
  gifts: List<GiftLine>,        // in the order of reduction
  rapport: List<RapportLine>?,  // one for each sharing heir, or none if rapport is off
  people: List<Statement>,
  payments: List<Payment>,
  uncollectible: Euros,   // what's owed by people who can't pay it
  unfunded_debts: Euros,  // the part of the debts that the whole estate doesn't cover
  valuations: List<UsedValuation>,

  // One for each advance that's brought back, in the order of reduction, or none if there's no
  // rapport date.
  rapport_valuations: List<UsedValuation>?,
}

// A bequest or a lifetime gift. The property stays where it is, and a cut is paid in cash.
pub data GiftLine {
  id: Text,
  kind: Kind,
  to: Text,
  value: Euros,
  cut_for_debts: Euros,
  cut_for_shares: Euros,
}

// How a sharing heir's rapport comes about.
pub data RapportLine {
  name: Text,
  brought_back: Euros,
  gain: Euros,  // that, plus what the reduction gives them, less what it takes of their inheritance
  part: Euros,  // their share of all the gains
  for_rapport: Euros,
}

// One person's position. It reconciles as
//   receives - pays == for_debts + for_shares + for_rapport - paid_already
//     + uncollectible - shortfall
pub data Statement {
  name: Text,
  received: Euros,  // what they've had so far, counting the debts they bore and earlier payments
  protected_share: Euros,
  brought_back: Euros,  // their advances that surfaced, as valued for rapport, less the cuts
  for_debts: Euros,     // what they're due as a creditor, less the debts that they now bear
  for_shares: Euros,    // what they're due as an heir, less what they give up to the heirs
  for_rapport: Euros,   // what they're due of the advances that surfaced, or owe if it's negative
  paid_already: Euros,  // earlier payments to them, less those from them
  pays: Euros,
  receives: Euros,
  uncollectible: Euros,  // what they owe and can't pay
  shortfall: Euros,      // what they go without because others can't pay
  unfunded_debt: Euros,  // what they're owed beyond what the estate covers
}

pub data Payment { from: Text, to: Text, amount: Euros }

// guarantees.stet spells out each of these claims.
pub fn reopen(dossier: Dossier) -> Settlement fails Problem {
  // The figures are those of the dossier.
  claim if succeeds { guarantees.has_true_totals(result, dossier) }
  claim if succeeds { guarantees.has_true_statements(result, dossier) }
  claim if succeeds { guarantees.has_true_gifts(result.gifts, dossier) }

  // A legacy that's still to be paid is never counted as property, or charged for a cut.
  claim if succeeds {
    every bequest in dossier.surfaced.bequests { bequest.delivered }
  }

  // Gifts are cut in the supplied order, and only as far as the debts and protected shares require.
  claim if succeeds { guarantees.cuts_rightly_for_debts(result.gifts, dossier) }
  claim if succeeds { guarantees.reduces_in_order(result.gifts, dossier) }
  claim if succeeds { guarantees.reduces_just_the_excess(result, dossier) }
  claim if succeeds {
    every gift in result.gifts { gift.cut_for_debts + gift.cut_for_shares <= gift.value }
  }

  // A gift's holder is charged for its cut, and nobody for the rest of it, except in rapport.
  claim if succeeds { guarantees.charges_the_holders(result, dossier) }
  claim if succeeds { guarantees.spares_what_is_uncut(result, dossier) }

  // Rapport is between the sharing heirs alone, and none owes it out of their protected share.
  claim if succeeds { guarantees.keeps_rapport_among_heirs(result, dossier) }
  claim if succeeds { guarantees.bounds_the_rapport(result, dossier) }

  // A rapport date is never accepted without rapport, or before the valuation date.
  claim if succeeds { has_sound_dates(dossier.rules) }

  // The debts and the protected shares are met, and nobody pays more than they received or can pay.
  claim if succeeds { guarantees.meets_the_debts(result, dossier) }
  claim if succeeds { guarantees.puts_creditors_first(result, dossier) }
  claim if succeeds { guarantees.restores_the_shares(result, dossier) }
  claim if succeeds { guarantees.puts_protected_shares_first(result, dossier) }
  claim if succeeds { guarantees.keeps_within_means(result, dossier) }

  // Outside creditors, taken together, never give back what they were due.
  claim if succeeds { guarantees.spares_outside_creditors(result, dossier) }

  // A lost refund falls first on what people overpaid, and not on what they rightly paid.
  claim if succeeds { guarantees.loses_overpayments_first(result, dossier) }

  // The payments match to the cent, and the shortfall is apart from them.
  claim if succeeds { guarantees.has_matching_payments(result) }
  claim if succeeds { guarantees.shows_every_loss(result) }
  claim if succeeds {
    guarantees.loses_only_what_was_due_or_is_missing(result, dossier)
  }

  Intake { estate, purses, valuations } = take_in(dossier)

  // Without this step, the claim on legacies is proved only by a much longer search.
  prove every bequest in dossier.surfaced.bequests { bequest.delivered }

  outcome = balance(estate, purses)
  settlement = settlement_of(estate, outcome, dossier.rules, valuations)

  // None of these needs another. src/proofs/guarantees.stet has a map of what each rests on.
  proof guarantees.statements_follow(settlement, dossier, estate, purses)
  proof guarantees.payments_follow(settlement, dossier, estate, purses)
  proof guarantees.cuts_follow(settlement, dossier, estate, purses, outcome)
  proof guarantees.charges_follow(settlement, dossier, estate, purses)
  proof guarantees.rapport_follows(settlement, dossier, estate, purses)
  proof guarantees.shortfalls_follow(settlement, dossier, estate, purses)
  settlement
}

fn settlement_of(
  estate: Estate,
  outcome: Outcome,
  rules: Rules,
  take valuations: List<UsedValuation>,
) -> Settlement {
  claim guarantees.shows(result, estate, outcome)

  people = List.filled_by(estate.people.size, i => statement(i, estate, outcome))
  Settlement {
    valuation_date: rules.valuation_date,
    rapport_date: rules.rapport_date,
    net_estate: estate.people.sum(person => person.inherited + person.found - person.owed)
      + total_of(:bequest, estate),
    lifetime_gifts: total_of(:lifetime_gift, estate),
    mass: outcome.apportionment.mass,
    protected: outcome.apportionment.reduction.protected.sum(),
    disposable: outcome.apportionment.mass - outcome.apportionment.reduction.protected.sum(),
    gifts: List.filled_by(estate.gifts.size, i => gift_line(i, estate, outcome)),
    rapport: if estate.has_rapport { rapport_lines(estate, outcome.rapport) } else { none },
    payments: outcome.transfers.map(transfer => Payment {
      from: estate.people[transfer.from].name,
      to: estate.people[transfer.to].name,
      amount: transfer.amount,
    }),
    uncollectible: outcome.collection.uncollectible.sum(),
    unfunded_debts: people.sum(person => person.unfunded_debt),
    people,
    valuations,
    rapport_valuations: if rules.rapport_date is none { none } else { rapport_valuations(estate) },
  }
}

fn total_of(kind: Kind, estate: Estate) -> Euros {
  estate.gifts.sum(gift => if gift.kind == kind { gift.value } else { 0 })
}

fn gift_line(i: Int, estate: Estate, outcome: Outcome) -> GiftLine {
  gift = estate.gifts[i]
  GiftLine {
    id: gift.id,
    kind: gift.kind,
    to: estate.people[gift.holder].name,
    value: gift.value,
    cut_for_debts: outcome.apportionment.funding.from_gifts[i],
    cut_for_shares: outcome.apportionment.reduction.from_gifts[i],
  }
}

fn rapport_lines(estate: Estate, rapport: Rapport) -> List<RapportLine> {
  var lines = List<RapportLine>()
  for i, person in estate.people {
    if not is_sharing(i, estate) { continue }
    lines.push(RapportLine {
      name: person.name,
      brought_back: rapport.brought_back[i],
      gain: rapport.gains[i],
      part: rapport.parts[i],
      for_rapport: rapport.for_rapport[i],
    })
  }

  lines
}

fn rapport_valuations(estate: Estate) -> List<UsedValuation> {
  estate.gifts.filter_map(gift => {
    valuation = try gift.revalued
    UsedValuation { id: gift.id, date: valuation.date, value: valuation.value }
  })
}

fn statement(i: Int, estate: Estate, outcome: Outcome) -> Statement {
  Statement {
    name: estate.people[i].name,
    received: outcome.received[i],
    protected_share: outcome.apportionment.reduction.protected[i],
    brought_back: outcome.rapport.brought_back[i],
    for_debts: outcome.accounts[i].for_debts(),
    for_shares: outcome.accounts[i].for_shares,
    for_rapport: outcome.accounts[i].for_rapport,
    paid_already: outcome.accounts[i].paid_already,
    pays: max(-outcome.collection.net[i], 0),
    receives: max(outcome.collection.net[i], 0),
    uncollectible: outcome.collection.uncollectible[i],
    shortfall: outcome.collection.shortfalls[i],
    unfunded_debt: estate.people[i].owed - outcome.apportionment.funding.repaid[i],
  }
}
