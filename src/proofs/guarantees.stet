// Carries what's proved of an estate and its outcome over to the dossier and the settlement.
//
// `reopen` calls the six lemmas on the left, and could do so in any order. Each starts from two
// facts: the estate `agrees` with the dossier (agreement.stet), and the settlement `shows` the
// outcome. Each then calls the lemmas that it needs, of which these are the main ones:
//
//   statements_follow  protected_shares_agree
//   payments_follow    names_pick_the_same_payments
//   cuts_follow        protected_shares_agree, lines_are_the_gifts, the_rest_is_reducible
//   charges_follow     inheritances_agree
//   rapport_follows    inheritances_agree, sharing_heirs_agree
//   shortfalls_follow  accounts_match, which needs inheritances_agree (see shortfalls.stet)
//
// What they know of the outcome is what `balance` claims. For the shortfalls, that rests on the
// lemmas in collection.stet. repeating.stet builds on all of this, to prove that nobody pays twice.
part of guarantees

// Whether a settlement has the outcome's figures, under the estate's names.
pub spec fn shows(settlement: Settlement, estate: Estate, outcome: Outcome) -> Bool {
  shows_the_totals(settlement, estate, outcome)
    and shows_the_people(settlement, estate, outcome)
    and shows_the_gifts(settlement, estate, outcome)
    and shows_the_transfers(settlement, estate, outcome)
}

spec fn shows_the_totals(settlement: Settlement, estate: Estate, outcome: Outcome) -> Bool {
  settlement.net_estate
      == estate.people.sum(person => person.inherited + person.found - person.owed)
        + estate.gifts.sum(gift => if gift.kind == :bequest { gift.value } else { 0 })
    and settlement.lifetime_gifts
      == estate.gifts.sum(gift => if gift.kind == :lifetime_gift { gift.value } else { 0 })
    and settlement.mass == outcome.apportionment.mass
    and settlement.protected == outcome.apportionment.reduction.protected.sum()
    and settlement.disposable == settlement.mass - settlement.protected
    and settlement.uncollectible == outcome.collection.uncollectible.sum()
    and settlement.unfunded_debts == settlement.people.sum(person => person.unfunded_debt)
}

spec fn shows_the_people(settlement: Settlement, estate: Estate, outcome: Outcome) -> Bool {
  settlement.people.size == estate.people.size and every i, person in settlement.people {
    person.name == estate.people[i].name
      and outcome.received.get(i) == person.received
      and outcome.apportionment.reduction.protected.get(i) == person.protected_share
      and outcome.accounts.get(i) is some(account)
      and person.for_debts == for_debts_in(account)
      and person.for_shares == account.for_shares
      and outcome.rapport.brought_back.get(i) == person.brought_back
      and person.for_rapport == account.for_rapport
      and person.paid_already == account.paid_already
      and outcome.collection.net.get(i) is some(net)
      and person.pays == max(-net, 0)
      and person.receives == max(net, 0)
      and outcome.collection.uncollectible.get(i) == person.uncollectible
      and outcome.collection.shortfalls.get(i) == person.shortfall
      and outcome.apportionment.funding.repaid.get(i) is some(repaid)
      and person.unfunded_debt == estate.people[i].owed - repaid
  }
}

spec fn shows_the_gifts(settlement: Settlement, estate: Estate, outcome: Outcome) -> Bool {
  settlement.gifts.size == estate.gifts.size and every i, line in settlement.gifts {
    gift = estate.gifts[i]
    line.id == gift.id
      and line.kind == gift.kind
      and line.to == estate.people[gift.holder].name
      and line.value == gift.value
      and outcome.apportionment.funding.from_gifts.get(i) == line.cut_for_debts
      and outcome.apportionment.reduction.from_gifts.get(i) == line.cut_for_shares
  }
}

spec fn shows_the_transfers(settlement: Settlement, estate: Estate, outcome: Outcome) -> Bool {
  settlement.payments.size == outcome.transfers.size and every i, payment in settlement.payments {
    transfer = outcome.transfers[i]
    payment.amount == transfer.amount
      and transfer.from < estate.people.size
      and payment.from == estate.people[transfer.from].name
      and transfer.to < estate.people.size
      and payment.to == estate.people[transfer.to].name
  }
}

pub proof fn statements_follow(
  settlement: Settlement,
  dossier: Dossier,
  estate: Estate,
  purses: [Purse],
) {
  require agrees(estate, purses, dossier), balance(estate, purses) returns _

  spec outcome = balance(estate, purses)

  require shows(settlement, estate, outcome)

  claim has_true_totals(settlement, dossier)
  claim has_true_statements(settlement, dossier)
  claim meets_the_debts(settlement, dossier)
  claim restores_the_shares(settlement, dossier)
  claim keeps_within_means(settlement, dossier)

  protected_shares_agree(estate, dossier)
  prove outcome.apportionment == apportion(estate)
  prove every i, person in estate.people {
    property_of(i, estate) == terms.property_held(person.name, dossier)
      and property_of(i, estate) - outcome.apportionment.funding.set_off[i]
        == terms.value_received(person.name, dossier)
  }

  prove settlement.people.map(person => person.protected_share)
    == outcome.apportionment.reduction.protected

  // Without this step, the totals are proved only by a much longer search.
  prove settlement.people.sum(person => person.protected_share)
    == outcome.apportionment.reduction.protected.sum()
  prove settlement.people.sum(person => person.unfunded_debt)
    == estate.people.sum(person => person.owed) - outcome.apportionment.funding.repaid.sum()
}

pub proof fn payments_follow(
  settlement: Settlement,
  dossier: Dossier,
  estate: Estate,
  purses: [Purse],
) {
  require agrees(estate, purses, dossier), balance(estate, purses) returns _

  spec outcome = balance(estate, purses)

  require shows(settlement, estate, outcome)

  claim has_matching_payments(settlement)
  claim shows_every_loss(settlement)

  spec net = outcome.collection.net
  gains_less_losses(net)
  prove settlement.people.sum(person => person.uncollectible)
    == outcome.collection.uncollectible.sum()
  prove settlement.people.sum(person => person.shortfall) == outcome.collection.shortfalls.sum()
  prove every i, person in settlement.people {
    position = person.for_debts + person.for_shares + person.for_rapport - person.paid_already
    net[i] == position + person.uncollectible - person.shortfall
  }

  prove settlement.people.sum(person => person.receives) == net.sum(amount => max(amount, 0))
  prove settlement.people.sum(person => person.pays) == net.sum(amount => max(-amount, 0))
  names_are_distinct(estate, dossier)
  prove every i, person in estate.people {
    total_from(person.name, settlement.payments) == sent_by(i, outcome.transfers)
      and total_to(person.name, settlement.payments) == sent_to(i, outcome.transfers)
  } by {
    names_pick_the_same_payments(i, settlement, estate, outcome)
  }

  // These two are the halves of `has_matching_payments`.
  prove settlement.payments.sum(payment => payment.amount)
    == outcome.transfers.sum(transfer => transfer.amount)
  prove every person in settlement.people {
    total_from(person.name, settlement.payments) == person.pays
      and total_to(person.name, settlement.payments) == person.receives
  }
}

proof fn names_are_distinct(estate: Estate, dossier: Dossier) {
  require has_the_people(estate, dossier)
  claim estate.people.all_distinct(person => person.name)
}

proof fn names_pick_the_same_payments(
  person: Int,
  settlement: Settlement,
  estate: Estate,
  outcome: Outcome,
) {
  require 0 <= person < estate.people.size, estate.people.all_distinct(each => each.name)
  require shows_the_transfers(settlement, estate, outcome)

  spec name = estate.people[person].name

  claim total_from(name, settlement.payments) == sent_by(person, outcome.transfers)
  claim total_to(name, settlement.payments) == sent_to(person, outcome.transfers)
}

proof fn gains_less_losses(net: [Euros]) {
  claim net.sum(amount => max(amount, 0)) - net.sum(amount => max(-amount, 0)) == net.sum()
}

pub proof fn cuts_follow(
  settlement: Settlement,
  dossier: Dossier,
  estate: Estate,
  purses: [Purse],
  outcome: Outcome,
) {
  require agrees(estate, purses, dossier), apportion(estate) returns _
  require outcome.apportionment == apportion(estate), shows(settlement, estate, outcome)

  spec lines = settlement.gifts

  claim has_true_gifts(lines, dossier)
  claim cuts_rightly_for_debts(lines, dossier)
  claim reduces_in_order(lines, dossier)
  claim reduces_just_the_excess(settlement, dossier)
  claim every line in lines { line.cut_for_debts + line.cut_for_shares <= line.value }

  spec for_debts = outcome.apportionment.funding.from_gifts
  spec reduction = outcome.apportionment.reduction
  protected_shares_agree(estate, dossier)
  lines_are_the_gifts(settlement, dossier, estate, outcome)
  prove lines.map(line => line.cut_for_debts) == for_debts
  prove lines.map(line => line.cut_for_shares) == reduction.from_gifts
  prove every i, gift in estate.gifts {
    reducible(i, lines, dossier) == gift.value - for_debts[i] - reduction.sheltered[i]
  } by {
    prove reduction.protected[gift.holder] == terms.protected_share(lines[i].to, dossier)
    the_rest_is_reducible(i, settlement, dossier, estate, outcome)
  }

  prove range_list(0, lines.size).sum(i => reducible(i, lines, dossier))
    == estate.gifts.sum(gift => gift.value) - for_debts.sum() - reduction.sheltered.sum()
}

proof fn lines_are_the_gifts(
  settlement: Settlement,
  dossier: Dossier,
  estate: Estate,
  outcome: Outcome,
) {
  require has_the_gifts(estate, dossier), shows_the_gifts(settlement, estate, outcome)

  spec lines = settlement.gifts

  claim has_true_gifts(lines, dossier)
  claim every i, line in lines {
    terms.rank_of(line.id, dossier.rules) == estate.gifts[i].rank
  }
}

proof fn the_rest_is_reducible(
  at: Int,
  settlement: Settlement,
  dossier: Dossier,
  estate: Estate,
  outcome: Outcome,
) {
  require has_the_people(estate, dossier), has_the_gifts(estate, dossier)
  require shows_the_gifts(settlement, estate, outcome), 0 <= at < estate.gifts.size

  spec left = left_of(estate.gifts, outcome.apportionment.funding.from_gifts)
  spec share = terms.protected_share(settlement.gifts[at].to, dossier)

  claim reducible(at, settlement.gifts, dossier)
    == left[at] - sheltered_part(at, share, estate.gifts, left)

  names_pick_the_same_advances(
    estate.gifts[at].holder,
    at + 1,
    settlement,
    dossier,
    estate,
    outcome,
  )
}

proof fn names_pick_the_same_advances(
  person: Int,
  start: Int,
  settlement: Settlement,
  dossier: Dossier,
  estate: Estate,
  outcome: Outcome,
) {
  require has_the_people(estate, dossier), has_the_gifts(estate, dossier)
  require shows_the_gifts(settlement, estate, outcome), 0 <= person < estate.people.size

  spec left = left_of(estate.gifts, outcome.apportionment.funding.from_gifts)
  spec name = estate.people[person].name

  claim advances_of(name, start, settlement.gifts, dossier)
    == advanced_from(start, person, estate.gifts, left)

  prove every i, line in settlement.gifts {
    (line.to == name) == (estate.gifts[i].holder == person)
      and terms.is_advance(line.id, line.kind, dossier) == estate.gifts[i].is_advance
      and line.value - line.cut_for_debts == left[i]
  }
}

// The reduction agrees with the guarantees on what each person inherits, and what's cut from them.
proof fn inheritances_agree(
  settlement: Settlement,
  dossier: Dossier,
  estate: Estate,
  purses: [Purse],
) {
  require agrees(estate, purses, dossier), balance(estate, purses) returns _

  spec outcome = balance(estate, purses)

  require shows(settlement, estate, outcome)

  spec lines = settlement.gifts
  spec apportioned = outcome.apportionment
  claim every i, person in settlement.people {
    surplus_of(person, lines, dossier) == apportioned.reduction.surplus[i]
      and needed_by(person, lines, dossier) == apportioned.reduction.needed[i]
      and cuts_of(person.name, lines) == cut_from(i, estate, apportioned)
  }

  spec left = left_of(estate.gifts, apportioned.funding.from_gifts)
  prove apportioned == apportion(estate)
  prove every i, person in settlement.people {
    advances_of(person.name, 0, lines, dossier) == advanced_from(0, i, estate.gifts, left)
      and cuts_of(person.name, lines) == cut_from(i, estate, apportioned)
  } by {
    // The lemmas speak of the estate's names.
    prove person.name == estate.people[i].name
    names_pick_the_same_advances(i, 0, settlement, dossier, estate, outcome)
    names_pick_the_same_cuts(i, settlement, estate, outcome)
  }

  prove every i, person in settlement.people {
    terms.owed_to(person.name, dossier) - person.unfunded_debt == apportioned.funding.repaid[i]
      and terms.assets_held(person.name, dossier)
        == estate.people[i].inherited + estate.people[i].found
      and person.for_debts + person.for_shares
        == apportioned.for_debts[i] + apportioned.for_shares[i]
  }
}

proof fn names_pick_the_same_cuts(
  person: Int,
  settlement: Settlement,
  estate: Estate,
  outcome: Outcome,
) {
  require 0 <= person < estate.people.size, estate.people.all_distinct(each => each.name)
  require shows_the_gifts(settlement, estate, outcome)

  spec name = estate.people[person].name

  claim cuts_of(name, settlement.gifts) == cut_from(person, estate, outcome.apportionment)
}

pub proof fn charges_follow(
  settlement: Settlement,
  dossier: Dossier,
  estate: Estate,
  purses: [Purse],
) {
  require agrees(estate, purses, dossier), balance(estate, purses) returns _

  spec outcome = balance(estate, purses)

  require shows(settlement, estate, outcome)

  claim charges_the_holders(settlement, dossier)
  claim spares_what_is_uncut(settlement, dossier)

  spec lines = settlement.gifts
  spec apportioned = outcome.apportionment
  inheritances_agree(settlement, dossier, estate, purses)
  prove apportioned == apportion(estate)
  prove lines.sum(line => line.cut_for_debts) == apportioned.funding.from_gifts.sum()
  prove lines.sum(line => line.cut_for_shares) == apportioned.reduction.from_gifts.sum()
  prove every i, person in settlement.people {
    terms.assets_held(person.name, dossier) == estate.people[i].inherited + estate.people[i].found
  }
}

pub proof fn rapport_follows(
  settlement: Settlement,
  dossier: Dossier,
  estate: Estate,
  purses: [Purse],
) {
  require agrees(estate, purses, dossier), balance(estate, purses) returns _

  spec outcome = balance(estate, purses)

  require shows(settlement, estate, outcome)

  claim keeps_rapport_among_heirs(settlement, dossier)
  claim bounds_the_rapport(settlement, dossier)

  spec apportioned = outcome.apportionment
  inheritances_agree(settlement, dossier, estate, purses)
  sharing_heirs_agree(estate, dossier)
  prove outcome.rapport == share_advances(estate, apportioned)
  prove settlement.people.map(person => person.for_rapport) == outcome.rapport.for_rapport
  prove settlement.people.sum(person => person.for_rapport) == outcome.rapport.for_rapport.sum()
  prove every i, person in settlement.people {
    advances_kept(person.name, settlement.gifts, dossier)
      == held_by(i, estate.gifts, uncut_advances(estate, apportioned))
  } by {
    names_pick_the_same_uncut_advances(i, settlement, dossier, estate, outcome)
  }

  prove every i, person in settlement.people {
    if estate.people[i].inherited_parts > 0 {
      brought_back_by(person.name, settlement.gifts, dossier)
        == held_by(i, estate.gifts, advances_to_bring_back(estate, apportioned))
    }
  } by {
    names_pick_the_same_uncut_advances(i, settlement, dossier, estate, outcome)
  }
}

proof fn names_pick_the_same_uncut_advances(
  person: Int,
  settlement: Settlement,
  dossier: Dossier,
  estate: Estate,
  outcome: Outcome,
) {
  require has_the_people(estate, dossier), has_the_gifts(estate, dossier)
  require has_the_rapport_terms(estate, dossier)
  require shows_the_gifts(settlement, estate, outcome), 0 <= person < estate.people.size

  spec uncut = uncut_advances(estate, outcome.apportionment)
  spec brought_back = advances_to_bring_back(estate, outcome.apportionment)
  spec name = estate.people[person].name

  claim advances_kept(name, settlement.gifts, dossier) == held_by(person, estate.gifts, uncut)
  claim if estate.people[person].inherited_parts > 0 {
    brought_back_by(name, settlement.gifts, dossier) == held_by(person, estate.gifts, brought_back)
  }

  prove every i, line in settlement.gifts {
    (line.to == name) == (estate.gifts[i].holder == person)
      and terms.is_advance(line.id, line.kind, dossier) == estate.gifts[i].is_advance
      and terms.has_surfaced(line.id, line.kind, dossier) == estate.gifts[i].has_surfaced
  }
}
