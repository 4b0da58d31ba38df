// Carries what's proved of an estate and its outcome over to the dossier and the settlement.
part of guarantees

// Whether a settlement has the outcome's figures, under the estate's names.
pub spec fn shows(settlement: Settlement, estate: Estate, outcome: Outcome) -> Bool {
  shows_the_totals(settlement, estate, outcome)
    and shows_the_people(settlement, estate, outcome)
    and shows_the_gifts(settlement, estate, outcome)
    and shows_the_transfers(settlement, estate, outcome)
}

spec fn shows_the_totals(settlement: Settlement, estate: Estate, outcome: Outcome) -> Bool {
  settlement.net_estate
      == estate.people.sum(person => person.inherited + person.found - person.owed)
        + estate.gifts.sum(gift => if gift.kind == :bequest { gift.value } else { 0 })
    and settlement.lifetime_gifts
      == estate.gifts.sum(gift => if gift.kind == :lifetime_gift { gift.value } else { 0 })
    and settlement.mass == outcome.apportionment.mass
    and settlement.protected == outcome.apportionment.reduction.protected.sum()
    and settlement.disposable == settlement.mass - settlement.protected
    and settlement.uncollectible == outcome.collection.uncollectible.sum()
    and settlement.unfunded_debts == settlement.people.sum(person => person.unfunded_debt)
}

spec fn shows_the_people(settlement: Settlement, estate: Estate, outcome: Outcome) -> Bool {
  settlement.people.size == estate.people.size and every i, person in settlement.people {
    person.name == estate.people[i].name
      and outcome.received.get(i) == person.received
      and outcome.apportionment.reduction.protected.get(i) == person.protected_share
      and outcome.accounts.get(i) is some(account)
      and person.for_debts == for_debts_in(account)
      and person.for_shares == account.for_shares
      and outcome.rapport.brought_back.get(i) == person.brought_back
      and person.for_rapport == account.for_rapport
      and person.paid_already == account.paid_already
      and outcome.collection.net.get(i) is some(net)
      and person.pays == max(-net, 0)
      and person.receives == max(net, 0)
      and outcome.collection.uncollectible.get(i) == person.uncollectible
      and outcome.collection.shortfalls.get(i) == person.shortfall
      and outcome.apportionment.funding.repaid.get(i) is some(repaid)
      and person.unfunded_debt == estate.people[i].owed - repaid
  }
}

spec fn shows_the_gifts(settlement: Settlement, estate: Estate, outcome: Outcome) -> Bool {
  settlement.gifts.size == estate.gifts.size and every i, line in settlement.gifts {
    gift = estate.gifts[i]
    line.id == gift.id
      and line.kind == gift.kind
      and line.to == estate.people[gift.holder].name
      and line.value == gift.value
      and outcome.apportionment.funding.from_gifts.get(i) == line.cut_for_debts
      and outcome.apportionment.reduction.from_gifts.get(i) == line.cut_for_shares
  }
}

spec fn shows_the_transfers(settlement: Settlement, estate: Estate, outcome: Outcome) -> Bool {
  settlement.payments.size == outcome.transfers.size and every i, payment in settlement.payments {
    transfer = outcome.transfers[i]
    payment.amount == transfer.amount
      and transfer.from < estate.people.size
      and payment.from == estate.people[transfer.from].name
      and transfer.to < estate.people.size
      and payment.to == estate.people[transfer.to].name
  }
}

pub proof fn statements_follow(
  settlement: Settlement,
  dossier: Dossier,
  estate: Estate,
  purses: [Purse],
) {
  require agrees(estate, purses, dossier), balance(estate, purses) returns _

  spec outcome = balance(estate, purses)

  require shows(settlement, estate, outcome)

  claim has_true_totals(settlement, dossier)
  claim has_true_statements(settlement, dossier)
  claim meets_the_debts(settlement, dossier)
  claim restores_the_shares(settlement, dossier)
  claim keeps_within_means(settlement, dossier)

  protected_shares_agree(estate, dossier)
  prove outcome.apportionment == apportion(estate)
  prove every i, person in estate.people {
    property_of(i, estate) == terms.property_held(person.name, dossier)
      and property_of(i, estate) - outcome.apportionment.funding.set_off[i]
        == terms.value_received(person.name, dossier)
  }

  prove settlement.people.map(person => person.protected_share)
    == outcome.apportionment.reduction.protected

  // Without this step, the totals are proved only by a much longer search.
  prove settlement.people.sum(person => person.protected_share)
    == outcome.apportionment.reduction.protected.sum()
  prove settlement.people.sum(person => person.unfunded_debt)
    == estate.people.sum(person => person.owed) - outcome.apportionment.funding.repaid.sum()
}

pub proof fn payments_follow(
  settlement: Settlement,
  dossier: Dossier,
  estate: Estate,
  purses: [Purse],
) {
  require agrees(estate, purses, dossier), balance(estate, purses) returns _

  spec outcome = balance(estate, purses)

  require shows(settlement, estate, outcome)

  claim has_matching_payments(settlement)
  claim shows_every_loss(settlement)

  spec net = outcome.collection.net
  gains_less_losses(net)
  prove settlement.people.sum(person => person.uncollectible)
    == outcome.collection.uncollectible.sum()
  prove settlement.people.sum(person => person.shortfall) == outcome.collection.shortfalls.sum()
  prove every i, person in settlement.people {
    position = person.for_debts + person.for_shares + person.for_rapport - person.paid_already
    net[i] == position + person.uncollectible - person.shortfall
  }

  prove settlement.people.sum(person => person.receives) == net.sum(amount => max(amount, 0))
  prove settlement.people.sum(person => person.pays) == net.sum(amount => max(-amount, 0))
  names_are_distinct(estate, dossier)
  prove every i, person in estate.people {
    total_from(person.name, settlement.payments) == sent_by(i, outcome.transfers)
      and total_to(person.name, settlement.payments) == sent_to(i, outcome.transfers)
  } by {
    names_pick_the_same_payments(i, settlement, estate, outcome)
  }

  // These two are the halves of `has_matching_payments`.
  prove settlement.payments.sum(payment => payment.amount)
    == outcome.transfers.sum(transfer => transfer.amount)
  prove every person in settlement.people {
    total_from(person.name, settlement.payments) == person.pays
      and total_to(person.name, settlement.payments) == person.receives
  }
}

proof fn names_are_distinct(estate: Estate, dossier: Dossier) {
  require has_the_people(estate, dossier)
  claim estate.people.all_distinct(person => person.name)
}

proof fn names_pick_the_same_payments(
  person: Int,
  settlement: Settlement,
  estate: Estate,
  outcome: Outcome,
) {
  require 0 <= person < estate.people.size, estate.people.all_distinct(each => each.name)
  require shows_the_transfers(settlement, estate, outcome)

  spec name = estate.people[person].name

  claim total_from(name, settlement.payments) == sent_by(person, outcome.transfers)
  claim total_to(name, settlement.payments) == sent_to(person, outcome.transfers)
}

proof fn gains_less_losses(net: [Euros]) {
  claim net.sum(amount => max(amount, 0)) - net.sum(amount => max(-amount, 0)) == net.sum()
}

pub proof fn cuts_follow(
  settlement: Settlement,
  dossier: Dossier,
  estate: Estate,
  purses: [Purse],
  outcome: Outcome,
) {
  require agrees(estate, purses, dossier), apportion(estate) returns _
  require outcome.apportionment == apportion(estate), shows(settlement, estate, outcome)

  spec lines = settlement.gifts

  claim has_true_gifts(lines, dossier)
  claim cuts_rightly_for_debts(lines, dossier)
  claim reduces_in_order(lines, dossier)
  claim reduces_just_the_excess(settlement, dossier)
  claim every line in lines { line.cut_for_debts + line.cut_for_shares <= line.value }

  spec for_debts = outcome.apportionment.funding.from_gifts
  spec reduction = outcome.apportionment.reduction
  protected_shares_agree(estate, dossier)
  lines_are_the_gifts(settlement, dossier, estate, outcome)
  prove lines.map(line => line.cut_for_debts) == for_debts
  prove lines.map(line => line.cut_for_shares) == reduction.from_gifts
  prove every i, gift in estate.gifts {
    reducible(i, lines, dossier) == gift.value - for_debts[i] - reduction.sheltered[i]
  } by {
    prove reduction.protected[gift.holder] == terms.protected_share(lines[i].to, dossier)
    the_rest_is_reducible(i, settlement, dossier, estate, outcome)
  }

  prove range_list(0, lines.size).sum(i => reducible(i, lines, dossier))
    == estate.gifts.sum(gift => gift.value) - for_debts.sum() - reduction.sheltered.sum()
}

// Whether the accounts agree with the claims on each stake, limit and unreturned overpayment.
pub spec fn has_the_stakes(settlement: Settlement, dossier: Dossier, accounts: [Account]) -> Bool {
  opaque

  settlement.people.size == accounts.size
    and dossier.people.size == accounts.size
    and every i, person in settlement.people {
      surplus_kept(person, settlement.gifts, dossier) == accounts[i].surplus
        and stake_of(person, settlement.gifts, dossier) == stake_in(accounts[i])
        and (accounts[i].limit >= person.received or dossier.people[i].can_pay == accounts[i].limit)
        and unreturned_by(person) == unreturned_in(accounts[i])
    }
}

// Whether the reduction agrees with the claims on what each person inherits.
pub spec fn has_the_inheritances(
  settlement: Settlement,
  dossier: Dossier,
  outcome: Outcome,
) -> Bool {
  opaque

  reduction = outcome.apportionment.reduction
  every i, person in settlement.people {
    reduction.needed.get(i) == needed_by(person, settlement.gifts, dossier)
      and reduction.surplus.get(i) == surplus_of(person, settlement.gifts, dossier)
  }
}

pub proof fn charges_follow(
  settlement: Settlement,
  dossier: Dossier,
  estate: Estate,
  purses: [Purse],
) {
  require agrees(estate, purses, dossier), balance(estate, purses) returns _

  spec outcome = balance(estate, purses)

  require shows(settlement, estate, outcome)

  claim charges_the_holders(settlement, dossier)
  claim spares_what_is_uncut(settlement, dossier)
  claim has_the_inheritances(settlement, dossier, outcome)
  claim has_the_stakes(settlement, dossier, outcome.accounts)

  spec lines = settlement.gifts
  spec apportioned = outcome.apportionment
  spec left = left_of(estate.gifts, apportioned.funding.from_gifts)
  prove apportioned == apportion(estate)
  prove every i, person in settlement.people {
    advances_of(person.name, 0, lines, dossier) == advanced_from(0, i, estate.gifts, left)
      and cuts_of(person.name, lines) == cut_from(i, estate, apportioned)
  } by {
    // The lemmas speak of the estate's names.
    prove person.name == estate.people[i].name
    names_pick_the_same_advances(i, 0, settlement, dossier, estate, outcome)
    names_pick_the_same_cuts(i, settlement, estate, outcome)
  }

  prove lines.sum(line => line.cut_for_debts) == apportioned.funding.from_gifts.sum()
  prove lines.sum(line => line.cut_for_shares) == apportioned.reduction.from_gifts.sum()
  prove every i, person in settlement.people {
    terms.owed_to(person.name, dossier) - person.unfunded_debt == apportioned.funding.repaid[i]
      and terms.assets_held(person.name, dossier)
        == estate.people[i].inherited + estate.people[i].found
      and person.for_debts + person.for_shares
        == apportioned.for_debts[i] + apportioned.for_shares[i]
  }

  prove every i, person in settlement.people {
    surplus_of(person, lines, dossier) == apportioned.reduction.surplus[i]
      and needed_by(person, lines, dossier) == apportioned.reduction.needed[i]
  }

  prove every i, person in settlement.people {
    surplus_kept(person, lines, dossier) == outcome.accounts[i].surplus
  }

  prove outcome.collection == collect(outcome.accounts)
  prove every i, person in settlement.people {
    unreturned_by(person) == unreturned_in(outcome.accounts[i])
  }
}

pub proof fn rapport_follows(
  settlement: Settlement,
  dossier: Dossier,
  estate: Estate,
  purses: [Purse],
) {
  require agrees(estate, purses, dossier), balance(estate, purses) returns _

  spec outcome = balance(estate, purses)

  require shows(settlement, estate, outcome), has_the_inheritances(settlement, dossier, outcome)

  claim keeps_rapport_among_heirs(settlement, dossier)
  claim bounds_the_rapport(settlement, dossier)

  spec apportioned = outcome.apportionment
  sharing_heirs_agree(estate, dossier)
  prove outcome.rapport == share_advances(estate, apportioned)
  prove settlement.people.map(person => person.for_rapport) == outcome.rapport.for_rapport
  prove settlement.people.sum(person => person.for_rapport) == outcome.rapport.for_rapport.sum()
  prove every i, person in settlement.people {
    advances_kept(person.name, settlement.gifts, dossier)
      == held_by(i, estate.gifts, uncut_advances(estate, apportioned))
  } by {
    names_pick_the_same_uncut_advances(i, settlement, dossier, estate, outcome)
  }

  prove every i, person in settlement.people {
    if estate.people[i].inherited_parts > 0 {
      brought_back_by(person.name, settlement.gifts, dossier)
        == held_by(i, estate.gifts, advances_to_bring_back(estate, apportioned))
    }
  } by {
    names_pick_the_same_uncut_advances(i, settlement, dossier, estate, outcome)
  }
}

proof fn names_pick_the_same_uncut_advances(
  person: Int,
  settlement: Settlement,
  dossier: Dossier,
  estate: Estate,
  outcome: Outcome,
) {
  require has_the_people(estate, dossier), has_the_gifts(estate, dossier)
  require has_the_rapport_terms(estate, dossier)
  require shows_the_gifts(settlement, estate, outcome), 0 <= person < estate.people.size

  spec uncut = uncut_advances(estate, outcome.apportionment)
  spec brought_back = advances_to_bring_back(estate, outcome.apportionment)
  spec name = estate.people[person].name

  claim advances_kept(name, settlement.gifts, dossier) == held_by(person, estate.gifts, uncut)
  claim if estate.people[person].inherited_parts > 0 {
    brought_back_by(name, settlement.gifts, dossier) == held_by(person, estate.gifts, brought_back)
  }

  prove every i, line in settlement.gifts {
    (line.to == name) == (estate.gifts[i].holder == person)
      and terms.is_advance(line.id, line.kind, dossier) == estate.gifts[i].is_advance
      and terms.has_surfaced(line.id, line.kind, dossier) == estate.gifts[i].has_surfaced
  }
}

// Whether the accounts agree with the claims on what each person is due as a creditor or as a
// refund.
pub spec fn has_the_dues(settlement: Settlement, dossier: Dossier, accounts: [Account]) -> Bool {
  opaque

  settlement.people.size == accounts.size and every i, person in settlement.people {
    repayment_to(person, dossier) == accounts[i].repayment
      and refund_to(person, dossier) == refund_in(accounts[i])
      and terms.is_outside_creditor(person.name, dossier) == accounts[i].is_outside_creditor
  }
}

pub proof fn dues_follow(
  settlement: Settlement,
  dossier: Dossier,
  estate: Estate,
  purses: [Purse],
) {
  require agrees(estate, purses, dossier), balance(estate, purses) returns _

  spec outcome = balance(estate, purses)

  require shows(settlement, estate, outcome)

  claim has_the_dues(settlement, dossier, outcome.accounts)

  spec funding = outcome.apportionment.funding
  prove outcome.apportionment == apportion(estate)
  set_offs_agree(estate, dossier)
  prove funding == fund(estate)
  prove every i, person in settlement.people {
    terms.owed_to(person.name, dossier) - person.unfunded_debt == funding.repaid[i]
      and terms.set_off(person.name, dossier) == funding.set_off[i]
      and terms.is_outside_creditor(person.name, dossier) == outcome.accounts[i].is_outside_creditor
  } by {
    prove person.name == estate.people[i].name
  }

  prove every i, person in settlement.people {
    repayment_to(person, dossier) == outcome.accounts[i].repayment
  }
}

proof fn set_offs_agree(estate: Estate, dossier: Dossier) {
  require has_the_people(estate, dossier), has_the_gift_totals(estate, dossier)
  require fund(estate) returns _

  claim every i, person in estate.people {
    terms.set_off(person.name, dossier) == fund(estate).set_off[i]
  }
}

pub proof fn what_is_missing_follows(
  settlement: Settlement,
  dossier: Dossier,
  estate: Estate,
  purses: [Purse],
) {
  require agrees(estate, purses, dossier), balance(estate, purses) returns _

  spec outcome = balance(estate, purses)

  require shows(settlement, estate, outcome)

  claim total_missing(settlement.people, dossier) == all_missing(outcome.accounts)

  prove outcome.apportionment == apportion(estate)
  prove outcome.collection == collect(outcome.accounts)
  prove every i, person in settlement.people {
    terms.can_pay(person.name, dossier) == purses[i].can_pay
  } by {
    prove person.name == dossier.people[i].name
  }

  prove every i, person in settlement.people { is_account_of(person, outcome.accounts[i], dossier) }
  same_accounts_miss_the_same(settlement.people, outcome.accounts, dossier)
}

// Whether an account has the figures that decide what's missing.
spec fn is_account_of(person: Statement, account: Account, dossier: Dossier) -> Bool {
  means = terms.can_pay(person.name, dossier) else person.received
  owed = max(-person.for_debts, 0)
  for_debts_in(account) == person.for_debts
    and account.for_shares == person.for_shares
    and account.for_rapport == person.for_rapport
    and account.paid_already == person.paid_already
    and account.limit == max(min(means, person.received), 0)
    and unpaid_by(account) == person.uncollectible
    and min(account.from_found, owed) == min(terms.found_by(person.name, dossier), owed)
}

proof fn same_accounts_miss_the_same(people: [Statement], accounts: [Account], dossier: Dossier) {
  require people.size == accounts.size
  require every i, person in people { is_account_of(person, accounts[i], dossier) }

  claim total_missing(people, dossier) == all_missing(accounts)

  prove every i, person in people {
    due_as_heir(person) - relied_on(person, dossier) == bearable_by(accounts[i])
  }

  prove unpaid_to_heirs(accounts) == people.sum(person => {
    min(person.uncollectible, max(-person.for_shares, 0) + rapport_owed(person))
  })

  prove accounts.sum(account => bearable_by(account))
    == people.sum(person => due_as_heir(person) - relied_on(person, dossier))
  prove accounts.sum(account => most_missing_in(account)) == people.sum(person => {
    missing_from(person, person.uncollectible + relied_on(person, dossier), dossier)
  })
}

pub proof fn losses_follow(
  settlement: Settlement,
  dossier: Dossier,
  estate: Estate,
  outcome: Outcome,
) {
  spec accounts = outcome.accounts

  require shows_the_people(settlement, estate, outcome),
    has_the_stakes(settlement, dossier, accounts)
  require bounds_the_losses(outcome.collection, accounts),
    loses_stakes_first(outcome.collection, accounts)
  require loses_surpluses_first(outcome.collection, accounts)
  require has_the_dues(settlement, dossier, accounts)
  require total_missing(settlement.people, dossier) == all_missing(accounts)

  claim puts_protected_shares_first(settlement, dossier)
  claim puts_creditors_first(settlement, dossier)
  claim loses_only_what_was_due_or_is_missing(settlement, dossier)

  spec people = settlement.people
  spec shortfalls = outcome.collection.shortfalls
  prove people.sum(person => min(person.shortfall, stake_of(person, settlement.gifts, dossier)))
    == range_list(0, accounts.size).sum(i => min(shortfalls[i], stake_in(accounts[i])))
  prove people.sum(person => max(person.shortfall - all_due_to(person, dossier), 0))
    == range_list(0, accounts.size).sum(i => max(shortfalls[i] - due_to(accounts[i]), 0))
}

pub proof fn refunds_follow(
  settlement: Settlement,
  dossier: Dossier,
  estate: Estate,
  outcome: Outcome,
) {
  spec accounts = outcome.accounts

  require shows_the_people(settlement, estate, outcome), has_the_dues(settlement, dossier, accounts)
  require has_the_stakes(settlement, dossier, accounts),
    loses_refunds_first(outcome.collection, accounts)

  claim loses_overpayments_first(settlement, dossier)

  spec people = settlement.people
  spec shortfalls = outcome.collection.shortfalls
  prove people.sum(person => unreturned_by(person))
    == accounts.sum(account => unreturned_in(account))
  prove people.sum(person => min(person.shortfall, refund_to(person, dossier)))
    == range_list(0, accounts.size).sum(i => min(shortfalls[i], refund_in(accounts[i])))
}

pub proof fn sparing_follows(
  settlement: Settlement,
  dossier: Dossier,
  estate: Estate,
  outcome: Outcome,
) {
  spec accounts = outcome.accounts

  require shows_the_people(settlement, estate, outcome), has_the_dues(settlement, dossier, accounts)
  require spares_the_outside_creditors(outcome.collection, accounts)

  claim spares_outside_creditors(settlement, dossier)

  prove outside_creditors_total(accounts, outcome.collection.shortfalls)
    == settlement.people.sum(person => {
      if terms.is_outside_creditor(person.name, dossier) { person.shortfall } else { 0 }
    })

  prove outside_creditors_total(accounts, outcome.collection.net)
    == settlement.people.sum(person => {
      if terms.is_outside_creditor(person.name, dossier) {
        person.receives - person.pays
      } else {
        0
      }
    })
}

proof fn lines_are_the_gifts(
  settlement: Settlement,
  dossier: Dossier,
  estate: Estate,
  outcome: Outcome,
) {
  require has_the_gifts(estate, dossier), shows_the_gifts(settlement, estate, outcome)

  spec lines = settlement.gifts

  claim has_true_gifts(lines, dossier)
  claim every i, line in lines {
    terms.rank_of(line.id, dossier.rules) == estate.gifts[i].rank
  }
}

proof fn the_rest_is_reducible(
  at: Int,
  settlement: Settlement,
  dossier: Dossier,
  estate: Estate,
  outcome: Outcome,
) {
  require has_the_people(estate, dossier), has_the_gifts(estate, dossier)
  require shows_the_gifts(settlement, estate, outcome), 0 <= at < estate.gifts.size

  spec left = left_of(estate.gifts, outcome.apportionment.funding.from_gifts)
  spec share = terms.protected_share(settlement.gifts[at].to, dossier)

  claim reducible(at, settlement.gifts, dossier)
    == left[at] - sheltered_part(at, share, estate.gifts, left)

  names_pick_the_same_advances(
    estate.gifts[at].holder,
    at + 1,
    settlement,
    dossier,
    estate,
    outcome,
  )
}

proof fn names_pick_the_same_advances(
  person: Int,
  start: Int,
  settlement: Settlement,
  dossier: Dossier,
  estate: Estate,
  outcome: Outcome,
) {
  require has_the_people(estate, dossier), has_the_gifts(estate, dossier)
  require shows_the_gifts(settlement, estate, outcome), 0 <= person < estate.people.size

  spec left = left_of(estate.gifts, outcome.apportionment.funding.from_gifts)
  spec name = estate.people[person].name

  claim advances_of(name, start, settlement.gifts, dossier)
    == advanced_from(start, person, estate.gifts, left)

  prove every i, line in settlement.gifts {
    (line.to == name) == (estate.gifts[i].holder == person)
      and terms.is_advance(line.id, line.kind, dossier) == estate.gifts[i].is_advance
      and line.value - line.cut_for_debts == left[i]
  }
}

proof fn names_pick_the_same_cuts(
  person: Int,
  settlement: Settlement,
  estate: Estate,
  outcome: Outcome,
) {
  require 0 <= person < estate.people.size, estate.people.all_distinct(each => each.name)
  require shows_the_gifts(settlement, estate, outcome)

  spec name = estate.people[person].name

  claim cuts_of(name, settlement.gifts) == cut_from(person, estate, outcome.apportionment)
}
