// Carries what `collect` claims of the accounts over to the statements.
part of guarantees

pub proof fn shortfalls_follow(
  settlement: Settlement,
  dossier: Dossier,
  estate: Estate,
  purses: [Purse],
) {
  require agrees(estate, purses, dossier), balance(estate, purses) returns _

  spec outcome = balance(estate, purses)

  require shows(settlement, estate, outcome)

  claim puts_protected_shares_first(settlement, dossier)
  claim puts_creditors_first(settlement, dossier)
  claim loses_only_what_was_due_or_is_missing(settlement, dossier)
  claim loses_overpayments_first(settlement, dossier)
  claim spares_outside_creditors(settlement, dossier)

  // The other three need this one.
  accounts_match(settlement, dossier, estate, purses)
  stakes_follow(settlement, dossier, estate, outcome)
  refunds_follow(settlement, dossier, estate, outcome)
  sparing_follows(settlement, dossier, estate, outcome)
}

// Whether an account matches a statement, as the guarantees read it.
spec fn is_account_of(
  person: Statement,
  account: Account,
  lines: [GiftLine],
  dossier: Dossier,
) -> Bool {
  has_the_balance = for_debts_in(account) == person.for_debts
    and account.for_shares == person.for_shares
    and account.for_rapport == person.for_rapport
    and account.paid_already == person.paid_already

  means = terms.can_pay(person.name, dossier) else person.received
  owed = max(-person.for_debts, 0)
  has_the_means = account.limit == max(min(means, person.received), 0)
    and unpaid_by(account) == person.uncollectible
    and min(account.from_found, owed) == min(terms.found_by(person.name, dossier), owed)

  has_as_much_to_lose = account.surplus == surplus_kept(person, lines, dossier)
    and stake_in(account) == stake_of(person, lines, dossier)
    and account.repayment == repayment_to(person, dossier)
    and refund_in(account) == refund_to(person, dossier)
    and account.is_outside_creditor == terms.is_outside_creditor(person.name, dossier)

  has_the_balance and has_the_means and has_as_much_to_lose
}

spec fn are_accounts_of(settlement: Settlement, accounts: [Account], dossier: Dossier) -> Bool {
  settlement.people.size == accounts.size and every i, person in settlement.people {
    is_account_of(person, accounts[i], settlement.gifts, dossier)
  }
}

// Whether looking up what each person can pay by name finds the entry at their position.
spec fn finds_the_means(people: [Statement], dossier: Dossier) -> Bool {
  people.size == dossier.people.size and every i, person in people {
    terms.can_pay(person.name, dossier) == dossier.people[i].can_pay
  }
}

proof fn accounts_match(settlement: Settlement, dossier: Dossier, estate: Estate, purses: [Purse]) {
  require agrees(estate, purses, dossier), balance(estate, purses) returns _

  spec outcome = balance(estate, purses)

  require shows(settlement, estate, outcome)

  spec accounts = outcome.accounts
  claim are_accounts_of(settlement, accounts, dossier)
  claim finds_the_means(settlement.people, dossier)

  spec lines = settlement.gifts
  spec funding = outcome.apportionment.funding
  prove outcome.apportionment == apportion(estate)
  prove outcome.collection == collect(accounts)
  prove every i, person in settlement.people {
    terms.can_pay(person.name, dossier) == purses[i].can_pay
  } by {
    prove person.name == dossier.people[i].name
  }

  set_offs_agree(estate, dossier)
  prove funding == fund(estate)
  prove every i, person in settlement.people {
    terms.owed_to(person.name, dossier) - person.unfunded_debt == funding.repaid[i]
      and terms.set_off(person.name, dossier) == funding.set_off[i]
      and terms.is_outside_creditor(person.name, dossier) == accounts[i].is_outside_creditor
  }

  prove every i, person in settlement.people {
    repayment_to(person, dossier) == accounts[i].repayment
  }

  prove every i, person in settlement.people {
    refund_to(person, dossier) == refund_in(accounts[i])
  }

  prove every i, person in settlement.people { unpaid_by(accounts[i]) == person.uncollectible }

  inheritances_agree(settlement, dossier, estate, purses)
  prove every i, person in settlement.people {
    surplus_kept(person, lines, dossier) == accounts[i].surplus
  }

  prove every i, person in settlement.people {
    stake_of(person, lines, dossier) == stake_in(accounts[i])
  }
}

proof fn set_offs_agree(estate: Estate, dossier: Dossier) {
  require has_the_people(estate, dossier), has_the_gift_totals(estate, dossier)
  require fund(estate) returns _

  claim every i, person in estate.people {
    terms.set_off(person.name, dossier) == fund(estate).set_off[i]
  }
}

proof fn stakes_follow(settlement: Settlement, dossier: Dossier, estate: Estate, outcome: Outcome) {
  spec accounts = outcome.accounts

  require shows_the_people(settlement, estate, outcome),
    are_accounts_of(settlement, accounts, dossier)
  require finds_the_means(settlement.people, dossier)
  require bounds_the_losses(outcome.collection, accounts)
  require loses_stakes_first(outcome.collection, accounts)
  require loses_surpluses_first(outcome.collection, accounts)

  claim puts_protected_shares_first(settlement, dossier)
  claim puts_creditors_first(settlement, dossier)
  claim loses_only_what_was_due_or_is_missing(settlement, dossier)

  spec people = settlement.people
  spec shortfalls = outcome.collection.shortfalls
  same_accounts_miss_the_same(settlement, accounts, dossier)
  prove people.sum(person => min(person.shortfall, stake_of(person, settlement.gifts, dossier)))
    == range_list(0, accounts.size).sum(i => min(shortfalls[i], stake_in(accounts[i])))
  prove people.sum(person => max(person.shortfall - all_due_to(person, dossier), 0))
    == range_list(0, accounts.size).sum(i => max(shortfalls[i] - due_to(accounts[i]), 0))
}

proof fn same_accounts_miss_the_same(
  settlement: Settlement,
  accounts: [Account],
  dossier: Dossier,
) {
  require are_accounts_of(settlement, accounts, dossier)

  spec people = settlement.people
  claim total_missing(people, dossier) == all_missing(accounts)

  prove every i, person in people {
    due_as_heir(person) - relied_on(person, dossier) == bearable_by(accounts[i])
  }

  prove unpaid_to_heirs(accounts) == people.sum(person => {
    min(person.uncollectible, max(-person.for_shares, 0) + rapport_owed(person))
  })

  prove accounts.sum(account => bearable_by(account))
    == people.sum(person => due_as_heir(person) - relied_on(person, dossier))
  prove accounts.sum(account => most_missing_in(account)) == people.sum(person => {
    missing_from(person, person.uncollectible + relied_on(person, dossier), dossier)
  })
}

proof fn refunds_follow(
  settlement: Settlement,
  dossier: Dossier,
  estate: Estate,
  outcome: Outcome,
) {
  spec accounts = outcome.accounts

  require shows_the_people(settlement, estate, outcome),
    are_accounts_of(settlement, accounts, dossier)
  require loses_refunds_first(outcome.collection, accounts)

  claim loses_overpayments_first(settlement, dossier)

  spec people = settlement.people
  spec shortfalls = outcome.collection.shortfalls
  prove people.sum(person => unreturned_by(person))
    == accounts.sum(account => unreturned_in(account))
  prove people.sum(person => min(person.shortfall, refund_to(person, dossier)))
    == range_list(0, accounts.size).sum(i => min(shortfalls[i], refund_in(accounts[i])))
}

proof fn sparing_follows(
  settlement: Settlement,
  dossier: Dossier,
  estate: Estate,
  outcome: Outcome,
) {
  spec accounts = outcome.accounts

  require shows_the_people(settlement, estate, outcome),
    are_accounts_of(settlement, accounts, dossier)
  require spares_the_outside_creditors(outcome.collection, accounts)

  claim spares_outside_creditors(settlement, dossier)

  prove outside_creditors_total(accounts, outcome.collection.shortfalls)
    == settlement.people.sum(person => {
      if terms.is_outside_creditor(person.name, dossier) { person.shortfall } else { 0 }
    })

  prove outside_creditors_total(accounts, outcome.collection.net)
    == settlement.people.sum(person => {
      if terms.is_outside_creditor(person.name, dossier) {
        person.receives - person.pays
      } else {
        0
      }
    })
}
