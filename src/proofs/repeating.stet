// Proves that nobody pays twice.
import ./agreement { agrees }
import ../balancing { are_purses_after, balance, balancing_again_moves_nothing, is_means_after }
import ../dossier { Dossier }
import ../estate { Estate, Purse }
import ../guarantees { has_matching_payments, shows, total_from, total_to }
import ../intake { cash_changes_no_estate, take_in }
import ../reopening { Payment, Settlement, reopen }
import ../terms { has_same_property, paid_already }

// Whether `later` is the dossier once the settlement's payments are recorded in it, in any order or
// instalments, and each `can_pay` is brought up to date.
pub spec fn records(later: Dossier, settlement: Settlement, dossier: Dossier) -> Bool {
  has_same_property(dossier, later) and every i, party in dossier.people {
    net = total_to(party.name, settlement.payments) - total_from(party.name, settlement.payments)
    paid_already(party.name, later) == paid_already(party.name, dossier) + net
      and is_means_after(net, party.can_pay, later.people[i].can_pay)
  }
}

// Whether the second settlement proposes no payment, and shows the same cuts and losses.
pub spec fn adds_nothing(second: Settlement, first: Settlement) -> Bool {
  opaque

  second.payments.is_empty()
    and second.gifts == first.gifts
    and second.people.size == first.people.size
    and every i, person in second.people {
      person.uncollectible == first.people[i].uncollectible
        and person.shortfall == first.people[i].shortfall
    }
}

pub proof fn nobody_pays_twice(dossier: Dossier, later: Dossier) {
  require reopen(dossier) succeeds, reopen(later) succeeds
  require records(later, reopen(dossier), dossier)

  claim adds_nothing(reopen(later), reopen(dossier))

  spec before = take_in(dossier)
  spec after = take_in(later)
  cash_changes_no_estate(dossier, later)
  purses_are_updated(reopen(dossier), dossier, later, before.estate, before.purses, after.purses)
  second_adds_nothing(reopen(dossier), reopen(later), before.estate, before.purses, after.purses)
}

// Adding the payments to `payments_made`, as README.md says to, is one way to record them.
pub proof fn appending_records_them(
  name: Text,
  payments: [Payment],
  dossier: Dossier,
  later: Dossier,
) {
  spec count = dossier.payments_made.size

  require later.payments_made.size == count + payments.size
  require later.payments_made[..count] == dossier.payments_made

  spec added = later.payments_made[count..]

  require every i, payment in payments {
    added[i].from == payment.from
      and added[i].to == payment.to
      and added[i].amount == payment.amount
  }

  claim paid_already(name, later)
    == paid_already(name, dossier) + total_to(name, payments) - total_from(name, payments)
}

proof fn purses_are_updated(
  first: Settlement,
  dossier: Dossier,
  later: Dossier,
  estate: Estate,
  before: [Purse],
  after: [Purse],
) {
  require agrees(estate, before, dossier), agrees(estate, after, later)
  require balance(estate, before) returns _, shows(first, estate, balance(estate, before))
  require has_matching_payments(first), records(later, first, dossier)

  spec net = balance(estate, before).collection.net
  claim are_purses_after(net, before, after)

  prove every i, person in first.people {
    person.name == dossier.people[i].name
      and total_to(person.name, first.payments) - total_from(person.name, first.payments) == net[i]
  }
}

proof fn second_adds_nothing(
  first: Settlement,
  second: Settlement,
  estate: Estate,
  before: [Purse],
  after: [Purse],
) {
  require before.size == estate.people.size, before.sum(purse => purse.paid_already) == 0
  require after.size == estate.people.size, after.sum(purse => purse.paid_already) == 0
  require balance(estate, before) returns _, shows(first, estate, balance(estate, before))
  require balance(estate, after) returns _, shows(second, estate, balance(estate, after))
  require are_purses_after(balance(estate, before).collection.net, before, after)

  claim adds_nothing(second, first)

  balancing_again_moves_nothing(estate, before, after)
}
