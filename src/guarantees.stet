// What `reopen` guarantees. Each rule speaks only of the dossier that went in and the settlement
// that came out, so it can be judged without reading the code in between.
part proofs/guarantees

import ./agreement { agrees, protected_shares_agree }
import ./apportionment { apportion }
import ./balancing { Outcome, balance }
import ./dossier { Dossier }
import ./estate { Estate, Purse }
import ./money { Euros }
import ./reopening { Payment, Settlement }
import ./terms
import ./transfers { sent_by, sent_to }

// The totals are those of the dossier.
pub spec fn has_true_totals(settlement: Settlement, dossier: Dossier) -> Bool {
  opaque

  settlement.net_estate == terms.net_estate(dossier)
    and settlement.lifetime_gifts == terms.total_given(:lifetime_gift, dossier)
    and settlement.mass == terms.mass(dossier)
    and settlement.protected == settlement.people.sum(person => person.protected_share)
    and settlement.disposable == settlement.mass - settlement.protected
}

// Everyone has a statement, with what the dossier gives them and the share that it protects.
pub spec fn has_true_statements(settlement: Settlement, dossier: Dossier) -> Bool {
  opaque

  settlement.people.size == dossier.people.size and every i, person in settlement.people {
    person.name == dossier.people[i].name
      and person.paid_already == terms.paid_already(person.name, dossier)
      and person.received == terms.property_held(person.name, dossier) + person.paid_already
      and person.protected_share.units == terms.protected_cents(person.name, dossier)
  }
}

// Debts go unmet only as far as they exceed the estate.
pub spec fn meets_the_debts(settlement: Settlement, dossier: Dossier) -> Bool {
  opaque

  settlement.unfunded_debts == max(-terms.net_estate(dossier), 0)
    and settlement.unfunded_debts == settlement.people.sum(person => person.unfunded_debt)
    and every person in settlement.people {
      0 <= person.unfunded_debt <= terms.owed_to(person.name, dossier)
    }
}

// Everyone ends up with their protected share, and with what the estate can repay them, apart from
// a shortfall that's shown.
pub spec fn restores_the_shares(settlement: Settlement, dossier: Dossier) -> Bool {
  opaque

  every person in settlement.people {
    repaid = terms.owed_to(person.name, dossier) - person.unfunded_debt
    person.received - person.pays + person.receives + person.shortfall
      >= person.protected_share + repaid
  }
}

// Nobody pays more than they received or can pay, or is let off anything while they could pay more.
pub spec fn keeps_within_means(settlement: Settlement, dossier: Dossier) -> Bool {
  opaque

  settlement.people.size == dossier.people.size and every i, person in settlement.people {
    0 <= person.pays <= max(person.received, 0) and match dossier.people[i].can_pay {
      some(most) => person.pays <= most and (person.uncollectible == 0 or person.pays == most)
      none => person.uncollectible == 0
    }
  }
}

pub spec fn total_from(name: Text, payments: [Payment]) -> Euros {
  payments.sum(payment => if payment.from == name { payment.amount } else { 0 })
}

pub spec fn total_to(name: Text, payments: [Payment]) -> Euros {
  payments.sum(payment => if payment.to == name { payment.amount } else { 0 })
}

// The payments match the statements to the cent, in all and for each person that they name.
pub spec fn has_matching_payments(settlement: Settlement) -> Bool {
  opaque

  total = settlement.payments.sum(payment => payment.amount)
  settlement.people.sum(person => person.pays) == total
    and settlement.people.sum(person => person.receives) == total
    and (every payment in settlement.payments { payment.amount > 0 })
    and every person in settlement.people {
      total_from(person.name, settlement.payments) == person.pays
        and total_to(person.name, settlement.payments) == person.receives
        and (person.pays == 0 or person.receives == 0)
    }
}

// Every cent of a person's position is either paid or shown, and the shortfalls add up to what's
// uncollectible.
pub spec fn shows_every_loss(settlement: Settlement) -> Bool {
  opaque

  settlement.people.sum(person => person.uncollectible) == settlement.uncollectible
    and settlement.people.sum(person => person.shortfall) == settlement.uncollectible
    and every person in settlement.people {
      position = person.for_debts + person.for_shares - person.paid_already
      person.uncollectible >= 0
        and person.receives - person.pays == position + person.uncollectible - person.shortfall
    }
}

// A shortfall falls only on someone who was due money, and by no more than they were due.
pub spec fn loses_only_what_was_due(settlement: Settlement) -> Bool {
  opaque

  every person in settlement.people {
    due = max(person.for_debts, 0) + max(person.for_shares, 0) + max(-person.paid_already, 0)
    0 <= person.shortfall <= due
  }
}
