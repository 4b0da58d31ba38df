// What a dossier says, in the terms that the claims use. These read it by name, and share no code
// with the program that they judge.
import time { Date }
import ./dossier { Asset, Dossier, Liberality, Rules, Valuation }
import ./estate { Kind }
import ./money { Euros }

pub spec fn is_latest_by(date: Date, valuation: Valuation, valuations: [Valuation]) -> Bool {
  valuation.date <= date
    and every other in valuations { other.date <= valuation.date or other.date > date }
}

// An item's value, by its latest valuation that's dated `date` or earlier.
pub spec fn worth(date: Date, valuations: [Valuation]) -> Euros {
  opaque

  latest = valuations.first_where(each => is_latest_by(date, each, valuations)) else return 0
  latest.value
}

pub spec fn worth_held(name: Text, date: Date, assets: [Asset]) -> Euros {
  assets.sum(asset => if asset.held_by == name { worth(date, asset.valuations) } else { 0 })
}

// A person's lots in the original division, less the debts that they bore. It may be negative.
pub spec fn net_lots(name: Text, dossier: Dossier) -> Euros {
  worth_held(name, dossier.rules.valuation_date, dossier.division.lots)
    - dossier.division.debts.sum(debt => if debt.borne_by == name { debt.amount } else { 0 })
}

pub spec fn found_by(name: Text, dossier: Dossier) -> Euros {
  worth_held(name, dossier.rules.valuation_date, dossier.surfaced.assets)
}

pub spec fn owed_to(name: Text, dossier: Dossier) -> Euros {
  max(-net_lots(name, dossier), 0)
    + dossier.surfaced.debts.sum(debt => if debt.owed_to == name { debt.amount } else { 0 })
}

pub spec fn can_pay(name: Text, dossier: Dossier) -> Euros? {
  party = try dossier.people.first_where(each => each.name == name)
  Euros(try party.can_pay)
}

// The earlier payments to a person, less those from them.
pub spec fn paid_already(name: Text, dossier: Dossier) -> Euros {
  dossier.payments_made.sum(payment => if payment.to == name { payment.amount } else { 0 })
    - dossier.payments_made.sum(payment => if payment.from == name { payment.amount } else { 0 })
}

pub spec fn paid_between(from: Text, to: Text, dossier: Dossier) -> Euros {
  dossier.payments_made.sum(each => if each.from == from and each.to == to {
    each.amount
  } else {
    0
  })
}

// What a person has paid each creditor, beyond what that creditor has paid them.
pub spec fn paid_to_creditors(name: Text, dossier: Dossier) -> Euros {
  opaque

  dossier.people.sum(other => {
    net = paid_between(name, other.name, dossier) - paid_between(other.name, name, dossier)
    if owed_to(other.name, dossier) > 0 { max(net, 0) } else { 0 }
  })
}

// The bequests or the lifetime gifts, whether they were in the division or have surfaced since.
pub spec fn listed_gifts(kind: Kind, dossier: Dossier) -> [Liberality] {
  match kind {
    :bequest => dossier.division.bequests + dossier.surfaced.bequests.map(each => Liberality {
      id: each.id,
      to: each.to,
      valuations: each.valuations,
      is_advance: each.is_advance,
    })
    :lifetime_gift => dossier.division.gifts + dossier.surfaced.gifts
  }
}

pub spec fn counts_toward_share(kind: Kind, gift: Liberality) -> Bool {
  match kind {
    :bequest => gift.is_advance == true
    :lifetime_gift => gift.is_advance != false
  }
}

pub spec fn ids_in_order(rules: Rules) -> [Text] {
  rules.reduction_order.flat_map(ids => ids.map(id => Text(id)))
}

// The position in the reduction order of the inner list that has this id.
pub spec fn rank_of(id: Text, rules: Rules) -> Int {
  opaque

  rules.reduction_order.find_where(ids => ids.any(each => each == id)) else -1
}

pub spec fn total_given(kind: Kind, dossier: Dossier) -> Euros {
  listed_gifts(kind, dossier).sum(gift => worth(dossier.rules.valuation_date, gift.valuations))
}

pub spec fn given_to(name: Text, kind: Kind, dossier: Dossier) -> Euros {
  listed_gifts(kind, dossier).sum(gift => {
    if gift.to == name { worth(dossier.rules.valuation_date, gift.valuations) } else { 0 }
  })
}

// Whether the bequest or gift with this id counts toward its holder's protected share.
pub spec fn is_advance(id: Text, kind: Kind, dossier: Dossier) -> Bool {
  any gift in listed_gifts(kind, dossier) { gift.id == id and counts_toward_share(kind, gift) }
}

// Whether the bequest or gift with this id is listed under `surfaced`.
pub spec fn has_surfaced(id: Text, kind: Kind, dossier: Dossier) -> Bool {
  opaque

  match kind {
    :bequest => any bequest in dossier.surfaced.bequests { bequest.id == id }
    :lifetime_gift => any gift in dossier.surfaced.gifts { gift.id == id }
  }
}

// The value of the bequest or gift with this id at the rapport date, or without one at the
// valuation date.
pub spec fn worth_for_rapport(id: Text, kind: Kind, dossier: Dossier) -> Euros {
  opaque

  gift = listed_gifts(kind, dossier).first_where(each => each.id == id) else return 0
  worth(dossier.rules.rapport_date else dossier.rules.valuation_date, gift.valuations)
}

// Whether any rapport date comes with rapport on, and isn't before the valuation date.
pub spec fn has_sound_dates(rules: Rules) -> Bool {
  date = rules.rapport_date else return true
  rules.rapport and date >= rules.valuation_date
}

// Whether rapport is on, and this is an heir who inherits something.
pub spec fn is_sharing_heir(name: Text, rules: Rules) -> Bool {
  heir = rules.heirs.first_where(each => each.name == name) else return false
  rules.rapport and heir.inherits.numerator > 0
}

// Whether this is an heir, or someone who holds a lot, an asset, a bequest or a gift.
pub spec fn is_heir_or_holder(name: Text, dossier: Dossier) -> Bool {
  dossier.rules.heirs.any(heir => heir.name == name)
    or dossier.division.lots.any(lot => lot.held_by == name)
    or dossier.division.bequests.any(bequest => bequest.to == name)
    or dossier.division.gifts.any(gift => gift.to == name)
    or dossier.surfaced.assets.any(asset => asset.held_by == name)
    or dossier.surfaced.bequests.any(bequest => bequest.to == name)
    or dossier.surfaced.gifts.any(gift => gift.to == name)
}

pub spec fn is_outside_creditor(name: Text, dossier: Dossier) -> Bool {
  opaque

  owed_to(name, dossier) > 0 and not is_heir_or_holder(name, dossier)
}

// What a person has from the estate, other than bequests.
pub spec fn assets_held(name: Text, dossier: Dossier) -> Euros {
  max(net_lots(name, dossier), 0) + found_by(name, dossier)
}

// The debts that a person bore beyond their lots, up to the assets and bequests that they hold.
pub spec fn set_off(name: Text, dossier: Dossier) -> Euros {
  min(max(-net_lots(name, dossier), 0), found_by(name, dossier) + given_to(name, :bequest, dossier))
}

// The value of all the property that a person was given or holds.
pub spec fn property_held(name: Text, dossier: Dossier) -> Euros {
  assets_held(name, dossier)
    + given_to(name, :bequest, dossier)
    + given_to(name, :lifetime_gift, dossier)
}

// What a person is the richer by: all that they have from the estate, less the debts that they bore
// out of it, and their lifetime gifts.
pub spec fn value_received(name: Text, dossier: Dossier) -> Euros {
  max(net_lots(name, dossier) + found_by(name, dossier) + given_to(name, :bequest, dossier), 0)
    + given_to(name, :lifetime_gift, dossier)
}

// All that was left at death, less the debts. It may be negative.
pub spec fn net_estate(dossier: Dossier) -> Euros {
  date = dossier.rules.valuation_date
  dossier.division.lots.sum(lot => worth(date, lot.valuations))
    + dossier.surfaced.assets.sum(asset => worth(date, asset.valuations))
    + total_given(:bequest, dossier)
    - dossier.division.debts.sum(debt => debt.amount)
    - dossier.surfaced.debts.sum(debt => debt.amount)
}

pub spec fn mass(dossier: Dossier) -> Euros {
  max(net_estate(dossier), 0) + total_given(:lifetime_gift, dossier)
}

// An heir's fraction of the mass in cents, rounded down. Anyone else has none.
pub spec fn protected_cents(name: Text, dossier: Dossier) -> Int {
  heir = dossier.rules.heirs.first_where(each => each.name == name) else return 0
  mass(dossier).units * heir.protected.numerator / heir.protected.denominator
}

pub spec fn protected_share(name: Text, dossier: Dossier) -> Euros {
  claim result.units == protected_cents(name, dossier)

  Euros(0.01) * protected_cents(name, dossier)
}

// Whether two dossiers differ only in what people have paid and can pay.
pub spec fn has_same_property(dossier: Dossier, other: Dossier) -> Bool {
  other.rules == dossier.rules
    and other.division == dossier.division
    and other.surfaced == dossier.surfaced
    and other.people.size == dossier.people.size
    and every i, party in dossier.people { other.people[i].name == party.name }
}
