// What it means for an estate to agree with the dossier that it came from. Only claims use this.
import time { Date }
import ../apportionment { mass_of, net_of }
import ../dossier { Dossier, Fraction, Heir, Liberality, Payment }
import ../estate { Estate, Gift, Kind, Parts, Purse, bequeathed_to, held_by }
import ../money { Euros }
import ../roster { are_distinct }
import ../terms {
  counts_toward_share, found_by, given_to, has_surfaced, ids_in_order, is_advance,
  is_outside_creditor, is_sharing_heir, listed_gifts, mass, net_estate, net_lots, owed_to,
  paid_already, paid_between, paid_to_creditors, protected_cents, rank_of, total_given, worth,
  worth_for_rapport,
}
import ../transfers { Transfer, kept_by_group, sent_between }

pub spec fn agrees(estate: Estate, purses: [Purse], dossier: Dossier) -> Bool {
  has_the_people(estate, dossier)
    and has_the_shares(estate, dossier.rules.heirs)
    and has_the_net_estate(estate, dossier)
    and are_the_purses(purses, dossier)
    and has_the_gifts(estate, dossier)
    and has_the_gift_totals(estate, dossier)
    and has_the_rapport_terms(estate, dossier)
}

pub spec fn has_the_people(estate: Estate, dossier: Dossier) -> Bool {
  estate.people.size == dossier.people.size
    and dossier.people.all_distinct(party => party.name)
    and every i, person in estate.people {
      person.name == dossier.people[i].name
        and person.inherited == max(net_lots(person.name, dossier), 0)
        and person.found == found_by(person.name, dossier)
        and person.owed == owed_to(person.name, dossier)
        and person.outlay == max(-net_lots(person.name, dossier), 0)
        and person.is_outside_creditor == is_outside_creditor(person.name, dossier)
    }
}

// Whether `count` of the `parts` in the whole are exactly this fraction of it.
pub spec fn is_fraction(count: Int, parts: Int, fraction: Fraction) -> Bool {
  count * fraction.denominator == fraction.numerator * parts
}

// Whether these are the shares that the rule table gives a person, who has none if they aren't in
// it.
pub spec fn are_shares_of(
  name: Text,
  protected: Int,
  inherited: Int,
  parts: Int,
  heirs: [Heir],
) -> Bool {
  heir = heirs.first_where(each => each.name == name) else return protected == 0 and inherited == 0
  is_fraction(protected, parts, heir.protected) and is_fraction(inherited, parts, heir.inherits)
}

pub spec fn has_the_shares(estate: Estate, heirs: [Heir]) -> Bool {
  every person in estate.people {
    are_shares_of(person.name, person.protected_parts, person.inherited_parts, estate.parts, heirs)
  }
}

pub spec fn has_the_net_estate(estate: Estate, dossier: Dossier) -> Bool {
  estate.people.sum(person => person.inherited + person.found - person.owed)
      + total_given(:bequest, dossier)
    == net_estate(dossier)
}

pub spec fn are_the_purses(purses: [Purse], dossier: Dossier) -> Bool {
  purses.size == dossier.people.size
    and purses.sum(purse => purse.paid_already) == 0
    and every i, party in dossier.people {
      purses[i].can_pay == party.can_pay
        and purses[i].paid_already == paid_already(party.name, dossier)
        and purses[i].paid_to_creditors == paid_to_creditors(party.name, dossier)
    }
}

pub spec fn are_the_creditors(creditors: [Bool], dossier: Dossier) -> Bool {
  creditors.size == dossier.people.size
    and every i, party in dossier.people { creditors[i] == (owed_to(party.name, dossier) > 0) }
}

pub spec fn is_transfer_for(payment: Payment, transfer: Transfer, names: [Text]) -> Bool {
  names.get(transfer.from) == payment.from
    and names.get(transfer.to) == payment.to
    and transfer.amount == payment.amount
}

pub proof fn names_pick_the_same_creditors(
  made: [Transfer],
  creditors: [Bool],
  names: [Text],
  dossier: Dossier,
) {
  require are_the_creditors(creditors, dossier), are_distinct(names)
  require names.size == dossier.people.size,
    every i, party in dossier.people { names[i] == party.name }
  require made.size == dossier.payments_made.size
  require every i, payment in dossier.payments_made { is_transfer_for(payment, made[i], names) }

  claim every i, name in names {
    kept_by_group(i, creditors, made) == paid_to_creditors(name, dossier)
  }

  prove every i, name in names {
    every j, other in names {
      sent_between(i, j, made) == paid_between(name, other, dossier)
    }
  }
}

pub spec fn is_read_from(
  gift: Gift,
  kind: Kind,
  listed: Liberality,
  date: Date,
  names: [Text],
) -> Bool {
  gift.id == listed.id
    and gift.kind == kind
    and names.get(gift.holder) == listed.to
    and gift.value == worth(date, listed.valuations)
    and gift.is_advance == counts_toward_share(kind, listed)
}

// Whether the estate has each of the dossier's bequests and gifts once, and no others, in the
// supplied order.
pub spec fn has_the_gifts(estate: Estate, dossier: Dossier) -> Bool {
  opaque

  date = dossier.rules.valuation_date
  names = estate.people.map(person => person.name)
  estate.gifts.map(gift => gift.id) == ids_in_order(dossier.rules)
    and estate.gifts.all_distinct(gift => gift.id)
    and (every gift in estate.gifts { gift.rank == rank_of(gift.id, dossier.rules) })
    and (every gift in estate.gifts { gift.is_advance == is_advance(gift.id, gift.kind, dossier) })
    and (every gift in estate.gifts {
      any listed in listed_gifts(gift.kind, dossier) {
        is_read_from(gift, gift.kind, listed, date, names)
      }
    })
    and every kind: Kind {
      every listed in listed_gifts(kind, dossier) {
        any gift in estate.gifts { is_read_from(gift, kind, listed, date, names) }
      }
    }
}

// Whether the estate's gifts add up to the dossier's, for each kind and for each person.
pub spec fn has_the_gift_totals(estate: Estate, dossier: Dossier) -> Bool {
  opaque

  values = estate.gifts.map(gift => Euros(gift.value))
  total_of_kind(:bequest, estate.gifts) == total_given(:bequest, dossier)
    and total_of_kind(:lifetime_gift, estate.gifts) == total_given(:lifetime_gift, dossier)
    and every i, person in estate.people {
      held_by(i, estate.gifts, values)
          == given_to(person.name, :bequest, dossier)
            + given_to(person.name, :lifetime_gift, dossier)
        and bequeathed_to(i, estate.gifts) == given_to(person.name, :bequest, dossier)
    }
}

// Whether the estate has rapport just if the dossier does, knows which gifts surfaced, and values
// those that are brought back as the dossier says.
pub spec fn has_the_rapport_terms(estate: Estate, dossier: Dossier) -> Bool {
  opaque

  estate.has_rapport == dossier.rules.rapport
    and are_marked_if_surfaced(estate.gifts, dossier)
    and are_valued_for_rapport(estate.gifts, inherited_parts_in(estate), dossier)
}

spec fn inherited_parts_in(estate: Estate) -> [Parts] {
  estate.people.map(person => person.inherited_parts)
}

// `inherited` has the share that each person inherits.
spec fn is_brought_back(gift: Gift, inherited: [Parts]) -> Bool {
  gift.is_advance and gift.has_surfaced and inherited.get(gift.holder) is some(parts) and parts > 0
}

spec fn are_valued_for_rapport(gifts: [Gift], inherited: [Parts], dossier: Dossier) -> Bool {
  every gift in gifts {
    if is_brought_back(gift, inherited) {
      gift.value_for_rapport() == worth_for_rapport(gift.id, gift.kind, dossier)
    }
  }
}

pub spec fn is_revalued_from(
  gift: Gift,
  listed: Liberality,
  date: Date,
  inherited: [Parts],
) -> Bool {
  if is_brought_back(gift, inherited) { gift.value_for_rapport() == worth(date, listed.valuations) }
}

spec fn are_marked_if_surfaced(gifts: [Gift], dossier: Dossier) -> Bool {
  every gift in gifts {
    gift.has_surfaced == has_surfaced(gift.id, gift.kind, dossier)
  }
}

pub spec fn have_surfaced_from(start: Int, gifts: [Gift]) -> Bool {
  every i, gift in gifts { gift.has_surfaced == (i >= start) }
}

spec fn total_of_kind(kind: Kind, gifts: [Gift]) -> Euros {
  gifts.sum(gift => if gift.kind == kind { gift.value } else { 0 })
}

spec fn total_held(person: Int, gifts: [Gift]) -> Euros {
  gifts.sum(gift => if gift.holder == person { gift.value } else { 0 })
}

spec fn bequests_held(person: Int, gifts: [Gift]) -> Euros {
  gifts.sum(gift => if gift.holder == person and gift.kind == :bequest { gift.value } else { 0 })
}

// Whether `gifts` has the dossier's gifts of this kind, one for one.
spec fn are_read_from(gifts: [Gift], kind: Kind, dossier: Dossier, names: [Text]) -> Bool {
  listed = listed_gifts(kind, dossier)
  gifts.size == listed.size and every i, gift in gifts {
    is_read_from(gift, kind, listed[i], dossier.rules.valuation_date, names)
  }
}

pub proof fn ordering_keeps_the_totals(
  estate: Estate,
  dossier: Dossier,
  bequests: [Gift],
  lifetime_gifts: [Gift],
) {
  spec names = estate.people.map(person => person.name)

  require are_distinct(names), is_permutation(estate.gifts, bequests + lifetime_gifts)
  require are_read_from(bequests, :bequest, dossier, names)
  require are_read_from(lifetime_gifts, :lifetime_gift, dossier, names)

  claim has_the_gift_totals(estate, dossier)

  prove every kind: Kind {
    total_of_kind(kind, estate.gifts)
      == total_of_kind(kind, bequests) + total_of_kind(kind, lifetime_gifts)
  }

  prove total_of_kind(:bequest, bequests) == total_given(:bequest, dossier)
  prove total_of_kind(:bequest, lifetime_gifts) == 0
    and total_of_kind(:lifetime_gift, bequests) == 0
  spec values = estate.gifts.map(gift => Euros(gift.value))
  prove every i, person in estate.people {
    held_by(i, estate.gifts, values)
        == given_to(person.name, :bequest, dossier) + given_to(person.name, :lifetime_gift, dossier)
      and bequeathed_to(i, estate.gifts) == given_to(person.name, :bequest, dossier)
  } by {
    prove bequeathed_to(i, estate.gifts) == bequests_held(i, estate.gifts)
    prove bequests_held(i, bequests) == total_held(i, bequests)
    prove bequests_held(i, lifetime_gifts) == 0
    prove held_by(i, estate.gifts, values) == total_held(i, estate.gifts)
    prove total_held(i, bequests) == given_to(person.name, :bequest, dossier)
    prove total_held(i, lifetime_gifts) == given_to(person.name, :lifetime_gift, dossier)
  }
}

pub proof fn ordering_keeps_the_gifts(
  estate: Estate,
  dossier: Dossier,
  bequests: [Gift],
  lifetime_gifts: [Gift],
) {
  spec names = estate.people.map(person => person.name)
  spec listed = bequests + lifetime_gifts

  require listed.all_distinct(gift => gift.id), is_permutation(estate.gifts, listed)
  require are_read_from(bequests, :bequest, dossier, names)
  require are_read_from(lifetime_gifts, :lifetime_gift, dossier, names)
  require estate.gifts.map(gift => gift.id) == ids_in_order(dossier.rules)
  require every gift in listed { gift.rank == rank_of(gift.id, dossier.rules) }

  claim has_the_gifts(estate, dossier)

  permutation_has_same_items(estate.gifts, listed)

  prove every gift in lifetime_gifts { gift.is_advance == is_advance(gift.id, gift.kind, dossier) }
}

spec fn are_revalued_from(gifts: [Gift], kind: Kind, dossier: Dossier, inherited: [Parts]) -> Bool {
  listed = listed_gifts(kind, dossier)
  date = dossier.rules.rapport_date else dossier.rules.valuation_date
  gifts.size == listed.size
    and every i, gift in gifts { is_revalued_from(gift, listed[i], date, inherited) }
}

proof fn ids_pick_the_same_values(
  gifts: [Gift],
  kind: Kind,
  dossier: Dossier,
  names: [Text],
  inherited: [Parts],
) {
  require gifts.all_distinct(gift => gift.id), are_read_from(gifts, kind, dossier, names)
  require are_revalued_from(gifts, kind, dossier, inherited)

  claim are_valued_for_rapport(gifts, inherited, dossier)
}

pub proof fn ordering_keeps_the_rapport_terms(
  estate: Estate,
  dossier: Dossier,
  bequests: [Gift],
  lifetime_gifts: [Gift],
) {
  spec names = estate.people.map(person => person.name)
  spec inherited = inherited_parts_in(estate)

  require estate.has_rapport == dossier.rules.rapport
  require is_permutation(estate.gifts, bequests + lifetime_gifts)
  require are_read_from(bequests, :bequest, dossier, names)
  require are_read_from(lifetime_gifts, :lifetime_gift, dossier, names)
  require bequests.all_distinct(gift => gift.id), lifetime_gifts.all_distinct(gift => gift.id)
  require have_surfaced_from(dossier.division.bequests.size, bequests)
  require have_surfaced_from(dossier.division.gifts.size, lifetime_gifts)
  require are_revalued_from(bequests, :bequest, dossier, inherited)
  require are_revalued_from(lifetime_gifts, :lifetime_gift, dossier, inherited)

  claim has_the_rapport_terms(estate, dossier)

  ids_pick_the_same_values(bequests, :bequest, dossier, names, inherited)

  // An id is looked up within its kind, so the lifetime gifts are a case of their own.
  ids_pick_the_same_values(lifetime_gifts, :lifetime_gift, dossier, names, inherited)

  prove are_marked_if_surfaced(bequests, dossier) by {
    prove every i, bequest in dossier.surfaced.bequests {
      bequest.id == bequests[dossier.division.bequests.size + i].id
    }
  }
}

pub proof fn rapport_terms_ignore_cash(estate: Estate, dossier: Dossier) {
  require has_the_rapport_terms(estate, Dossier { ..dossier, people: [], payments_made: [] })
  claim has_the_rapport_terms(estate, dossier)
}

pub proof fn sharing_heirs_agree(estate: Estate, dossier: Dossier) {
  require has_the_shares(estate, dossier.rules.heirs), has_the_rapport_terms(estate, dossier)

  claim every person in estate.people {
    is_sharing_heir(person.name, dossier.rules)
      == (estate.has_rapport and person.inherited_parts > 0)
  }
}

// An estate that agrees with a dossier has the same mass, and so the same protected shares.
pub proof fn protected_shares_agree(estate: Estate, dossier: Dossier) {
  require has_the_net_estate(estate, dossier), has_the_gift_totals(estate, dossier)
  require has_the_shares(estate, dossier.rules.heirs)

  claim net_of(estate) == net_estate(dossier) and mass_of(estate) == mass(dossier)
  claim every person in estate.people {
    mass(dossier).units * person.protected_parts / estate.parts
      == protected_cents(person.name, dossier)
  } by {
    if dossier.rules.heirs.first_where(each => each.name == person.name) is some(heir) {
      equal_fractions_round_alike(
        mass(dossier).units,
        person.protected_parts,
        estate.parts,
        heir.protected,
      )
    }
  }
}

proof fn equal_fractions_round_alike(cents: Int, count: Int, parts: Int, fraction: Fraction) {
  require cents >= 0, count >= 0, parts >= 1, is_fraction(count, parts, fraction)

  claim cents * count / parts == cents * fraction.numerator / fraction.denominator

  spec share = cents * count / parts
  spec below = fraction.denominator
  prove share * parts * below <= cents * count * below < (share + 1) * parts * below
}
