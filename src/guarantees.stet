// What `reopen` guarantees. Each rule speaks only of the dossier that went in and the settlement
// that came out, so it can be judged without reading the code in between.
part proofs/guarantees, proofs/shortfalls

import ./accounts {
  Account, all_missing, bearable_by, due_to, for_debts_in, most_missing_in, outside_creditors_total,
  refund_in, stake_in, unpaid_by, unpaid_to_heirs, unreturned_in,
}
import ./proofs/agreement {
  agrees, has_the_gift_totals, has_the_gifts, has_the_people, has_the_rapport_terms, is_read_from,
  protected_shares_agree, sharing_heirs_agree,
}
import ./apportionment { apportion, cut_from, left_of, property_of }
import ./balancing { Outcome, balance }
import ./collection {
  bounds_the_losses, collect, loses_refunds_first, loses_stakes_first, loses_surpluses_first,
  spares_the_outside_creditors,
}
import ./debts { fund }
import ./dossier { Dossier, Liberality }
import ./estate { Estate, Kind, Purse, held_by }
import ./money { Euros }
import ./rapport { advances_to_bring_back, share_advances, uncut_advances }
import ./reduction { advanced_from, sheltered_part }
import ./reopening { GiftLine, Payment, Settlement, Statement }
import ./terms
import ./transfers { sent_by, sent_to }

// The totals are those of the dossier.
pub spec fn has_true_totals(settlement: Settlement, dossier: Dossier) -> Bool {
  opaque

  settlement.net_estate == terms.net_estate(dossier)
    and settlement.lifetime_gifts == terms.total_given(:lifetime_gift, dossier)
    and settlement.mass == terms.mass(dossier)
    and settlement.protected == settlement.people.sum(person => person.protected_share)
    and settlement.disposable == settlement.mass - settlement.protected
}

// Everyone has a statement, with what the dossier gives them and the share that it protects.
pub spec fn has_true_statements(settlement: Settlement, dossier: Dossier) -> Bool {
  opaque

  settlement.people.size == dossier.people.size and every i, person in settlement.people {
    person.name == dossier.people[i].name
      and person.paid_already == terms.paid_already(person.name, dossier)
      and person.received == terms.value_received(person.name, dossier) + person.paid_already
      and person.protected_share.units == terms.protected_cents(person.name, dossier)
  }
}

// Whether a line shows this bequest or gift, with its holder and its value.
pub spec fn is_line_for(listed: Liberality, line: GiftLine, dossier: Dossier) -> Bool {
  line.id == listed.id
    and line.to == listed.to
    and line.value == terms.worth(dossier.rules.valuation_date, listed.valuations)
}

// Each bequest and gift has one line, in the supplied order, and nothing else has any.
pub spec fn has_true_gifts(lines: [GiftLine], dossier: Dossier) -> Bool {
  opaque

  lines.map(line => line.id) == terms.ids_in_order(dossier.rules)
    and lines.all_distinct(line => line.id)
    and (every line in lines {
      any listed in terms.listed_gifts(line.kind, dossier) { is_line_for(listed, line, dossier) }
    })
    and every kind: Kind {
      every listed in terms.listed_gifts(kind, dossier) {
        any line in lines { line.kind == kind and is_line_for(listed, line, dossier) }
      }
    }
}

// The debts cut only the bequests, in the supplied order, and just by their excess over the net
// estate.
pub spec fn cuts_rightly_for_debts(lines: [GiftLine], dossier: Dossier) -> Bool {
  opaque

  excess = terms.total_given(:bequest, dossier) - max(terms.net_estate(dossier), 0)
  lines.sum(line => line.cut_for_debts) == max(excess, 0)
    and (every line in lines {
      line.cut_for_debts >= 0 and (line.kind == :bequest or line.cut_for_debts == 0)
    })
    and every line in lines {
      every later in lines {
        if line.kind == :bequest
            and comes_before(line, later, dossier)
            and later.cut_for_debts > 0 {
          line.cut_for_debts == line.value
        }
      }
    }
}

pub spec fn comes_before(line: GiftLine, other: GiftLine, dossier: Dossier) -> Bool {
  terms.rank_of(line.id, dossier.rules) < terms.rank_of(other.id, dossier.rules)
}

// What the debts leave of a person's advances, counting from the line at `start`.
pub spec fn advances_of(name: Text, start: Int, lines: [GiftLine], dossier: Dossier) -> Euros {
  opaque

  range_list(max(start, 0), lines.size).sum(i => {
    if lines[i].to == name and terms.is_advance(lines[i].id, lines[i].kind, dossier) {
      lines[i].value - lines[i].cut_for_debts
    } else {
      0
    }
  })
}

// How much of a gift can be cut for the heirs. That's what the debts leave of it, less any part of
// an advance that makes up its holder's own share. Their last advances make it up first.
pub spec fn reducible(at: Int, lines: [GiftLine], dossier: Dossier) -> Euros {
  opaque

  line = lines.get(at) else return 0
  left = line.value - line.cut_for_debts
  if not terms.is_advance(line.id, line.kind, dossier) { return left }
  unfilled = terms.protected_share(line.to, dossier) - advances_of(line.to, at + 1, lines, dossier)
  max(left - max(unfilled, 0), 0)
}

// No gift is cut for the heirs while one before it in the supplied order has more to give.
pub spec fn reduces_in_order(lines: [GiftLine], dossier: Dossier) -> Bool {
  opaque

  every i, line in lines {
    0 <= line.cut_for_shares <= reducible(i, lines, dossier) and every later in lines {
      if comes_before(line, later, dossier) and later.cut_for_shares > 0 {
        line.cut_for_shares == reducible(i, lines, dossier)
      }
    }
  }
}

// The gifts lose exactly their excess over the disposable portion.
pub spec fn reduces_just_the_excess(settlement: Settlement, dossier: Dossier) -> Bool {
  opaque

  lines = settlement.gifts
  exposed = range_list(0, lines.size).sum(i => reducible(i, lines, dossier))
  lines.sum(line => line.cut_for_shares) == max(exposed - settlement.disposable, 0)
}

// All that's cut from the gifts to a person.
pub spec fn cuts_of(name: Text, lines: [GiftLine]) -> Euros {
  opaque

  lines.sum(line => if line.to == name { line.cut_for_debts + line.cut_for_shares } else { 0 })
}

// What a person would end up with if everyone paid, beyond what the estate repays them, what their
// advances leave of their protected share, and what's left of their own gifts. It's before rapport.
pub spec fn surplus_of(person: Statement, lines: [GiftLine], dossier: Dossier) -> Euros {
  least = terms.owed_to(person.name, dossier)
    - person.unfunded_debt
    + needed_by(person, lines, dossier)
    - terms.assets_held(person.name, dossier)
    - cuts_of(person.name, lines)
  person.for_debts + person.for_shares - least
}

// A cut is borne by the gift's holder, and enriches nobody. If any gift is cut, then besides what's
// left of their own gifts, each person is due just what the estate repays them and what their
// advances leave of their protected share. Otherwise they're due at least that.
pub spec fn charges_the_holders(settlement: Settlement, dossier: Dossier) -> Bool {
  opaque

  lines = settlement.gifts
  is_any_cut = lines.sum(line => line.cut_for_debts) + lines.sum(line => line.cut_for_shares) > 0
  every person in settlement.people {
    surplus = surplus_of(person, lines, dossier)
    if is_any_cut { surplus == 0 } else { surplus >= 0 }
  }
}

// What the cuts leave of a person's advances, at the valuation date.
pub spec fn advances_kept(name: Text, lines: [GiftLine], dossier: Dossier) -> Euros {
  opaque

  lines.sum(line => {
    counts = line.to == name and terms.is_advance(line.id, line.kind, dossier)
    if counts { line.value - line.cut_for_debts - line.cut_for_shares } else { 0 }
  })
}

// What the cuts leave of a person's advances that surfaced, as each is valued for rapport.
pub spec fn brought_back_by(name: Text, lines: [GiftLine], dossier: Dossier) -> Euros {
  opaque

  lines.sum(line => {
    counts = line.to == name
      and terms.is_advance(line.id, line.kind, dossier)
      and terms.has_surfaced(line.id, line.kind, dossier)
    value = terms.worth_for_rapport(line.id, line.kind, dossier)
    if counts { max(value - line.cut_for_debts - line.cut_for_shares, 0) } else { 0 }
  })
}

// The sharing heirs bring back what's left of their advances that surfaced. Rapport adds up to 0
// among them, and nobody else has any.
pub spec fn keeps_rapport_among_heirs(settlement: Settlement, dossier: Dossier) -> Bool {
  opaque

  settlement.people.sum(person => person.for_rapport) == 0 and every person in settlement.people {
    if terms.is_sharing_heir(person.name, dossier.rules) {
      person.brought_back == brought_back_by(person.name, settlement.gifts, dossier)
    } else {
      person.brought_back == 0 and person.for_rapport == 0
    }
  }
}

pub spec fn rapport_owed(person: Statement) -> Euros { max(-person.for_rapport, 0) }
pub spec fn rapport_due(person: Statement) -> Euros { max(person.for_rapport, 0) }

// What a person's advances leave of their protected share.
pub spec fn needed_by(person: Statement, lines: [GiftLine], dossier: Dossier) -> Euros {
  max(person.protected_share - advances_of(person.name, 0, lines, dossier), 0)
}

// Nobody owes more rapport than they bring back, and their inheritance and their advances still
// make up their protected share once it's paid.
pub spec fn bounds_the_rapport(settlement: Settlement, dossier: Dossier) -> Bool {
  opaque

  lines = settlement.gifts
  every person in settlement.people {
    inheritance = needed_by(person, lines, dossier) + surplus_of(person, lines, dossier)
    held = inheritance + advances_kept(person.name, lines, dossier)
    rapport_owed(person) <= min(person.brought_back, held - person.protected_share)
  }
}

// A person's surplus, less the rapport that they owe.
pub spec fn surplus_kept(person: Statement, lines: [GiftLine], dossier: Dossier) -> Euros {
  max(surplus_of(person, lines, dossier) - rapport_owed(person), 0)
}

// Counting what they've already paid, nobody is asked for the part of a gift that's shown as uncut,
// beyond the rapport that they owe, whoever else can't pay.
pub spec fn spares_what_is_uncut(settlement: Settlement, dossier: Dossier) -> Bool {
  opaque

  every person in settlement.people {
    at_stake = terms.assets_held(person.name, dossier) + cuts_of(person.name, settlement.gifts)
    person.pays + person.uncollectible
      <= max(at_stake + rapport_owed(person) + person.paid_already, 0)
  }
}

// Debts go unmet only as far as they exceed the estate.
pub spec fn meets_the_debts(settlement: Settlement, dossier: Dossier) -> Bool {
  opaque

  settlement.unfunded_debts == max(-terms.net_estate(dossier), 0)
    and settlement.unfunded_debts == settlement.people.sum(person => person.unfunded_debt)
    and every person in settlement.people {
      0 <= person.unfunded_debt <= terms.owed_to(person.name, dossier)
    }
}

// Everyone ends up with their protected share, and with what the estate can repay them, apart from
// a shortfall that's shown.
pub spec fn restores_the_shares(settlement: Settlement, dossier: Dossier) -> Bool {
  opaque

  every person in settlement.people {
    repaid = terms.owed_to(person.name, dossier) - person.unfunded_debt
    held = terms.property_held(person.name, dossier) + person.paid_already
    held - person.pays + person.receives + person.shortfall >= person.protected_share + repaid
  }
}

// Nobody pays more than they received or can pay, or is let off anything while they could pay more.
pub spec fn keeps_within_means(settlement: Settlement, dossier: Dossier) -> Bool {
  opaque

  settlement.people.size == dossier.people.size and every i, person in settlement.people {
    0 <= person.pays <= max(person.received, 0) and match dossier.people[i].can_pay {
      some(most) => person.pays <= most and (person.uncollectible == 0 or person.pays == most)
      none => person.uncollectible == 0
    }
  }
}

pub spec fn total_from(name: Text, payments: [Payment]) -> Euros {
  payments.sum(payment => if payment.from == name { payment.amount } else { 0 })
}

pub spec fn total_to(name: Text, payments: [Payment]) -> Euros {
  payments.sum(payment => if payment.to == name { payment.amount } else { 0 })
}

// The payments match the statements to the cent, in all and for each person that they name.
pub spec fn has_matching_payments(settlement: Settlement) -> Bool {
  opaque

  total = settlement.payments.sum(payment => payment.amount)
  settlement.people.sum(person => person.pays) == total
    and settlement.people.sum(person => person.receives) == total
    and (every payment in settlement.payments { payment.amount > 0 })
    and every person in settlement.people {
      total_from(person.name, settlement.payments) == person.pays
        and total_to(person.name, settlement.payments) == person.receives
        and (person.pays == 0 or person.receives == 0)
    }
}

// Every cent of a person's position is either paid or shown, and the shortfalls add up to what's
// uncollectible.
pub spec fn shows_every_loss(settlement: Settlement) -> Bool {
  opaque

  settlement.people.sum(person => person.uncollectible) == settlement.uncollectible
    and settlement.people.sum(person => person.shortfall) == settlement.uncollectible
    and every person in settlement.people {
      position = person.for_debts + person.for_shares + person.for_rapport - person.paid_already
      person.uncollectible >= 0
        and person.receives - person.pays == position + person.uncollectible - person.shortfall
    }
}

// Taken together, the outside creditors go without no more than they still have to receive. So if
// they lose anything, they pay out no more than they're paid.
pub spec fn spares_outside_creditors(settlement: Settlement, dossier: Dossier) -> Bool {
  opaque

  lost = settlement.people.sum(person => {
    if terms.is_outside_creditor(person.name, dossier) { person.shortfall } else { 0 }
  })

  gained = settlement.people.sum(person => {
    if terms.is_outside_creditor(person.name, dossier) { person.receives - person.pays } else { 0 }
  })

  lost == 0 or gained >= 0
}

// The part of what a person leaves `unpaid` that was for the debts, up to the value of the surfaced
// assets that they hold. They pay toward the debts first.
pub spec fn missing_from(person: Statement, unpaid: Euros, dossier: Dossier) -> Euros {
  beyond_heirs = max(unpaid - rapport_owed(person) - max(-person.for_shares, 0), 0)
  min(min(beyond_heirs, max(-person.for_debts, 0)), terms.found_by(person.name, dossier))
}

pub spec fn due_as_heir(person: Statement) -> Euros {
  max(person.for_shares, 0) + rapport_due(person)
}

// The part of that without which a person couldn't pay what they owe.
pub spec fn relied_on(person: Statement, dossier: Dossier) -> Euros {
  opaque

  position = person.for_debts + person.for_shares + person.for_rapport - person.paid_already
  means = max(min(terms.can_pay(person.name, dossier) else person.received, person.received), 0)
  max(due_as_heir(person) - max(position + means, 0), 0)
}

// All that the holders of surfaced assets can't pay toward the debts. That includes what they would
// have paid out of a share or rapport, as far as the heirs can't otherwise bear what's unpaid of
// those.
pub spec fn total_missing(people: [Statement], dossier: Dossier) -> Euros {
  opaque

  unpaid = people.sum(person => {
    min(person.uncollectible, max(-person.for_shares, 0) + rapport_owed(person))
  })

  bearable = people.sum(person => due_as_heir(person) - relied_on(person, dossier))
  least = people.sum(person => missing_from(person, person.uncollectible, dossier))
  most = people.sum(person => {
    missing_from(person, person.uncollectible + relied_on(person, dossier), dossier)
  })

  min(least + max(unpaid - bearable, 0), most)
}

// What the debts leave of a person's lots. They take the surfaced assets first.
pub spec fn lots_left(person: Statement, dossier: Dossier) -> Euros {
  taken = terms.owed_to(person.name, dossier) - person.unfunded_debt - person.for_debts
  left = terms.assets_held(person.name, dossier) - taken
  max(min(terms.net_lots(person.name, dossier), left), 0)
}

// What a person has to lose before a creditor loses any of what's missing: their surplus after
// rapport, and the part of their protected share that their own lots make up.
pub spec fn stake_of(person: Statement, lines: [GiftLine], dossier: Dossier) -> Euros {
  protected_lots = min(lots_left(person, dossier), needed_by(person, lines, dossier))
  surplus_kept(person, lines, dossier) + rapport_due(person) + protected_lots
}

// The stakes bear all that's missing, unless everyone has lost theirs or pays all that they can.
pub spec fn puts_creditors_first(settlement: Settlement, dossier: Dossier) -> Bool {
  opaque

  people = settlement.people
  lines = settlement.gifts
  missing = total_missing(people, dossier)
  borne = people.sum(person => min(person.shortfall, stake_of(person, lines, dossier)))
  people.size == dossier.people.size
    and (borne >= missing or every i, person in people {
      person.shortfall >= stake_of(person, lines, dossier)
        or (person.receives == 0
          and (person.pays >= person.received or dossier.people[i].can_pay == person.pays))
    })
}

// What the estate should repay a person, before their own part of the debts comes off. Only the
// debts that they bore at the settlement are set off.
pub spec fn repayment_to(person: Statement, dossier: Dossier) -> Euros {
  repaid = terms.owed_to(person.name, dossier) - person.unfunded_debt
  taken = repaid - person.for_debts
  repaid - min(terms.set_off(person.name, dossier), taken)
}

// What a person has overpaid. That leaves out what they owe for the shares and for rapport, and
// what they've paid creditors toward their own part of the debts.
pub spec fn refund_to(person: Statement, dossier: Dossier) -> Euros {
  own_part = repayment_to(person, dossier) - person.for_debts
  toward_debts = min(terms.paid_to_creditors(person.name, dossier), own_part)
  max(-person.paid_already - max(-person.for_shares, 0) - rapport_owed(person) - toward_debts, 0)
}

// What a person can't pay beyond all that they owe, which is an overpayment that they can't return.
pub spec fn unreturned_by(person: Statement) -> Euros {
  owed = max(-person.for_debts, 0) + max(-person.for_shares, 0) + rapport_owed(person)
  max(person.uncollectible - owed, 0)
}

// What people overpaid bears every overpayment that can't be returned, unless all who receive
// anything have lost the whole of theirs. An outside creditor may be spared by their own rule.
pub spec fn loses_overpayments_first(settlement: Settlement, dossier: Dossier) -> Bool {
  opaque

  people = settlement.people
  borne = people.sum(person => min(person.shortfall, refund_to(person, dossier)))
  borne >= people.sum(person => unreturned_by(person)) or every person in people {
    person.shortfall >= refund_to(person, dossier)
      or person.receives == 0
      or terms.is_outside_creditor(person.name, dossier)
  }
}

// All that a person is due: as a creditor, as an heir, and as a refund.
pub spec fn all_due_to(person: Statement, dossier: Dossier) -> Euros {
  repayment_to(person, dossier)
    + max(person.for_shares, 0)
    + rapport_due(person)
    + refund_to(person, dossier)
}

// A shortfall falls only on someone who was due money, and by no more than they were due. The one
// exception is what's missing, which may also come out of the stakes that people already hold.
pub spec fn loses_only_what_was_due_or_is_missing(
  settlement: Settlement,
  dossier: Dossier,
) -> Bool {
  opaque

  people = settlement.people
  lines = settlement.gifts
  beyond_dues = people.sum(person => max(person.shortfall - all_due_to(person, dossier), 0))
  beyond_dues <= total_missing(people, dossier) and every person in people {
    surplus_due = min(max(person.for_shares, 0), surplus_kept(person, lines, dossier))
    held = stake_of(person, lines, dossier) - surplus_due - rapport_due(person)
    0 <= person.shortfall <= all_due_to(person, dossier) + held
  }
}

// While a shortfall cuts into what one heir is due toward their protected share, nobody receives a
// payment without first going without all that they were due as a surplus or in rapport.
pub spec fn puts_protected_shares_first(settlement: Settlement, dossier: Dossier) -> Bool {
  opaque

  lines = settlement.gifts
  every heir in settlement.people {
    unprotected = surplus_kept(heir, lines, dossier)
      + rapport_due(heir)
      + repayment_to(heir, dossier)
      + refund_to(heir, dossier)
    every other in settlement.people {
      if heir.shortfall > unprotected and other.receives > 0 {
        surplus_due = min(max(other.for_shares, 0), surplus_kept(other, lines, dossier))
        other.shortfall >= surplus_due + rapport_due(other)
      }
    }
  }
}
