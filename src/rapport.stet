// Shares the advances that surfaced among the heirs (*rapport*). It comes after the debts and the
// reduction, and doesn't see what anyone has paid or can pay.
import ./apportionment { Apportionment, apportion, parts_fit, property_of, share_out }
import ./estate { Estate, held_by }
import ./money { Euros, take_pro_rata }

// Each list has an amount for each person, which is 0 for all but the sharing heirs.
pub data Rapport {
  brought_back: List<Euros>,  // their advances that surfaced, as valued for rapport, less the cuts
  gains: List<Euros>,         // that, with what the reduction does to their inheritance
  parts: List<Euros>,         // their share of all the gains
  for_rapport: List<Euros>,   // what they're due, or owe if it's negative
}

pub fn is_sharing(person: Int, estate: Estate) -> Bool {
  estate.has_rapport and estate.people[person].inherited_parts > 0
}

spec fn cut_of(at: Int, apportionment: Apportionment) -> Euros {
  (apportionment.funding.from_gifts.get(at) else 0)
    + (apportionment.reduction.from_gifts.get(at) else 0)
}

// What the cuts leave of each advance. It's 0 for any other gift.
pub spec fn uncut_advances(estate: Estate, apportionment: Apportionment) -> [Euros] {
  range_list(0, estate.gifts.size).map(i => {
    if estate.gifts[i].is_advance { estate.gifts[i].value - cut_of(i, apportionment) } else { 0 }
  })
}

// The same for each advance that surfaced, as it's valued for rapport.
pub spec fn advances_to_bring_back(estate: Estate, apportionment: Apportionment) -> [Euros] {
  range_list(0, estate.gifts.size).map(i => {
    gift = estate.gifts[i]
    left = max(gift.value_for_rapport() - cut_of(i, apportionment), 0)
    if gift.is_advance and gift.has_surfaced { left } else { 0 }
  })
}

pub fn share_advances(estate: Estate, apportionment: Apportionment) -> Rapport {
  spec people = estate.people
  spec gifts = estate.gifts
  spec reduced = apportionment.reduction

  require apportionment.reduction.needed.size == estate.people.size
  require apportionment.reduction.surplus.size == estate.people.size
  require apportionment.reduction.protected.size == estate.people.size

  claim result.brought_back.size == people.size and result.for_rapport.size == people.size

  // It's between the sharing heirs alone.
  claim result.for_rapport.sum() == 0
  claim every i, person in people {
    if estate.has_rapport and person.inherited_parts > 0 {
      result.brought_back[i] == held_by(i, gifts, advances_to_bring_back(estate, apportionment))
    } else {
      result.brought_back[i] == 0 and result.for_rapport[i] == 0
    }
  }

  // Nobody owes more than they bring back, or any of their protected share.
  claim every i in 0..people.size { max(-result.for_rapport[i], 0) <= result.brought_back[i] }
  claim every i in 0..people.size {
    kept = held_by(i, gifts, uncut_advances(estate, apportionment))
    max(-result.for_rapport[i], 0)
      <= reduced.needed[i] + reduced.surplus[i] + kept - reduced.protected[i]
  }

  count = estate.people.size
  reduction = apportionment.reduction
  cuts = List.filled_by(estate.gifts.size, i => {
    apportionment.funding.from_gifts[i] + reduction.from_gifts[i]
  })

  advances = List.filled_by(cuts.size, i => {
    if estate.gifts[i].is_advance { estate.gifts[i].value - cuts[i] } else { 0 }
  })

  new_advances = List.filled_by(cuts.size, i => {
    gift = estate.gifts[i]
    if gift.is_advance and gift.has_surfaced {
      max(gift.value_for_rapport() - cuts[i], 0)
    } else {
      0
    }
  })

  prove new_advances == advances_to_bring_back(estate, apportionment)

  advanced = estate.by_holder(advances)
  surfaced = estate.by_holder(new_advances)
  brought_back = List.filled_by(count, i => if is_sharing(i, estate) { surfaced[i] } else { 0 })
  gains = List.filled_by(count, i => {
    if not is_sharing(i, estate) { return Euros(0) }
    brought_back[i] + reduction.lacking[i] - reduction.from_inherited[i]
  })

  parts = share_out(max(gains.sum(), 0), estate)

  // A protected share is at the valuation date, so what an heir has above it is too. See the limits
  // in README.md.
  limits = List.filled_by(count, i => {
    inheritance = reduction.needed[i] + reduction.surplus[i]
    min(brought_back[i], inheritance + advanced[i] - reduction.protected[i])
  })

  for_rapport = even_out(gains, parts, limits)
  Rapport { brought_back, gains, parts, for_rapport }
}

// Each person owes what their gain exceeds their part by, up to their limit. All that's owed is due
// to those whose gain is below their part, in proportion to those gaps.
fn even_out(gains: [Euros], parts: [Euros], limits: [Euros]) -> List<Euros> {
  require parts.size == gains.size, limits.size == gains.size, gains.sum() <= parts.sum()
  require every limit in limits { limit >= 0 }

  claim result.size == gains.size and result.sum() == 0
  claim every i, amount in result {
    gap = parts[i] - gains[i]
    if gap < 0 { amount == max(gap, -limits[i]) } else { 0 <= amount <= gap }
  }

  owed = List.filled_by(gains.size, i => min(max(gains[i] - parts[i], 0), limits[i]))
  gaps = List.filled_by(gains.size, i => max(parts[i] - gains[i], 0))
  prove gaps.sum() - owed.sum() >= parts.sum() - gains.sum()
  due = take_pro_rata(owed.sum(), gaps)
  List.filled_by(gains.size, i => due[i] - owed[i])
}

// Once the debts and the shares are settled, everyone has their inheritance and what's left of
// their advances, besides what the estate repays them.
pub proof fn advances_are_kept(estate: Estate) {
  require apportion(estate) returns _

  spec apportioned = apportion(estate)
  spec reduced = apportioned.reduction
  spec kept = uncut_advances(estate, apportioned)

  claim every i in 0..estate.people.size {
    property_of(i, estate) + apportioned.for_debts[i] + apportioned.for_shares[i]
      >= reduced.needed[i]
        + reduced.surplus[i]
        + held_by(i, estate.gifts, kept)
        + apportioned.funding.repaid[i]
  } by {
    parts_fit(
      i,
      estate.gifts,
      apportioned.funding.from_gifts,
      reduced.from_gifts,
      kept,
      estate.gifts.map(gift => Euros(gift.value)),
    )
  }
}
