// Shares the advances that surfaced among the heirs (*rapport*). It comes after the debts and the
// reduction, and doesn't see what anyone has paid or can pay.
import ./apportionment { Apportionment, share_out }
import ./estate { Estate }
import ./money { Euros, take_pro_rata }

// Each list has an amount for each person, which is 0 for all but the sharing heirs.
pub data Rapport {
  brought_back: List<Euros>,  // what the cuts leave of their advances that surfaced
  gains: List<Euros>,         // that, with what the reduction does to their inheritance
  parts: List<Euros>,         // their share of all the gains
  for_rapport: List<Euros>,   // what they're due, or owe if it's negative
}

pub fn is_sharing(person: Int, estate: Estate) -> Bool {
  estate.has_rapport and estate.people[person].inherited_parts > 0
}

pub fn share_advances(estate: Estate, apportionment: Apportionment) -> Rapport {
  count = estate.people.size
  reduction = apportionment.reduction
  advances = List.filled_by(estate.gifts.size, i => {
    cut = apportionment.funding.from_gifts[i] + reduction.from_gifts[i]
    if estate.gifts[i].is_advance { estate.gifts[i].value - cut } else { 0 }
  })

  advanced = estate.by_holder(advances)
  surfaced = estate.by_holder(List.filled_by(advances.size, i => if estate.gifts[i].has_surfaced {
    advances[i]
  } else {
    0
  }))

  brought_back = List.filled_by(count, i => if is_sharing(i, estate) { surfaced[i] } else { 0 })
  gains = List.filled_by(count, i => {
    if not is_sharing(i, estate) { return Euros(0) }
    brought_back[i] + reduction.missing[i] - reduction.from_inherited[i]
  })

  parts = share_out(max(gains.sum(), 0), estate)
  limits = List.filled_by(count, i => {
    inheritance = reduction.needed[i] + reduction.surplus[i]
    min(brought_back[i], inheritance + advanced[i] - reduction.protected[i])
  })

  for_rapport = even_out(gains, parts, limits)
  Rapport { brought_back, gains, parts, for_rapport }
}

// Each person owes what their gain exceeds their part by, up to their limit. All that's owed is due
// to those whose gain is below their part, in proportion to those gaps.
fn even_out(gains: [Euros], parts: [Euros], limits: [Euros]) -> List<Euros> {
  require parts.size == gains.size, limits.size == gains.size, gains.sum() <= parts.sum()
  require every limit in limits { limit >= 0 }

  owed = List.filled_by(gains.size, i => min(max(gains[i] - parts[i], 0), limits[i]))
  gaps = List.filled_by(gains.size, i => max(parts[i] - gains[i], 0))
  due = take_pro_rata(owed.sum(), gaps)
  List.filled_by(gains.size, i => due[i] - owed[i])
}
