// Works out the protected shares, and cuts back whatever stands in their way.
import ./estate { Estate, Gift, held_by }
import ./money { Euros, Source, take_in_order, take_pro_rata }

pub data Reduction {
  protected: List<Euros>,  // for each person, their protected share
  needed: List<Euros>,  // for each person, what their advances leave of it
  lacking: List<Euros>,  // for each person, the part of it that they lack
  from_inherited: List<Euros>,  // for each person, what they give up of their inheritance
  surplus: List<Euros>,  // for each person, what they keep of it beyond their protected share
  sheltered: List<Euros>,  // for each gift, the part that makes up its holder's own share
  from_gifts: List<Euros>,  // for each gift, how much it's reduced
}

// Adds up the amounts, one for each gift, of the advances that a person holds.
pub spec fn advanced_to(person: Int, gifts: [Gift], amounts: [Euros]) -> Euros {
  advanced_from(0, person, gifts, amounts)
}

pub spec fn advanced_from(start: Int, person: Int, gifts: [Gift], amounts: [Euros]) -> Euros {
  range_list(max(start, 0), gifts.size).sum(i => {
    if gifts[i].holder == person and gifts[i].is_advance { amounts.get(i) else 0 } else { 0 }
  })
}

// The part of a gift that makes up its holder's protected `share`. Only an advance does, and only
// as far as the holder's advances that are reduced after it leave some of the share to fill.
pub spec fn sheltered_part(at: Int, share: Euros, gifts: [Gift], values: [Euros]) -> Euros {
  gift = gifts.get(at) else return 0
  if not gift.is_advance { return 0 }
  min(values.get(at) else 0, max(share - advanced_from(at + 1, gift.holder, gifts, values), 0))
}

// `inherited` has what each person inherits once the debts are met, and `values` what is then left
// of each gift. What the heirs lack is taken first from inheritances that exceed their owner's
// protected share, and then from the gifts in the supplied order.
pub fn reduce(estate: Estate, inherited: [Euros], values: [Euros]) -> Reduction {
  spec people = estate.people
  spec gifts = estate.gifts

  require inherited.size == estate.people.size, every amount in inherited { amount >= 0 }
  require values.size == estate.gifts.size, every value in values { value >= 0 }

  claim result.protected.size == people.size and result.lacking.size == people.size
  claim result.from_inherited.size == people.size
  claim result.sheltered.size == gifts.size and result.from_gifts.size == gifts.size

  // A protected share is its fraction of the whole, gifts included, rounded down to the cent.
  claim every i in 0..people.size {
    result.protected[i].units
      == (inherited.sum() + values.sum()).units * people[i].protected_parts / estate.parts
  }

  claim result.needed.size == people.size and every i, needed in result.needed {
    needed == max(result.protected[i] - advanced_to(i, gifts, values), 0)
  }

  // Exactly what the heirs lack is taken, and not a cent more.
  claim every i in 0..people.size {
    result.lacking[i] == max(result.protected[i] - inherited[i] - advanced_to(i, gifts, values), 0)
  }

  claim result.from_inherited.sum() + result.from_gifts.sum() == result.lacking.sum()

  // The gifts lose just their excess over the disposable portion.
  spec disposable = inherited.sum() + values.sum() - result.protected.sum()
  claim result.from_gifts.sum() == max(values.sum() - result.sheltered.sum() - disposable, 0)

  // Nobody gives more than they have, or any of their own protected share.
  claim every i in 0..people.size { 0 <= result.from_inherited[i] <= inherited[i] }
  claim every i in 0..gifts.size {
    0 <= result.sheltered[i] and 0 <= result.from_gifts[i] <= values[i] - result.sheltered[i]
  }

  claim every i in 0..gifts.size { gifts[i].is_advance or result.sheltered[i] == 0 }
  claim every i in 0..people.size {
    held_by(i, gifts, result.sheltered) == min(result.protected[i], advanced_to(i, gifts, values))
  }

  claim every i in 0..people.size {
    inherited[i]
        - result.from_inherited[i]
        + held_by(i, gifts, result.sheltered)
        + result.lacking[i]
      >= result.protected[i]
  }

  claim result.surplus.size == people.size and every i, surplus in result.surplus {
    kept = inherited[i] - result.from_inherited[i] + result.lacking[i]
    surplus >= 0 and surplus == kept - max(result.protected[i] - advanced_to(i, gifts, values), 0)
  }

  // An heir's share is made up of the advances that would be reduced last.
  claim every i in 0..gifts.size {
    result.sheltered[i] == sheltered_part(i, result.protected[gifts[i].holder], gifts, values)
  }

  claim every i in 0..gifts.size {
    every j in 0..gifts.size {
      if gifts[i].holder == gifts[j].holder and gifts[i].rank < gifts[j].rank {
        if result.sheltered[i] > 0 and gifts[j].is_advance { result.sheltered[j] == values[j] }
      }
    }
  }

  // A gift is touched only when all that comes before it has given what it can.
  claim if result.from_gifts.sum() > 0 {
    every i in 0..people.size {
      inherited[i] - result.from_inherited[i] + held_by(i, gifts, result.sheltered)
        <= result.protected[i]
    }
  }

  claim every i in 0..gifts.size {
    every j in 0..gifts.size {
      if gifts[i].rank < gifts[j].rank and result.from_gifts[j] > 0 {
        result.from_gifts[i] == values[i] - result.sheltered[i]
      }
    }
  }

  protected = protected_shares(estate, inherited.sum() + values.sum())
  (sheltered, needed) = shelter_advances(estate, values, protected)
  lacking = List.filled_by(needed.size, i => max(needed[i] - inherited[i], 0))
  spare = List.filled_by(needed.size, i => max(inherited[i] - needed[i], 0))
  exposed = List.filled_by(values.size, i => Source {
    rank: estate.gifts[i].rank,
    available: values[i] - sheltered[i],
  })

  prove lacking.sum() - spare.sum() == needed.sum() - inherited.sum()
  prove exposed.sum(source => source.available) == values.sum() - sheltered.sum()

  from_inherited = take_pro_rata(lacking.sum(), spare)
  from_gifts = take_in_order(lacking.sum() - from_inherited.sum(), exposed)
  surplus = List.filled_by(spare.size, i => spare[i] - from_inherited[i])
  Reduction { protected, needed, lacking, from_inherited, surplus, sheltered, from_gifts }
}

// Rounding down gives equal heirs equal shares, and never cuts a gift for part of a cent.
fn protected_shares(estate: Estate, mass: Euros) -> List<Euros> {
  require mass >= 0

  claim result.size == estate.people.size and result.sum() <= mass
  claim every i in 0..result.size {
    0 <= result[i]
      and result[i].units == mass.units * estate.people[i].protected_parts / estate.parts
  }

  var shares = List<Euros>()
  for i, person in estate.people {
    invariant shares.sum().units * estate.parts
      <= mass.units * estate.people[..i].sum(each => each.protected_parts)

    shares.push(
      mass.mul_div(person.protected_parts, estate.parts, :floor)
        else panic("a share is at most the whole")
    )
  }

  shares
}

// Sets each heir's advances against their protected share, starting with the one that would be
// reduced last. Returns the part of each gift that's used in this way, and what each person still
// needs.
fn shelter_advances(
  estate: Estate,
  values: [Euros],
  protected: [Euros],
) -> (List<Euros>, List<Euros>) {
  spec gifts = estate.gifts

  require values.size == estate.gifts.size, every value in values { value >= 0 }
  require protected.size == estate.people.size, every share in protected { share >= 0 }

  claim result.0.size == values.size and result.1.size == protected.size
  claim result.0.sum() + result.1.sum() == protected.sum()
  claim every i in 0..values.size { 0 <= result.0[i] <= values[i] }
  claim every i in 0..values.size { gifts[i].is_advance or result.0[i] == 0 }
  claim every i in 0..protected.size {
    result.1[i] == max(protected[i] - advanced_to(i, gifts, values), 0)
  }

  claim every i in 0..protected.size { held_by(i, gifts, result.0) + result.1[i] == protected[i] }
  claim every i in 0..values.size {
    result.0[i] == sheltered_part(i, protected[gifts[i].holder], gifts, values)
  }

  claim every j in 0..values.size {
    every i in 0..j {
      if gifts[i].holder == gifts[j].holder and result.0[i] > 0 and gifts[j].is_advance {
        result.0[j] == values[j]
      }
    }
  }

  var sheltered = List.filled(values.size, Euros(0)), needed = copy protected
  for at, gift in reverse estate.gifts {
    invariant sheltered.size == values.size and needed.size == protected.size
    invariant sheltered.sum() + needed.sum() == protected.sum()
    invariant every i in 0..at { sheltered[i] == 0 }
    invariant every i in 0..values.size { 0 <= sheltered[i] <= values[i] }
    invariant every i in 0..protected.size {
      needed[i] == max(protected[i] - advanced_from(at, i, gifts, values), 0)
    }

    invariant every i in 0..protected.size {
      held_by(i, gifts, sheltered) + needed[i] == protected[i]
    }

    invariant every i in at..values.size {
      sheltered[i] == sheltered_part(i, protected[gifts[i].holder], gifts, values)
    }

    invariant every j in at..values.size {
      if gifts[j].is_advance and needed[gifts[j].holder] > 0 { sheltered[j] == values[j] }
    }

    invariant every j in 0..values.size {
      every i in 0..j {
        if gifts[i].holder == gifts[j].holder and sheltered[i] > 0 and gifts[j].is_advance {
          sheltered[j] == values[j]
        }
      }
    }

    if not gift.is_advance { continue }
    sheltered[at] = min(values[at], needed[gift.holder])
    needed[gift.holder] -= sheltered[at]
  }

  (sheltered, needed)
}
