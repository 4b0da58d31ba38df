// Works out what each person is due or has to give up, by meeting the debts and then the protected
// shares. It doesn't see what anyone has paid or can pay, so neither can change a cut.
import ./debts { Funding, fund }
import ./estate { Estate, Gift, held_by }
import ./money { Euros }
import ./reduction { Reduction, advanced_to, reduce, sheltered_part }

pub data Apportionment {
  funding: Funding,
  mass: Euros,  // what's left after the debts, with the lifetime gifts added back
  reduction: Reduction,
  protected_lots: List<Euros>,  // the part of each protected share that the heir's own lots make up

  // The two sides of `for_debts`, with any set-off taken off both.
  repayments: List<Euros>,  // what the estate should repay each person
  own_parts: List<Euros>,   // what the debts take from each person

  // These have an amount for each person, which is negative if they have to give it up.
  for_debts: List<Euros>,
  for_shares: List<Euros>,
}

// The value of all the property that a person was given or holds.
pub spec fn property_of(i: Int, estate: Estate) -> Euros {
  person = estate.people.get(i) else return 0
  person.inherited
    + person.found
    + held_by(i, estate.gifts, estate.gifts.map(gift => Euros(gift.value)))
}

// All that was left at death, less the debts.
pub spec fn net_of(estate: Estate) -> Euros {
  estate.people.sum(person => person.inherited)
    + estate.people.sum(person => person.found)
    + estate.gifts.sum(gift => if gift.kind == :bequest { gift.value } else { 0 })
    - estate.people.sum(person => person.owed)
}

// Debts can exhaust what the deceased left, but they aren't set against the lifetime gifts.
pub spec fn mass_of(estate: Estate) -> Euros {
  max(net_of(estate), 0)
    + estate.gifts.sum(gift => if gift.kind == :lifetime_gift { gift.value } else { 0 })
}

// What's left of each gift after its cut.
pub spec fn left_of(gifts: [Gift], cuts: [Euros]) -> [Euros] {
  range_list(0, gifts.size).map(i => gifts[i].value - (cuts.get(i) else 0))
}

// All that's cut from the gifts that a person holds.
pub spec fn cut_from(i: Int, estate: Estate, apportionment: Apportionment) -> Euros {
  held_by(i, estate.gifts, apportionment.funding.from_gifts)
    + held_by(i, estate.gifts, apportionment.reduction.from_gifts)
}

pub fn apportion(estate: Estate) -> Apportionment {
  spec people = estate.people
  spec gifts = estate.gifts

  claim result.for_debts.size == people.size and result.for_shares.size == people.size
  claim result.for_debts.sum() == 0 and result.for_shares.sum() == 0
  claim result.funding == fund(estate)

  claim result.mass == mass_of(estate) and result.reduction.protected.size == people.size
  claim every i in 0..people.size {
    result.reduction.protected[i].units
      == mass_of(estate).units * people[i].protected_parts / estate.parts
  }

  // Debts go unmet only as far as they exceed the estate.
  claim result.funding.repaid.size == people.size
  claim every i in 0..people.size { 0 <= result.funding.repaid[i] <= people[i].owed }
  claim people.sum(person => person.owed) - result.funding.repaid.sum() == max(-net_of(estate), 0)

  // No gift is cut by more than it's worth, or into the part of it that's sheltered.
  claim result.funding.from_gifts.size == gifts.size
    and result.reduction.from_gifts.size == gifts.size
  claim every i in 0..gifts.size {
    result.funding.from_gifts[i] + result.reduction.from_gifts[i] + result.reduction.sheltered[i]
        <= gifts[i].value
      and result.funding.from_gifts[i] >= 0
      and result.reduction.from_gifts[i] >= 0
      and result.reduction.sheltered[i] >= 0
  }

  // The debts take only from the bequests, in order, and only what the rest of the estate lacks.
  spec bequeathed = gifts.sum(gift => if gift.kind == :bequest { gift.value } else { 0 })
  claim result.funding.from_gifts.sum() == max(bequeathed - max(net_of(estate), 0), 0)
  claim every i in 0..gifts.size {
    gifts[i].kind == :bequest or result.funding.from_gifts[i] == 0
  }

  claim every i in 0..gifts.size {
    every j in 0..gifts.size {
      if gifts[i].kind == :bequest
          and gifts[i].rank < gifts[j].rank
          and result.funding.from_gifts[j] > 0 {
        result.funding.from_gifts[i] == gifts[i].value
      }
    }
  }

  // All that's sheltered is what an heir's advances make up of their protected share.
  spec after_debts = left_of(gifts, result.funding.from_gifts)
  claim result.reduction.sheltered.size == gifts.size
  claim every i in 0..gifts.size {
    result.reduction.sheltered[i]
      == sheltered_part(i, result.reduction.protected[gifts[i].holder], gifts, after_debts)
  }

  claim result.reduction.needed.size == people.size and every i, needed in result.reduction.needed {
    needed == max(result.reduction.protected[i] - advanced_to(i, gifts, after_debts), 0)
  }

  // After the debts, the gifts lose just their excess over the disposable portion, and in order.
  spec cuts = result.reduction.from_gifts
  spec exposed = gifts.sum(gift => gift.value)
    - result.funding.from_gifts.sum()
    - result.reduction.sheltered.sum()
  claim cuts.sum() == max(exposed - (mass_of(estate) - result.reduction.protected.sum()), 0)
  claim every i in 0..gifts.size {
    every j in 0..gifts.size {
      if gifts[i].rank < gifts[j].rank and cuts[j] > 0 {
        result.funding.from_gifts[i] + cuts[i] + result.reduction.sheltered[i] == gifts[i].value
      }
    }
  }

  // A cut is borne by the gift's holder. Beyond that, a person gives up at most their lots and the
  // assets that they hold, and is due their repayment and what their advances leave of their share.
  // Any more is their surplus, and if a gift is cut they have none.
  claim result.reduction.surplus.size == people.size
  claim every i in 0..people.size {
    position = result.for_debts[i] + result.for_shares[i]
    least = result.funding.repaid[i]
      + max(result.reduction.protected[i] - advanced_to(i, gifts, after_debts), 0)
      - people[i].inherited
      - people[i].found
      - cut_from(i, estate, result)
    surplus = result.reduction.surplus[i]
    position == least + surplus
      and if result.funding.from_gifts.sum() + cuts.sum() > 0 { surplus == 0 } else { surplus >= 0 }
  }

  // They give up no more than that even if they lose their repayment, their surplus and their
  // protected lots.
  claim result.protected_lots.size == people.size
  claim result.repayments.size == people.size and result.own_parts.size == people.size
  claim every i in 0..people.size {
    result.own_parts[i]
        + max(result.reduction.surplus[i] - result.for_shares[i], 0)
        + result.protected_lots[i]
      <= people[i].inherited + people[i].found + cut_from(i, estate, result)
  }

  // What the debts take from a person comes from the assets that they hold, and then from their
  // lots.
  claim every i, person in people {
    taken = result.funding.repaid[i] - result.for_debts[i]
    lots_left = max(min(person.inherited, person.inherited + person.found - taken), 0)
    needed = max(result.reduction.protected[i] - advanced_to(i, gifts, after_debts), 0)
    result.funding.from_found[i] == min(taken, person.found)
      and result.protected_lots[i] == min(lots_left, needed)
      and result.own_parts[i] == max(taken - result.funding.set_off[i], 0)
      and result.repayments[i] - result.own_parts[i] == result.for_debts[i]
  }

  // Everyone is left with their protected share, and what the estate can repay them.
  claim every i in 0..people.size {
    property_of(i, estate) + result.for_debts[i] + result.for_shares[i]
      >= result.reduction.protected[i] + result.funding.repaid[i]
  }

  // So nobody gives up more than the debts that they bore have left of their property.
  claim every i in 0..people.size {
    -result.for_debts[i] - result.for_shares[i]
      <= property_of(i, estate) - result.funding.set_off[i]
  }

  count = estate.people.size
  funding = fund(estate)
  found = List.filled_by(count, i => estate.people[i].found - funding.from_found[i])
  windfall = share_out(found.sum(), estate)
  inherited = List.filled_by(count, i => {
    estate.people[i].inherited - funding.from_inherited[i] + windfall[i]
  })

  values = List.filled_by(estate.gifts.size, i => estate.gifts[i].value - funding.from_gifts[i])
  reduction = reduce(estate, inherited, values)
  protected_lots = List.filled_by(count, i => {
    min(estate.people[i].inherited - funding.from_inherited[i], reduction.needed[i])
  })

  cut_for_debts = estate.by_holder(funding.from_gifts)
  cut_for_shares = estate.by_holder(reduction.from_gifts)
  taken =
    List.filled_by(count, i => funding.from_found[i] + funding.from_inherited[i] + cut_for_debts[i])
  for_debts = List.filled_by(count, i => funding.repaid[i] - taken[i])
  own_parts = List.filled_by(count, i => max(taken[i] - funding.set_off[i], 0))
  repayments = List.filled_by(count, i => funding.repaid[i] - min(funding.set_off[i], taken[i]))

  for_shares = List.filled_by(count, i => {
    windfall[i] + reduction.lacking[i] - found[i] - reduction.from_inherited[i] - cut_for_shares[i]
  })

  spec whole = gifts.map(gift => Euros(gift.value))
  prove inherited.sum()
    == people.sum(person => person.inherited) - funding.from_inherited.sum() + windfall.sum()
  prove values.sum() == gifts.sum(gift => gift.value) - funding.from_gifts.sum()
  prove gifts.sum(gift => gift.value)
    == gifts.sum(gift => if gift.kind == :bequest { gift.value } else { 0 })
      + gifts.sum(gift => if gift.kind == :lifetime_gift { gift.value } else { 0 })
  prove inherited.sum() + values.sum() == mass_of(estate)
  prove every i in 0..count {
    cut_for_debts[i] + cut_for_shares[i] + held_by(i, gifts, reduction.sheltered)
      <= held_by(i, gifts, whole)
  } by {
    parts_fit(i, gifts, funding.from_gifts, reduction.from_gifts, reduction.sheltered, whole)
  }

  prove left_of(gifts, funding.from_gifts) == values
  prove if funding.from_gifts.sum() > 0 { inherited.sum() == 0 }
  prove if funding.from_gifts.sum() > 0 {
    every i in 0..count { inherited[i] == 0 }
  }

  prove every i in 0..count { cut_for_debts[i] >= 0 and cut_for_shares[i] >= 0 } by {
    holds_no_less_than_nothing(i, gifts, funding.from_gifts)
  }

  prove funding.from_gifts.sum() == max(bequeathed - max(net_of(estate), 0), 0)
  prove every i in 0..count {
    funding.from_found[i] == people[i].found
      or (funding.from_inherited[i] == 0 and cut_for_debts[i] == 0)
  } by {
    holds_no_more_than_all(i, gifts, funding.from_gifts)
  }

  prove every i in 0..count {
    cut_for_debts[i] == 0 or funding.from_inherited[i] == people[i].inherited
  }

  Apportionment {
    funding,
    mass: inherited.sum() + values.sum(),
    reduction,
    protected_lots,
    repayments,
    own_parts,
    for_debts,
    for_shares,
  }
}

// Shares an amount among the heirs, by what each inherits.
pub fn share_out(amount: Euros, estate: Estate) -> List<Euros> {
  require amount >= 0

  claim result.size == estate.people.size and result.sum() == amount
  claim every share in result { share >= 0 }
  claim every i, person in estate.people { person.inherited_parts > 0 or result[i] == 0 }

  amount.split_by_weights(estate.people.map(person => Int(person.inherited_parts)))
    else panic("the heirs' shares add up to the whole")
}

// If three parts of each gift fit in it, then they fit in what each person holds.
pub proof fn parts_fit(
  person: Int,
  gifts: [Gift],
  a: [Euros],
  b: [Euros],
  c: [Euros],
  whole: [Euros],
) {
  require a.size == gifts.size, b.size == gifts.size, c.size == gifts.size, whole.size == gifts.size
  require every i in 0..gifts.size { a[i] + b[i] + c[i] <= whole[i] }
  claim held_by(person, gifts, a) + held_by(person, gifts, b) + held_by(person, gifts, c)
    <= held_by(person, gifts, whole)
}

proof fn holds_no_less_than_nothing(person: Int, gifts: [Gift], amounts: [Euros]) {
  require every amount in amounts { amount >= 0 }
  claim held_by(person, gifts, amounts) >= 0
}

proof fn holds_no_more_than_all(person: Int, gifts: [Gift], amounts: [Euros]) {
  require amounts.size == gifts.size, every amount in amounts { amount >= 0 }
  claim held_by(person, gifts, amounts) <= amounts.sum()
}
