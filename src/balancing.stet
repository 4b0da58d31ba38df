// Runs an estate through the rules in turn: debts, protected shares, collection and transfers.
import ./collection { Account, Collection, balance_of, collect, due_to }
import ./debts { Funding, fund }
import ./estate { Estate, Gift, Person, held_by }
import ./money { Amount, Euros }
import ./reduction { Reduction, advanced_to, reduce, sheltered_part }
import ./transfers { Transfer, pair_up, sent_by, sent_to }

pub data Outcome {
  funding: Funding,
  mass: Euros,  // what's left after the debts, with the lifetime gifts added back
  reduction: Reduction,
  received: List<Euros>,  // for each person, the value that they've had so far
  accounts: List<Account>,
  collection: Collection,
  transfers: List<Transfer>,
}

pub spec fn received_by(i: Int, estate: Estate) -> Euros {
  person = estate.people.get(i) else return 0
  person.inherited
    + person.found
    + person.paid_already
    + held_by(i, estate.gifts, estate.gifts.map(gift => Euros(gift.value)))
}

// Debts can exhaust what the deceased left, but they aren't set against the lifetime gifts.
pub spec fn mass_of(estate: Estate) -> Euros {
  left_at_death = estate.people.sum(person => person.inherited)
    + estate.people.sum(person => person.found)
    + estate.gifts.sum(gift => if gift.kind == :bequest { gift.value } else { 0 })
  max(left_at_death - estate.people.sum(person => person.owed), 0)
    + estate.gifts.sum(gift => if gift.kind == :lifetime_gift { gift.value } else { 0 })
}

// What's left of each gift after its cut.
pub spec fn left_of(gifts: [Gift], cuts: [Euros]) -> [Euros] {
  range_list(0, gifts.size).map(i => gifts[i].value - (cuts.get(i) else 0))
}

// All that's cut from the gifts that a person holds.
pub spec fn cut_from(i: Int, estate: Estate, outcome: Outcome) -> Euros {
  held_by(i, estate.gifts, outcome.funding.from_gifts)
    + held_by(i, estate.gifts, outcome.reduction.from_gifts)
}

pub fn balance(estate: Estate) -> Outcome {
  spec people = estate.people
  spec gifts = estate.gifts
  spec collection = result.collection

  claim result.received.size == people.size and collection.transfers.size == people.size
  claim collection.uncollectible.size == people.size and collection.shortfalls.size == people.size

  claim result.mass == mass_of(estate)
  claim every i in 0..people.size {
    result.reduction.protected[i].units
      == mass_of(estate).units * people[i].protected_parts / estate.parts
  }

  // No gift is cut by more than it's worth.
  claim every i in 0..gifts.size {
    result.funding.from_gifts[i] + result.reduction.from_gifts[i] <= gifts[i].value
  }

  // All that's sheltered is what an heir's advances make up of their protected share.
  spec after_debts = left_of(gifts, result.funding.from_gifts)
  claim result.reduction.sheltered.size == gifts.size
  claim every i in 0..gifts.size {
    result.reduction.sheltered[i]
      == sheltered_part(i, result.reduction.protected[gifts[i].holder], gifts, after_debts)
  }

  // After the debts, the gifts lose just their excess over the disposable portion, and in order.
  spec cuts = result.reduction.from_gifts
  spec exposed = gifts.sum(gift => gift.value)
    - result.funding.from_gifts.sum()
    - result.reduction.sheltered.sum()
  claim cuts.sum() == max(exposed - (mass_of(estate) - result.reduction.protected.sum()), 0)
  claim every i in 0..gifts.size {
    every j in 0..gifts.size {
      if gifts[i].rank < gifts[j].rank and cuts[j] > 0 {
        result.funding.from_gifts[i] + cuts[i] + result.reduction.sheltered[i] == gifts[i].value
      }
    }
  }

  // A cut is borne by the gift's holder. Beyond that, a person gives up at most their lots and the
  // assets that they hold, and is due their repayment and what their advances leave of their share.
  // If any gift is cut, that's exactly their position.
  claim result.accounts.size == people.size
  claim every i in 0..people.size {
    position = result.accounts[i].for_debts + result.accounts[i].for_shares
    least = result.funding.repaid[i]
      + max(result.reduction.protected[i] - advanced_to(i, gifts, after_debts), 0)
      - people[i].inherited
      - people[i].found
      - cut_from(i, estate, result)
    if result.funding.from_gifts.sum() + cuts.sum() > 0 {
      position == least
    } else {
      position >= least
    }
  }

  // What a person pays or receives is their position, apart from what's shown as not collected.
  claim every i in 0..people.size {
    result.accounts[i].paid_already == people[i].paid_already
      and collection.transfers[i]
        == balance_of(result.accounts[i]) + collection.uncollectible[i] - collection.shortfalls[i]
  }

  // So nobody is charged for the part of a gift that's shown as uncut, even if others can't pay.
  claim every i in 0..people.size {
    sent_by(i, result.transfers) + collection.uncollectible[i] <= max(
      people[i].inherited + people[i].found + people[i].paid_already + cut_from(i, estate, result),
      0,
    )
  }

  // Nobody returns more than they received, or more than they can pay.
  claim every i in 0..people.size { result.received[i] == received_by(i, estate) }
  claim every i in 0..people.size {
    sent_by(i, result.transfers) <= max(received_by(i, estate), 0)
  }

  claim every i in 0..people.size {
    if people[i].can_pay is some(most) { sent_by(i, result.transfers) <= most }
  }

  // The transfers give each person exactly their amount, and what's paid is what's received.
  claim every i in 0..people.size {
    sent_by(i, result.transfers) == max(-collection.transfers[i], 0)
      and sent_to(i, result.transfers) == max(collection.transfers[i], 0)
  }

  claim collection.transfers.sum() == 0
  claim result.transfers.sum(transfer => transfer.amount)
    == collection.transfers.sum(net => max(net, 0))

  // Everyone ends up with their protected share and what the estate can repay them, apart from a
  // shortfall that's shown.
  claim every i in 0..people.size {
    received_by(i, estate) + collection.transfers[i] + collection.shortfalls[i]
      >= result.reduction.protected[i] + result.funding.repaid[i]
  }

  // There's a shortfall only as far as someone who pays all that they can still owes more.
  claim collection.shortfalls.sum() == collection.uncollectible.sum()
  claim every i in 0..people.size {
    if collection.uncollectible[i] != 0 {
      people[i].can_pay is some(most) and sent_by(i, result.transfers) == most
    }
  }

  // It falls only on someone who was due money, and by no more than they were due.
  claim every i in 0..people.size { 0 <= collection.shortfalls[i] <= due_to(result.accounts[i]) }

  count = estate.people.size
  funding = fund(estate)
  found = List.filled_by(count, i => estate.people[i].found - funding.from_found[i])
  windfall = share_out(found.sum(), estate)
  inherited = List.filled_by(count, i => {
    estate.people[i].inherited - funding.from_inherited[i] + windfall[i]
  })

  values = List.filled_by(estate.gifts.size, i => estate.gifts[i].value - funding.from_gifts[i])
  reduction = reduce(estate, inherited, values)

  gifts_held = estate.by_holder(estate.gifts.map(gift => Euros(gift.value)))
  cut_for_debts = estate.by_holder(funding.from_gifts)
  cut_for_shares = estate.by_holder(reduction.from_gifts)
  received = List.filled_by(count, i => {
    person = estate.people[i]
    person.inherited + person.found + person.paid_already + gifts_held[i]
  })

  accounts = List.filled_by(count, i => Account {
    for_debts: funding.repaid[i]
      - funding.from_found[i]
      - funding.from_inherited[i]
      - cut_for_debts[i],
    for_shares: windfall[i]
      + reduction.missing[i]
      - found[i]
      - reduction.from_inherited[i]
      - cut_for_shares[i],
    paid_already: estate.people[i].paid_already,
    limit: limit_of(estate.people[i], received[i]),
  })

  prove found.sum() == people.sum(person => person.found) - funding.from_found.sum()
  prove inherited.sum()
    == people.sum(person => person.inherited) - funding.from_inherited.sum() + windfall.sum()
  prove values.sum() == gifts.sum(gift => gift.value) - funding.from_gifts.sum()
  prove gifts.sum(gift => gift.value)
    == gifts.sum(gift => if gift.kind == :bequest { gift.value } else { 0 })
      + gifts.sum(gift => if gift.kind == :lifetime_gift { gift.value } else { 0 })
  prove inherited.sum() + values.sum() == mass_of(estate)
  prove accounts.sum(account => account.for_debts) == 0
  prove accounts.sum(account => account.for_shares) == 0
  prove accounts.sum(account => account.paid_already) == 0
  prove every i in 0..count {
    cut_for_debts[i] + cut_for_shares[i] + held_by(i, gifts, reduction.sheltered) <= gifts_held[i]
  } by {
    parts_fit(
      i,
      gifts,
      funding.from_gifts,
      reduction.from_gifts,
      reduction.sheltered,
      gifts.map(gift => Euros(gift.value)),
    )
  }

  prove every i in 0..count {
    received[i] + balance_of(accounts[i]) >= reduction.protected[i] + funding.repaid[i]
  }

  prove left_of(gifts, funding.from_gifts) == values
  prove if funding.from_gifts.sum() > 0 { inherited.sum() == 0 }
  prove if funding.from_gifts.sum() > 0 {
    every i in 0..count { inherited[i] == 0 }
  }

  prove every i in 0..count { cut_for_debts[i] >= 0 and cut_for_shares[i] >= 0 } by {
    holds_no_less_than_nothing(i, gifts, funding.from_gifts)
    holds_no_less_than_nothing(i, gifts, reduction.from_gifts)
  }

  prove every i in 0..count {
    max(-accounts[i].for_debts, 0) + max(-accounts[i].for_shares, 0)
      <= people[i].inherited + people[i].found + cut_for_debts[i] + cut_for_shares[i]
  }

  collected = collect(accounts)
  Outcome {
    funding,
    mass: inherited.sum() + values.sum(),
    reduction,
    received,
    accounts,
    transfers: pair_up(collected.transfers),
    collection: collected,
  }
}

// Shares what's left of the assets that surfaced among the heirs.
fn share_out(amount: Euros, estate: Estate) -> List<Euros> {
  require amount >= 0

  claim result.size == estate.people.size and result.sum() == amount
  claim every share in result { share >= 0 }

  amount.split_by_weights(estate.people.map(person => Int(person.inherited_parts)))
    else panic("the heirs' shares add up to the whole")
}

fn limit_of(person: Person, received: Euros) -> Amount {
  most = max(received, 0)
  if person.can_pay is some(means) { min(means, most) } else { most }
}

// If three parts of each gift fit in it, then they fit in what each person holds.
proof fn parts_fit(person: Int, gifts: [Gift], a: [Euros], b: [Euros], c: [Euros], whole: [Euros]) {
  require a.size == gifts.size, b.size == gifts.size, c.size == gifts.size, whole.size == gifts.size
  require every i in 0..gifts.size { a[i] + b[i] + c[i] <= whole[i] }
  claim held_by(person, gifts, a) + held_by(person, gifts, b) + held_by(person, gifts, c)
    <= held_by(person, gifts, whole)
}

proof fn holds_no_less_than_nothing(person: Int, gifts: [Gift], amounts: [Euros]) {
  require every amount in amounts { amount >= 0 }
  claim held_by(person, gifts, amounts) >= 0
}
