// Runs an estate through the rules in turn: debts, protected shares, rapport, collection and
// transfers.
import ./accounts { Account, balance_of, balances_add_up, for_debts_in }
import ./apportionment { Apportionment, apportion, cut_from, property_of }
import ./collection {
  Collection, bounds_the_losses, collect, collecting_again_moves_nothing, is_account_after,
  loses_refunds_first, loses_stakes_first, loses_surpluses_first, spares_the_outside_creditors,
}
import ./estate { Estate, Purse }
import ./money { Amount, Euros }
import ./rapport { Rapport, advances_are_kept, share_advances }
import ./transfers { Transfer, pair_up, sent_by, sent_to }

pub data Outcome {
  apportionment: Apportionment,
  rapport: Rapport,
  received: List<Euros>,  // for each person, the value that they've had so far
  accounts: List<Account>,
  collection: Collection,
  transfers: List<Transfer>,
}

// `purses` has one for each person.
pub fn balance(estate: Estate, purses: [Purse]) -> Outcome {
  spec people = estate.people
  spec apportioned = result.apportionment
  spec collection = result.collection

  require purses.size == estate.people.size, purses.sum(purse => purse.paid_already) == 0

  claim result.received.size == people.size and collection.net.size == people.size
  claim collection.uncollectible.size == people.size and collection.shortfalls.size == people.size
  claim result.accounts.size == people.size

  // The cuts and the positions are those that `apportion` claims, whatever is in the purses.
  claim apportioned == apportion(estate)
  claim result.rapport == share_advances(estate, apportioned)

  // What a person pays or receives is their position, apart from what's shown as not collected.
  claim every i in 0..people.size {
    for_debts_in(result.accounts[i]) == apportioned.for_debts[i]
      and result.accounts[i].for_shares == apportioned.for_shares[i]
      and result.accounts[i].for_rapport == result.rapport.for_rapport[i]
      and result.accounts[i].surplus
        == max(apportioned.reduction.surplus[i] - max(-result.rapport.for_rapport[i], 0), 0)
      and result.accounts[i].protected_lots == apportioned.protected_lots[i]
      and result.accounts[i].from_found == apportioned.funding.from_found[i]
      and result.accounts[i].repayment == apportioned.repayments[i]
      and result.accounts[i].own_part == apportioned.own_parts[i]
      and result.accounts[i].paid_already == purses[i].paid_already
      and result.accounts[i].paid_to_creditors == purses[i].paid_to_creditors
      and collection.net[i]
        == balance_of(result.accounts[i]) + collection.uncollectible[i] - collection.shortfalls[i]
  }

  // So nobody is charged for the part of a gift that's shown as uncut, beyond the rapport that they
  // owe, even if others can't pay.
  claim every i in 0..people.size {
    sent_by(i, result.transfers) + collection.uncollectible[i] <= max(
      people[i].inherited
        + people[i].found
        + purses[i].paid_already
        + cut_from(i, estate, apportioned)
        + max(-result.rapport.for_rapport[i], 0),
      0,
    )
  }

  // Nobody returns more than they received, or more than they can pay.
  claim every i in 0..people.size {
    result.received[i]
      == property_of(i, estate) - apportioned.funding.set_off[i] + purses[i].paid_already
  }

  claim every i in 0..people.size { sent_by(i, result.transfers) <= max(result.received[i], 0) }

  claim every i in 0..people.size {
    if purses[i].can_pay is some(most) { sent_by(i, result.transfers) <= most }
  }

  // The transfers give each person exactly their amount, and what's paid is what's received.
  claim every i in 0..people.size {
    sent_by(i, result.transfers) == max(-collection.net[i], 0)
      and sent_to(i, result.transfers) == max(collection.net[i], 0)
  }

  claim every transfer in result.transfers { transfer.amount > 0 }
  claim collection.net.sum() == 0
  claim result.transfers.sum(transfer => transfer.amount) == collection.net.sum(net => max(net, 0))

  // Everyone ends up with their protected share and what the estate can repay them, apart from a
  // shortfall that's shown.
  claim every i in 0..people.size {
    property_of(i, estate) + purses[i].paid_already + collection.net[i] + collection.shortfalls[i]
      >= apportioned.reduction.protected[i] + apportioned.funding.repaid[i]
  }

  // There's a shortfall only as far as someone who pays all that they can still owes more.
  claim collection.shortfalls.sum() == collection.uncollectible.sum()
  claim every amount in collection.uncollectible { amount >= 0 }
  claim every i in 0..people.size {
    if collection.uncollectible[i] != 0 {
      purses[i].can_pay is some(most) and sent_by(i, result.transfers) == most
    }
  }

  // Who bears it is as `collect` claims.
  claim bounds_the_losses(collection, result.accounts)
  claim loses_surpluses_first(collection, result.accounts)
  claim loses_stakes_first(collection, result.accounts)
  claim loses_refunds_first(collection, result.accounts)
  claim spares_the_outside_creditors(collection, result.accounts)
  claim every i in 0..people.size {
    result.accounts[i].limit == limit_of(purses[i], result.received[i])
      and result.accounts[i].is_outside_creditor == people[i].is_outside_creditor
  }

  claim result.accounts.sum(account => balance_of(account)) == 0
  claim collection == collect(result.accounts)

  apportionment = apportion(estate)
  rapport = share_advances(estate, apportionment)
  proof advances_are_kept(estate)
  gifts_held = estate.by_holder(estate.gifts.map(gift => Euros(gift.value)))
  received = List.filled_by(purses.size, i => {
    held = estate.people[i].inherited + estate.people[i].found + gifts_held[i]
    held - apportionment.funding.set_off[i] + purses[i].paid_already
  })

  accounts = List.filled_by(purses.size, i => Account {
    repayment: apportionment.repayments[i],
    own_part: apportionment.own_parts[i],
    for_shares: apportionment.for_shares[i],
    for_rapport: rapport.for_rapport[i],
    surplus: max(apportionment.reduction.surplus[i] - max(-rapport.for_rapport[i], 0), 0),
    protected_lots: apportionment.protected_lots[i],
    from_found: apportionment.funding.from_found[i],
    is_outside_creditor: estate.people[i].is_outside_creditor,
    paid_already: purses[i].paid_already,
    paid_to_creditors: purses[i].paid_to_creditors,
    limit: limit_of(purses[i], received[i]),
  })

  prove accounts.map(account => for_debts_in(account)) == apportionment.for_debts
  prove accounts.sum(account => for_debts_in(account)) == 0
  prove accounts.sum(account => account.for_shares) == 0
  prove accounts.sum(account => account.for_rapport) == 0
  prove accounts.sum(account => account.paid_already) == 0
  proof balances_add_up(accounts)
  collected = collect(accounts)
  Outcome {
    apportionment,
    rapport,
    received,
    accounts,
    transfers: pair_up(collected.net),
    collection: collected,
  }
}

fn limit_of(purse: Purse, received: Euros) -> Amount {
  most = max(received, 0)
  if purse.can_pay is some(means) { min(means, most) } else { most }
}

// Whether `later` is what someone can pay once they've received `amount`, or paid it if that's
// negative. What they paid comes off, and any part of what they received may be added.
pub spec fn is_means_after(amount: Euros, can_pay: Amount?, later: Amount?) -> Bool {
  most = can_pay else return later is none
  later is some(left) and min(amount, 0) <= left - most <= amount
}

pub spec fn are_purses_after(net: [Euros], purses: [Purse], later: [Purse]) -> Bool {
  purses.size == net.size and later.size == net.size and every i, amount in net {
    later[i].paid_already == purses[i].paid_already + amount
      and is_means_after(amount, purses[i].can_pay, later[i].can_pay)
  }
}

// Once the transfers are recorded, balancing again proposes none and shows the same losses.
pub proof fn balancing_again_moves_nothing(estate: Estate, purses: [Purse], later: [Purse]) {
  require purses.size == estate.people.size, purses.sum(purse => purse.paid_already) == 0
  require later.size == estate.people.size, later.sum(purse => purse.paid_already) == 0
  require balance(estate, purses) returns _, balance(estate, later) returns _

  spec first = balance(estate, purses)
  spec second = balance(estate, later)

  require are_purses_after(first.collection.net, purses, later)

  claim second.transfers.is_empty()
  claim second.collection.uncollectible == first.collection.uncollectible
  claim second.collection.shortfalls == first.collection.shortfalls

  // Both calls of `collect` return, since `balance` made them.
  prove collect(first.accounts) returns _ and collect(second.accounts) returns _

  prove every i in 0..estate.people.size {
    is_account_after(first.collection.net[i], first.accounts[i], second.accounts[i])
  }

  collecting_again_moves_nothing(first.accounts, second.accounts)
  prove second.transfers.sum(transfer => transfer.amount) == 0
}
