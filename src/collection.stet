// Decides what can be collected, and who goes short when someone can't pay.
part proofs/collection

import ./accounts {
  Account, all_missing, balance_of, bearable_by, borne_for_heirs, creditors_claims, due_to,
  due_to_outside_creditors, least_missing_in, lots_claims, most_missing_in, net_before_losses,
  outside_creditors_in, outside_creditors_total, protected_claims, rapport_claims, refund_claims,
  refund_in, room_of, stake_held, stake_in, surplus_claims, surpluses_left, unpaid_by, unpaid_in,
  unpaid_of_either, unpaid_of_rapport, unpaid_to_heirs, unreturned_in, whole_surplus,
  whole_surplus_due,
}
import ./losses {
  DuesLost, Losses, adds_up, falls_on_dues, falls_on_receipts, falls_on_repayments, falls_on_stakes,
  spread_missing, spread_the_rest, spread_unpaid_debts, spread_unpaid_to_heirs, still_due_after,
  surpluses_still_due,
}
import ./money { Euros }
import ./spreading {
  group_ignores_spare_room, less, members_total_rises, members_totals_add,
  spread_ignores_spare_room,
}

// Each list has an amount for each person.
pub data Collection {
  net: List<Euros>,            // what they now receive, or pay if it's negative
  uncollectible: List<Euros>,  // what they owe and can't pay
  shortfalls: List<Euros>,     // what they go without because others can't pay
  losses: Losses,              // the shortfalls, stage by stage
}

// Whether the shortfalls are what the four stages put on each person, and the rest of each balance
// is moved unless it's beyond their limit.
pub spec fn follows_the_stages(collection: Collection, accounts: [Account]) -> Bool {
  losses = collection.losses
  collection.net.size == accounts.size
    and collection.uncollectible.size == accounts.size
    and collection.shortfalls.size == accounts.size
    and falls_on_dues(losses.dues, accounts)
    and falls_on_stakes(losses.stakes, accounts, losses.dues)
    and falls_on_repayments(losses.repayments, accounts, losses.dues, losses.stakes)
    and falls_on_receipts(losses.receipts, accounts, losses.dues, losses.stakes, losses.repayments)
    and every i, account in accounts {
      collection.uncollectible[i] == unpaid_by(account)
        and collection.shortfalls[i]
          == losses.dues.in_all[i]
            + losses.stakes.in_all[i]
            + losses.repayments.in_all[i]
            + losses.receipts[i]
        and collection.net[i] == balance_of(account) + unpaid_by(account) - collection.shortfalls[i]
    }
}

// Whether the outside creditors, if they lose anything, pay out no more than they're paid.
pub spec fn spares_the_outside_creditors(collection: Collection, accounts: [Account]) -> Bool {
  collection.shortfalls.size == accounts.size
    and collection.net.size == accounts.size
    and (outside_creditors_total(accounts, collection.shortfalls) == 0
      or outside_creditors_total(accounts, collection.net) >= 0)
}

// Whether nobody pays more than they bear and the stake that they hold, less what they've already
// paid.
pub spec fn asks_no_more_than_is_at_stake(collection: Collection, accounts: [Account]) -> Bool {
  collection.net.size == accounts.size
    and collection.uncollectible.size == accounts.size
    and every i, account in accounts {
      max(-collection.net[i], 0) + collection.uncollectible[i] <= max(
        account.own_part + borne_for_heirs(account) + stake_held(account) + account.paid_already,
        0,
      )
    }
}

// Whether nobody goes without more than they were due, unless it's to bear what's missing out of a
// stake that they hold.
pub spec fn bounds_the_losses(collection: Collection, accounts: [Account]) -> Bool {
  shortfalls = collection.shortfalls
  shortfalls.size == accounts.size
    and (every i, account in accounts {
      0 <= shortfalls[i] <= due_to(account) + stake_held(account)
    })
    and range_list(0, accounts.size).sum(i => max(shortfalls[i] - due_to(accounts[i]), 0))
      <= all_missing(accounts)
}

// Whether the stakes bear all that's missing, unless everyone has lost theirs or pays their limit.
pub spec fn loses_stakes_first(collection: Collection, accounts: [Account]) -> Bool {
  shortfalls = collection.shortfalls
  shortfalls.size == accounts.size
    and collection.net.size == accounts.size
    and (range_list(0, accounts.size).sum(i => min(shortfalls[i], stake_in(accounts[i])))
        >= all_missing(accounts)
      or every i, account in accounts {
        shortfalls[i] >= stake_in(account) or -collection.net[i] == account.limit
      })
}

// Whether the refunds bear all that isn't returned, unless all who receive anything have lost
// theirs or are outside creditors.
pub spec fn loses_refunds_first(collection: Collection, accounts: [Account]) -> Bool {
  shortfalls = collection.shortfalls
  shortfalls.size == accounts.size
    and collection.net.size == accounts.size
    and (range_list(0, accounts.size).sum(i => min(shortfalls[i], refund_in(accounts[i])))
        >= accounts.sum(account => unreturned_in(account))
      or every i, account in accounts {
        shortfalls[i] >= refund_in(account) or collection.net[i] <= 0 or account.is_outside_creditor
      })
}

// Whether a protected share goes short only once all who still receive anything have lost the
// surplus and the rapport that they were due.
pub spec fn loses_surpluses_first(collection: Collection, accounts: [Account]) -> Bool {
  shortfalls = collection.shortfalls
  shortfalls.size == accounts.size
    and collection.net.size == accounts.size
    and every i, heir in accounts {
      unprotected = whole_surplus(heir) + heir.repayment + refund_in(heir)
      every j, other in accounts {
        if shortfalls[i] > unprotected and collection.net[j] > 0 {
          shortfalls[j] >= whole_surplus_due(other)
        }
      }
    }
}

// Everyone pays up to their limit, and what's unpaid is lost in four stages (see NOTES.md).
pub fn collect(accounts: [Account]) -> Collection {
  proved require accounts.sum(account => balance_of(account)) == 0

  claim result.net.size == accounts.size and result.uncollectible.size == accounts.size
  claim result.shortfalls.size == accounts.size

  claim result.net.sum() == 0
  claim every i in 0..accounts.size { -result.net[i] <= accounts[i].limit }

  // Every cent of a balance is either moved or shown, and nothing is written off that can be paid.
  claim every i in 0..accounts.size {
    result.net[i] == balance_of(accounts[i]) + result.uncollectible[i] - result.shortfalls[i]
  }

  claim every i in 0..accounts.size {
    result.uncollectible[i] == max(-balance_of(accounts[i]) - accounts[i].limit, 0)
  }

  claim result.shortfalls.sum() == result.uncollectible.sum()

  // Nobody is made to bear another's default on top of their own.
  claim every i in 0..accounts.size { result.shortfalls[i] == 0 or result.uncollectible[i] == 0 }

  claim asks_no_more_than_is_at_stake(result, accounts)
  claim bounds_the_losses(result, accounts)
  claim loses_surpluses_first(result, accounts)
  claim loses_stakes_first(result, accounts)
  claim loses_refunds_first(result, accounts)
  claim spares_the_outside_creditors(result, accounts)
  claim outside_creditors_total(accounts, result.shortfalls)
    <= max(due_to_outside_creditors(accounts), 0)

  // Each loss falls in the order and the proportions that losses.stet spells out.
  claim follows_the_stages(result, accounts)

  unpaid = unpaid_in(accounts)

  // 1. What's unpaid to the heirs falls on what they're due, and on a protected share last.
  dues = spread_unpaid_to_heirs(unpaid, accounts)

  // 2. What's missing from the surfaced assets falls on the surpluses, and then the protected lots.
  stakes = spread_missing(unpaid, accounts, dues)

  // 3. What the heirs haven't borne falls on the creditors, with all else that's unpaid of the
  //    debts.
  repayments = spread_unpaid_debts(unpaid, accounts, dues, stakes)

  // 4. The rest comes off what people have still to receive, starting with the refunds.
  receipts = spread_the_rest(accounts, dues, stakes, repayments)

  collection = collection_after(Losses { dues, stakes, repayments, receipts }, accounts)
  proof stages_keep_the_rules(collection, accounts)
  collection
}

fn collection_after(take losses: Losses, accounts: [Account]) -> Collection {
  uncollectible = accounts.map(account => account.unpaid())
  shortfalls = List.filled_by(accounts.size, i => {
    losses.dues.in_all[i]
      + losses.stakes.in_all[i]
      + losses.repayments.in_all[i]
      + losses.receipts[i]
  })

  net = List.filled_by(accounts.size, i => accounts[i].balance() + uncollectible[i] - shortfalls[i])
  Collection { net, uncollectible, shortfalls, losses }
}
