// Decides what can be collected, and who goes short when someone can't pay.
part proofs/collection

import ./accounts {
  Account, Unpaid, all_missing, balance_of, bearable_by, borne_for_heirs, creditors_claims, due_to,
  due_to_outside_creditors, heirs_dues, least_missing_in, lots_claims, most_missing_in,
  outside_creditors_in, outside_creditors_total, protected_claims, rapport_claims, refund_in,
  room_of, stake_held, stake_in, surplus_claims, surpluses_left, total_missing, unpaid_by,
  unpaid_in, unpaid_of_either, unpaid_of_rapport, unpaid_to_heirs, unreturned_in, whole_surplus,
  whole_surplus_due,
}
import ./money { Euros }
import ./spreading {
  group_ignores_spare_room, is_room_within, is_spread, less, members_total, members_total_rises,
  only, room_within, spread_ignores_spare_room, spread_loss, take_within,
}
import ./surpluses {
  SurplusLosses, is_spread_over_surpluses, surpluses_ignore_spare_room, spread_over_surpluses,
}

// Each list has an amount for each person.
pub data Collection {
  net: List<Euros>,            // what they now receive, or pay if it's negative
  uncollectible: List<Euros>,  // what they owe and can't pay
  shortfalls: List<Euros>,     // what they go without because others can't pay

  // These are parts of the shortfalls, by what they fall on.
  on_surplus: SurplusLosses,     // a surplus or rapport that's due
  on_protected: List<Euros>,     // a protected share that's due
  on_surplus_left: List<Euros>,  // the rest of a surplus, held or due, for what's missing
  on_lots: List<Euros>,          // protected lots, for what's missing
  on_creditors: List<Euros>,     // what's due to a creditor

  creditors_room: List<Euros>,  // the most that could have fallen on each of them as a creditor
}

// Whether the outside creditors, if they lose anything, pay out no more than they're paid.
pub spec fn spares_the_outside_creditors(collection: Collection, accounts: [Account]) -> Bool {
  collection.shortfalls.size == accounts.size
    and collection.net.size == accounts.size
    and (outside_creditors_total(accounts, collection.shortfalls) == 0
      or outside_creditors_total(accounts, collection.net) >= 0)
}

// Whether nobody goes without more than they were due, unless it's to bear what's missing out of a
// stake that they hold.
pub spec fn bounds_the_losses(collection: Collection, accounts: [Account]) -> Bool {
  shortfalls = collection.shortfalls
  shortfalls.size == accounts.size
    and (every i, account in accounts {
      0 <= shortfalls[i] <= due_to(account) + stake_held(account)
    })
    and range_list(0, accounts.size).sum(i => max(shortfalls[i] - due_to(accounts[i]), 0))
      <= all_missing(accounts)
}

// Whether the stakes bear all that's missing, unless everyone has lost theirs or pays their limit.
pub spec fn loses_stakes_first(collection: Collection, accounts: [Account]) -> Bool {
  shortfalls = collection.shortfalls
  shortfalls.size == accounts.size
    and collection.net.size == accounts.size
    and (range_list(0, accounts.size).sum(i => min(shortfalls[i], stake_in(accounts[i])))
        >= all_missing(accounts)
      or every i, account in accounts {
        shortfalls[i] >= stake_in(account) or -collection.net[i] == account.limit
      })
}

// Whether the refunds bear all that isn't returned, unless all who receive anything have lost
// theirs or are outside creditors.
pub spec fn loses_refunds_first(collection: Collection, accounts: [Account]) -> Bool {
  shortfalls = collection.shortfalls
  shortfalls.size == accounts.size
    and collection.net.size == accounts.size
    and (range_list(0, accounts.size).sum(i => min(shortfalls[i], refund_in(accounts[i])))
        >= accounts.sum(account => unreturned_in(account))
      or every i, account in accounts {
        shortfalls[i] >= refund_in(account) or collection.net[i] <= 0 or account.is_outside_creditor
      })
}

// Whether a protected share goes short only once all who still receive anything have lost the
// surplus and the rapport that they were due.
pub spec fn loses_surpluses_first(collection: Collection, accounts: [Account]) -> Bool {
  shortfalls = collection.shortfalls
  shortfalls.size == accounts.size
    and collection.net.size == accounts.size
    and every i, heir in accounts {
      unprotected = whole_surplus(heir) + heir.repayment + refund_in(heir)
      every j, other in accounts {
        if shortfalls[i] > unprotected and collection.net[j] > 0 {
          shortfalls[j] >= whole_surplus_due(other)
        }
      }
    }
}

// Someone who can't pay everything pays toward the debts, then the shares, and rapport last. What
// they leave unpaid is lost pro rata by those it was meant for: the heirs, the creditors, or
// whoever is due a refund. The heirs lose their surpluses, and then their rapport, before any of
// them loses part of a protected share.
//
// But what a surfaced asset should have paid toward the debts, and doesn't, is *missing*, even if
// that's because a share or rapport never comes to its holder. The heirs bear it before the
// creditors do, even out of what they already hold.
//
// Creditors share a loss by their repayments, but the outside creditors together lose no more than
// they still have to receive.
pub fn collect(accounts: [Account]) -> Collection {
  proved require accounts.sum(account => balance_of(account)) == 0

  claim result.net.size == accounts.size and result.uncollectible.size == accounts.size
  claim result.shortfalls.size == accounts.size

  claim result.net.sum() == 0
  claim every i in 0..accounts.size { -result.net[i] <= accounts[i].limit }

  // Every cent of a balance is either moved or shown, and nothing is written off that can be paid.
  claim every i in 0..accounts.size {
    result.net[i] == balance_of(accounts[i]) + result.uncollectible[i] - result.shortfalls[i]
  }

  claim every i in 0..accounts.size {
    result.uncollectible[i] == max(-balance_of(accounts[i]) - accounts[i].limit, 0)
  }

  claim result.shortfalls.sum() == result.uncollectible.sum()

  // Nobody is made to bear another's default on top of their own.
  claim every i in 0..accounts.size { result.shortfalls[i] == 0 or result.uncollectible[i] == 0 }

  claim bounds_the_losses(result, accounts)
  claim loses_surpluses_first(result, accounts)
  claim loses_stakes_first(result, accounts)
  claim loses_refunds_first(result, accounts)
  claim spares_the_outside_creditors(result, accounts)
  claim outside_creditors_total(accounts, result.shortfalls)
    <= max(due_to_outside_creditors(accounts), 0)

  // Unpaid rapport falls pro rata on the rapport that's due. The rest of what's unpaid to the heirs
  // falls on the surpluses, then on the rest of the rapport, and then on the protected shares.
  // What's missing falls on what's left of the surpluses, and then on the protected lots. What the
  // heirs can't bear falls on the creditors, with what else is unpaid of the debts. Any other loss
  // only shrinks what someone receives.
  spec surpluses = result.on_surplus.in_all
  spec shares = result.on_protected
  spec left = result.on_surplus_left
  spec lots = result.on_lots
  spec creditors = result.on_creditors
  spec room_after_shares = less(less(room_of(accounts), surpluses), shares)
  claim surpluses.size == accounts.size and shares.size == accounts.size
  claim left.size == accounts.size and lots.size == accounts.size
  claim creditors.size == accounts.size
  claim is_spread_over_surpluses(
    result.on_surplus,
    unpaid_to_heirs(accounts),
    unpaid_of_rapport(accounts),
    rapport_claims(accounts),
    surplus_claims(accounts),
    room_of(accounts),
  )
  claim is_spread(
    shares,
    unpaid_to_heirs(accounts) - surpluses.sum(),
    protected_claims(accounts),
    less(room_of(accounts), surpluses),
  )
  claim surpluses.sum() + shares.sum() == unpaid_to_heirs(accounts)
    or every i, account in accounts { surpluses[i] + shares[i] == bearable_by(account) }
  claim every i, account in accounts { surpluses[i] + shares[i] <= bearable_by(account) }
  claim is_spread(
    left,
    all_missing(accounts),
    surpluses_left(accounts, surpluses),
    room_after_shares,
  )
  claim is_spread(
    lots,
    all_missing(accounts) - left.sum(),
    lots_claims(accounts),
    less(room_after_shares, left),
  )
  claim is_spread(
    creditors,
    unpaid_of_either(accounts) - surpluses.sum() - shares.sum() - left.sum() - lots.sum(),
    creditors_claims(accounts),
    result.creditors_room,
  )
  claim is_room_within(
    result.creditors_room,
    max(due_to_outside_creditors(accounts), 0),
    outside_creditors_in(accounts),
    creditors_claims(accounts),
    less(less(room_after_shares, left), lots),
  )
  claim every i in 0..accounts.size {
    other = result.shortfalls[i] - surpluses[i] - shares[i] - left[i] - lots[i] - creditors[i]
    surpluses[i] >= 0
      and shares[i] >= 0
      and left[i] >= 0
      and lots[i] >= 0
      and creditors[i] >= 0
      and (other == 0 or (other > 0 and result.net[i] >= 0))
  }

  // Nobody pays more than they bear and the stake that they hold, less what they've already paid.
  claim every i, account in accounts {
    max(-result.net[i], 0) + result.uncollectible[i] <= max(
      account.own_part + borne_for_heirs(account) + stake_held(account) + account.paid_already,
      0,
    )
  }

  count = accounts.size
  uncollectible = accounts.map(account => account.unpaid())
  due = List.filled_by(count, i => accounts[i].balance() + uncollectible[i])
  prove due.sum() == accounts.sum(account => balance_of(account)) + uncollectible.sum()

  // An heir may have to pass on to a creditor what's due to them. If it doesn't come, they pay from
  // their own pocket as far as they can, and the rest of their loss falls on the others.
  room = List.filled_by(count, i => due[i] + accounts[i].limit)
  unpaid = unpaid_in(accounts)
  (surplus_losses, on_protected) = spread_over_dues(unpaid, accounts, room)
  on_surplus = surplus_losses.in_all

  // What's missing comes next, and reaches what the heirs already hold. From here on, what's left
  // of the rapport that's due counts as a surplus that's due.
  missing = total_missing(accounts, unpaid)
  surplus_left =
    List.filled_by(count, i => accounts[i].surplus + accounts[i].rapport_due() - on_surplus[i])
  protected_lots = accounts.map(account => Euros(account.protected_lots))
  room_for_missing = List.filled_by(count, i => room[i] - on_surplus[i] - on_protected[i])
  prove surplus_left == surpluses_left(accounts, on_surplus)
    and protected_lots == lots_claims(accounts)
  (on_surplus_left, on_lots) =
    spread_over_heirs(missing, surplus_left, protected_lots, room_for_missing)

  on_heirs =
    List.filled_by(count, i => on_surplus[i] + on_protected[i] + on_surplus_left[i] + on_lots[i])
  prove on_heirs.sum()
    == on_surplus.sum() + on_protected.sum() + on_surplus_left.sum() + on_lots.sum()
  room_left = List.filled_by(count, i => room[i] - on_heirs[i])

  // One outside creditor may give some back to share a loss with another, but with nobody else.
  outside_creditors = accounts.map(account => account.is_outside_creditor)
  owed = accounts.map(account => account.repayment)
  outside_creditors_due = members_total(outside_creditors, due)
  creditors_room = room_within(max(outside_creditors_due, 0), outside_creditors, owed, room_left)
  on_creditors = spread_loss(unpaid.of_either - on_heirs.sum(), owed, creditors_room)

  prove due == accounts.map(account => balance_of(account) + unpaid_by(account))
  prove outside_creditors == outside_creditors_in(accounts) and owed == creditors_claims(accounts)
  prove outside_creditors_due == due_to_outside_creditors(accounts)
  prove room == room_of(accounts) and room_for_missing == less(less(room, on_surplus), on_protected)
  prove room_left == less(less(room_for_missing, on_surplus_left), on_lots)

  still_due = List.filled_by(count, i => due[i] - on_heirs[i] - on_creditors[i])
  prove still_due.sum() == uncollectible.sum() - on_heirs.sum() - on_creditors.sum()
  refunds = accounts.map(account => account.refund())
  on_the_rest = spread_the_rest(
    still_due,
    outside_creditors,
    refunds,
    List.filled_by(count, i => {
      max(
        accounts[i].surplus_due() + accounts[i].rapport_due() - on_surplus[i] - on_surplus_left[i],
        0,
      )
    }),
    List.filled_by(count, i => accounts[i].other_dues() - on_protected[i] - on_creditors[i]),
  )

  prove every i in 0..count {
    every j in 0..count {
      beyond_refund = on_the_rest[i] - refunds[i]
      if on_surplus[i] + on_surplus_left[i] + beyond_refund > whole_surplus(accounts[i])
          and on_the_rest[j] < still_due[j] {
        on_surplus[j] + on_surplus_left[j] + on_the_rest[j]
          >= accounts[j].surplus_due() + accounts[j].rapport_due()
      }
    }
  }

  prove on_surplus_left.sum() + on_lots.sum() == missing or every i, account in accounts {
    on_heirs[i] >= stake_in(account) or still_due[i] - on_the_rest[i] == -account.limit
  }

  shortfalls = List.filled_by(count, i => on_heirs[i] + on_creditors[i] + on_the_rest[i])
  proof stakes_bear_what_is_taken(shortfalls, on_surplus_left, on_lots, accounts)
  proof refunds_bear_the_rest(shortfalls, on_the_rest, refunds, accounts)
  prove uncollectible.sum() == accounts.sum(account => unpaid_by(account))
  prove on_the_rest.sum() >= uncollectible.sum() - unpaid_of_either(accounts)
  prove on_the_rest.sum() >= accounts.sum(account => unreturned_in(account))
  net = List.filled_by(count, i => still_due[i] - on_the_rest[i])
  proof outside_creditors_lose_only_their_due(
    outside_creditors, due, creditors_room, on_creditors, still_due, on_the_rest, shortfalls, net,
  )
  Collection {
    net,
    uncollectible,
    shortfalls,
    on_surplus: surplus_losses,
    on_protected,
    on_surplus_left,
    on_lots,
    on_creditors,
    creditors_room,
  }
}

// Returns what each heir loses of the surplus and the rapport that they're due, and then of the
// protected share that they're due.
fn spread_over_dues(
  unpaid: Unpaid,
  accounts: [Account],
  room: [Euros],
) -> (SurplusLosses, List<Euros>) {
  require room.size == accounts.size, every amount in room { amount >= 0 }

  spec first = result.0.in_all
  claim first.size == room.size and result.1.size == room.size
  claim first.sum() + result.1.sum() <= unpaid.to_heirs
  claim first.sum() + result.1.sum() == unpaid.to_heirs
    or every i, account in accounts { first[i] + result.1[i] == min(heirs_dues(account), room[i]) }
  claim every i, account in accounts {
    0 <= first[i] <= whole_surplus_due(account)
      and 0 <= result.1[i] <= max(account.for_shares - account.surplus, 0)
      and first[i] + result.1[i] <= room[i]
  }

  claim is_spread_over_surpluses(
    result.0,
    unpaid.to_heirs,
    unpaid.of_rapport,
    rapport_claims(accounts),
    surplus_claims(accounts),
    room,
  )
  claim is_spread(
    result.1,
    unpaid.to_heirs - first.sum(),
    protected_claims(accounts),
    less(room, first),
  )
  claim (every amount in result.1 { amount == 0 })
    or every i, account in accounts { first[i] == min(whole_surplus_due(account), room[i]) }

  rapport = accounts.map(account => account.rapport_due())
  surpluses = accounts.map(account => account.surplus_due())
  shares = accounts.map(account => max(account.for_shares, 0) - account.surplus_due())

  on_surplus = spread_over_surpluses(unpaid.to_heirs, unpaid.of_rapport, rapport, surpluses, room)
  room_left = List.filled_by(room.size, i => room[i] - on_surplus.in_all[i])
  on_protected = spread_loss(unpaid.to_heirs - on_surplus.in_all.sum(), shares, room_left)
  (on_surplus, on_protected)
}

// Returns what each heir loses of their surplus, and then of their protected share.
fn spread_over_heirs(
  loss: Euros,
  surpluses: [Euros],
  shares: [Euros],
  room: [Euros],
) -> (List<Euros>, List<Euros>) {
  require loss >= 0, surpluses.size == room.size, shares.size == room.size
  require every i in 0..room.size { surpluses[i] >= 0 and shares[i] >= 0 and room[i] >= 0 }

  claim result.0.size == room.size and result.1.size == room.size
  claim result.0.sum() + result.1.sum() <= loss
  claim every i in 0..room.size {
    0 <= result.0[i] <= surpluses[i]
      and 0 <= result.1[i] <= shares[i]
      and result.0[i] + result.1[i] <= room[i]
  }

  claim is_spread(result.0, loss, surpluses, room)
  claim is_spread(result.1, loss - result.0.sum(), shares, less(room, result.0))
  claim (every amount in result.1 { amount == 0 })
    or every i in 0..room.size { result.0[i] == min(surpluses[i], room[i]) }
  claim result.0.sum() + result.1.sum() == loss or every i in 0..room.size {
    result.0[i] + result.1[i] == min(surpluses[i] + shares[i], room[i])
  }

  on_surplus = spread_loss(loss, surpluses, room)
  room_left = List.filled_by(room.size, i => room[i] - on_surplus[i])
  on_protected = spread_loss(loss - on_surplus.sum(), shares, room_left)
  (on_surplus, on_protected)
}

// Writes off enough of what's `still_due` to leave as much to receive as to pay. That's mostly an
// earlier payment that should come back and can't. So it falls on the refunds, then on the
// surpluses, and only when those are all lost on the `others`. The last two are what people were
// due before any payments, so it doesn't matter who has been paid first. The `outside_creditors`
// together lose no more than they're still due together.
fn spread_the_rest(
  still_due: [Euros],
  outside_creditors: [Bool],
  refunds: [Euros],
  surpluses: [Euros],
  others: [Euros],
) -> List<Euros> {
  require refunds.size == still_due.size, surpluses.size == still_due.size
  require others.size == still_due.size,
    outside_creditors.size == still_due.size,
    still_due.sum() >= 0
  proved require every i in 0..still_due.size {
    refunds[i] >= 0
      and surpluses[i] >= 0
      and others[i] >= 0
      and still_due[i] <= refunds[i] + surpluses[i] + others[i]
      and (surpluses[i] == 0 or not outside_creditors[i])
  }

  claim result.size == still_due.size and result.sum() == still_due.sum()
  claim every i in 0..result.size { 0 <= result[i] <= max(still_due[i], 0) }
  claim only(outside_creditors, result).sum() <= max(only(outside_creditors, still_due).sum(), 0)
  claim range_list(0, result.size).sum(i => min(result[i], refunds[i])) == result.sum()
    or every i, lost in result {
      lost >= min(still_due[i], refunds[i]) or outside_creditors[i]
    }

  claim every i in 0..result.size {
    every j in 0..result.size {
      if result[i] > refunds[i] and not outside_creditors[j] {
        result[j] >= min(still_due[j], refunds[j])
      }
    }
  }

  claim every i in 0..result.size {
    every j in 0..result.size {
      if result[i] > refunds[i] + surpluses[i] and not outside_creditors[j] {
        result[j] >= min(still_due[j], refunds[j] + surpluses[j])
      }
    }
  }

  count = still_due.size
  loss = still_due.sum()
  most = max(members_total(outside_creditors, still_due), 0)
  as_refund = List.filled_by(count, i => min(max(still_due[i], 0), refunds[i]))
  on_refunds = take_within(most, outside_creditors, loss, as_refund)
  room = List.filled_by(count, i => max(still_due[i], 0) - on_refunds[i])
  on_surplus = spread_loss(loss - on_refunds.sum(), surpluses, room)
  most_left = most - members_total(outside_creditors, on_refunds)
  room_left = room_within(
    most_left,
    outside_creditors,
    others,
    List.filled_by(count, i => room[i] - on_surplus[i]),
  )
  on_others = spread_loss(loss - on_refunds.sum() - on_surplus.sum(), others, room_left)

  lost = List.filled_by(count, i => on_refunds[i] + on_surplus[i] + on_others[i])
  prove lost.sum() == on_refunds.sum() + on_surplus.sum() + on_others.sum()
  prove only(outside_creditors, lost).sum()
    == only(outside_creditors, on_refunds).sum() + only(outside_creditors, on_others).sum()
  prove 0 <= only(outside_creditors, on_others).sum() <= only(outside_creditors, room_left).sum()
  prove only(outside_creditors, lost).sum() <= most
  prove on_refunds.sum() < loss or (on_surplus.sum() == 0 and on_others.sum() == 0)
  prove on_refunds.sum() < loss or every i in 0..count { lost[i] <= refunds[i] }
  prove on_others.sum() == 0 or every i in 0..count { on_surplus[i] == min(surpluses[i], room[i]) }
  prove lost.sum() >= loss by {
    if lost.sum() < loss {
      prove every i in 0..count { on_others[i] == min(others[i], room_left[i]) }
      prove only(outside_creditors, on_others) == only(outside_creditors, room_left)
      prove every i in 0..count { outside_creditors[i] or lost[i] >= still_due[i] }
      prove lost.sum() - only(outside_creditors, lost).sum()
        >= still_due.sum() - only(outside_creditors, still_due).sum()

      // So the outside creditors' limit wasn't reached, and they too have lost all that they were
      // due.
      prove only(outside_creditors, lost).sum() < most
      prove every i in 0..count { lost[i] >= still_due[i] }
    }
  }

  lost
}
