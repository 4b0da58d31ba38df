// The lemmas behind `collect`'s claims, and the proof that collecting again moves nothing.
part of collection

// What the last step puts on a refund is part of a shortfall, and all that isn't returned is left
// for that step.
proof fn refunds_bear_the_rest(
  shortfalls: [Euros],
  last: [Euros],
  refunds: [Euros],
  accounts: [Account],
) {
  spec count = accounts.size

  require shortfalls.size == count, last.size == count, refunds.size == count
  require every i, account in accounts {
    last[i] <= shortfalls[i] and refunds[i] == refund_in(account)
  }

  claim range_list(0, count).sum(i => min(shortfalls[i], refund_in(accounts[i])))
    >= range_list(0, count).sum(i => min(last[i], refunds[i]))
  claim accounts.sum(account => unreturned_in(account))
    == accounts.sum(account => unpaid_by(account)) - unpaid_of_either(accounts)
}

// The outside creditors lose in two steps, and each takes no more than they have left to receive.
proof fn outside_creditors_lose_only_their_due(
  outside_creditors: [Bool],
  due: [Euros],
  room: [Euros],
  first: [Euros],
  still_due: [Euros],
  second: [Euros],
  shortfalls: [Euros],
  net: [Euros],
) {
  spec count = outside_creditors.size

  require due.size == count, room.size == count, first.size == count, still_due.size == count
  require second.size == count, shortfalls.size == count, net.size == count
  require every i in 0..count {
    if outside_creditors[i] {
      0 <= first[i] <= room[i]
        and second[i] >= 0
        and still_due[i] == due[i] - first[i]
        and shortfalls[i] == first[i] + second[i]
        and net[i] == due[i] - shortfalls[i]
    }
  }

  require only(outside_creditors, room).sum() <= max(only(outside_creditors, due).sum(), 0)
  require only(outside_creditors, second).sum() <= max(only(outside_creditors, still_due).sum(), 0)

  spec lost = only(outside_creditors, shortfalls).sum()
  claim 0 <= lost <= max(only(outside_creditors, due).sum(), 0)
  claim only(outside_creditors, net).sum() == only(outside_creditors, due).sum() - lost

  prove 0 <= only(outside_creditors, first).sum() <= only(outside_creditors, room).sum()
  prove only(outside_creditors, still_due).sum()
    == only(outside_creditors, due).sum() - only(outside_creditors, first).sum()
  prove lost == only(outside_creditors, first).sum() + only(outside_creditors, second).sum()
}

// All that's taken for what's missing is borne by the stakes, and nothing else exceeds a due.
proof fn stakes_bear_what_is_taken(
  shortfalls: [Euros],
  on_surplus: [Euros],
  on_lots: [Euros],
  accounts: [Account],
) {
  spec count = accounts.size

  require shortfalls.size == count, on_surplus.size == count, on_lots.size == count
  require every i, account in accounts {
    max(shortfalls[i] - due_to(account), 0)
      <= on_surplus[i] + on_lots[i]
      <= min(shortfalls[i], stake_in(account))
  }

  spec taken = on_surplus.sum() + on_lots.sum()
  claim range_list(0, count).sum(i => min(shortfalls[i], stake_in(accounts[i]))) >= taken
  claim range_list(0, count).sum(i => max(shortfalls[i] - due_to(accounts[i]), 0)) <= taken
}

// Whether `later` is the account once it has received `amount`, or paid it if that's negative. What
// was paid comes off the limit, and any part of what was received may be added to it.
pub spec fn is_account_after(amount: Euros, account: Account, later: Account) -> Bool {
  later.repayment == account.repayment
    and later.own_part == account.own_part
    and later.for_shares == account.for_shares
    and later.for_rapport == account.for_rapport
    and later.surplus == account.surplus
    and later.protected_lots == account.protected_lots
    and later.from_found == account.from_found
    and later.is_outside_creditor == account.is_outside_creditor
    and later.paid_already == account.paid_already + amount
    and min(amount, 0) <= later.limit - account.limit <= amount
}

// Once the transfers are recorded, collecting again moves nothing and shows the same losses.
pub proof fn collecting_again_moves_nothing(accounts: [Account], later: [Account]) {
  require accounts.sum(account => balance_of(account)) == 0
  require later.sum(account => balance_of(account)) == 0, later.size == accounts.size
  require collect(accounts) returns _, collect(later) returns _

  spec first = collect(accounts)
  spec second = collect(later)

  require every i in 0..accounts.size { is_account_after(first.net[i], accounts[i], later[i]) }

  claim every amount in second.net { amount == 0 }
  claim second.uncollectible == first.uncollectible and second.shortfalls == first.shortfalls

  prove every i in 0..accounts.size { unpaid_by(later[i]) == unpaid_by(accounts[i]) }
  prove unpaid_to_heirs(later) == unpaid_to_heirs(accounts)
  prove unpaid_of_either(later) == unpaid_of_either(accounts)
  prove every i in 0..accounts.size {
    first.on_surplus.in_all[i] + first.on_protected[i]
      <= bearable_by(later[i])
      <= bearable_by(accounts[i])
  }

  the_same_is_missing(accounts, later, first.net, first.on_surplus.in_all, first.on_protected)
  prove surplus_claims(later) == surplus_claims(accounts)
  prove protected_claims(later) == protected_claims(accounts)
  prove unpaid_of_rapport(later) == unpaid_of_rapport(accounts)
  prove rapport_claims(later) == rapport_claims(accounts)
  spec surpluses = first.on_surplus.in_all
  prove surpluses_left(later, surpluses) == surpluses_left(accounts, surpluses)
  prove lots_claims(later) == lots_claims(accounts)
  prove creditors_claims(later) == creditors_claims(accounts)

  prove every i in 0..accounts.size {
    first.shortfalls[i]
        - surpluses[i]
        - first.on_protected[i]
        - first.on_surplus_left[i]
        - first.on_lots[i]
        - first.on_creditors[i]
      >= 0
  }

  prove every i in 0..accounts.size {
    surpluses[i]
        + first.on_protected[i]
        + first.on_surplus_left[i]
        + first.on_lots[i]
        + first.on_creditors[i]
      <= room_of(later)[i]
      <= room_of(accounts)[i]
  }

  surpluses_ignore_spare_room(
    first.on_surplus,
    second.on_surplus,
    unpaid_to_heirs(accounts),
    unpaid_of_rapport(accounts),
    rapport_claims(accounts),
    surplus_claims(accounts),
    room_of(accounts),
    room_of(later),
  )
  spread_ignores_spare_room(
    first.on_protected,
    second.on_protected,
    unpaid_to_heirs(accounts) - surpluses.sum(),
    protected_claims(accounts),
    less(room_of(accounts), surpluses),
    less(room_of(later), surpluses),
  )

  spec room = less(less(room_of(accounts), surpluses), first.on_protected)
  spec later_room = less(less(room_of(later), surpluses), first.on_protected)
  spread_ignores_spare_room(
    first.on_surplus_left,
    second.on_surplus_left,
    all_missing(accounts),
    surpluses_left(accounts, surpluses),
    room,
    later_room,
  )
  spread_ignores_spare_room(
    first.on_lots,
    second.on_lots,
    all_missing(accounts) - first.on_surplus_left.sum(),
    lots_claims(accounts),
    less(room, first.on_surplus_left),
    less(later_room, first.on_surplus_left),
  )

  prove outside_creditors_in(later) == outside_creditors_in(accounts)
  prove later.map(account => balance_of(account) + unpaid_by(account)) == first.shortfalls
  members_total_rises(outside_creditors_in(accounts), first.on_creditors, first.shortfalls)
  group_ignores_spare_room(
    (first.on_creditors, second.on_creditors),
    (first.creditors_room, second.creditors_room),
    (max(due_to_outside_creditors(accounts), 0), max(due_to_outside_creditors(later), 0)),
    (
      less(less(room, first.on_surplus_left), first.on_lots),
      less(less(later_room, first.on_surplus_left), first.on_lots),
    ),
    unpaid_of_either(accounts)
      - surpluses.sum()
      - first.on_protected.sum()
      - first.on_surplus_left.sum()
      - first.on_lots.sum(),
    outside_creditors_in(accounts),
    creditors_claims(accounts),
  )
  prove every i in 0..accounts.size { second.net[i] >= 0 }
  prove every i in 0..accounts.size { second.net[i] == 0 }
}

// Someone who has been paid may have less room, but still has room for the losses that they bore.
proof fn the_same_is_missing(
  accounts: [Account],
  later: [Account],
  net: [Euros],
  surpluses: [Euros],
  shares: [Euros],
) {
  spec count = accounts.size

  require later.size == count, net.size == count, surpluses.size == count, shares.size == count
  require every i, account in accounts {
    is_account_after(net[i], account, later[i])
      and unpaid_by(later[i]) == unpaid_by(account)
      and surpluses[i] + shares[i] <= bearable_by(later[i]) <= bearable_by(account)
  }

  require surpluses.sum() + shares.sum() == unpaid_to_heirs(accounts)
    or every i, account in accounts { surpluses[i] + shares[i] == bearable_by(account) }

  claim all_missing(later) == all_missing(accounts)

  prove unpaid_to_heirs(later) == unpaid_to_heirs(accounts)
  prove later.sum(each => least_missing_in(each)) == accounts.sum(each => least_missing_in(each))
  if surpluses.sum() + shares.sum() == unpaid_to_heirs(accounts) {
    prove surpluses.sum() + shares.sum() <= later.sum(each => bearable_by(each))
    prove later.sum(each => least_missing_in(each)) <= later.sum(each => most_missing_in(each))
    prove accounts.sum(each => least_missing_in(each))
      <= accounts.sum(each => most_missing_in(each))
  } else {
    prove later.sum(each => bearable_by(each)) == accounts.sum(each => bearable_by(each))
    prove later.sum(each => most_missing_in(each)) == accounts.sum(each => most_missing_in(each))
  }
}
