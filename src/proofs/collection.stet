// The lemmas behind `collect`'s claims, and the proof that collecting again moves nothing.
part of collection

// This gathers the lemmas below it, each of which calls any other that it needs.
proof fn stages_keep_the_rules(collection: Collection, accounts: [Account]) {
  require accounts.sum(account => balance_of(account)) == 0,
    follows_the_stages(collection, accounts)

  claim collection.net.sum() == 0 and collection.shortfalls.sum() == collection.uncollectible.sum()
  claim every i, account in accounts { -collection.net[i] <= account.limit }
  claim asks_no_more_than_is_at_stake(collection, accounts)
  claim bounds_the_losses(collection, accounts) and loses_stakes_first(collection, accounts)
  claim loses_surpluses_first(collection, accounts)
  claim loses_refunds_first(collection, accounts)
  claim spares_the_outside_creditors(collection, accounts)
  claim outside_creditors_total(accounts, collection.shortfalls)
    <= max(due_to_outside_creditors(accounts), 0)

  all_that_is_unpaid_is_lost(collection, accounts)
  losses_fit_the_room(collection, accounts)
  payments_are_bounded(collection, accounts)
  stakes_are_lost_first(collection, accounts)
  surpluses_are_lost_first(collection, accounts)
  refunds_are_lost_first(collection, accounts)
  outside_creditors_lose_only_their_due(collection, accounts)
}

proof fn all_that_is_unpaid_is_lost(collection: Collection, accounts: [Account]) {
  require accounts.sum(account => balance_of(account)) == 0,
    follows_the_stages(collection, accounts)

  spec losses = collection.losses
  spec earlier =
    losses.dues.in_all.sum() + losses.stakes.in_all.sum() + losses.repayments.in_all.sum()
  spec unpaid = accounts.sum(account => unpaid_by(account))
  claim earlier + losses.receipts.sum() == unpaid
  claim collection.net.sum() == 0 and collection.shortfalls.sum() == collection.uncollectible.sum()

  prove net_before_losses(accounts).sum() == accounts.sum(account => balance_of(account)) + unpaid
  prove still_due_after(accounts, losses.dues, losses.stakes, losses.repayments).sum()
    == net_before_losses(accounts).sum() - earlier
  prove collection.uncollectible.sum() == unpaid
  prove collection.shortfalls.sum() == earlier + losses.receipts.sum()
  prove collection.net.sum() == net_before_losses(accounts).sum() - collection.shortfalls.sum()
}

// The first three stages stay within each person's room, and the last asks nobody for cash.
proof fn losses_fit_the_room(collection: Collection, accounts: [Account]) {
  require follows_the_stages(collection, accounts)

  spec losses = collection.losses
  spec still_due = still_due_after(accounts, losses.dues, losses.stakes, losses.repayments)
  claim losses.receipts.size == accounts.size and still_due.size == accounts.size
  claim every i, account in accounts {
    still_due[i] == collection.net[i] + losses.receipts[i] and -still_due[i] <= account.limit
  }

  claim every i, lost in losses.receipts { lost == 0 or (lost > 0 and collection.net[i] >= 0) }
}

proof fn payments_are_bounded(collection: Collection, accounts: [Account]) {
  require follows_the_stages(collection, accounts)

  claim asks_no_more_than_is_at_stake(collection, accounts)

  losses_fit_the_room(collection, accounts)

  // This bounds the first three stages, and a payer loses nothing in the last.
  prove every i, account in accounts {
    collection.shortfalls[i] - collection.losses.receipts[i]
      <= account.repayment
        + max(account.for_shares, 0)
        + max(account.for_rapport, 0)
        + stake_held(account)
  }
}

proof fn stakes_are_lost_first(collection: Collection, accounts: [Account]) {
  require follows_the_stages(collection, accounts)

  claim bounds_the_losses(collection, accounts)
  claim loses_stakes_first(collection, accounts)

  spec taken = collection.losses.stakes.in_all
  losses_fit_the_room(collection, accounts)
  prove taken.sum() == all_missing(accounts) or every i, account in accounts {
    collection.shortfalls[i] >= stake_in(account) or -collection.net[i] == account.limit
  }

  stakes_bear_what_is_taken(collection.shortfalls, taken, accounts)
}

// All that's taken for what's missing is borne by the stakes, and nothing else exceeds a due.
proof fn stakes_bear_what_is_taken(shortfalls: [Euros], taken: [Euros], accounts: [Account]) {
  spec count = accounts.size

  require shortfalls.size == count, taken.size == count
  require every i, account in accounts {
    max(shortfalls[i] - due_to(account), 0) <= taken[i] <= min(shortfalls[i], stake_in(account))
  }

  claim range_list(0, count).sum(i => min(shortfalls[i], stake_in(accounts[i]))) >= taken.sum()
  claim range_list(0, count).sum(i => max(shortfalls[i] - due_to(accounts[i]), 0)) <= taken.sum()
}

proof fn surpluses_are_lost_first(collection: Collection, accounts: [Account]) {
  require follows_the_stages(collection, accounts)

  claim loses_surpluses_first(collection, accounts)

  spec losses = collection.losses
  spec surpluses = surpluses_still_due(accounts, losses.dues, losses.stakes)

  // These are the three ways in which a shortfall can cut into a protected share.
  prove every i, heir in accounts {
    if collection.shortfalls[i] > whole_surplus(heir) + heir.repayment + refund_in(heir) {
      losses.dues.on_protected[i] > 0
        or losses.stakes.on_lots[i] > 0
        or losses.receipts[i] > refund_claims(accounts)[i] + surpluses[i]
    }
  }
}

// What the last stage puts on a refund is part of a shortfall, and all that isn't returned is left
// for that stage.
proof fn refunds_are_lost_first(collection: Collection, accounts: [Account]) {
  require accounts.sum(account => balance_of(account)) == 0,
    follows_the_stages(collection, accounts)

  claim loses_refunds_first(collection, accounts)

  spec last = collection.losses.receipts
  spec refunds = refund_claims(accounts)
  all_that_is_unpaid_is_lost(collection, accounts)
  prove range_list(0, accounts.size).sum(i => min(collection.shortfalls[i], refund_in(accounts[i])))
    >= range_list(0, accounts.size).sum(i => min(last[i], refunds[i]))
  prove accounts.sum(account => unreturned_in(account))
    == accounts.sum(account => unpaid_by(account)) - unpaid_of_either(accounts)
}

// They lose in two stages, and each takes no more than they have left to receive.
proof fn outside_creditors_lose_only_their_due(collection: Collection, accounts: [Account]) {
  require follows_the_stages(collection, accounts)

  spec lost = outside_creditors_total(accounts, collection.shortfalls)
  claim 0 <= lost <= max(due_to_outside_creditors(accounts), 0)
  claim outside_creditors_total(accounts, collection.net)
    == due_to_outside_creditors(accounts) - lost

  spec losses = collection.losses
  spec first = outside_creditors_total(accounts, losses.repayments.in_all)
  spec second = outside_creditors_total(accounts, losses.receipts)
  spec still_due = still_due_after(accounts, losses.dues, losses.stakes, losses.repayments)
  prove every i, account in accounts {
    if account.is_outside_creditor { losses.dues.in_all[i] == 0 and losses.stakes.in_all[i] == 0 }
  }

  spec outside = outside_creditors_in(accounts)
  losses_fit_the_room(collection, accounts)
  members_totals_add(outside, still_due, losses.repayments.in_all, net_before_losses(accounts))
  members_totals_add(outside, losses.repayments.in_all, losses.receipts, collection.shortfalls)
  members_totals_add(outside, collection.net, losses.receipts, still_due)
  prove first >= 0 and second >= 0
  prove outside_creditors_total(accounts, still_due) == due_to_outside_creditors(accounts) - first
  prove lost == first + second
}

// Whether `later` is the account once it has received `amount`, or paid it if that's negative. What
// was paid comes off the limit, and any part of what was received may be added to it.
pub spec fn is_account_after(amount: Euros, account: Account, later: Account) -> Bool {
  later.repayment == account.repayment
    and later.own_part == account.own_part
    and later.for_shares == account.for_shares
    and later.for_rapport == account.for_rapport
    and later.surplus == account.surplus
    and later.protected_lots == account.protected_lots
    and later.from_found == account.from_found
    and later.is_outside_creditor == account.is_outside_creditor
    and later.paid_already == account.paid_already + amount
    and min(amount, 0) <= later.limit - account.limit <= amount
}

// Once the transfers are recorded, collecting again moves nothing and shows the same losses.
pub proof fn collecting_again_moves_nothing(accounts: [Account], later: [Account]) {
  require accounts.sum(account => balance_of(account)) == 0
  require later.sum(account => balance_of(account)) == 0, later.size == accounts.size
  require collect(accounts) returns _, collect(later) returns _

  spec first = collect(accounts)
  spec second = collect(later)

  require every i in 0..accounts.size { is_account_after(first.net[i], accounts[i], later[i]) }

  claim every amount in second.net { amount == 0 }
  claim second.uncollectible == first.uncollectible and second.shortfalls == first.shortfalls

  spec before = first.losses
  spec after = second.losses
  losses_fit_the_room(first, accounts)
  prove every i, account in accounts { unpaid_by(later[i]) == unpaid_by(account) }
  prove every i in 0..accounts.size {
    before.dues.in_all[i] + before.stakes.in_all[i] + before.repayments.in_all[i]
      <= room_of(later)[i]
      <= room_of(accounts)[i]
  }

  // Each stage repeats itself, given that the ones before it did.
  dues_are_lost_again(before.dues, after.dues, first.net, accounts, later)
  stakes_are_lost_again(before, after, first.net, accounts, later)

  // The outside creditors' limit is lower now, but still covers what they lost.
  prove net_before_losses(later) == first.shortfalls
  members_total_rises(outside_creditors_in(accounts), before.repayments.in_all, first.shortfalls)
  prove outside_creditors_in(later) == outside_creditors_in(accounts)
  repayments_are_lost_again(before, after, first.net, accounts, later)

  // So nobody is left to pay, and the last stage writes off all that anyone would receive.
  losses_fit_the_room(second, later)
  prove every i in 0..accounts.size { second.net[i] + after.receipts[i] == before.receipts[i] }
  prove every i in 0..accounts.size { second.net[i] >= 0 }
  prove every i in 0..accounts.size { second.net[i] == 0 }
}

// Whether the `later` accounts have the `net` amounts recorded, leave the same unpaid, and have no
// more room than before.
spec fn are_accounts_after(net: [Euros], accounts: [Account], later: [Account]) -> Bool {
  net.size == accounts.size and later.size == accounts.size and every i, account in accounts {
    is_account_after(net[i], account, later[i])
      and unpaid_by(later[i]) == unpaid_by(account)
      and room_of(later)[i] <= room_of(accounts)[i]
  }
}

proof fn dues_are_lost_again(
  first: DuesLost,
  second: DuesLost,
  net: [Euros],
  accounts: [Account],
  later: [Account],
) {
  require are_accounts_after(net, accounts, later)
  require falls_on_dues(first, accounts), falls_on_dues(second, later)
  require every i in 0..accounts.size { first.in_all[i] <= room_of(later)[i] }

  claim second.unprotected == first.unprotected and second.in_all == first.in_all

  prove unpaid_of_rapport(later) == unpaid_of_rapport(accounts)
  prove unpaid_to_heirs(later) == unpaid_to_heirs(accounts)
  prove rapport_claims(later) == rapport_claims(accounts)
  prove surplus_claims(later) == surplus_claims(accounts)
  prove protected_claims(later) == protected_claims(accounts)
  prove adds_up(first, accounts.size) and adds_up(second, accounts.size)

  spec left = unpaid_to_heirs(accounts) - first.on_rapport.sum()
  spec room = less(room_of(accounts), first.on_rapport)
  spec lower = less(room_of(later), first.on_rapport)
  spread_ignores_spare_room(
    first.on_rapport,
    second.on_rapport,
    unpaid_of_rapport(accounts),
    rapport_claims(accounts),
    room_of(accounts),
    room_of(later),
  )
  spread_ignores_spare_room(
    first.on_surplus,
    second.on_surplus,
    left,
    surplus_claims(accounts),
    room,
    lower,
  )
  spread_ignores_spare_room(
    first.on_rapport_left,
    second.on_rapport_left,
    left - first.on_surplus.sum(),
    less(rapport_claims(accounts), first.on_rapport),
    less(room, first.on_surplus),
    less(lower, first.on_surplus),
  )
  spread_ignores_spare_room(
    first.on_protected,
    second.on_protected,
    left - first.on_surplus.sum() - first.on_rapport_left.sum(),
    protected_claims(accounts),
    less(less(room, first.on_surplus), first.on_rapport_left),
    less(less(lower, first.on_surplus), first.on_rapport_left),
  )
}

proof fn stakes_are_lost_again(
  first: Losses,
  second: Losses,
  net: [Euros],
  accounts: [Account],
  later: [Account],
) {
  require are_accounts_after(net, accounts, later), falls_on_dues(first.dues, accounts)
  require second.dues.unprotected == first.dues.unprotected, second.dues.in_all == first.dues.in_all
  require falls_on_stakes(first.stakes, accounts, first.dues)
  require falls_on_stakes(second.stakes, later, second.dues)

  spec room = less(room_of(accounts), first.dues.in_all)
  spec lower = less(room_of(later), first.dues.in_all)

  require every i in 0..accounts.size { first.stakes.in_all[i] <= lower[i] }

  claim second.stakes.in_all == first.stakes.in_all

  spec surpluses = surpluses_left(accounts, first.dues.unprotected)
  spec lost = first.stakes.on_surplus_left
  the_same_is_missing(first.dues.in_all, net, accounts, later)
  prove surpluses_left(later, second.dues.unprotected) == surpluses
  prove lots_claims(later) == lots_claims(accounts)
  spread_ignores_spare_room(
    lost,
    second.stakes.on_surplus_left,
    all_missing(accounts),
    surpluses,
    room,
    lower,
  )
  spread_ignores_spare_room(
    first.stakes.on_lots,
    second.stakes.on_lots,
    all_missing(accounts) - lost.sum(),
    lots_claims(accounts),
    less(room, lost),
    less(lower, lost),
  )
}

// Someone who has been paid may have less room, but still has room for what they `lost` as an heir.
proof fn the_same_is_missing(lost: [Euros], net: [Euros], accounts: [Account], later: [Account]) {
  require are_accounts_after(net, accounts, later), lost.size == accounts.size
  require every i, account in accounts { lost[i] <= bearable_by(later[i]) <= bearable_by(account) }
  require lost.sum() == unpaid_to_heirs(accounts)
    or every i, account in accounts { lost[i] == bearable_by(account) }

  claim all_missing(later) == all_missing(accounts)

  prove unpaid_to_heirs(later) == unpaid_to_heirs(accounts)
  prove later.sum(each => least_missing_in(each)) == accounts.sum(each => least_missing_in(each))

  if lost.sum() == unpaid_to_heirs(accounts) {
    prove lost.sum() <= later.sum(each => bearable_by(each))
    prove later.sum(each => least_missing_in(each)) <= later.sum(each => most_missing_in(each))
    prove accounts.sum(each => least_missing_in(each))
      <= accounts.sum(each => most_missing_in(each))
  } else {
    prove later.sum(each => bearable_by(each)) == accounts.sum(each => bearable_by(each))
    prove later.sum(each => most_missing_in(each)) == accounts.sum(each => most_missing_in(each))
  }
}

proof fn repayments_are_lost_again(
  first: Losses,
  second: Losses,
  net: [Euros],
  accounts: [Account],
  later: [Account],
) {
  require are_accounts_after(net, accounts, later)
  require second.dues.in_all == first.dues.in_all, second.stakes.in_all == first.stakes.in_all
  require falls_on_repayments(first.repayments, accounts, first.dues, first.stakes)
  require falls_on_repayments(second.repayments, later, second.dues, second.stakes)

  spec room = less(less(room_of(accounts), first.dues.in_all), first.stakes.in_all)
  spec lower = less(less(room_of(later), first.dues.in_all), first.stakes.in_all)
  spec most = (max(due_to_outside_creditors(accounts), 0), max(due_to_outside_creditors(later), 0))

  require every i in 0..accounts.size { first.repayments.in_all[i] <= lower[i] }
  require outside_creditors_total(accounts, first.repayments.in_all) <= most.1 <= most.0

  claim second.repayments.in_all == first.repayments.in_all

  prove unpaid_of_either(later) == unpaid_of_either(accounts)
  prove creditors_claims(later) == creditors_claims(accounts)
  prove outside_creditors_in(later) == outside_creditors_in(accounts)
  group_ignores_spare_room(
    (first.repayments.in_all, second.repayments.in_all),
    (first.repayments.room, second.repayments.room),
    most,
    (room, lower),
    unpaid_of_either(accounts) - first.dues.in_all.sum() - first.stakes.in_all.sum(),
    outside_creditors_in(accounts),
    creditors_claims(accounts),
  )
}
