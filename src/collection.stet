// Decides what can be collected, and who goes short when someone can't pay.
import ./money { Amount, Euros, take_pro_rata }
import ./spreading { is_spread, slack_is_ignored, spread_loss }

// One person's position. An amount is positive if it goes to them, and negative if it's from them.
pub data Account {
  for_debts: Euros = 0,
  for_shares: Euros = 0,
  surplus: Amount = 0,  // what they'd inherit beyond their protected share, if everyone paid
  paid_already: Euros = 0,
  limit: Amount,  // the most that they can be asked for now
}

pub fn Account.balance(self) -> Euros { @for_debts + @for_shares - @paid_already }

// What they're due as an heir, and could go without and still have their protected share.
fn Account.surplus_due(self) -> Euros { min(max(@for_shares, 0), @surplus) }

// What else they're due as an heir, and all that they're due as a creditor.
fn Account.other_dues(self) -> Euros { max(@for_shares, 0) - @surplus_due() + max(@for_debts, 0) }

pub spec fn balance_of(account: Account) -> Euros {
  account.for_debts + account.for_shares - account.paid_already
}

// All that a person is due: as a creditor, as an heir, and back from their earlier payments.
pub spec fn due_to(account: Account) -> Euros {
  max(account.for_debts, 0) + max(account.for_shares, 0) + max(-account.paid_already, 0)
}

// All that a person has to give up, toward the debts and to the heirs.
pub spec fn borne_by(account: Account) -> Euros {
  max(-account.for_debts, 0) + max(-account.for_shares, 0)
}

spec fn unpaid_by(account: Account) -> Euros { max(-balance_of(account) - account.limit, 0) }

spec fn unpaid_of_shares(accounts: [Account]) -> Euros {
  accounts.sum(account => min(unpaid_by(account), max(-account.for_shares, 0)))
}

spec fn unpaid_of_either(accounts: [Account]) -> Euros {
  accounts.sum(account => min(unpaid_by(account), borne_by(account)))
}

spec fn surplus_claims(accounts: [Account]) -> [Euros] {
  accounts.map(account => max(min(account.for_shares, account.surplus), 0))
}

spec fn protected_claims(accounts: [Account]) -> [Euros] {
  accounts.map(account => max(account.for_shares - account.surplus, 0))
}

spec fn creditors_claims(accounts: [Account]) -> [Euros] {
  accounts.map(account => max(account.for_debts, 0))
}

// How much each person can lose, before they'd have to pay more than their limit.
spec fn room_of(accounts: [Account]) -> [Euros] {
  accounts.map(account => max(balance_of(account) + account.limit, 0))
}

spec fn less(room: [Euros], lost: [Euros]) -> [Euros] {
  range_list(0, room.size).map(i => room[i] - (lost.get(i) else 0))
}

// Each list has an amount for each person.
pub data Collection {
  transfers: List<Euros>,      // what they now receive, or pay if it's negative
  uncollectible: List<Euros>,  // what they owe and can't pay
  shortfalls: List<Euros>,     // what they go without because others can't pay
  on_surplus: List<Euros>,     // the part of that which they lose of their surplus
  on_protected: List<Euros>,   // the part that they lose of their protected share
  on_creditors: List<Euros>,   // the part that they lose as a creditor
}

// Whether a protected share goes short only once all who still receive anything have lost the
// surplus that they were due.
pub spec fn loses_surpluses_first(collection: Collection, accounts: [Account]) -> Bool {
  shortfalls = collection.shortfalls
  shortfalls.size == accounts.size
    and collection.transfers.size == accounts.size
    and every i, heir in accounts {
      unprotected = heir.surplus + max(heir.for_debts, 0) + max(-heir.paid_already, 0)
      every j, other in accounts {
        if shortfalls[i] > unprotected and collection.transfers[j] > 0 {
          shortfalls[j] >= min(other.for_shares, other.surplus)
        }
      }
    }
}

// Someone who can't pay everything pays toward the debts first. What they leave unpaid is lost pro
// rata by those it was meant for: the heirs, the creditors, or whoever is due a refund. The heirs
// lose their surpluses before any of them loses part of a protected share.
pub fn collect(accounts: [Account]) -> Collection {
  proved require accounts.sum(account => balance_of(account)) == 0

  claim result.transfers.size == accounts.size and result.uncollectible.size == accounts.size
  claim result.shortfalls.size == accounts.size

  claim result.transfers.sum() == 0
  claim every i in 0..accounts.size { -result.transfers[i] <= accounts[i].limit }

  // Every cent of a balance is either moved or shown, and nothing is written off that can be paid.
  claim every i in 0..accounts.size {
    result.transfers[i] == balance_of(accounts[i]) + result.uncollectible[i] - result.shortfalls[i]
  }

  claim every i in 0..accounts.size {
    result.uncollectible[i] == max(-balance_of(accounts[i]) - accounts[i].limit, 0)
  }

  claim result.shortfalls.sum() == result.uncollectible.sum()

  // Nobody goes without more than they were due, or is made to bear another's default on top of
  // their own.
  claim every i in 0..accounts.size { 0 <= result.shortfalls[i] <= due_to(accounts[i]) }
  claim every i in 0..accounts.size { result.shortfalls[i] == 0 or result.uncollectible[i] == 0 }

  claim loses_surpluses_first(result, accounts)

  // What's unpaid of the shares falls pro rata on the surpluses, and then on the protected shares.
  // What the heirs can't bear falls on the creditors, with what's unpaid of the debts. Any other
  // loss only shrinks what someone receives.
  spec surpluses = result.on_surplus
  spec shares = result.on_protected
  spec creditors = result.on_creditors
  claim surpluses.size == accounts.size and shares.size == accounts.size
  claim creditors.size == accounts.size
  claim is_spread(
    surpluses,
    unpaid_of_shares(accounts),
    surplus_claims(accounts),
    room_of(accounts),
  )
  claim is_spread(
    shares,
    unpaid_of_shares(accounts) - surpluses.sum(),
    protected_claims(accounts),
    less(room_of(accounts), surpluses),
  )
  claim is_spread(
    creditors,
    unpaid_of_either(accounts) - surpluses.sum() - shares.sum(),
    creditors_claims(accounts),
    less(less(room_of(accounts), surpluses), shares),
  )
  claim every i in 0..accounts.size {
    other = result.shortfalls[i] - surpluses[i] - shares[i] - creditors[i]
    surpluses[i] >= 0
      and shares[i] >= 0
      and creditors[i] >= 0
      and (other == 0 or (other > 0 and result.transfers[i] >= 0))
  }

  // Nobody pays more than they bear, less what they've already paid.
  claim every i, account in accounts {
    max(-result.transfers[i], 0) + result.uncollectible[i]
      <= max(borne_by(account) + account.paid_already, 0)
  }

  count = accounts.size
  uncollectible = accounts.map(account => max(-account.balance() - account.limit, 0))
  due = List.filled_by(count, i => accounts[i].balance() + uncollectible[i])
  prove due.sum() == accounts.sum(account => balance_of(account)) + uncollectible.sum()

  lost_for_shares =
    List.filled_by(count, i => { min(uncollectible[i], max(-accounts[i].for_shares, 0)) })
  lost_for_either = List.filled_by(count, i => {
    min(uncollectible[i], max(-accounts[i].for_shares, 0) + max(-accounts[i].for_debts, 0))
  })

  // An heir may have to pass on to a creditor what's due to them. If it doesn't come, they pay from
  // their own pocket as far as they can, and the rest of their loss falls on the others.
  room = List.filled_by(count, i => due[i] + accounts[i].limit)
  (on_surplus, on_protected) = spread_over_heirs(lost_for_shares.sum(), accounts, room)
  on_heirs = List.filled_by(count, i => on_surplus[i] + on_protected[i])
  prove on_heirs.sum() == on_surplus.sum() + on_protected.sum()
  room_left = List.filled_by(count, i => room[i] - on_heirs[i])
  on_creditors = spread_loss(
    lost_for_either.sum() - on_heirs.sum(),
    accounts.map(account => max(account.for_debts, 0)),
    room_left,
  )

  prove lost_for_shares.sum() == unpaid_of_shares(accounts)
  prove lost_for_either.sum() == unpaid_of_either(accounts)
  prove room == room_of(accounts) and room_left == less(less(room, on_surplus), on_protected)

  still_due = List.filled_by(count, i => due[i] - on_heirs[i] - on_creditors[i])
  prove still_due.sum() == uncollectible.sum() - on_heirs.sum() - on_creditors.sum()
  on_the_rest = spread_the_rest(
    still_due,
    accounts.map(account => max(-account.paid_already, 0)),
    List.filled_by(count, i => accounts[i].surplus_due() - on_surplus[i]),
    List.filled_by(count, i => accounts[i].other_dues() - on_protected[i] - on_creditors[i]),
  )

  prove every i in 0..count {
    every j in 0..count {
      beyond_refund = on_the_rest[i] - max(-accounts[i].paid_already, 0)
      if on_surplus[i] + beyond_refund > accounts[i].surplus and on_the_rest[j] < still_due[j] {
        on_surplus[j] + on_the_rest[j] >= accounts[j].surplus_due()
      }
    }
  }

  Collection {
    transfers: List.filled_by(count, i => still_due[i] - on_the_rest[i]),
    uncollectible,
    shortfalls: List.filled_by(count, i => on_heirs[i] + on_creditors[i] + on_the_rest[i]),
    on_surplus,
    on_protected,
    on_creditors,
  }
}

// Whether `later` is the account once it has received `amount`, or paid it if that's negative. What
// was paid comes off the limit, and any part of what was received may be added to it.
pub spec fn is_account_after(amount: Euros, account: Account, later: Account) -> Bool {
  later.for_debts == account.for_debts
    and later.for_shares == account.for_shares
    and later.surplus == account.surplus
    and later.paid_already == account.paid_already + amount
    and min(amount, 0) <= later.limit - account.limit <= amount
}

// Once the transfers are recorded, collecting again moves nothing and shows the same losses.
pub proof fn collecting_again_moves_nothing(accounts: [Account], later: [Account]) {
  require accounts.sum(account => balance_of(account)) == 0
  require later.sum(account => balance_of(account)) == 0, later.size == accounts.size
  require collect(accounts) returns _, collect(later) returns _

  spec first = collect(accounts)
  spec second = collect(later)

  require every i in 0..accounts.size {
    is_account_after(first.transfers[i], accounts[i], later[i])
  }

  claim every amount in second.transfers { amount == 0 }
  claim second.uncollectible == first.uncollectible and second.shortfalls == first.shortfalls

  prove every i in 0..accounts.size { unpaid_by(later[i]) == unpaid_by(accounts[i]) }
  prove unpaid_of_shares(later) == unpaid_of_shares(accounts)
  prove unpaid_of_either(later) == unpaid_of_either(accounts)
  prove surplus_claims(later) == surplus_claims(accounts)
  prove protected_claims(later) == protected_claims(accounts)
  prove creditors_claims(later) == creditors_claims(accounts)

  slack_is_ignored(
    first.on_surplus,
    second.on_surplus,
    unpaid_of_shares(accounts),
    surplus_claims(accounts),
    room_of(accounts),
    room_of(later),
  )
  slack_is_ignored(
    first.on_protected,
    second.on_protected,
    unpaid_of_shares(accounts) - first.on_surplus.sum(),
    protected_claims(accounts),
    less(room_of(accounts), first.on_surplus),
    less(room_of(later), first.on_surplus),
  )
  slack_is_ignored(
    first.on_creditors,
    second.on_creditors,
    unpaid_of_either(accounts) - first.on_surplus.sum() - first.on_protected.sum(),
    creditors_claims(accounts),
    less(less(room_of(accounts), first.on_surplus), first.on_protected),
    less(less(room_of(later), first.on_surplus), first.on_protected),
  )
  prove every i in 0..accounts.size { second.transfers[i] >= 0 }
  prove every i in 0..accounts.size { second.transfers[i] == 0 }
}

// Returns what each heir loses of their surplus, and then of their protected share.
fn spread_over_heirs(
  loss: Euros,
  accounts: [Account],
  room: [Euros],
) -> (List<Euros>, List<Euros>) {
  require loss >= 0, room.size == accounts.size, every amount in room { amount >= 0 }

  claim result.0.size == accounts.size and result.1.size == accounts.size
  claim result.0.sum() + result.1.sum() <= loss
  claim every i, account in accounts {
    0 <= result.0[i] <= account.surplus_due()
      and 0 <= result.1[i] <= max(account.for_shares, 0) - account.surplus_due()
      and result.0[i] + result.1[i] <= room[i]
  }

  claim is_spread(result.0, loss, surplus_claims(accounts), room)
  claim is_spread(result.1, loss - result.0.sum(), protected_claims(accounts), less(room, result.0))
  claim (every amount in result.1 { amount == 0 })
    or every i, account in accounts { result.0[i] == min(account.surplus_due(), room[i]) }

  surpluses = accounts.map(account => account.surplus_due())
  on_surplus = spread_loss(loss, surpluses, room)

  shares = accounts.map(account => max(account.for_shares, 0) - account.surplus_due())
  room_left = List.filled_by(room.size, i => room[i] - on_surplus[i])
  on_protected = spread_loss(loss - on_surplus.sum(), shares, room_left)
  (on_surplus, on_protected)
}

// Writes off enough of what's `still_due` to leave as much to receive as to pay. That's mostly an
// earlier payment that should come back and can't. So it falls on the refunds, then on the
// surpluses, and only when those are all lost on the `others`. The last two are what people were
// due before any payments, so it doesn't matter who has been paid first.
fn spread_the_rest(
  still_due: [Euros],
  refunds: [Euros],
  surpluses: [Euros],
  others: [Euros],
) -> List<Euros> {
  require refunds.size == still_due.size, surpluses.size == still_due.size
  require others.size == still_due.size, still_due.sum() >= 0
  proved require every i in 0..still_due.size {
    refunds[i] >= 0
      and surpluses[i] >= 0
      and others[i] >= 0
      and still_due[i] <= refunds[i] + surpluses[i] + others[i]
  }

  claim result.size == still_due.size and result.sum() == still_due.sum()
  claim every i in 0..result.size { 0 <= result[i] <= max(still_due[i], 0) }
  claim every i in 0..result.size {
    every j in 0..result.size {
      if result[i] > refunds[i] { result[j] >= min(still_due[j], refunds[j]) }
    }
  }

  claim every i in 0..result.size {
    every j in 0..result.size {
      if result[i] > refunds[i] + surpluses[i] {
        result[j] >= min(still_due[j], refunds[j] + surpluses[j])
      }
    }
  }

  count = still_due.size
  loss = still_due.sum()
  as_refund = List.filled_by(count, i => min(max(still_due[i], 0), refunds[i]))
  on_refunds = take_pro_rata(loss, as_refund)
  room = List.filled_by(count, i => max(still_due[i], 0) - on_refunds[i])
  on_surplus = spread_loss(loss - on_refunds.sum(), surpluses, room)
  room_left = List.filled_by(count, i => room[i] - on_surplus[i])
  on_others = spread_loss(loss - on_refunds.sum() - on_surplus.sum(), others, room_left)

  lost = List.filled_by(count, i => on_refunds[i] + on_surplus[i] + on_others[i])
  prove lost.sum() == on_refunds.sum() + on_surplus.sum() + on_others.sum()
  prove on_refunds == as_refund or (on_surplus.sum() == 0 and on_others.sum() == 0)
  prove on_others.sum() == 0 or every i in 0..count { on_surplus[i] == min(surpluses[i], room[i]) }
  prove lost.sum() == loss by {
    if lost.sum() < loss {
      prove on_refunds == as_refund
      prove every i in 0..count { on_surplus[i] == min(surpluses[i], room[i]) }
      prove every i in 0..count { on_others[i] == min(others[i], room_left[i]) }
      prove every i in 0..count { lost[i] >= still_due[i] }
    }
  }

  lost
}
