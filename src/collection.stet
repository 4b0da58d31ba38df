// Decides what can be collected, and who goes short when someone can't pay.
import ./money { Amount, Euros, take_pro_rata }
import ./spreading { is_spread, slack_is_ignored, spread_loss }

// One person's position. An amount is positive if it goes to them, and negative if it's from them.
pub data Account {
  for_debts: Euros = 0,
  for_shares: Euros = 0,
  paid_already: Euros = 0,
  limit: Amount,  // the most that they can be asked for now
}

pub fn Account.balance(self) -> Euros { @for_debts + @for_shares - @paid_already }

pub spec fn balance_of(account: Account) -> Euros {
  account.for_debts + account.for_shares - account.paid_already
}

// All that a person is due: as a creditor, as an heir, and back from their earlier payments.
pub spec fn due_to(account: Account) -> Euros {
  max(account.for_debts, 0) + max(account.for_shares, 0) + max(-account.paid_already, 0)
}

// All that a person has to give up, toward the debts and to the heirs.
pub spec fn borne_by(account: Account) -> Euros {
  max(-account.for_debts, 0) + max(-account.for_shares, 0)
}

spec fn unpaid_by(account: Account) -> Euros { max(-balance_of(account) - account.limit, 0) }

spec fn unpaid_of_shares(accounts: [Account]) -> Euros {
  accounts.sum(account => min(unpaid_by(account), max(-account.for_shares, 0)))
}

spec fn unpaid_of_either(accounts: [Account]) -> Euros {
  accounts.sum(account => min(unpaid_by(account), borne_by(account)))
}

spec fn heirs_claims(accounts: [Account]) -> [Euros] {
  accounts.map(account => max(account.for_shares, 0))
}

spec fn creditors_claims(accounts: [Account]) -> [Euros] {
  accounts.map(account => max(account.for_debts, 0))
}

// How much more than `lost` each person can lose, before they'd have to pay more than their limit.
spec fn room_beyond(lost: [Euros], accounts: [Account]) -> [Euros] {
  range_list(0, accounts.size)
    .map(i => max(balance_of(accounts[i]) + accounts[i].limit, 0) - (lost.get(i) else 0))
}

// Each list has an amount for each person.
pub data Collection {
  transfers: List<Euros>,      // what they now receive, or pay if it's negative
  uncollectible: List<Euros>,  // what they owe and can't pay
  shortfalls: List<Euros>,     // what they go without because others can't pay
  on_heirs: List<Euros>,       // the part of that which they lose as an heir
  on_creditors: List<Euros>,   // the part that they lose as a creditor
}

// Someone who can't pay everything pays toward the debts first. What they leave unpaid is lost pro
// rata by those it was meant for: the heirs, the creditors, or whoever is due a refund.
pub fn collect(accounts: [Account]) -> Collection {
  proved require accounts.sum(account => balance_of(account)) == 0

  claim result.transfers.size == accounts.size and result.uncollectible.size == accounts.size
  claim result.shortfalls.size == accounts.size

  claim result.transfers.sum() == 0
  claim every i in 0..accounts.size { -result.transfers[i] <= accounts[i].limit }

  // Every cent of a balance is either moved or shown, and nothing is written off that can be paid.
  claim every i in 0..accounts.size {
    result.transfers[i] == balance_of(accounts[i]) + result.uncollectible[i] - result.shortfalls[i]
  }

  claim every i in 0..accounts.size {
    result.uncollectible[i] == max(-balance_of(accounts[i]) - accounts[i].limit, 0)
  }

  claim result.shortfalls.sum() == result.uncollectible.sum()

  // Nobody goes without more than they were due, or is made to bear another's default on top of
  // their own.
  claim every i in 0..accounts.size { 0 <= result.shortfalls[i] <= due_to(accounts[i]) }
  claim every i in 0..accounts.size { result.shortfalls[i] == 0 or result.uncollectible[i] == 0 }

  // What's unpaid of the shares falls pro rata on the heirs. What they can't bear falls on the
  // creditors, with what's unpaid of the debts. Any other loss only shrinks what someone receives.
  spec heirs = result.on_heirs
  spec creditors = result.on_creditors
  claim heirs.size == accounts.size and creditors.size == accounts.size
  claim is_spread(
    heirs,
    unpaid_of_shares(accounts),
    heirs_claims(accounts),
    room_beyond([], accounts),
  )
  claim is_spread(
    creditors,
    unpaid_of_either(accounts) - heirs.sum(),
    creditors_claims(accounts),
    room_beyond(heirs, accounts),
  )
  claim every i in 0..accounts.size {
    other = result.shortfalls[i] - heirs[i] - creditors[i]
    heirs[i] >= 0 and creditors[i] >= 0 and (other == 0 or (other > 0 and result.transfers[i] >= 0))
  }

  // Nobody pays more than they bear, less what they've already paid.
  claim every i, account in accounts {
    max(-result.transfers[i], 0) + result.uncollectible[i]
      <= max(borne_by(account) + account.paid_already, 0)
  }

  count = accounts.size
  uncollectible = accounts.map(account => max(-account.balance() - account.limit, 0))
  due = List.filled_by(count, i => accounts[i].balance() + uncollectible[i])
  prove due.sum() == accounts.sum(account => balance_of(account)) + uncollectible.sum()

  lost_for_shares =
    List.filled_by(count, i => { min(uncollectible[i], max(-accounts[i].for_shares, 0)) })
  lost_for_either = List.filled_by(count, i => {
    min(uncollectible[i], max(-accounts[i].for_shares, 0) + max(-accounts[i].for_debts, 0))
  })

  // An heir may have to pass on to a creditor what's due to them. If it doesn't come, they pay from
  // their own pocket as far as they can, and the rest of their loss falls on the others.
  room = List.filled_by(count, i => due[i] + accounts[i].limit)
  on_heirs =
    spread_loss(lost_for_shares.sum(), accounts.map(account => max(account.for_shares, 0)), room)
  room_left = List.filled_by(count, i => room[i] - on_heirs[i])
  on_creditors = spread_loss(
    lost_for_either.sum() - on_heirs.sum(),
    accounts.map(account => max(account.for_debts, 0)),
    room_left,
  )

  prove lost_for_shares.sum() == unpaid_of_shares(accounts)
  prove lost_for_either.sum() == unpaid_of_either(accounts)
  prove room == room_beyond([], accounts) and room_left == room_beyond(on_heirs, accounts)

  still_due = List.filled_by(count, i => due[i] - on_heirs[i] - on_creditors[i])
  prove still_due.sum() == uncollectible.sum() - on_heirs.sum() - on_creditors.sum()
  on_the_rest = spread_the_rest(still_due, accounts)

  Collection {
    transfers: List.filled_by(count, i => still_due[i] - on_the_rest[i]),
    uncollectible,
    shortfalls: List.filled_by(count, i => on_heirs[i] + on_creditors[i] + on_the_rest[i]),
    on_heirs,
    on_creditors,
  }
}

// Whether `later` is the account once it has received `amount`, or paid it if that's negative. What
// was paid comes off the limit, and any part of what was received may be added to it.
pub spec fn is_account_after(amount: Euros, account: Account, later: Account) -> Bool {
  later.for_debts == account.for_debts
    and later.for_shares == account.for_shares
    and later.paid_already == account.paid_already + amount
    and min(amount, 0) <= later.limit - account.limit <= amount
}

// Once the transfers are recorded, collecting again moves nothing and shows the same losses.
pub proof fn collecting_again_moves_nothing(accounts: [Account], later: [Account]) {
  require accounts.sum(account => balance_of(account)) == 0
  require later.sum(account => balance_of(account)) == 0, later.size == accounts.size
  require collect(accounts) returns _, collect(later) returns _

  spec first = collect(accounts)
  spec second = collect(later)

  require every i in 0..accounts.size {
    is_account_after(first.transfers[i], accounts[i], later[i])
  }

  claim every amount in second.transfers { amount == 0 }
  claim second.uncollectible == first.uncollectible and second.shortfalls == first.shortfalls

  prove every i in 0..accounts.size { unpaid_by(later[i]) == unpaid_by(accounts[i]) }
  prove unpaid_of_shares(later) == unpaid_of_shares(accounts)
  prove unpaid_of_either(later) == unpaid_of_either(accounts)
  prove heirs_claims(later) == heirs_claims(accounts)
  prove creditors_claims(later) == creditors_claims(accounts)

  slack_is_ignored(
    first.on_heirs,
    second.on_heirs,
    unpaid_of_shares(accounts),
    heirs_claims(accounts),
    room_beyond([], accounts),
    room_beyond([], later),
  )
  slack_is_ignored(
    first.on_creditors,
    second.on_creditors,
    unpaid_of_either(accounts) - first.on_heirs.sum(),
    creditors_claims(accounts),
    room_beyond(first.on_heirs, accounts),
    room_beyond(first.on_heirs, later),
  )
  prove every i in 0..accounts.size { second.transfers[i] >= 0 }
  prove every i in 0..accounts.size { second.transfers[i] == 0 }
}

// Writes off enough of what's `still_due` to leave as much to receive as to pay. That's mostly an
// earlier payment that should come back and can't. So it falls on the refunds, and only when
// they're all lost on whatever else is due.
fn spread_the_rest(still_due: [Euros], accounts: [Account]) -> List<Euros> {
  require still_due.size == accounts.size, still_due.sum() >= 0

  claim result.size == accounts.size and result.sum() == still_due.sum()
  claim every i in 0..accounts.size { 0 <= result[i] <= max(still_due[i], 0) }
  claim every i in 0..accounts.size {
    every j in 0..accounts.size {
      if result[i] > max(-accounts[i].paid_already, 0) {
        result[j] >= min(still_due[j], -accounts[j].paid_already)
      }
    }
  }

  count = accounts.size
  refunds = List.filled_by(count, i => max(min(still_due[i], -accounts[i].paid_already), 0))
  others = List.filled_by(count, i => max(still_due[i], 0) - refunds[i])
  prove still_due.sum() <= refunds.sum() + others.sum()
  on_refunds = take_pro_rata(still_due.sum(), refunds)
  on_others = take_pro_rata(still_due.sum() - on_refunds.sum(), others)
  List.filled_by(count, i => on_refunds[i] + on_others[i])
}
