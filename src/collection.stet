// Decides what can be collected, and who goes short when someone can't pay.
import ./money { Amount, Euros, take_pro_rata }
import ./spreading { spread_loss }

// One person's position. An amount is positive if it goes to them, and negative if it's from them.
pub data Account {
  for_debts: Euros = 0,
  for_shares: Euros = 0,
  paid_already: Euros = 0,
  limit: Amount,  // the most that they can be asked for now
}

pub fn Account.balance(self) -> Euros { @for_debts + @for_shares - @paid_already }

pub spec fn balance_of(account: Account) -> Euros {
  account.for_debts + account.for_shares - account.paid_already
}

// All that a person is due: as a creditor, as an heir, and back from their earlier payments.
pub spec fn due_to(account: Account) -> Euros {
  max(account.for_debts, 0) + max(account.for_shares, 0) + max(-account.paid_already, 0)
}

// Each list has an amount for each person.
pub data Collection {
  transfers: List<Euros>,      // what they now receive, or pay if it's negative
  uncollectible: List<Euros>,  // what they owe and can't pay
  shortfalls: List<Euros>,     // what they go without because others can't pay
}

// Someone who can't pay everything pays toward the debts first. What they leave unpaid is lost pro
// rata by those it was meant for: the heirs, the creditors, or whoever is due a refund.
pub fn collect(accounts: [Account]) -> Collection {
  proved require accounts.sum(account => balance_of(account)) == 0

  claim result.transfers.size == accounts.size and result.uncollectible.size == accounts.size
  claim result.shortfalls.size == accounts.size

  claim result.transfers.sum() == 0
  claim every i in 0..accounts.size { -result.transfers[i] <= accounts[i].limit }

  // Every cent of a balance is either moved or shown, and nothing is written off that can be paid.
  claim every i in 0..accounts.size {
    result.transfers[i] == balance_of(accounts[i]) + result.uncollectible[i] - result.shortfalls[i]
  }

  claim every i in 0..accounts.size {
    result.uncollectible[i] == max(-balance_of(accounts[i]) - accounts[i].limit, 0)
  }

  claim result.shortfalls.sum() == result.uncollectible.sum()

  // Nobody goes without more than they were due, or is made to bear another's default on top of
  // their own.
  claim every i in 0..accounts.size { 0 <= result.shortfalls[i] <= due_to(accounts[i]) }
  claim every i in 0..accounts.size { result.shortfalls[i] == 0 or result.uncollectible[i] == 0 }

  // Nobody pays more than they bear, less what they've already paid.
  claim every i, account in accounts {
    borne = max(-account.for_debts, 0) + max(-account.for_shares, 0)
    max(-result.transfers[i], 0) + result.uncollectible[i] <= max(borne + account.paid_already, 0)
  }

  count = accounts.size
  uncollectible = accounts.map(account => max(-account.balance() - account.limit, 0))
  due = List.filled_by(count, i => accounts[i].balance() + uncollectible[i])
  prove due.sum() == accounts.sum(account => balance_of(account)) + uncollectible.sum()

  lost_for_shares =
    List.filled_by(count, i => { min(uncollectible[i], max(-accounts[i].for_shares, 0)) })
  lost_for_either = List.filled_by(count, i => {
    min(uncollectible[i], max(-accounts[i].for_shares, 0) + max(-accounts[i].for_debts, 0))
  })

  // An heir may have to pass on to a creditor what's due to them. If it doesn't come, they pay from
  // their own pocket as far as they can, and the rest of their loss falls on the others.
  on_heirs = spread_loss(
    lost_for_shares.sum(),
    accounts.map(account => max(account.for_shares, 0)),
    List.filled_by(count, i => due[i] + accounts[i].limit),
  )
  on_creditors = spread_loss(
    lost_for_either.sum() - on_heirs.sum(),
    accounts.map(account => max(account.for_debts, 0)),
    List.filled_by(count, i => due[i] + accounts[i].limit - on_heirs[i]),
  )

  still_due = List.filled_by(count, i => due[i] - on_heirs[i] - on_creditors[i])
  prove still_due.sum() == uncollectible.sum() - on_heirs.sum() - on_creditors.sum()
  on_the_rest = spread_the_rest(still_due, accounts)

  Collection {
    transfers: List.filled_by(count, i => still_due[i] - on_the_rest[i]),
    uncollectible,
    shortfalls: List.filled_by(count, i => on_heirs[i] + on_creditors[i] + on_the_rest[i]),
  }
}

// Writes off enough of what's `still_due` to leave as much to receive as to pay. That's mostly an
// earlier payment that should come back and can't. So it falls on the refunds, and only when
// they're all lost on whatever else is due.
fn spread_the_rest(still_due: [Euros], accounts: [Account]) -> List<Euros> {
  require still_due.size == accounts.size, still_due.sum() >= 0

  claim result.size == accounts.size and result.sum() == still_due.sum()
  claim every i in 0..accounts.size { 0 <= result[i] <= max(still_due[i], 0) }
  claim every i in 0..accounts.size {
    every j in 0..accounts.size {
      if result[i] > max(-accounts[i].paid_already, 0) {
        result[j] >= min(still_due[j], -accounts[j].paid_already)
      }
    }
  }

  count = accounts.size
  refunds = List.filled_by(count, i => max(min(still_due[i], -accounts[i].paid_already), 0))
  others = List.filled_by(count, i => max(still_due[i], 0) - refunds[i])
  prove still_due.sum() <= refunds.sum() + others.sum()
  on_refunds = take_pro_rata(still_due.sum(), refunds)
  on_others = take_pro_rata(still_due.sum() - on_refunds.sum(), others)
  List.filled_by(count, i => on_refunds[i] + on_others[i])
}
