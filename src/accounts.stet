// Where each person stands before anything is collected: what they're due, what they have to lose
// and what they can't pay. The claims use the spec functions, which share no code with the methods.
import ./money { Amount, Euros }
import ./spreading { less, only }

// One person's position. A signed amount is positive if it goes to them.
pub data Account {
  repayment: Amount = 0,  // what the estate should repay them as a creditor
  own_part: Amount = 0,   // their own part of the debts
  for_shares: Euros = 0,
  for_rapport: Euros = 0,
  surplus: Amount = 0,  // what they'd inherit beyond their protected share, less rapport owed
  protected_lots: Amount = 0,  // the part of their protected share that their own lots make up
  from_found: Amount = 0,  // what the debts take from the surfaced assets that they hold
  is_outside_creditor: Bool = false,
  paid_already: Euros = 0,
  paid_to_creditors: Amount = 0,
  limit: Amount,  // the most that they can be asked for now
}
  where not is_outside_creditor
    or (for_shares == 0 and for_rapport == 0 and surplus == 0 and protected_lots == 0)

pub fn Account.for_debts(self) -> Euros { @repayment - @own_part }
pub fn Account.balance(self) -> Euros { @for_debts() + @for_shares + @for_rapport - @paid_already }

// What they're due as an heir, and could go without and still have their protected share.
pub fn Account.surplus_due(self) -> Euros { min(max(@for_shares, 0), @surplus) }

// What else they're due as an heir, and all that they're due as a creditor.
pub fn Account.other_dues(self) -> Euros { max(@for_shares, 0) - @surplus_due() + @repayment }

// What they've overpaid. That leaves out what they owe for the shares and for rapport, and what
// they've paid creditors toward their own part of the debts.
pub fn Account.refund(self) -> Euros {
  toward_debts = min(@paid_to_creditors, @own_part)
  max(-@paid_already - @owed_to_heirs() - toward_debts, 0)
}

pub fn Account.rapport_due(self) -> Euros { max(@for_rapport, 0) }
pub fn Account.unpaid(self) -> Euros { max(-@balance() - @limit, 0) }
fn Account.due_as_heir(self) -> Euros { max(@for_shares, 0) + @rapport_due() }
fn Account.owed_to_heirs(self) -> Euros { max(-@for_shares, 0) + max(-@for_rapport, 0) }

// How much they can lose, before they'd have to pay more than their limit.
pub fn Account.room(self) -> Euros { max(@balance() + @limit, 0) }

// How much of what they're due as an heir they need, in order to pay what they owe.
fn Account.relied_on(self) -> Euros { max(@due_as_heir() - @room(), 0) }

// The part of what they leave `unpaid` that was for the debts, which they pay first.
fn Account.of_debts(self, unpaid: Euros) -> Euros {
  min(max(unpaid - @owed_to_heirs(), 0), max(-@for_debts(), 0))
}

fn Account.missing(self, unpaid: Euros) -> Euros { min(@of_debts(unpaid), @from_found) }

pub spec fn for_debts_in(account: Account) -> Euros { account.repayment - account.own_part }

pub spec fn balance_of(account: Account) -> Euros {
  for_debts_in(account) + account.for_shares + account.for_rapport - account.paid_already
}

pub proof fn balances_add_up(accounts: [Account]) {
  claim accounts.sum(account => balance_of(account))
    == accounts.sum(account => for_debts_in(account))
      + accounts.sum(account => account.for_shares)
      + accounts.sum(account => account.for_rapport)
      - accounts.sum(account => account.paid_already)
}

pub spec fn refund_in(account: Account) -> Euros {
  rightly_paid = borne_for_heirs(account) + min(account.paid_to_creditors, account.own_part)
  max(-account.paid_already - rightly_paid, 0)
}

// All that a person is due: as a creditor, as an heir, and as a refund.
pub spec fn due_to(account: Account) -> Euros {
  account.repayment + max(account.for_shares, 0) + max(account.for_rapport, 0) + refund_in(account)
}

// All that a person has to give up, toward the debts and to the heirs.
pub spec fn borne_by(account: Account) -> Euros {
  max(-for_debts_in(account), 0) + borne_for_heirs(account)
}

pub spec fn borne_for_heirs(account: Account) -> Euros {
  max(-account.for_shares, 0) + max(-account.for_rapport, 0)
}

// A person's surplus, counting the rapport that they're due.
pub spec fn whole_surplus(account: Account) -> Euros {
  account.surplus + max(account.for_rapport, 0)
}

// The part of that which has still to come to them.
pub spec fn whole_surplus_due(account: Account) -> Euros {
  min(max(account.for_shares, 0), account.surplus) + max(account.for_rapport, 0)
}

// What a person has to lose before a creditor loses any of what's missing.
pub spec fn stake_in(account: Account) -> Euros { whole_surplus(account) + account.protected_lots }

// The part of that which they already hold.
pub spec fn stake_held(account: Account) -> Euros {
  max(account.surplus - max(account.for_shares, 0), 0) + account.protected_lots
}

pub spec fn unpaid_by(account: Account) -> Euros { max(-balance_of(account) - account.limit, 0) }

// The part of that which is an overpayment that they can't return.
pub spec fn unreturned_in(account: Account) -> Euros {
  max(unpaid_by(account) - borne_by(account), 0)
}

pub spec fn unpaid_of_rapport(accounts: [Account]) -> Euros {
  accounts.sum(account => min(unpaid_by(account), max(-account.for_rapport, 0)))
}

pub spec fn unpaid_to_heirs(accounts: [Account]) -> Euros {
  accounts.sum(account => min(unpaid_by(account), borne_for_heirs(account)))
}

pub spec fn unpaid_of_either(accounts: [Account]) -> Euros {
  accounts.sum(account => min(unpaid_by(account), borne_by(account)))
}

// The part of what a person leaves `unpaid` that was for the debts, up to what those take from
// their surfaced assets.
spec fn missing_in(account: Account, unpaid: Euros) -> Euros {
  beyond_heirs = max(unpaid - borne_for_heirs(account), 0)
  min(min(beyond_heirs, max(-for_debts_in(account), 0)), account.from_found)
}

spec fn heirs_dues(account: Account) -> Euros {
  max(account.for_shares, 0) + max(account.for_rapport, 0)
}

// How much of that a person can go without, and still pay what they owe.
pub spec fn bearable_by(account: Account) -> Euros {
  min(heirs_dues(account), max(balance_of(account) + account.limit, 0))
}

pub spec fn least_missing_in(account: Account) -> Euros { missing_in(account, unpaid_by(account)) }

pub spec fn most_missing_in(account: Account) -> Euros {
  missing_in(account, unpaid_by(account) + heirs_dues(account) - bearable_by(account))
}

pub spec fn all_missing(accounts: [Account]) -> Euros {
  opaque

  unborne = max(unpaid_to_heirs(accounts) - accounts.sum(account => bearable_by(account)), 0)
  min(
    accounts.sum(account => least_missing_in(account)) + unborne,
    accounts.sum(account => most_missing_in(account)),
  )
}

// These give each person's claim in one turn of a loss.
pub spec fn rapport_claims(accounts: [Account]) -> [Euros] {
  accounts.map(account => max(account.for_rapport, 0))
}

pub spec fn surplus_claims(accounts: [Account]) -> [Euros] {
  accounts.map(account => max(min(account.for_shares, account.surplus), 0))
}

pub spec fn protected_claims(accounts: [Account]) -> [Euros] {
  accounts.map(account => max(account.for_shares - account.surplus, 0))
}

pub spec fn surpluses_left(accounts: [Account], lost: [Euros]) -> [Euros] {
  less(accounts.map(account => whole_surplus(account)), lost)
}

pub spec fn lots_claims(accounts: [Account]) -> [Euros] {
  accounts.map(account => Euros(account.protected_lots))
}

pub spec fn creditors_claims(accounts: [Account]) -> [Euros] {
  accounts.map(account => Euros(account.repayment))
}

pub spec fn refund_claims(accounts: [Account]) -> [Euros] {
  accounts.map(account => refund_in(account))
}

// How much each person can lose, before they'd have to pay more than their limit.
pub spec fn room_of(accounts: [Account]) -> [Euros] {
  accounts.map(account => max(balance_of(account) + account.limit, 0))
}

// What each person would receive, or pay if it's negative, if no loss fell on them.
pub spec fn net_before_losses(accounts: [Account]) -> [Euros] {
  accounts.map(account => balance_of(account) + unpaid_by(account))
}

pub spec fn outside_creditors_in(accounts: [Account]) -> [Bool] {
  accounts.map(account => account.is_outside_creditor)
}

pub spec fn outside_creditors_total(accounts: [Account], amounts: [Euros]) -> Euros {
  only(outside_creditors_in(accounts), amounts).sum()
}

// What the outside creditors have still to receive, less any overpayments that they'll return.
pub spec fn due_to_outside_creditors(accounts: [Account]) -> Euros {
  outside_creditors_total(accounts, net_before_losses(accounts))
}

// All that's left unpaid, by what it was meant for.
pub data Unpaid {
  of_rapport: Euros = 0,
  to_heirs: Euros = 0,   // that, and what's unpaid of the shares
  of_either: Euros = 0,  // those, and what's unpaid of the debts
}

pub spec fn is_unpaid_in(unpaid: Unpaid, accounts: [Account]) -> Bool {
  unpaid.of_rapport == unpaid_of_rapport(accounts)
    and unpaid.to_heirs == unpaid_to_heirs(accounts)
    and unpaid.of_either == unpaid_of_either(accounts)
}

pub fn unpaid_in(accounts: [Account]) -> Unpaid {
  claim is_unpaid_in(result, accounts)

  var total = Unpaid {}
  for account in accounts {
    unpaid = account.unpaid()
    to_heirs = min(unpaid, account.owed_to_heirs())
    total.of_rapport += min(unpaid, max(-account.for_rapport, 0))
    total.to_heirs += to_heirs
    total.of_either += to_heirs + account.of_debts(unpaid)
  }

  total
}

// What the holders of surfaced assets can't pay toward the debts. If more is unpaid to the heirs
// than they can go without, then the rest is money that they needed for what they owe.
pub fn total_missing(accounts: [Account], unpaid: Unpaid) -> Euros {
  proved require unpaid.to_heirs == unpaid_to_heirs(accounts)
  claim result == all_missing(accounts) and result >= 0

  // These are what's missing if the holders get all that they're due as heirs, or none of it.
  least = accounts.sum(account => account.missing(account.unpaid()))
  most = accounts.sum(account => account.missing(account.unpaid() + account.relied_on()))
  bearable = accounts.sum(account => account.due_as_heir() - account.relied_on())
  min(least + max(unpaid.to_heirs - bearable, 0), most)
}
