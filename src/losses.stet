// The four stages in which a loss falls, in the order that `collect` runs them. Each has a spec
// function that says who loses what in it. Every list here has an amount for each person.
import ./accounts {
  Account, Unpaid, all_missing, bearable_by, creditors_claims, due_to_outside_creditors,
  is_unpaid_in, lots_claims, net_before_losses, outside_creditors_in, outside_creditors_total,
  protected_claims, rapport_claims, refund_claims, room_of, surplus_claims, surpluses_left,
  total_missing, unpaid_of_either, unpaid_of_rapport, unpaid_to_heirs, whole_surplus_due,
}
import ./money { Euros }
import ./spreading {
  is_room_within, is_spread, less, members_total, members_total_rises, only, room_within,
  spread_loss, take_within,
}

pub data Losses {
  dues: DuesLost,
  stakes: StakesLost,
  repayments: RepaymentsLost,
  receipts: List<Euros>,
}

// Stage 1: what's unpaid to the heirs falls on what they're due.

pub data DuesLost {
  on_rapport: List<Euros>,  // for the rapport that's unpaid
  on_surplus: List<Euros>,
  on_rapport_left: List<Euros>,
  on_protected: List<Euros>,
  unprotected: List<Euros>,  // the first three together
  in_all: List<Euros>,
}

pub fn spread_unpaid_to_heirs(unpaid: Unpaid, accounts: [Account]) -> DuesLost {
  proved require is_unpaid_in(unpaid, accounts)
  claim falls_on_dues(result, accounts)

  rapport = accounts.map(account => account.rapport_due())
  surpluses = accounts.map(account => account.surplus_due())
  protected = accounts.map(account => max(account.for_shares, 0) - account.surplus_due())

  var left = unpaid.to_heirs, room = accounts.map(account => account.room())
  prove rapport == rapport_claims(accounts) and surpluses == surplus_claims(accounts)
  prove protected == protected_claims(accounts)
  prove room == room_of(accounts)

  on_rapport = take_turn(unpaid.of_rapport, rapport, edit room)
  left -= on_rapport.sum()
  on_surplus = take_turn(left, surpluses, edit room)
  left -= on_surplus.sum()
  on_rapport_left = take_turn(left, minus(rapport, on_rapport), edit room)
  left -= on_rapport_left.sum()

  // If any of the loss is left, the turns so far have taken all that they could.
  prove left == 0 or every i in 0..accounts.size {
    room[i] == 0
      or (on_surplus[i] == surpluses[i] and on_rapport[i] + on_rapport_left[i] == rapport[i])
  }

  on_protected = take_turn(left, protected, edit room)

  unprotected = plus(plus(on_rapport, on_surplus), on_rapport_left)
  in_all = plus(unprotected, on_protected)
  prove in_all.sum() <= unpaid.to_heirs
  prove every i, account in accounts { in_all[i] <= bearable_by(account) }
  prove left == 0 or every i, account in accounts {
    unprotected[i] == min(whole_surplus_due(account), room_of(accounts)[i])
  }

  prove left > 0 or every amount in on_protected { amount == 0 }
  prove in_all.sum() == unpaid.to_heirs
    or every i, account in accounts { in_all[i] == bearable_by(account) }

  lost = DuesLost { on_rapport, on_surplus, on_rapport_left, on_protected, unprotected, in_all }
  prove adds_up(lost, accounts.size)
  prove shares_dues_pro_rata(lost, accounts)
  lost
}

// Whether the heirs bear all that they can, and a protected share only once nobody can lose more of
// a surplus or of rapport.
pub spec fn falls_on_dues(lost: DuesLost, accounts: [Account]) -> Bool {
  loss = unpaid_to_heirs(accounts)
  lost.unprotected.size == accounts.size
    and lost.on_protected.size == accounts.size
    and lost.in_all.size == accounts.size
    and (every i, account in accounts {
      0 <= lost.unprotected[i] <= whole_surplus_due(account)
        and 0 <= lost.on_protected[i] <= max(account.for_shares - account.surplus, 0)
        and lost.in_all[i] == lost.unprotected[i] + lost.on_protected[i]
        and lost.in_all[i] <= bearable_by(account)
    })
    and lost.in_all.sum() <= loss
    and (lost.in_all.sum() == loss
      or every i, account in accounts { lost.in_all[i] == bearable_by(account) })
    and ((every amount in lost.on_protected { amount == 0 }) or every i, account in accounts {
      lost.unprotected[i] == min(whole_surplus_due(account), room_of(accounts)[i])
    })
    and shares_dues_pro_rata(lost, accounts)
}

pub spec fn shares_dues_pro_rata(lost: DuesLost, accounts: [Account]) -> Bool {
  opaque

  left = unpaid_to_heirs(accounts) - lost.on_rapport.sum()
  room = less(room_of(accounts), lost.on_rapport)
  is_spread(
    lost.on_rapport,
    unpaid_of_rapport(accounts),
    rapport_claims(accounts),
    room_of(accounts),
  )
    and is_spread(lost.on_surplus, left, surplus_claims(accounts), room)
    and is_spread(
      lost.on_rapport_left,
      left - lost.on_surplus.sum(),
      less(rapport_claims(accounts), lost.on_rapport),
      less(room, lost.on_surplus),
    )
    and is_spread(
      lost.on_protected,
      left - lost.on_surplus.sum() - lost.on_rapport_left.sum(),
      protected_claims(accounts),
      less(less(room, lost.on_surplus), lost.on_rapport_left),
    )
    and adds_up(lost, accounts.size)
}

pub spec fn adds_up(lost: DuesLost, count: Int) -> Bool {
  lost.on_rapport.size == count
    and lost.on_surplus.size == count
    and lost.on_rapport_left.size == count
    and lost.unprotected.size == count
    and every i in 0..count {
      lost.on_rapport[i] >= 0
        and lost.on_surplus[i] >= 0
        and lost.on_rapport_left[i] >= 0
        and lost.unprotected[i] == lost.on_rapport[i] + lost.on_surplus[i] + lost.on_rapport_left[i]
    }
}

// Stage 2: what's missing falls on the heirs' stakes, even on what they already hold. From here on,
// what's left of the rapport that's due counts as a surplus that's due.

pub data StakesLost {
  on_surplus_left: List<Euros>,  // held or due
  on_lots: List<Euros>,
  in_all: List<Euros>,
}

pub fn spread_missing(unpaid: Unpaid, accounts: [Account], dues: DuesLost) -> StakesLost {
  proved require is_unpaid_in(unpaid, accounts), falls_on_dues(dues, accounts)
  claim falls_on_stakes(result, accounts, dues)

  missing = total_missing(accounts, unpaid)
  surpluses =
    minus(accounts.map(account => account.surplus + account.rapport_due()), dues.unprotected)
  protected_lots = accounts.map(account => Euros(account.protected_lots))

  var room = minus(accounts.map(account => account.room()), dues.in_all)
  prove room == less(room_of(accounts), dues.in_all)
  prove surpluses == surpluses_left(accounts, dues.unprotected)
    and protected_lots == lots_claims(accounts)
  on_surplus_left = take_turn(missing, surpluses, edit room)
  on_lots = take_turn(missing - on_surplus_left.sum(), protected_lots, edit room)
  in_all = plus(on_surplus_left, on_lots)
  spec before = less(room_of(accounts), dues.in_all)
  prove on_surplus_left.sum() < missing or every amount in on_lots { amount == 0 }
  prove in_all.sum() == missing or every i, account in accounts {
    in_all[i] == min(surpluses[i] + account.protected_lots, before[i])
  }

  prove is_spread(
    on_lots,
    all_missing(accounts) - on_surplus_left.sum(),
    lots_claims(accounts),
    less(before, on_surplus_left),
  )
  StakesLost { on_surplus_left, on_lots, in_all }
}

// Whether the stakes bear all that they can, pro rata, and the protected lots only once nobody can
// lose more of a surplus.
pub spec fn falls_on_stakes(lost: StakesLost, accounts: [Account], dues: DuesLost) -> Bool {
  loss = all_missing(accounts)
  surpluses = surpluses_left(accounts, dues.unprotected)
  room = less(room_of(accounts), dues.in_all)
  lost.on_surplus_left.size == accounts.size
    and lost.on_lots.size == accounts.size
    and lost.in_all.size == accounts.size
    and (every i, account in accounts {
      0 <= lost.on_surplus_left[i] <= surpluses[i]
        and 0 <= lost.on_lots[i] <= account.protected_lots
        and lost.in_all[i] == lost.on_surplus_left[i] + lost.on_lots[i]
        and lost.in_all[i] <= room[i]
    })
    and lost.in_all.sum() <= loss
    and (lost.in_all.sum() == loss or every i, account in accounts {
      lost.in_all[i] == min(surpluses[i] + account.protected_lots, room[i])
    })
    and ((every amount in lost.on_lots { amount == 0 })
      or every i in 0..accounts.size { lost.on_surplus_left[i] == min(surpluses[i], room[i]) })
    and is_spread(lost.on_surplus_left, loss, surpluses, room)
    and is_spread(
      lost.on_lots,
      loss - lost.on_surplus_left.sum(),
      lots_claims(accounts),
      less(room, lost.on_surplus_left),
    )
}

// Stage 3: the rest of what's unpaid to the heirs or toward the debts falls on the creditors.

pub data RepaymentsLost {
  in_all: List<Euros>,
  // the most that could have fallen on each, within the outside creditors' limit
  room: List<Euros>,
}

pub fn spread_unpaid_debts(
  unpaid: Unpaid,
  accounts: [Account],
  dues: DuesLost,
  stakes: StakesLost,
) -> RepaymentsLost {
  proved require is_unpaid_in(unpaid, accounts)
  proved require falls_on_dues(dues, accounts), falls_on_stakes(stakes, accounts, dues)
  claim falls_on_repayments(result, accounts, dues, stakes)

  loss = unpaid.of_either - dues.in_all.sum() - stakes.in_all.sum()
  repayments = accounts.map(account => Euros(account.repayment))
  own_room = minus(minus(accounts.map(account => account.room()), dues.in_all), stakes.in_all)

  // One outside creditor may give some back to share a loss with another, but with nobody else.
  outside = accounts.map(account => account.is_outside_creditor)
  net = accounts.map(account => account.balance() + account.unpaid())
  room = room_within(max(members_total(outside, net), 0), outside, repayments, own_room)
  in_all = spread_loss(loss, repayments, room)

  prove net == net_before_losses(accounts)
  prove outside == outside_creditors_in(accounts) and repayments == creditors_claims(accounts)
  prove own_room == less(less(room_of(accounts), dues.in_all), stakes.in_all)
  proof members_total_rises(outside, in_all, room)
  RepaymentsLost { in_all, room }
}

// Whether the creditors share the loss by their repayments, and the outside creditors together lose
// no more than they have still to receive.
pub spec fn falls_on_repayments(
  lost: RepaymentsLost,
  accounts: [Account],
  dues: DuesLost,
  stakes: StakesLost,
) -> Bool {
  loss = unpaid_of_either(accounts) - dues.in_all.sum() - stakes.in_all.sum()
  most = max(due_to_outside_creditors(accounts), 0)
  room = less(less(room_of(accounts), dues.in_all), stakes.in_all)
  lost.in_all.size == accounts.size
    and (every i, account in accounts { 0 <= lost.in_all[i] <= min(account.repayment, room[i]) })
    and lost.in_all.sum() <= loss
    and outside_creditors_total(accounts, lost.in_all) <= most
    and is_spread(lost.in_all, loss, creditors_claims(accounts), lost.room)
    and is_room_within(
      lost.room,
      most,
      outside_creditors_in(accounts),
      creditors_claims(accounts),
      room,
    )
}

// Stage 4: the rest comes off what people have still to receive. It's mostly an earlier payment
// that should come back and can't.

pub fn spread_the_rest(
  accounts: [Account],
  dues: DuesLost,
  stakes: StakesLost,
  repayments: RepaymentsLost,
) -> List<Euros> {
  proved require falls_on_dues(dues, accounts), falls_on_stakes(stakes, accounts, dues)
  proved require falls_on_repayments(repayments, accounts, dues, stakes)
  claim falls_on_receipts(result, accounts, dues, stakes, repayments)

  still_due = List.filled_by(accounts.size, i => {
    lost = dues.in_all[i] + stakes.in_all[i] + repayments.in_all[i]
    accounts[i].balance() + accounts[i].unpaid() - lost
  })

  outside = accounts.map(account => account.is_outside_creditor)
  refunds = accounts.map(account => account.refund())

  // These two go by what was due before any payments, so it doesn't matter who has been paid first.
  surpluses = List.filled_by(accounts.size, i => {
    lost = dues.unprotected[i] + stakes.on_surplus_left[i]
    max(accounts[i].surplus_due() + accounts[i].rapport_due() - lost, 0)
  })

  others = List.filled_by(accounts.size, i => {
    accounts[i].other_dues() - dues.on_protected[i] - repayments.in_all[i]
  })

  prove still_due == still_due_after(accounts, dues, stakes, repayments)
  prove outside == outside_creditors_in(accounts) and refunds == refund_claims(accounts)
  prove surpluses == surpluses_still_due(accounts, dues, stakes)
  write_off(still_due, outside, refunds, surpluses, others)
}

pub spec fn falls_on_receipts(
  lost: [Euros],
  accounts: [Account],
  dues: DuesLost,
  stakes: StakesLost,
  repayments: RepaymentsLost,
) -> Bool {
  is_written_off(
    lost,
    still_due_after(accounts, dues, stakes, repayments),
    outside_creditors_in(accounts),
    refund_claims(accounts),
    surpluses_still_due(accounts, dues, stakes),
  )
}

pub spec fn still_due_after(
  accounts: [Account],
  dues: DuesLost,
  stakes: StakesLost,
  repayments: RepaymentsLost,
) -> [Euros] {
  less(less(less(net_before_losses(accounts), dues.in_all), stakes.in_all), repayments.in_all)
}

pub spec fn surpluses_still_due(
  accounts: [Account],
  dues: DuesLost,
  stakes: StakesLost,
) -> [Euros] {
  due = accounts.map(account => whole_surplus_due(account))
  less(less(due, dues.unprotected), stakes.on_surplus_left).map(left => max(left, 0))
}

// Whether enough of what's `still_due` is lost to leave as much to receive as to pay, with the
// refunds first and the surpluses next. The `outside` creditors together lose no more than they're
// still due together.
spec fn is_written_off(
  lost: [Euros],
  still_due: [Euros],
  outside: [Bool],
  refunds: [Euros],
  surpluses: [Euros],
) -> Bool {
  count = still_due.size
  lost.size == count
    and outside.size == count
    and refunds.size == count
    and surpluses.size == count
    and lost.sum() == still_due.sum()
    and (every i in 0..count { 0 <= lost[i] <= max(still_due[i], 0) })
    and only(outside, lost).sum() <= max(only(outside, still_due).sum(), 0)
    and (range_list(0, count).sum(i => min(lost[i], refunds[i])) == lost.sum()
      or every i in 0..count { lost[i] >= min(still_due[i], refunds[i]) or outside[i] })
    and (every i in 0..count {
      every j in 0..count {
        if lost[i] > refunds[i] and not outside[j] { lost[j] >= min(still_due[j], refunds[j]) }
      }
    })
    and every i in 0..count {
      every j in 0..count {
        if lost[i] > refunds[i] + surpluses[i] and not outside[j] {
          lost[j] >= min(still_due[j], refunds[j] + surpluses[j])
        }
      }
    }
}

// The `others` lose something only once the refunds and the surpluses can bear no more.
fn write_off(
  still_due: [Euros],
  outside: [Bool],
  refunds: [Euros],
  surpluses: [Euros],
  others: [Euros],
) -> List<Euros> {
  require refunds.size == still_due.size, surpluses.size == still_due.size
  require others.size == still_due.size, outside.size == still_due.size, still_due.sum() >= 0
  proved require every i in 0..still_due.size {
    refunds[i] >= 0
      and surpluses[i] >= 0
      and others[i] >= 0
      and still_due[i] <= refunds[i] + surpluses[i] + others[i]
      and (surpluses[i] == 0 or not outside[i])
  }

  claim is_written_off(result, still_due, outside, refunds, surpluses)

  count = still_due.size
  loss = still_due.sum()
  most = max(members_total(outside, still_due), 0)
  as_refund = List.filled_by(count, i => min(max(still_due[i], 0), refunds[i]))
  on_refunds = take_within(most, outside, loss, as_refund)
  room = List.filled_by(count, i => max(still_due[i], 0) - on_refunds[i])
  on_surplus = spread_loss(loss - on_refunds.sum(), surpluses, room)
  most_left = most - members_total(outside, on_refunds)
  room_left =
    room_within(most_left, outside, others, List.filled_by(count, i => room[i] - on_surplus[i]))
  on_others = spread_loss(loss - on_refunds.sum() - on_surplus.sum(), others, room_left)

  lost = List.filled_by(count, i => on_refunds[i] + on_surplus[i] + on_others[i])
  prove lost.sum() == on_refunds.sum() + on_surplus.sum() + on_others.sum()
  prove only(outside, lost).sum()
    == only(outside, on_refunds).sum() + only(outside, on_others).sum()
  prove 0 <= only(outside, on_others).sum() <= only(outside, room_left).sum()
  prove only(outside, lost).sum() <= most
  prove on_refunds.sum() < loss or (on_surplus.sum() == 0 and on_others.sum() == 0)
  prove on_refunds.sum() < loss or every i in 0..count { lost[i] <= refunds[i] }
  prove on_others.sum() == 0 or every i in 0..count { on_surplus[i] == min(surpluses[i], room[i]) }
  prove every i in 0..count {
    if lost[i] > refunds[i] + surpluses[i] { on_others.sum() > 0 }
  }

  prove on_others.sum() == 0 or every i in 0..count {
    outside[i] or lost[i] >= min(still_due[i], refunds[i] + surpluses[i])
  }

  prove lost.sum() >= loss by {
    if lost.sum() < loss {
      prove every i in 0..count { on_others[i] == min(others[i], room_left[i]) }
      prove only(outside, on_others) == only(outside, room_left)
      prove every i in 0..count { outside[i] or lost[i] >= still_due[i] }
      prove lost.sum() - only(outside, lost).sum()
        >= still_due.sum() - only(outside, still_due).sum()

      // So the outside creditors' limit wasn't reached, and they too have lost all that they were
      // due.
      prove only(outside, lost).sum() < most
      prove every i in 0..count { lost[i] >= still_due[i] }
    }
  }

  lost
}

// Spreads a loss over the claims, and takes what each person loses off their room.
fn take_turn(loss: Euros, claims: [Euros], edit room: List<Euros>) -> List<Euros> {
  claim is_spread(result, loss, claims, old room) and room == less(old room, result)
  claim result.size == claims.size and result.size == room.size and result.sum() <= loss
  claim every i, lost in result { 0 <= lost <= min(claims[i], (old room)[i]) }
  claim result.sum() == loss or every i, lost in result { lost == min(claims[i], (old room)[i]) }

  losses = spread_loss(loss, claims, room)
  for i, lost in losses { room[i] -= lost }
  losses
}

fn plus(amounts: [Euros], more: [Euros]) -> List<Euros> {
  require amounts.size == more.size

  claim result.size == amounts.size and result.sum() == amounts.sum() + more.sum()
  claim every i, total in result { total == amounts[i] + more[i] }

  List.filled_by(amounts.size, i => amounts[i] + more[i])
}

fn minus(amounts: [Euros], lost: [Euros]) -> List<Euros> {
  require amounts.size == lost.size
  claim result == less(amounts, lost)

  List.filled_by(amounts.size, i => amounts[i] - lost[i])
}
