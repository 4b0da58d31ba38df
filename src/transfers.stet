// Transfers from one person to another. `pair_up` turns what each person pays or receives into the
// transfers to propose. `net_sent_to` nets the recorded ones pair by pair, to find what each person
// has paid the creditors.
import ./money { Euros }

// `from` and `to` are positions in the list of people.
pub data Transfer { from: Size, to: Size, amount: Euros }

pub spec fn sent_by(person: Int, transfers: [Transfer]) -> Euros {
  transfers.sum(transfer => if transfer.from == person { transfer.amount } else { 0 })
}

pub spec fn sent_to(person: Int, transfers: [Transfer]) -> Euros {
  transfers.sum(transfer => if transfer.to == person { transfer.amount } else { 0 })
}

// Pairs payers with receivers in the order that they're listed, which takes fewer transfers than
// there are people. A negative amount is one to pay.
pub fn pair_up(net: [Euros]) -> List<Transfer> {
  require net.sum() == 0

  claim every transfer in result {
    transfer.amount > 0 and transfer.from < net.size and transfer.to < net.size
  }

  claim every i in 0..net.size { sent_by(i, result) == max(-net[i], 0) }
  claim every i in 0..net.size { sent_to(i, result) == max(net[i], 0) }
  claim result.sum(transfer => transfer.amount) == net.sum(amount => max(amount, 0))

  var to_pay = net.map(amount => max(-amount, 0)), to_get = net.map(amount => max(amount, 0))
  var transfers = List<Transfer>(), from = 0, to = 0
  prove to_get.sum() - to_pay.sum() == net.sum()
  while from < net.size and to < net.size {
    invariant to_pay.size == net.size and to_get.size == net.size
    invariant 0 <= from <= net.size and 0 <= to <= net.size and to_pay.sum() == to_get.sum()
    invariant every i in 0..net.size { to_pay[i] >= 0 and to_get[i] >= 0 }
    invariant every i in 0..from { to_pay[i] == 0 }
    invariant every i in 0..to { to_get[i] == 0 }
    invariant every i in 0..net.size { sent_by(i, transfers) + to_pay[i] == max(-net[i], 0) }
    invariant every i in 0..net.size { sent_to(i, transfers) + to_get[i] == max(net[i], 0) }
    invariant transfers.sum(transfer => transfer.amount) + to_get.sum()
      == net.sum(each => max(each, 0))

    amount = min(to_pay[from], to_get[to])
    if amount > 0 {
      transfers.push(Transfer { from, to, amount })
      to_pay[from] -= amount
      to_get[to] -= amount
    }

    if to_pay[from] == 0 { from += 1 } else { to += 1 }
  }

  prove to_pay.sum() == 0 and to_get.sum() == 0
  prove every i in 0..net.size { to_pay[i] == 0 and to_get[i] == 0 }
  transfers
}

pub spec fn sent_between(from: Int, to: Int, transfers: [Transfer]) -> Euros {
  transfers.sum(each => if each.from == from and each.to == to { each.amount } else { 0 })
}

// What one person has sent another, beyond what came back.
pub spec fn kept_from(from: Int, to: Int, transfers: [Transfer]) -> Euros {
  max(sent_between(from, to, transfers) - sent_between(to, from, transfers), 0)
}

pub spec fn kept_by_group(from: Int, group: [Bool], transfers: [Transfer]) -> Euros {
  opaque

  range_list(0, group.size).sum(to => if group[to] { kept_from(from, to, transfers) } else { 0 })
}

// Returns what each person has sent to the members of a group, beyond what each of those sent back.
pub fn net_sent_to(group: [Bool], transfers: [Transfer]) -> List<Euros> {
  require every transfer in transfers {
    transfer.from < group.size and transfer.to < group.size and transfer.amount >= 0
  }

  claim result.size == group.size
  claim every i, total in result { total == kept_by_group(i, group, transfers) }

  var totals = List.filled(group.size, Euros(0)), sent = Map<(Int, Int), Euros>()
  for at, transfer in transfers {
    // The totals are right for the transfers so far, and `sent` adds those up for each pair.
    invariant totals.size == group.size
      and every i, total in totals { total == kept_by_group(i, group, transfers[..at]) }
    invariant every i in 0..group.size {
      every j in 0..group.size {
        (sent.get((i, j)) else 0) == sent_between(i, j, transfers[..at])
      }
    }

    Transfer { from, to, amount } = transfer
    proof one_more_transfer(at, group, transfers)
    so_far = sent.get((from, to)) else 0
    sent_back = min(amount, max((sent.get((to, from)) else 0) - so_far, 0))
    sent[(from, to)] = so_far + amount
    if from == to { continue }
    if group[from] { totals[to] -= sent_back }
    if group[to] { totals[from] += amount - sent_back }
  }

  totals
}

proof fn one_more_transfer(at: Int, group: [Bool], transfers: [Transfer]) {
  require 0 <= at < transfers.size

  spec from = transfers[at].from
  spec to = transfers[at].to
  spec amount = transfers[at].amount
  spec before = transfers[..at]
  spec after = transfers[..at + 1]

  require from < group.size, to < group.size, amount >= 0

  spec sent_back = min(amount, kept_from(to, from, before))
  claim every i in 0..group.size {
    change = kept_by_group(i, group, after) - kept_by_group(i, group, before)
    change
      == (if i == from and i != to and group[to] { amount - sent_back } else { 0 })
        - (if i == to and i != from and group[from] { sent_back } else { 0 })
  } by {
    only_one_member_changes(i, if i == from { to } else { from }, group, before, after)
  }
}

proof fn only_one_member_changes(
  from: Int,
  to: Int,
  group: [Bool],
  before: [Transfer],
  after: [Transfer],
) {
  require 0 <= to < group.size
  require every other in 0..group.size {
    other == to or kept_from(from, other, after) == kept_from(from, other, before)
  }

  spec change = kept_from(from, to, after) - kept_from(from, to, before)
  claim kept_by_group(from, group, after)
    == kept_by_group(from, group, before) + if group[to] { change } else { 0 }
}
