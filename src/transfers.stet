// Turns what each person pays or receives into transfers from one person to another.
import ./money { Euros }

// `from` and `to` are positions in the list of people.
pub data Transfer { from: Size, to: Size, amount: Euros }

pub spec fn sent_by(person: Int, transfers: [Transfer]) -> Euros {
  transfers.sum(transfer => if transfer.from == person { transfer.amount } else { 0 })
}

pub spec fn sent_to(person: Int, transfers: [Transfer]) -> Euros {
  transfers.sum(transfer => if transfer.to == person { transfer.amount } else { 0 })
}

// Pairs payers with receivers in the order that they're listed, which takes fewer transfers than
// there are people. A negative amount is one to pay.
pub fn pair_up(net: [Euros]) -> List<Transfer> {
  require net.sum() == 0

  claim every transfer in result {
    transfer.amount > 0 and transfer.from < net.size and transfer.to < net.size
  }

  claim every i in 0..net.size { sent_by(i, result) == max(-net[i], 0) }
  claim every i in 0..net.size { sent_to(i, result) == max(net[i], 0) }
  claim result.sum(transfer => transfer.amount) == net.sum(amount => max(amount, 0))

  var to_pay = net.map(amount => max(-amount, 0)), to_get = net.map(amount => max(amount, 0))
  var transfers = List<Transfer>(), from = 0, to = 0
  prove to_get.sum() - to_pay.sum() == net.sum()
  while from < net.size and to < net.size {
    invariant to_pay.size == net.size and to_get.size == net.size
    invariant 0 <= from <= net.size and 0 <= to <= net.size and to_pay.sum() == to_get.sum()
    invariant every i in 0..net.size { to_pay[i] >= 0 and to_get[i] >= 0 }
    invariant every i in 0..from { to_pay[i] == 0 }
    invariant every i in 0..to { to_get[i] == 0 }
    invariant every i in 0..net.size { sent_by(i, transfers) + to_pay[i] == max(-net[i], 0) }
    invariant every i in 0..net.size { sent_to(i, transfers) + to_get[i] == max(net[i], 0) }
    invariant transfers.sum(transfer => transfer.amount) + to_get.sum()
      == net.sum(each => max(each, 0))

    amount = min(to_pay[from], to_get[to])
    if amount > 0 {
      transfers.push(Transfer { from, to, amount })
      to_pay[from] -= amount
      to_get[to] -= amount
    }

    if to_pay[from] == 0 { from += 1 } else { to += 1 }
  }

  prove to_pay.sum() == 0 and to_get.sum() == 0
  prove every i in 0..net.size { to_pay[i] == 0 and to_get[i] == 0 }
  transfers
}
