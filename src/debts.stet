// Decides who bears the debts. They come before anyone's share, and never reach a lifetime gift.
import ./estate { Estate, Gift, bequeathed_to }
import ./money { Euros, Source, take_in_order, take_pro_rata }

pub data Funding {
  from_found: List<Euros>,      // for each person
  from_inherited: List<Euros>,  // for each person
  from_gifts: List<Euros>,      // for each gift
  repaid: List<Euros>,          // for each person, as a creditor
  set_off: List<Euros>,         // the part of that which they keep back from what they hold
}

// Meets the debts from the assets that surfaced, then from the inheritances in proportion to their
// size, and then from the bequests in the supplied order. If that isn't enough, the creditors share
// what there is pro rata. But whoever has paid a debt first sets it off against the bequests and
// assets that they hold, or they'd end up giving more than those are worth.
pub fn fund(estate: Estate) -> Funding {
  spec people = estate.people
  spec gifts = estate.gifts

  claim result.from_found.size == people.size and result.from_inherited.size == people.size
  claim result.repaid.size == people.size and result.from_gifts.size == gifts.size

  // Nobody gives more than they have, or gets more than they're owed.
  claim every i in 0..people.size { 0 <= result.from_found[i] <= people[i].found }
  claim every i in 0..people.size { 0 <= result.from_inherited[i] <= people[i].inherited }
  claim every i in 0..people.size { 0 <= result.repaid[i] <= people[i].owed }
  claim every i in 0..gifts.size {
    0 <= result.from_gifts[i] <= if gifts[i].kind == :bequest { gifts[i].value } else { 0 }
  }

  // A debt that someone bore is repaid at least as far as what they hold can be taken from them.
  claim result.set_off.size == people.size and every i, person in people {
    result.set_off[i] == min(person.outlay, person.found + bequeathed_to(i, gifts))
      and 0 <= result.set_off[i] <= result.repaid[i]
  }

  // The debts are met as far as the estate goes, and no more is raised than that.
  claim result.repaid.sum() == min(
    people.sum(person => person.owed),
    people.sum(person => person.found)
      + people.sum(person => person.inherited)
      + gifts.sum(gift => if gift.kind == :bequest { gift.value } else { 0 }),
  )
  claim result.repaid.sum()
    == result.from_found.sum() + result.from_inherited.sum() + result.from_gifts.sum()

  // The assets that surfaced are used up before anything else is touched.
  claim (result.from_inherited.sum() == 0 and result.from_gifts.sum() == 0)
    or every i, person in people { result.from_found[i] == person.found }

  // A bequest shrinks only when nothing else is left, and in its turn.
  claim if result.from_gifts.sum() > 0 {
    result.from_found.sum() == people.sum(person => person.found)
      and result.from_inherited.sum() == people.sum(person => person.inherited)
  }

  claim every i in 0..gifts.size {
    every j in 0..gifts.size {
      if gifts[i].kind == :bequest and gifts[i].rank < gifts[j].rank and result.from_gifts[j] > 0 {
        result.from_gifts[i] == gifts[i].value
      }
    }
  }

  owed = estate.people.map(person => Euros(person.owed))
  var left = owed.sum()
  from_found = take_pro_rata(left, estate.people.map(person => Euros(person.found)))
  left -= from_found.sum()
  from_inherited = take_pro_rata(left, estate.people.map(person => Euros(person.inherited)))
  left -= from_inherited.sum()
  from_gifts = take_in_order(left, estate.gifts.map(gift => open_to_creditors(gift)))
  left -= from_gifts.sum()

  count = estate.people.size
  bequeathed = estate.by_holder(estate.gifts.map(gift => open_to_creditors(gift).available))
  set_off =
    List.filled_by(count, i => min(estate.people[i].outlay, estate.people[i].found + bequeathed[i]))
  still_owed = List.filled_by(count, i => owed[i] - set_off[i])
  shared = take_pro_rata(still_owed.sum() - left, still_owed)
  repaid = List.filled_by(count, i => set_off[i] + shared[i])
  Funding { from_found, from_inherited, from_gifts, repaid, set_off }
}

fn open_to_creditors(gift: Gift) -> Source {
  match gift.kind {
    :bequest => Source { rank: gift.rank, available: gift.value }
    :lifetime_gift => Source { rank: gift.rank, available: 0 }
  }
}
