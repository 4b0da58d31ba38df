// Decides who bears the debts. They come before anyone's share, and never reach a lifetime gift.
import ./estate { Estate, Gift }
import ./money { Euros, Source, take_in_order, take_pro_rata }

pub data Funding {
  from_found: List<Euros>,      // for each person
  from_inherited: List<Euros>,  // for each person
  from_gifts: List<Euros>,      // for each gift
  repaid: List<Euros>,          // for each person, as a creditor
}

// Meets the debts from the assets that surfaced, then from the inheritances in proportion to their
// size, and then from the bequests in the supplied order. If that isn't enough, the creditors share
// what there is pro rata.
pub fn fund(estate: Estate) -> Funding {
  spec people = estate.people
  spec gifts = estate.gifts

  claim result.from_found.size == people.size and result.from_inherited.size == people.size
  claim result.repaid.size == people.size and result.from_gifts.size == gifts.size

  // Nobody gives more than they have, or gets more than they're owed.
  claim every i in 0..people.size { 0 <= result.from_found[i] <= people[i].found }
  claim every i in 0..people.size { 0 <= result.from_inherited[i] <= people[i].inherited }
  claim every i in 0..people.size { 0 <= result.repaid[i] <= people[i].owed }
  claim every i in 0..gifts.size {
    0 <= result.from_gifts[i] <= if gifts[i].kind == :bequest { gifts[i].value } else { 0 }
  }

  // The debts are met as far as the estate goes, and no more is raised than that.
  claim result.repaid.sum() == min(
    people.sum(person => person.owed),
    people.sum(person => person.found)
      + people.sum(person => person.inherited)
      + gifts.sum(gift => if gift.kind == :bequest { gift.value } else { 0 }),
  )
  claim result.repaid.sum()
    == result.from_found.sum() + result.from_inherited.sum() + result.from_gifts.sum()

  // A bequest shrinks only when nothing else is left, and in its turn.
  claim if result.from_gifts.sum() > 0 {
    result.from_found.sum() == people.sum(person => person.found)
      and result.from_inherited.sum() == people.sum(person => person.inherited)
  }

  claim every i in 0..gifts.size {
    every j in 0..gifts.size {
      if gifts[i].kind == :bequest and gifts[i].rank < gifts[j].rank and result.from_gifts[j] > 0 {
        result.from_gifts[i] == gifts[i].value
      }
    }
  }

  owed = estate.people.map(person => Euros(person.owed))
  var left = owed.sum()
  from_found = take_pro_rata(left, estate.people.map(person => Euros(person.found)))
  left -= from_found.sum()
  from_inherited = take_pro_rata(left, estate.people.map(person => Euros(person.inherited)))
  left -= from_inherited.sum()
  from_gifts = take_in_order(left, estate.gifts.map(gift => open_to_creditors(gift)))
  left -= from_gifts.sum()
  Funding { from_found, from_inherited, from_gifts, repaid: take_pro_rata(owed.sum() - left, owed) }
}

fn open_to_creditors(gift: Gift) -> Source {
  match gift.kind {
    :bequest => Source { rank: gift.rank, available: gift.value }
    :lifetime_gift => Source { rank: gift.rank, available: 0 }
  }
}
