// An estate as the rules see it: every name is resolved to a position, and each valuation has been
// chosen.
import ./dossier { Valuation }
import ./money { Amount, Euros }

pub data Estate {
  people: List<Person>,
  gifts: List<Gift>,  // in the order in which they're reduced
  parts: Int,         // the common denominator of everyone's shares
  has_rapport: Bool = false,
}
  where parts >= 1,
    people.sum(person => person.protected_parts) <= parts,
    people.sum(person => person.inherited_parts) == parts,
    every gift in gifts { gift.holder < people.size },
    every i in 1..gifts.size { gifts[i - 1].rank <= gifts[i].rank }

pub type Parts = Int where it >= 0

pub data Person {
  name: Text,
  protected_parts: Parts = 0,  // their protected share
  inherited_parts: Parts = 0,  // their share of what the will doesn't dispose of
  inherited: Amount = 0,  // their lots in the original division, less the debts that they bore
  found: Amount = 0,  // assets that have surfaced in their hands, and aren't yet shared
  owed: Amount = 0,  // what the estate owes them as a creditor
  outlay: Amount = 0,  // the part of that for debts that they bore beyond their lots
  is_outside_creditor: Bool = false,  // a creditor who is no heir, and holds no property or gift
} where outlay <= owed

// A person's cash. It's kept apart from the estate, since it decides only what can be collected.
pub data Purse {
  paid_already: Euros = 0,  // balancing payments that they've received, less those they've made
  paid_to_creditors: Amount = 0,  // those they've made to each creditor, beyond what came back
  can_pay: Amount? = none,  // none if they can pay whatever they owe
}

pub type Kind = bequest | lifetime_gift

// A bequest or a lifetime gift.
pub data Gift {
  id: Text,
  kind: Kind,
  holder: Size,  // a position in `people`
  rank: Size,    // lower ranks are reduced first, and equal ones pro rata
  value: Amount,
  is_advance: Bool,  // whether it counts toward the holder's protected share
  has_surfaced: Bool = false,
  revalued: Valuation? = none,  // at the rapport date, if there's one and this is brought back
}

pub fn Gift.value_for_rapport(self) -> Amount { @revalued?.value else @value }

// Adds up the amounts, one for each gift, of the gifts that a person holds.
pub spec fn held_by(person: Int, gifts: [Gift], amounts: [Euros]) -> Euros {
  range_list(0, gifts.size)
    .sum(i => if gifts[i].holder == person { amounts.get(i) else 0 } else { 0 })
}

pub spec fn bequeathed_to(person: Int, gifts: [Gift]) -> Euros {
  values = gifts.map(gift => if gift.kind == :bequest { Euros(gift.value) } else { 0 })
  held_by(person, gifts, values)
}

// Turns an amount for each gift into an amount for each person.
pub fn Estate.by_holder(self, amounts: [Euros]) -> List<Euros> {
  require amounts.size == @gifts.size

  claim result.size == @people.size
  claim result.sum() == amounts.sum()
  claim every person in 0..result.size { result[person] == held_by(person, @gifts, amounts) }

  var totals = List.filled(@people.size, Euros(0))
  for i, gift in @gifts { totals[gift.holder] += amounts[i] }
  totals
}
