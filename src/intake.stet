// Checks a dossier, and turns it into the figures that the rules work on.
import time { Date }
import ./dossier { Dossier, Fraction, Heir, Liberality, Rules, Valuation }
import ./estate { Estate, Gift, Kind, Person, Purse }
import ./money { Amount, Euros }

// No sum that the rules make is more than a few times the dossier's total, so below this none of
// them can overflow.
pub const max_total: Euros = 1_000_000_000_000_000

pub type Problem =
  | repeated_person(Text)
  | unknown_person(Text)
  | repeated_id(Text)
  | repeated_heir(Text)
  | no_valuation(Text, Date)
  | conflicting_valuations(Text, Date)
  | protected_above_whole
  | inherited_not_whole
  | shares_too_fine
  | not_in_order(Text)
  | repeated_in_order(Text)
  | unknown_in_order(Text)
  | too_large

pub Problem is Shown {
  fn text(self) -> Text {
    match self {
      :repeated_person(name) => "\"{name}\" is listed twice among the people"
      :unknown_person(name) => "\"{name}\" isn't listed among the people"
      :repeated_id(id) => "two items have the id \"{id}\""
      :repeated_heir(name) => "\"{name}\" is listed twice among the heirs"
      :no_valuation(id, date) => "\"{id}\" has no valuation dated {date} or earlier"
      :conflicting_valuations(id, date) => "\"{id}\" has two different values on {date}"
      :protected_above_whole => "the protected shares add up to more than 1"
      :inherited_not_whole => "the shares that the heirs inherit must add up to 1"
      :shares_too_fine => "the shares' common denominator is too large to work with"
      :not_in_order(id) => "\"{id}\" is missing from the reduction order"
      :repeated_in_order(id) => "\"{id}\" is in the reduction order twice"
      :unknown_in_order(id) => "\"{id}\" is in the reduction order, but isn't a bequest or a gift"
      :too_large => "the amounts add up to more than {max_total.text().with_commas()} euros"
    }
  }
}

// The valuation that was used for an asset, a bequest or a gift.
pub data UsedValuation { id: Text, date: Date, value: Amount }

pub data Intake { estate: Estate, purses: List<Purse>, valuations: List<UsedValuation> }

pub fn take_in(dossier: Dossier) -> Intake fails Problem {
  var books = Books { date: dossier.rules.valuation_date, ranks: ranks_of(dossier.rules) }
  for party in dossier.people {
    if books.positions.has(party.name) { fail Problem.repeated_person(party.name) }
    books.positions[party.name] = books.people.size
    books.people.push(Person { name: party.name })
  }

  parts = books.add_heirs(dossier.rules.heirs)
  for lot in dossier.division.lots {
    value = books.value_of(lot.id, lot.valuations)
    books.person(lot.held_by).inherited += value
  }

  // An heir who bore more in debts than they inherited is owed the difference.
  for debt in dossier.division.debts {
    books.enter(debt.id, debt.amount)
    edit person = books.person(debt.borne_by)
    covered = min(debt.amount, person.inherited)
    person.inherited -= covered
    person.owed += debt.amount - covered
  }

  for asset in dossier.surfaced.assets {
    value = books.value_of(asset.id, asset.valuations)
    books.person(asset.held_by).found += value
  }

  for debt in dossier.surfaced.debts {
    books.enter(debt.id, debt.amount)
    books.person(debt.owed_to).owed += debt.amount
  }

  var purses = dossier.people.map(party => Purse { can_pay: party.can_pay })
  for payment in dossier.payments_made {
    books.add_to_total(payment.amount)
    purses[books.position(payment.from)].paid_already -= payment.amount
    purses[books.position(payment.to)].paid_already += payment.amount
  }

  books.add_gifts(:bequest, dossier.division.bequests + dossier.surfaced.bequests)
  books.add_gifts(:lifetime_gift, dossier.division.gifts + dossier.surfaced.gifts)

  gifts_by_id = Map.of(books.gifts, gift => (gift.id, gift))
  var gifts = List<Gift>()
  for id, _ in books.ranks {
    gifts.push(gifts_by_id.get(id) else fail Problem.unknown_in_order(id))
  }

  Intake {
    estate: Estate { people: books.people, gifts, parts },
    purses,
    valuations: books.valuations,
  }
}

// Returns each id's rank, in the order in which they're listed.
fn ranks_of(rules: Rules) -> Map<Text, Size> {
  var ranks = Map<Text, Size>()
  for rank, ids in rules.reduction_order {
    for id in ids {
      if ranks.has(id) { fail Problem.repeated_in_order(id) }
      ranks[id] = rank
    }
  }

  ranks
}

// Picks the latest valuation that's dated `date` or earlier.
fn valuation_at(date: Date, id: Str, valuations: [Valuation]) -> Valuation {
  claim if succeeds { valuations.has(result) and result.date <= date }
  claim if succeeds {
    every other in valuations {
      other.date < result.date or other.date > date or other == result
    }
  }

  latest = valuations.filter(each => each.date <= date).max_by(each => each.date)
    else fail Problem.no_valuation(id, date)
  if valuations.any(other => other.date == latest.date and other.value != latest.value) {
    fail Problem.conflicting_valuations(id, latest.date)
  }

  latest
}

fn common_denominator(heirs: [Heir]) -> Int {
  var common = 1
  for heir in heirs {
    for denominator in [heir.protected.denominator, heir.inherits.denominator] {
      common =
        common.checked_mul(denominator / common.gcd(denominator)) else fail Problem.shares_too_fine
    }
  }

  common
}

fn in_parts(share: Fraction, parts: Int) -> Int { parts / share.denominator * share.numerator }

// What has been taken in so far.
type Books {
  date: Date,
  ranks: Map<Text, Size>,
  people: List<Person> = [],
  positions: Map<Text, Size> = Map(),
  gifts: List<Gift> = [],
  ids: Set<Text> = Set(),
  valuations: List<UsedValuation> = [],
  total: Euros = 0,
}

fn Books.position(self, name: Str) -> Size {
  @positions.get(name) else fail Problem.unknown_person(name)
}

fn Books.person(self, name: Str) -> edit Person fails Problem { @people[@position(name)] }

fn Books.add_to_total(edit self, amount: Amount) {
  if amount > max_total - @total { fail Problem.too_large }
  @total += amount
}

// An id that's used twice is refused, since it may be one thing that would be counted twice.
fn Books.enter(edit self, id: Str, amount: Amount) {
  if @ids.has(id) { fail Problem.repeated_id(id) }
  @ids.add(id)
  @add_to_total(amount)
}

fn Books.value_of(edit self, id: Str, valuations: [Valuation]) -> Amount {
  valuation = valuation_at(@date, id, valuations)
  @enter(id, valuation.value)
  @valuations.push(UsedValuation { id, date: valuation.date, value: valuation.value })
  valuation.value
}

// Gives the heirs their shares, and returns the number of parts in the whole.
fn Books.add_heirs(edit self, heirs: [Heir]) -> Int {
  parts = common_denominator(heirs)
  var seen = Set<Text>(), unprotected = parts, unclaimed = parts
  for heir in heirs {
    if seen.has(heir.name) { fail Problem.repeated_heir(heir.name) }
    seen.add(heir.name)

    edit person = @person(heir.name)
    person.protected_parts = in_parts(heir.protected, parts)
    person.inherited_parts = in_parts(heir.inherits, parts)
    unprotected -= person.protected_parts
    unclaimed -= person.inherited_parts
    if unprotected < 0 { fail Problem.protected_above_whole }
    if unclaimed < 0 { fail Problem.inherited_not_whole }
  }

  if unclaimed > 0 { fail Problem.inherited_not_whole }
  parts
}

fn Books.add_gifts(edit self, kind: Kind, gifts: [Liberality]) {
  for gift in gifts {
    value = @value_of(gift.id, gift.valuations)
    holder = @position(gift.to)
    rank = @ranks.get(gift.id) else fail Problem.not_in_order(gift.id)
    is_advance = gift.is_advance else (kind == :lifetime_gift)
    @gifts.push(Gift { id: gift.id, kind, holder, rank, value, is_advance })
  }
}
