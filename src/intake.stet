// Checks a dossier, and turns it into the figures that the rules work on.
import time { Date }
import ./proofs/agreement {
  are_shares_of, are_the_creditors, are_the_purses, has_the_gift_totals, has_the_gifts,
  has_the_net_estate, has_the_people, has_the_rapport_terms, has_the_shares, have_surfaced_from,
  is_fraction, is_read_from, is_revalued_from, is_transfer_for, names_pick_the_same_creditors,
  ordering_keeps_the_gifts, ordering_keeps_the_rapport_terms, ordering_keeps_the_totals,
  rapport_terms_ignore_cash,
}
import ./dossier {
  Asset, Division, Dossier, Fraction, Heir, Liberality, Rules, Surfaced, Valuation,
}
import ./estate { Estate, Gift, Kind, Parts, Person, Purse }
import ./money { Amount, Euros }
import ./roster { Roster }
import ./terms {
  found_by, has_same_property, has_sound_dates, ids_in_order, is_heir_or_holder, net_lots, owed_to,
  rank_of, worth, worth_held,
}
import ./transfers { Transfer, net_sent_to }

// No sum that the rules make is more than a few times the dossier's total, so below this none of
// them can overflow.
pub const max_total: Euros = 1_000_000_000_000_000

pub type Problem =
  | repeated_person(Text)
  | unknown_person(Text)
  | repeated_id(Text)
  | repeated_heir(Text)
  | no_valuation(Text, Date)
  | conflicting_valuations(Text, Date)
  | protected_above_whole
  | inherited_not_whole
  | shares_too_fine
  | not_in_order(Text)
  | repeated_in_order(Text)
  | unknown_in_order(Text)
  | not_delivered(Text)
  | rapport_date_without_rapport
  | rapport_date_too_early(Date, Date)
  | too_large

pub Problem is Shown {
  fn text(self) -> Text {
    match self {
      :repeated_person(name) => "\"{name}\" is listed twice among the people"
      :unknown_person(name) => "\"{name}\" isn't listed among the people"
      :repeated_id(id) => "two items have the id \"{id}\""
      :repeated_heir(name) => "\"{name}\" is listed twice among the heirs"
      :no_valuation(id, date) => "\"{id}\" has no valuation dated {date} or earlier"
      :conflicting_valuations(id, date) => "\"{id}\" has two different values on {date}"
      :protected_above_whole => "the protected shares add up to more than 1"
      :inherited_not_whole => "the shares that the heirs inherit must add up to 1"
      :shares_too_fine => "the shares' common denominator is too large to work with"
      :not_in_order(id) => "\"{id}\" is missing from the reduction order"
      :repeated_in_order(id) => "\"{id}\" is in the reduction order twice"
      :unknown_in_order(id) => "\"{id}\" is in the reduction order, but isn't a bequest or a gift"
      :not_delivered(id) => "the bequest \"{id}\" isn't marked as delivered, and a legacy still "
        + "to be paid can't be settled here. If the legatee already holds it, mark it "
        + `"delivered": true`
      :rapport_date_without_rapport => "there's a rapport_date, but rapport isn't on. "
        + `Set "rapport": true, or leave the date out`
      :rapport_date_too_early(date, valuation_date) =>
        "the rapport_date, {date}, is before the valuation_date, {valuation_date}"
      :too_large => "the amounts add up to more than {max_total.text().with_commas()} euros"
    }
  }
}

// The valuation that was used for an asset, a bequest or a gift.
pub data UsedValuation { id: Text, date: Date, value: Amount }

pub data Intake { estate: Estate, purses: List<Purse>, valuations: List<UsedValuation> }

pub fn take_in(dossier: Dossier) -> Intake fails Problem {
  // Everyone is listed once, with the shares and amounts that the dossier gives under their name.
  claim if succeeds { has_the_people(result.estate, dossier) }
  claim if succeeds { has_the_shares(result.estate, dossier.rules.heirs) }
  claim if succeeds { has_the_net_estate(result.estate, dossier) }
  claim if succeeds { are_the_purses(result.purses, dossier) }

  // So is each bequest and gift, with its holder, its value and its rank.
  claim if succeeds { has_the_gifts(result.estate, dossier) }
  claim if succeeds { has_the_gift_totals(result.estate, dossier) }
  claim if succeeds { has_the_rapport_terms(result.estate, dossier) }
  claim if succeeds { has_sound_dates(dossier.rules) }

  // The rules take a bequest as property that its legatee holds, apart from the lots. One that's
  // still in the lots would be counted twice.
  if dossier.surfaced.bequests.first_where(bequest => not bequest.delivered) is some(unpaid) {
    fail Problem.not_delivered(unpaid.id)
  }

  property = take_in_property(names_in(dossier), dossier.rules, dossier.division, dossier.surfaced)

  // That call's claims speak of a dossier without its people or payments.
  proof rapport_terms_ignore_cash(property.estate, dossier)
  creditors = property.estate.people.map(person => person.owed > 0)
  purses = purses_of(dossier, property.roster, creditors, property.total)
  Intake { estate: property.estate, purses, valuations: property.valuations }
}

pub proof fn cash_changes_no_estate(dossier: Dossier, later: Dossier) {
  require take_in(dossier) succeeds, take_in(later) succeeds, has_same_property(dossier, later)

  claim take_in(later).estate == take_in(dossier).estate

  prove names_in(later) == names_in(dossier)
}

fn names_in(dossier: Dossier) -> List<Text> { dossier.people.map(party => Text(party.name)) }

// All of a dossier but what people have paid and can pay.
data Property { roster: Roster, estate: Estate, valuations: List<UsedValuation>, total: Euros }

fn take_in_property(
  names: [Text],
  rules: Rules,
  division: Division,
  surfaced: Surfaced,
) -> Property {
  spec supplied = Dossier { people: [], rules, division, surfaced }
  claim if succeeds { result.roster.names == names }
  claim if succeeds {
    result.estate.people.size == names.size and every i, person in result.estate.people {
      person.name == names[i]
        and person.inherited == max(net_lots(names[i], supplied), 0)
        and person.found == found_by(names[i], supplied)
        and person.owed == owed_to(names[i], supplied)
        and person.outlay == max(-net_lots(names[i], supplied), 0)
        and person.is_outside_creditor
          == (person.owed > 0 and not is_heir_or_holder(names[i], supplied))
    }
  }

  claim if succeeds { has_the_shares(result.estate, rules.heirs) }
  claim if succeeds { has_the_net_estate(result.estate, supplied) }
  claim if succeeds { has_the_gifts(result.estate, supplied) }
  claim if succeeds { has_the_gift_totals(result.estate, supplied) }
  claim if succeeds { has_the_rapport_terms(result.estate, supplied) }
  claim if succeeds { has_sound_dates(rules) }

  ranks = ranks_of(rules)
  roster = Roster.of(names) catch e { fail Problem.repeated_person(e.name) }
  shares = shares_of(rules.heirs, roster)

  var books = Books { date: rules.valuation_date, rapport_date: rapport_date_of(rules) }
  lots = books.add_assets(division.lots, roster)
  borne = books.add_debts(
    division.debts.map(debt => Debt { id: debt.id, amount: debt.amount, person: debt.borne_by }),
    roster,
  )
  found = books.add_assets(surfaced.assets, roster)
  owed = books.add_debts(
    surfaced.debts.map(debt => Debt { id: debt.id, amount: debt.amount, person: debt.owed_to }),
    roster,
  )
  new_bequests = surfaced.bequests.map(bequest => bequest.liberality())
  bequests = books.add_gifts(:bequest, division.bequests, new_bequests, roster, ranks, shares)
  lifetime_gifts =
    books.add_gifts(:lifetime_gift, division.gifts, surfaced.gifts, roster, ranks, shares)

  heirs_and_holders = heirs_and_holders_of(rules, division, surfaced)

  // Someone who bore more in debts than their lots are worth is owed the difference.
  people = List.filled_by(names.size, i => Person {
    name: names[i],
    protected_parts: shares.protected[i],
    inherited_parts: shares.inherited[i],
    inherited: max(lots[i] - borne[i], 0),
    found: found[i],
    owed: max(borne[i] - lots[i], 0) + owed[i],
    outlay: max(borne[i] - lots[i], 0),
    is_outside_creditor: (borne[i] > lots[i] or owed[i] > 0)
      and not heirs_and_holders.has(names[i]),
  })

  prove people.sum(person => person.inherited + person.found - person.owed)
    == lots.sum() + found.sum() - borne.sum() - owed.sum()

  spec listed = (bequests, lifetime_gifts)
  estate = Estate {
    people,
    gifts: in_order(bequests + lifetime_gifts, ranks),
    parts: shares.parts,
    has_rapport: rules.rapport,
  }

  prove estate.people.map(person => person.name) == names
  proof ordering_keeps_the_gifts(estate, supplied, listed.0, listed.1)
  proof ordering_keeps_the_totals(estate, supplied, listed.0, listed.1)
  proof ordering_keeps_the_rapport_terms(estate, supplied, listed.0, listed.1)
  Property { roster, estate, valuations: books.valuations, total: books.total }
}

// The heirs, and all who hold a lot, an asset, a bequest or a gift, whatever it's worth.
fn heirs_and_holders_of(rules: Rules, division: Division, surfaced: Surfaced) -> Set<Text> {
  spec supplied = Dossier { people: [], rules, division, surfaced }
  claim every name: Text { result.has(name) == is_heir_or_holder(name, supplied) }

  Set.of(
    rules.heirs.map(heir => Text(heir.name))
      + division.lots.map(lot => Text(lot.held_by))
      + division.bequests.map(bequest => Text(bequest.to))
      + division.gifts.map(gift => Text(gift.to))
      + surfaced.assets.map(asset => Text(asset.held_by))
      + surfaced.bequests.map(bequest => Text(bequest.to))
      + surfaced.gifts.map(gift => Text(gift.to))
  )
}

fn rapport_date_of(rules: Rules) -> Date? {
  date = try rules.rapport_date
  if not rules.rapport { fail Problem.rapport_date_without_rapport }
  if date < rules.valuation_date {
    fail Problem.rapport_date_too_early(date, rules.valuation_date)
  }

  date
}

// `creditors` says whether each person is one, and `total` is that of the dossier's other amounts.
fn purses_of(dossier: Dossier, roster: Roster, creditors: [Bool], total: Euros) -> List<Purse> {
  spec payments = dossier.payments_made

  proved require roster.names == names_in(dossier), are_the_creditors(creditors, dossier)
  claim if succeeds { are_the_purses(result, dossier) }

  var paid = List.filled(dossier.people.size, Euros(0)), made = List<Transfer>(), so_far = total
  for at, payment in dossier.payments_made {
    invariant paid.size == dossier.people.size and paid.sum() == 0
    invariant every i, party in dossier.people {
      paid[i]
        == payments[..at].sum(each => if each.to == party.name { each.amount } else { 0 })
          - payments[..at].sum(each => if each.from == party.name { each.amount } else { 0 })
    }

    invariant made.size == at
      and every i in 0..at { is_transfer_for(payments[i], made[i], roster.names) }

    so_far = added_to(so_far, payment.amount)
    from = position_of(payment.from, roster)
    to = position_of(payment.to, roster)
    paid[from] -= payment.amount
    paid[to] += payment.amount
    made.push(Transfer { from, to, amount: payment.amount })
  }

  to_creditors = net_sent_to(creditors, made)
  proof names_pick_the_same_creditors(made, creditors, roster.names, dossier)
  purses = List.filled_by(paid.size, i => Purse {
    paid_already: paid[i],
    paid_to_creditors: to_creditors[i],
    can_pay: dossier.people[i].can_pay,
  })

  prove purses.sum(purse => purse.paid_already) == paid.sum()
  purses
}

fn position_of(name: Str, roster: Roster) -> Size {
  roster.find(name) else fail Problem.unknown_person(name)
}

fn added_to(total: Euros, amount: Amount) -> Euros {
  if amount > max_total - total { fail Problem.too_large }
  total + amount
}

fn in_order(listed: [Gift], ranks: Map<Text, Size>) -> List<Gift> {
  proved require listed.all_distinct(gift => gift.id)
  proved require every gift in listed { ranks.has(gift.id) }

  claim if succeeds { is_permutation(result, listed) }
  claim if succeeds {
    result.map(gift => gift.id) == ranks.entry_list().map(entry => entry.key)
  }

  gifts_by_id = Map.of(listed, gift => (gift.id, gift))
  var gifts = List<Gift>()
  for at, entry in ranks.entry_list() {
    invariant gifts.size == at
    invariant every i in 0..at {
      gifts[i].id == ranks.entry_list()[i].key and listed.has(gifts[i])
    }

    gifts.push(gifts_by_id.get(entry.key) else fail Problem.unknown_in_order(entry.key))
  }

  proof same_gifts_are_a_permutation(gifts, listed)
  gifts
}

proof fn same_gifts_are_a_permutation(a: [Gift], b: [Gift]) {
  require a.all_distinct(gift => gift.id), b.all_distinct(gift => gift.id)
  require every gift in a { b.has(gift) }, every gift in b { a.has(gift) }

  claim is_permutation(a, b)
}

// Returns each id's rank, in the order in which they're listed.
fn ranks_of(rules: Rules) -> Map<Text, Size> {
  spec order = rules.reduction_order

  claim if succeeds {
    result.entry_list().map(entry => entry.key) == ids_in_order(rules)
  }

  claim if succeeds {
    every id, rank in result { rank == rank_of(id, rules) }
  }

  var ranks = Map<Text, Size>()
  for rank, ids in rules.reduction_order {
    spec before = ranks.entry_list().map(entry => entry.key)
    for at, id in ids {
      invariant ranks.entry_list().map(entry => entry.key)
        == before + ids[..at].map(each => Text(each))
      invariant every earlier in 0..rank {
        every each in order[earlier] { ranks.has(each) }
      }

      if ranks.has(id) { fail Problem.repeated_in_order(id) }
      ranks[id] = rank
    }
  }

  ranks
}

// Picks the latest valuation that's dated `date` or earlier.
fn valuation_at(date: Date, id: Str, valuations: [Valuation]) -> Valuation {
  claim if succeeds { valuations.has(result) and result.date <= date }
  claim if succeeds {
    every other in valuations {
      other.date < result.date or other.date > date or other == result
    }
  }

  claim if succeeds { result.value == worth(date, valuations) }

  latest = valuations.filter(each => each.date <= date).max_by(each => each.date)
    else fail Problem.no_valuation(id, date)
  if valuations.any(other => other.date == latest.date and other.value != latest.value) {
    fail Problem.conflicting_valuations(id, latest.date)
  }

  latest
}

fn common_denominator(heirs: [Heir]) -> Int {
  claim if succeeds {
    result >= 1 and every heir in heirs { fits_in(result, heir) }
  }

  var common = 1
  for heir in heirs {
    common = common_multiple(common, heir.protected.denominator)
    common = common_multiple(common, heir.inherits.denominator)
  }

  common
}

// Whether an heir's shares are whole numbers of these `parts`.
spec fn fits_in(parts: Int, heir: Heir) -> Bool {
  divides(heir.protected.denominator, parts) and divides(heir.inherits.denominator, parts)
}

spec fn divides(divisor: Int, number: Int) -> Bool {
  opaque

  divisor >= 1 and number % divisor == 0
}

fn common_multiple(a: Int, b: Int) -> Int {
  proved require a >= 1, b >= 1
  claim if succeeds { result >= 1 and divides(b, result) }
  claim if succeeds {
    every divisor: Int {
      if divides(divisor, a) { divides(divisor, result) }
    }
  }

  a.checked_mul(b / a.gcd(b)) else fail Problem.shares_too_fine
}

fn in_parts(share: Fraction, parts: Int) -> Int {
  proved require divides(share.denominator, parts)
  claim is_fraction(result, parts, share)

  parts / share.denominator * share.numerator
}

// Each person's shares, in `parts` of the whole.
data Shares { parts: Int, protected: List<Parts>, inherited: List<Parts> }

fn shares_of(heirs: [Heir], roster: Roster) -> Shares {
  claim if succeeds {
    result.protected.size == roster.names.size and result.inherited.size == roster.names.size
  }

  claim if succeeds {
    every i, name in roster.names {
      are_shares_of(name, result.protected[i], result.inherited[i], result.parts, heirs)
    }
  }

  parts = common_denominator(heirs)
  var protected = List.filled(roster.names.size, Parts(0))
  var inherited = List.filled(roster.names.size, Parts(0))
  var seen = Set<Text>(), unprotected = parts, unclaimed = parts
  for at, heir in heirs {
    invariant every i in 0..at { seen.has(heirs[i].name) }
    invariant every i, name in roster.names {
      if seen.has(name) {
        are_shares_of(name, protected[i], inherited[i], parts, heirs)
      } else {
        protected[i] == 0 and inherited[i] == 0
      }
    }

    if seen.has(heir.name) { fail Problem.repeated_heir(heir.name) }
    seen.add(heir.name)

    person = position_of(heir.name, roster)
    protected[person] = in_parts(heir.protected, parts)
    inherited[person] = in_parts(heir.inherits, parts)
    unprotected -= protected[person]
    unclaimed -= inherited[person]
    if unprotected < 0 { fail Problem.protected_above_whole }
    if unclaimed < 0 { fail Problem.inherited_not_whole }
  }

  if unclaimed > 0 { fail Problem.inherited_not_whole }
  Shares { parts, protected, inherited }
}

// What has been taken in so far.
type Books {
  date: Date,
  rapport_date: Date?,
  ids: Set<Text> = Set(),
  valuations: List<UsedValuation> = [],
  total: Euros = 0,
}

// An id that's used twice is refused, since it may be one thing that would be counted twice.
fn Books.enter(edit self, id: Str, amount: Amount) {
  if @ids.has(id) { fail Problem.repeated_id(id) }
  @ids.add(id)
  @total = added_to(@total, amount)
}

fn Books.value_of(edit self, id: Str, valuations: [Valuation]) -> Amount {
  valuation = valuation_at(@date, id, valuations)
  @enter(id, valuation.value)
  @valuations.push(UsedValuation { id, date: valuation.date, value: valuation.value })
  valuation.value
}

// Values an advance again at the rapport date, if there's one. It has been entered at `value`, and
// counts toward the total at the larger of the two.
fn Books.revalue(edit self, advance: Liberality, value: Amount) -> Valuation? {
  valuation = valuation_at(try @rapport_date, advance.id, advance.valuations)
  @total = added_to(@total, max(valuation.value - value, 0))
  valuation
}

// Returns the value that each person holds.
fn Books.add_assets(edit self, assets: [Asset], roster: Roster) -> List<Euros> {
  claim if succeeds { result.size == roster.names.size }
  claim if succeeds {
    result.sum() == assets.sum(asset => worth(@date, asset.valuations))
  }

  claim if succeeds {
    every i, name in roster.names { result[i] == worth_held(name, @date, assets) }
  }

  var totals = List.filled(roster.names.size, Euros(0))
  for asset in assets {
    value = @value_of(asset.id, asset.valuations)
    totals[position_of(asset.held_by, roster)] += value
  }

  totals
}

// `person` either bore the debt or is owed it.
data Debt { id: Text, amount: Amount, person: Text }

spec fn total_for(name: Text, debts: [Debt]) -> Euros {
  debts.sum(debt => if debt.person == name { debt.amount } else { 0 })
}

// Returns the total for each person.
fn Books.add_debts(edit self, debts: [Debt], roster: Roster) -> List<Euros> {
  claim if succeeds { result.size == roster.names.size }
  claim if succeeds { result.sum() == debts.sum(debt => debt.amount) }
  claim if succeeds {
    every i, name in roster.names { result[i] == total_for(name, debts) }
  }

  var totals = List.filled(roster.names.size, Euros(0))
  for debt in debts {
    @enter(debt.id, debt.amount)
    totals[position_of(debt.person, roster)] += debt.amount
  }

  totals
}

fn Books.add_gifts(
  edit self,
  kind: Kind,
  settled: [Liberality],
  surfaced: [Liberality],
  roster: Roster,
  ranks: Map<Text, Size>,
  shares: Shares,
) -> List<Gift> {
  spec listed = settled + surfaced

  claim if succeeds {
    result.size == listed.size and result.all_distinct(gift => gift.id)
  }

  claim if succeeds {
    every gift in result { @ids.has(gift.id) and not (old @ids).has(gift.id) }
  }

  claim if succeeds {
    every gift in result { ranks.get(gift.id) == gift.rank }
  }

  claim if succeeds {
    every i, gift in result { is_read_from(gift, kind, listed[i], @date, roster.names) }
  }

  claim if succeeds { have_surfaced_from(settled.size, result) }
  claim if succeeds {
    every i, gift in result {
      is_revalued_from(gift, listed[i], @rapport_date else @date, shares.inherited)
    }
  }

  var gifts = List<Gift>()
  for at, gift in settled + surfaced {
    invariant every id in old @ids { @ids.has(id) }

    value = @value_of(gift.id, gift.valuations)
    holder = position_of(gift.to, roster)
    rank = ranks.get(gift.id) else fail Problem.not_in_order(gift.id)
    is_advance = gift.is_advance else (kind == :lifetime_gift)
    has_surfaced = at >= settled.size
    is_brought_back = is_advance and has_surfaced and shares.inherited[holder] > 0
    revalued = if is_brought_back { @revalue(gift, value) } else { none }
    gifts.push(Gift { id: gift.id, kind, holder, rank, value, is_advance, has_surfaced, revalued })
  }

  gifts
}
