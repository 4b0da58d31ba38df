// Builds the dossiers of the worked examples, and reads their settlements.
import time { Date }
import ./dossier {
  Asset, Dossier, Fraction, Heir, Liberality, Party, Payment, Rules, SettledDebt, SurfacedDebt,
  Valuation,
}
import ./money { Amount, Euros }
import ./reopening { Settlement, Statement, reopen }

// A dossier that a test is building.
pub data Sample { dossier: Dossier }

pub fn Sample.settle(self) -> Settlement { reopen(@dossier) }

pub fn day(text: Str) -> Date { Date.read(text) else panic("that's a date") }
fn fraction(text: Str) -> Fraction { Fraction.read(text) else panic("that's a fraction") }

// Samples to start from

// It has no heirs or property yet.
pub fn with_people(names: [Str]) -> Sample {
  dossier = Dossier {
    people: names.map(name => Party { name }),
    rules: Rules { valuation_date: day("2024-03-15"), heirs: [] },
  }

  Sample { dossier }
}

// The only heir is Child, who has 1/2 protected and is listed first. There's no property yet.
pub fn with_only_child(others: [Str]) -> Sample {
  var sample = with_people(["Child"])
  sample.add_heir("Child", protected: "1/2", inherits: "1")
  for name in others { sample.add_person(name) }
  sample
}

// The lots are Anne's, Bruno's and, if there's a third, Claire's. They're equal heirs, with 1/3
// protected if there are two of them, and 1/4 if there are three. Nothing has surfaced.
pub fn with_lots(lots: [Amount]) -> Sample {
  names = ["Anne", "Bruno", "Claire", "Denis", "Banque"]
  var sample = with_people(names)
  for i, value in lots {
    sample.add_heir(names[i], protected: "1/{lots.size + 1}", inherits: "1/{lots.size}")
    sample.add_lot(names[i], value)
  }

  sample
}

// As `with_lots`, but a debt of 120 to Banque has surfaced, and so has an asset of 120 that Denis
// holds.
pub fn with_missing_asset(lots: [Amount], denis_can_pay: Amount = 0) -> Sample {
  var sample = with_lots(lots)
  sample.add_debt("Banque", 120)
  sample.add_asset("Denis", 120)
  sample.set_can_pay("Denis", denis_can_pay)
  sample
}

// As `with_lots`, but rapport is on, and an advance to Bruno has surfaced.
pub fn with_advance(lots: [Amount], advance: Amount) -> Sample {
  var sample = with_lots(lots)
  sample.dossier.rules.rapport = true
  sample.add_gift("Bruno", advance)
  sample
}

// As `with_advance`, and by the rapport date the advance is worth `now`.
pub fn with_revalued(lots: [Amount], advance: Amount, now: Amount) -> Sample {
  var sample = with_advance(lots, advance)
  sample.dossier.rules.rapport_date = day("2026-12-01")
  sample.revalue_gift("Bruno", now)
  sample
}

// The people and their cash

pub fn Sample.add_person(edit self, name: Str) { @dossier.people.push(Party { name }) }

pub fn Sample.add_heir(edit self, name: Str, protected: Str, inherits: Str) {
  @dossier.rules.heirs.push(Heir {
    name,
    protected: fraction(protected),
    inherits: fraction(inherits),
  })
}

pub fn Sample.set_inherits(edit self, name: Str, share: Str) {
  edit heir =
    @dossier.rules.heirs.first_where(each => each.name == name) else panic("they're an heir")
  heir.inherits = fraction(share)
}

pub fn Sample.set_can_pay(edit self, name: Str, most: Amount) {
  @dossier.people[@position_of(name)].can_pay = most
}

pub fn Sample.swap_people(edit self, name: Str, other: Str) {
  @dossier.people.swap(@position_of(name), @position_of(other))
}

fn Sample.position_of(self, name: Str) -> Int {
  @dossier.people.find_where(party => party.name == name) else panic("they're listed")
}

pub fn Sample.add_payment(edit self, from: Str, to: Str, amount: Amount) {
  @dossier.payments_made.push(Payment { from, to, amount })
}

// The original division

pub fn Sample.add_lot(edit self, held_by: Str, value: Amount) {
  @dossier.division.lots.push(Asset {
    id: "lot of {held_by}",
    held_by,
    valuations: @valued_at(value),
  })
}

// It's the first to be reduced, until another bequest or gift is added.
pub fn Sample.add_bequest(edit self, to: Str, value: Amount) {
  id = "bequest to {to}"
  @dossier.division.bequests.push(Liberality { id, to, valuations: @valued_at(value) })
  @dossier.rules.reduction_order.insert(0, [id])
}

pub fn Sample.add_settled_debt(edit self, borne_by: Str, amount: Amount) {
  @dossier.division.debts.push(SettledDebt { id: "debt borne by {borne_by}", amount, borne_by })
}

// Moves the gifts that have surfaced so far into the division.
pub fn Sample.move_gifts_to_division(edit self) {
  @dossier.division.gifts += replace(edit @dossier.surfaced.gifts, [])
}

// What has surfaced

pub fn Sample.add_asset(edit self, held_by: Str, value: Amount) {
  @dossier.surfaced.assets.push(Asset {
    id: "asset of {held_by}",
    held_by,
    valuations: @valued_at(value),
  })
}

// Adds a lifetime gift. It's the first to be reduced, until another bequest or gift is added.
pub fn Sample.add_gift(edit self, to: Str, value: Amount, what: Str = "gift") {
  id = "{what} to {to}"
  @dossier.surfaced.gifts.push(Liberality { id, to, valuations: @valued_at(value) })
  @dossier.rules.reduction_order.insert(0, [id])
}

pub fn Sample.add_debt(edit self, owed_to: Str, amount: Amount) {
  @dossier.surfaced.debts.push(SurfacedDebt { id: "debt to {owed_to}", amount, owed_to })
}

// Valuations

fn Sample.valued_at(self, value: Amount) -> List<Valuation> {
  [Valuation { date: @dossier.rules.valuation_date, value }]
}

// This is after the valuation date, and before the rapport date of `with_revalued`.
fn valued_later(value: Amount) -> Valuation { Valuation { date: day("2026-11-02"), value } }

pub fn Sample.revalue_lot(edit self, held_by: Str, value: Amount) {
  edit lot = @dossier.division.lots.first_where(each => each.held_by == held_by)
    else panic("they have a lot")
  lot.valuations.push(valued_later(value))
}

pub fn Sample.revalue_gift(edit self, to: Str, value: Amount) {
  edit gift = @dossier.surfaced.gifts.first_where(each => each.to == to)
    else panic("a gift to them has surfaced")
  gift.valuations.push(valued_later(value))
}

// Reading a settlement

pub fn payment_lines(settlement: Settlement) -> List<Text> {
  settlement.payments.map(payment => "{payment.from} pays {payment.to} {payment.amount}")
}

pub fn statement_of(name: Str, settlement: Settlement) -> Statement {
  settlement.people.first_where(person => person.name == name) else panic("they're listed")
}

pub type Named = List<(Text, Euros)>

// One figure from each person's statement. It leaves out just those whose figure is 0.
pub fn by_name(settlement: Settlement, figure: fn(Statement) -> Euros) -> Named {
  settlement.people
    .filter(person => figure(person) != 0)
    .map(person => (person.name, figure(person)))
}

pub fn shortfalls(settlement: Settlement) -> Named {
  by_name(settlement, person => person.shortfall)
}

pub fn uncollectible(settlement: Settlement) -> Named {
  by_name(settlement, person => person.uncollectible)
}

pub fn brought_back(settlement: Settlement) -> Named {
  by_name(settlement, person => person.brought_back)
}

pub fn for_rapport(settlement: Settlement) -> Named {
  by_name(settlement, person => person.for_rapport)
}

pub fn gains_and_parts(settlement: Settlement) -> List<(Text, Euros, Euros)> {
  (settlement.rapport else panic("rapport is on")).map(heir => (heir.name, heir.gain, heir.part))
}

pub fn cuts(settlement: Settlement) -> List<Euros> {
  settlement.gifts.map(gift => gift.cut_for_debts + gift.cut_for_shares)
}

pub fn valued_for_rapport(settlement: Settlement) -> List<Text> {
  valuations = settlement.rapport_valuations else panic("there's a rapport date")
  valuations.map(used => "{used.id}: {used.value} on {used.date}")
}
