// Tries `reopen` on generated estates, against a notary's method and against the rules in NOTES.md.
import time { Date }
import ./dossier {
  Asset, Dossier, Fraction, Heir, Liberality, Party, Rules, SettledDebt, SurfacedBequest,
  SurfacedDebt, Valuation,
}
import ./dossier as dossiers
import ./intake { Problem, max_total }
import ./money { Amount, Euros }
import ./reopening { Settlement, Statement, reopen }
import ./report

// There are few people and ranks, so that items often share one.
type Who = Int where 0 <= it <= 4
type Rank = Int where 0 <= it <= 2
type Cents = Int where 0 <= it <= 100_000

type Days = Int where 1 <= it <= 400
type Delay = Int where 0 <= it <= 400
type Place = Int where 0 <= it <= 9

// A valuation that mustn't change an item's value at the valuation date.
type Decoy =
  | superseded(Days)  // this long before the one that counts
  | too_late(Days)    // this long after the valuation date
  | repeated

type Decoys = List<Decoy> where it.size <= 3

// An item's value, how long before the valuation date it was set, and its place among the decoys.
data Worth { cents: Cents, age: Days?, decoys: Decoys, place: Place }

data Given { to: Who, worth: Worth, rank: Rank, is_advance: Bool?, has_surfaced: Bool }

type Item =
  | lot(Who, Worth)
  | settled_debt(Who, Cents)
  | asset(Who, Worth)
  | debt(Who, Cents)
  | bequest(Given)
  | gift(Given)

// The shares of Anne, Bruno and Claire, in twelfths. One who has neither isn't listed as an heir.
table Family          | protected: [Int; 3] | inherits: [Int; 3] {
  one_child           | [6, 0, 0]           | [12, 0, 0]
  children_and_spouse | [4, 4, 0]           | [4, 5, 3]
  three_children      | [3, 3, 3]           | [4, 4, 4]
  nothing_protected   | [0, 0, 0]           | [6, 6, 0]
  all_protected       | [6, 3, 3]           | [0, 0, 12]
  one_child_left_out  | [3, 3, 3]           | [8, 4, 0]
}

// The places say where each person is listed, among the people and among the heirs.
data Case {
  family: Family,
  has_rapport: Bool,
  rapport_delay: Delay?,  // the days from the valuation date to the rapport date, if rapport is on
  items: List<Item>,
  can_pay: [Cents?; 5],
  people_places: [Place; 5],
  heir_places: [Place; 3],
}

const names: List<Text> = ["Anne", "Bruno", "Claire", "Denis", "Émile"]

fn amount(cents: Int) -> Amount { Euros.units(cents) }

// The date that's this many days after the valuation date.
fn day(offset: Int) -> Date {
  Date.of(2024, 3, 15)?.plus_days(offset) else panic("that's a date")
}

fn in_order_of(places: [Place]) -> List<Int> {
  List.filled_by(places.size, who => Int(who)).sorted_by(who => places[who])
}

// Shares are given in their lowest terms, so that their denominators differ.
fn twelfths(count: Int) -> Fraction {
  Fraction { numerator: count / count.gcd(12), denominator: 12 / count.gcd(12) }
}

fn valuations_of(worth: Worth, scale: Int) -> List<Valuation> {
  age: Int = worth.age else 0
  right = Valuation { date: day(-age), value: amount(worth.cents * scale) }
  var valuations = worth.decoys.map(decoy => match decoy {
    :superseded(days) => Valuation { date: day(-age - days), value: amount(250 * days) }
    :too_late(days) => Valuation { date: day(days), value: amount(250 * days * scale) }
    :repeated => right
  })

  valuations.insert(worth.place % (valuations.size + 1), right)
  valuations
}

fn dossier_of(case: Case, scale: Int = 1) -> Dossier {
  heirs = in_order_of(case.heir_places)
    .filter(who => case.family.protected[who] + case.family.inherits[who] > 0)
  var dossier = Dossier {
    people: in_order_of(case.people_places).map(who => Party {
      name: names[who],
      can_pay: case.can_pay[who].map(cents => amount(cents * scale)),
    }),
    rules: Rules {
      valuation_date: day(0),
      heirs: heirs.map(who => Heir {
        name: names[who],
        protected: twelfths(case.family.protected[who]),
        inherits: twelfths(case.family.inherits[who]),
      }),
      reduction_order: [[], [], []],
      rapport: case.has_rapport,
      rapport_date: if case.has_rapport { case.rapport_delay.map(days => day(days)) } else { none },
    },
  }

  for at, item in case.items {
    id = "{at}"
    match item {
      :lot(who, worth) | :asset(who, worth) => {
        asset = Asset { id, held_by: names[who], valuations: valuations_of(worth, scale) }
        if item is :lot(_, _) {
          dossier.division.lots.push(asset)
        } else {
          dossier.surfaced.assets.push(asset)
        }
      }
      :settled_debt(who, cents) => dossier.division.debts.push(SettledDebt {
        id,
        amount: amount(cents * scale),
        borne_by: names[who],
      })
      :debt(who, cents) => dossier.surfaced.debts.push(SurfacedDebt {
        id,
        amount: amount(cents * scale),
        owed_to: names[who],
      })
      :bequest(given) | :gift(given) => {
        dossier.rules.reduction_order[given.rank].push(id)
        to = names[given.to]
        valuations = valuations_of(given.worth, scale)
        gift = Liberality { id, to, valuations, is_advance: given.is_advance }
        match item {
          :gift(_) if given.has_surfaced => dossier.surfaced.gifts.push(gift)
          :gift(_) => dossier.division.gifts.push(gift)
          :bequest(_) if given.has_surfaced => dossier.surfaced.bequests.push(SurfacedBequest {
            id,
            to,
            valuations,
            is_advance: given.is_advance,
            delivered: true,
          })
          else => dossier.division.bequests.push(gift)
        }
      }
    }
  }

  dossier
}

fn statement_of(who: Int, settlement: Settlement) -> Statement {
  settlement.people.first_where(person => person.name == names[who]) else panic("they're listed")
}

data ModelGift { id: Text, given: Given, is_bequest: Bool, kept: F64 }

// What's left of each gift, and amounts for each person, in cents that aren't rounded.
data Model {
  gifts: List<ModelGift>,
  due: [F64; 5],          // what they're due in all, before any rapport
  for_debts: [F64; 5],    // what the debts alone give them or cost them
  owed: [F64; 5],         // what the estate owes them
  set_off: [F64; 5],      // the part of that which they keep back from what they hold
  from_assets: [F64; 5],  // what the debts take from the surfaced assets that they hold
  lots_left: [F64; 5],    // what the debts leave of their lots
  rapport: List<ModelRapport>,
}

data ModelRapport { brought_back: F64 = 0.0, gain: F64 = 0.0, part: F64 = 0.0, due: F64 = 0.0 }

fn is_brought_back(given: Given, is_bequest: Bool, case: Case) -> Bool {
  is_sharing = case.has_rapport and given.to < 3 and case.family.inherits[given.to] > 0
  is_sharing and given.has_surfaced and (given.is_advance else (not is_bequest))
}

// The date and the cents of an item's latest valuation by the rapport date.
fn valued_for_rapport(worth: Worth, case: Case) -> (Date, Int) {
  for days in reverse 1..=(case.rapport_delay else 0) {
    if worth.decoys.has(:too_late(days)) { return (day(days), 250 * days) }
  }

  age: Int = worth.age else 0
  (day(-age), worth.cents)
}

// `before` and `after` are what each person inherits, before and after the reduction.
fn model_rapport(
  case: Case,
  gifts: [ModelGift],
  mass: F64,
  before: [F64],
  after: [F64],
) -> List<ModelRapport> {
  var people = List.filled(5, ModelRapport {})
  sharing = [0, 1, 2].filter(who => case.has_rapport and case.family.inherits[who] > 0)
  advances = gifts.filter(gift => gift.given.is_advance else (not gift.is_bequest))
  for who in sharing {
    surfaced = advances.filter(gift => gift.given.to == who and gift.given.has_surfaced)
    people[who].brought_back = surfaced.sum(gift => {
      cuts = F64(gift.given.worth.cents) - gift.kept
      max(F64(valued_for_rapport(gift.given.worth, case).1) - cuts, 0.0)
    })

    people[who].gain = people[who].brought_back + after[who] - before[who]
  }

  pool = max(people.sum(person => person.gain), 0.0)
  for who in sharing {
    edit heir = people[who]
    heir.part = pool * F64(case.family.inherits[who]) / 12.0
    held = after[who] + advances.filter(gift => gift.given.to == who).sum(gift => gift.kept)
    unprotected = held - mass * F64(case.family.protected[who]) / 12.0
    heir.due = -max(min(heir.gain - heir.part, min(heir.brought_back, unprotected)), 0.0)
  }

  gaps = people.map(person => max(person.part - person.gain, 0.0))
  rate = covered(-people.sum(person => person.due), gaps.sum())
  for who in sharing { people[who].due += gaps[who] * rate }
  people
}

// The fraction of `asked` that `available` covers.
fn covered(available: F64, asked: F64) -> F64 {
  if asked <= available or asked <= 0.0 { 1.0 } else { max(available, 0.0) / asked }
}

// The library takes what the heirs lack from the first gift onward. This works from the other end,
// as a notary does: it charges the gifts to the disposable portion from the last one back, and what
// no longer fits is cut.
fn model(case: Case) -> Model {
  var net = [0.0; 5], owed = [0.0; 5], found = [0.0; 5], gifts = List<ModelGift>()
  for at, item in case.items {
    match item {
      :lot(who, worth) => net[who] += F64(worth.cents)
      :settled_debt(who, cents) => net[who] -= F64(cents)
      :asset(who, worth) => found[who] += F64(worth.cents)
      :debt(who, cents) => owed[who] += F64(cents)
      :bequest(given) | :gift(given) => gifts.push(ModelGift {
        id: "{at}",
        given,
        is_bequest: item is :bequest(_),
        kept: F64(given.worth.cents),
      })
    }
  }

  var held = copy found
  for gift in gifts.filter(each => each.is_bequest) { held[gift.given.to] += gift.kept }
  var set_off = [0.0; 5]
  for who in 0..5 {
    set_off[who] = (-net[who]).clamp(0.0, held[who])
    owed[who] += max(-net[who], 0.0)
    net[who] = max(net[who], 0.0)
  }

  // What the debts leave goes to the bequests from the last one back, and then to the heirs.
  assets = net.sum() + found.sum() + gifts.filter(gift => gift.is_bequest).sum(gift => gift.kept)
  rate = covered(assets - set_off.sum(), owed.sum() - set_off.sum())
  repaid = List.filled_by(5, who => (owed[who] - set_off[who]) * rate)
  var left = assets - owed.sum()
  for rank in reverse 0..3 {
    asked = gifts.filter(gift => gift.is_bequest and gift.given.rank == rank).sum(gift => gift.kept)
    for edit gift in gifts {
      if gift.is_bequest and gift.given.rank == rank { gift.kept *= covered(left, asked) }
    }

    left -= asked
  }

  lots = net.sum()
  var for_debts = [0.0; 5], from_assets = [0.0; 5], lots_left = [0.0; 5]
  for who in 0..5 {
    lots_left[who] = net[who] * covered(left, lots)
    from_assets[who] = found[who] * (1.0 - covered(left - lots, found.sum()))
    kept = lots_left[who]
      + (found[who] - from_assets[who])
      + gifts.filter(gift => gift.is_bequest and gift.given.to == who).sum(gift => gift.kept)
    for_debts[who] = set_off[who] + repaid[who] + kept - net[who] - held[who]
  }

  for who in 0..5 { net[who] *= covered(left, lots) }
  for who in 0..3 {
    net[who] += max(left - lots, 0.0) * F64(case.family.inherits[who]) / 12.0
  }

  mass = net.sum() + gifts.sum(gift => gift.kept)
  var reserve = [0.0; 5]
  for who in 0..3 { reserve[who] = mass * F64(case.family.protected[who]) / 12.0 }
  var disposable = mass - reserve.sum()
  for rank in reverse 0..3 {
    var charged = List.filled(gifts.size, 0.0)
    for i, gift in reverse gifts {
      if gift.given.rank != rank { continue }
      is_advance = gift.given.is_advance else (not gift.is_bequest)
      on_reserve = if is_advance { min(gift.kept, reserve[gift.given.to]) } else { 0.0 }
      reserve[gift.given.to] -= on_reserve
      charged[i] = gift.kept - on_reserve
    }

    for i in 0..gifts.size {
      gifts[i].kept -= charged[i] * (1.0 - covered(disposable, charged.sum()))
    }

    disposable -= charged.sum()
  }

  spare = List.filled_by(5, who => max(net[who] - reserve[who], 0.0))
  inherited = List.filled_by(5, who => reserve[who] + spare[who] * covered(disposable, spare.sum()))
  var due = [0.0; 5]
  for who in 0..5 {
    due[who] = inherited[who]
      + repaid[who]
      + gifts.filter(gift => gift.given.to == who).sum(gift => gift.kept)
  }

  rapport = model_rapport(case, gifts, mass, net, inherited)
  Model { gifts, due, for_debts, owed, set_off, from_assets, lots_left, rapport }
}

fn expect_model_dues(case: Case) {
  settlement = reopen(dossier_of(case))
  expected = model(case)

  // The model doesn't round. The library rounds each person's amounts and each gift's by less than
  // a cent at each step.
  rounding = F64(10 + 2 * expected.gifts.size)
  for gift in expected.gifts {
    line = settlement.gifts.first_where(each => each.id == gift.id) else panic("it's listed")
    kept = line.value - line.cut_for_debts - line.cut_for_shares
    expect (F64(kept.units) - gift.kept).abs() < rounding
  }

  for who in 0..5 {
    person = statement_of(who, settlement)
    due = person.received + person.for_debts + person.for_shares
    expect (F64(due.units) - expected.due[who]).abs() < rounding
    expect (F64(person.for_debts.units) - expected.for_debts[who]).abs() < rounding

    rapport = expected.rapport[who]
    expect (F64(person.brought_back.units) - rapport.brought_back).abs() < rounding
    expect (F64(person.for_rapport.units) - rapport.due).abs() < rounding

    lines = (settlement.rapport else []).filter(line => line.name == person.name)
    is_sharing = case.has_rapport and who < 3 and case.family.inherits[who] > 0
    expect lines.size == if is_sharing { 1 } else { 0 }
    for line in lines {
      expect (line.brought_back, line.for_rapport) == (person.brought_back, person.for_rapport)
      expect (F64(line.gain.units) - rapport.gain).abs() < rounding
      expect (F64(line.part.units) - rapport.part).abs() < rounding
    }
  }
}

test "agrees with a notary's method" (case: Case) { expect_model_dues(case) }

type Child = Int where 0 <= it <= 2

// A case in which some rapport is usually owed.
data RapportCase {
  case: Case,
  lots: [Worth?; 3],
  to: Child,
  advance: Given,
  revalued_after: Days,  // when the advance is valued again, if it has room for another decoy
}

fn RapportCase.with_items(self, count: Size) -> Case {
  var items = copy @case.items.first_items(count)
  for who in 0..3 {
    if @lots[who] is some(worth) { items.push(:lot(who, worth)) }
  }

  var decoys: List<Decoy> = copy @advance.worth.decoys
  if decoys.size < 3 { decoys.push(:too_late(@revalued_after)) }
  worth = Worth { ..@advance.worth, decoys }
  items.push(:gift(Given { ..@advance, to: @to, worth, is_advance: true, has_surfaced: true }))
  Case { ..@case, items, has_rapport: true }
}

test "rapport agrees with a notary's method" (drawn: RapportCase) {
  expect_model_dues(drawn.with_items(each(0, 3, 99)))
}

test "rapport changes no cut, no protected share and no other part of a balance" (
  drawn: RapportCase,
) {
  case = drawn.with_items(each(3, 99))
  on = reopen(dossier_of(case))
  off = reopen(dossier_of(Case { ..case, has_rapport: false }))
  expect on.gifts == off.gifts
  for i, person in on.people {
    without = off.people[i]
    expect person.protected_share == without.protected_share
    expect (person.for_debts, person.for_shares) == (without.for_debts, without.for_shares)
  }
}

test "rapport at a later date agrees with a notary's method" (drawn: RapportCase, delay: Delay) {
  case = Case { ..drawn.with_items(each(0, 3, 99)), rapport_delay: each(delay, 400) }
  expect_model_dues(case)

  advances = model(case).gifts.filter(gift => is_brought_back(gift.given, gift.is_bequest, case))
  expected = advances.sorted_by(gift => gift.given.rank).map(gift => {
    (date, cents) = valued_for_rapport(gift.given.worth, case)
    "{gift.id} {date} {amount(cents)}"
  })

  settlement = reopen(dossier_of(case))
  listed = settlement.rapport_valuations else panic("there's a rapport date")
  expect listed.map(used => "{used.id} {used.date} {used.value}") == expected
  expect rows_under("Valued for rapport at", report.render(settlement)) == expected
}

test "the rapport date changes no cut, no protected share and no other part of a balance" (
  drawn: RapportCase,
  earlier: List<(Who, Who, Cents)>,
  delay: Delay,
) {
  case = drawn.with_items(each(3, 99))
  dated = reopen(with_payments(Case { ..case, rapport_delay: each(delay, 400) }, earlier))
  plain = reopen(with_payments(Case { ..case, rapport_delay: none }, earlier))
  expect dated.mass == plain.mass and dated.gifts == plain.gifts
  expect dated.valuations == plain.valuations
  for i, person in dated.people {
    without = plain.people[i]
    expect person.protected_share == without.protected_share
    expect (person.for_debts, person.for_shares) == (without.for_debts, without.for_shares)
    expect (person.received, person.paid_already) == (without.received, without.paid_already)
  }
}

test "a rapport date that equals the valuation date changes no figure" (
  drawn: RapportCase,
  earlier: List<(Who, Who, Cents)>,
) {
  case = drawn.with_items(each(3, 99))
  dated = reopen(with_payments(Case { ..case, rapport_delay: 0 }, earlier))
  expect Settlement { ..dated, rapport_date: none, rapport_valuations: none }
    == reopen(with_payments(Case { ..case, rapport_delay: none }, earlier))
}

test "any legacy that's still to be paid is refused by name" (
  case: Case,
  given: Given,
  place: Place,
) {
  var items = case.items
  items.push(:bequest(Given { ..given, has_surfaced: true }))
  var dossier = dossier_of(Case { ..case, items })
  at = place % dossier.surfaced.bequests.size
  dossier.surfaced.bequests[at].delivered = false

  id = dossier.surfaced.bequests[at].id
  expect reopen(dossier) fails Problem(problem) and "{problem}".contains("bequest \"{id}\"")
}

fn with_payments(case: Case, earlier: [(Who, Who, Cents)], scale: Int = 1) -> Dossier {
  Dossier {
    ..dossier_of(case, scale),
    payments_made: earlier.map(((from, to, cents)) => {
      dossiers.Payment { from: names[from], to: names[to], amount: amount(cents * scale) }
    }),
  }
}

fn paid_by(name: Str, settlement: Settlement) -> Euros {
  settlement.payments.sum(payment => if payment.from == name { payment.amount } else { 0 })
}

fn paid_to(name: Str, settlement: Settlement) -> Euros {
  settlement.payments.sum(payment => if payment.to == name { payment.amount } else { 0 })
}

test "the named payments agree with each statement, and with what each person had" (
  case: Case,
  earlier: List<(Who, Who, Cents)>,
) {
  settlement = reopen(with_payments(case, earlier))
  for who in 0..5 {
    person = statement_of(who, settlement)
    expect paid_by(names[who], settlement) == person.pays
    expect paid_to(names[who], settlement) == person.receives
    expect person.receives - person.pays
      == person.for_debts
        + person.for_shares
        + person.for_rapport
        - person.paid_already
        + person.uncollectible
        - person.shortfall
    if case.can_pay[who] is some(most) { expect person.pays.units <= most }

    var from_estate = 0, rest = 0
    for item in case.items {
      match item {
        :lot(holder, worth) | :asset(holder, worth) if holder == who => from_estate += worth.cents
        :settled_debt(holder, cents) if holder == who => from_estate -= cents
        :bequest(given) if given.to == who => from_estate += given.worth.cents
        :gift(given) if given.to == who => rest += given.worth.cents
        else => {}
      }
    }

    for (from, to, cents) in earlier {
      if from == who { rest -= cents }
      if to == who { rest += cents }
    }

    expect person.received.units == max(from_estate, 0) + rest
  }

  expect settlement.mass == max(settlement.net_estate, 0) + settlement.lifetime_gifts
  expect settlement.unfunded_debts == max(-settlement.net_estate, 0)
}

// Shares a loss by the claims, and shares what's beyond anyone's room among the others again.
fn share_loss(loss: F64, claims: [F64], room: [F64]) -> List<F64> {
  var lost = List.filled(claims.size, 0.0)
  for _ in claims {
    open = List.filled_by(claims.size, i => if lost[i] < room[i] { claims[i] } else { 0.0 })
    rate = covered(loss - lost.sum(), open.sum())
    for i in 0..claims.size {
      lost[i] = min(lost[i] + open[i] * rate, min(claims[i], room[i]))
    }
  }

  lost
}

// As `share_loss`, but the outside creditors share no more than `most`, and the others the rest.
fn share_sparing(loss: F64, claims: [F64], room: [F64], outside: [Bool], most: F64) -> List<F64> {
  theirs = min(kept_where(outside, share_loss(loss, claims, room)).sum(), most)
  on_them = share_loss(theirs, kept_where(outside, claims), room)
  on_others = share_loss(loss - theirs, kept_where(outside.map(each => not each), claims), room)
  List.filled_by(claims.size, i => on_them[i] + on_others[i])
}

fn kept_where(is_kept: [Bool], amounts: [F64]) -> List<F64> {
  List.filled_by(amounts.size, i => if is_kept[i] { amounts[i] } else { 0.0 })
}

fn positive_cents(euros: Euros) -> F64 { F64(max(euros.units, 0)) }

// What a person's advances leave of their protected share.
fn needed_cents(person: Statement, case: Case) -> Int {
  advances = case.items.sum(item => match item {
    :bequest(given) | :gift(given) if names[given.to] == person.name => {
      if given.is_advance else (item is :gift(_)) { Int(given.worth.cents) } else { 0 }
    }
    else => 0
  })

  max(person.protected_share.units - advances, 0)
}

// What a person would inherit beyond their protected share if everyone paid, less rapport owed.
fn surplus_cents(person: Statement, case: Case, settlement: Settlement) -> F64 {
  if settlement.gifts.any(gift => gift.cut_for_debts + gift.cut_for_shares > 0) { return 0.0 }
  var inherited = (person.for_debts + person.for_shares + person.unfunded_debt).units
  for item in case.items {
    match item {
      :lot(who, worth) | :asset(who, worth) if names[who] == person.name => inherited += worth.cents
      :settled_debt(who, cents) | :debt(who, cents) if names[who] == person.name =>
        inherited -= cents
      else => {}
    }
  }

  max(F64(inherited - needed_cents(person, case)) - positive_cents(-person.for_rapport), 0.0)
}

// What a loss falls on, in order. From the refunds on, it only shrinks what someone receives.
table Turn          | can_ask_for_cash: Bool {
  rapport_due       | true
  surplus_due       | true
  rapport_left      | true
  protected_due     | true
  surplus_left      | true
  protected_lots    | true
  creditors         | true
  refunds           | false
  surplus_still_due | false
  other_dues        | false
}

fn cents_paid(from: Int, to: Int, earlier: [(Who, Who, Cents)]) -> Int {
  earlier.filter(payment => payment.0 == from and payment.1 == to).sum(payment => Int(payment.2))
}

// Who goes without what, by the rules in NOTES.md, given each person's position.
fn model_shortfalls(case: Case, earlier: [(Who, Who, Cents)], settlement: Settlement) -> List<F64> {
  people = settlement.people
  modeled = model(case)
  surpluses = people.map(person => surplus_cents(person, case, settlement))
  outside = people.map(person => is_outside_creditor(person.name, case))

  var to_rapport = 0.0, to_heirs = 0.0, missing = 0.0, to_creditors = 0.0, to_others = 0.0
  var net = List<F64>(), room = List<F64>(), in_lots = List<F64>()
  var repayments = List<F64>(), refunds = List<F64>()
  for person in people {
    who = names.find(person.name) else panic("they're listed")
    in_lots.push(min(modeled.lots_left[who], F64(needed_cents(person, case))))

    repaid = modeled.owed[who] - F64(person.unfunded_debt.units)
    taken = repaid - F64(person.for_debts.units)
    repayments.push(repaid - min(modeled.set_off[who], taken))

    own_part = max(taken - modeled.set_off[who], 0.0)
    creditors = [0, 1, 2, 3, 4].filter(other => modeled.owed[other] > 0.0)
    to_them = creditors.sum(
      other => max(cents_paid(who, other, earlier) - cents_paid(other, who, earlier), 0)
    )
    paid_beyond = min(person.for_shares, 0) + min(person.for_rapport, 0) - person.paid_already
    refunds.push(max(F64(paid_beyond.units) - min(F64(to_them), own_part), 0.0))

    balance = person.for_debts + person.for_shares + person.for_rapport - person.paid_already
    means =
      max(min(case.can_pay[who].map(cents => amount(cents)) else max_total, person.received), 0)
    unpaid = positive_cents(-balance - means)
    net.push(F64(balance.units) + unpaid)
    room.push(positive_cents(balance + means))

    of_rapport = min(unpaid, positive_cents(-person.for_rapport))
    of_shares = min(unpaid - of_rapport, positive_cents(-person.for_shares))
    of_debts = min(unpaid - of_rapport - of_shares, positive_cents(-person.for_debts))
    of_assets = min(of_debts, modeled.from_assets[who])
    to_rapport += of_rapport
    to_heirs += of_rapport + of_shares
    missing += of_assets
    to_creditors += of_debts - of_assets
    to_others += unpaid - of_rapport - of_shares - of_debts
  }

  var surplus_due =
    List.filled_by(people.size, i => min(positive_cents(people[i].for_shares), surpluses[i]))
  var rapport_due = people.map(person => positive_cents(person.for_rapport))
  var other_dues = List.filled_by(people.size, i => {
    positive_cents(people[i].for_shares) - surplus_due[i] + repayments[i]
  })

  var lost = List.filled(people.size, 0.0), loss = 0.0
  for turn in Turn.all {
    match turn {
      :rapport_due => loss = to_rapport
      :surplus_due => loss = to_heirs
      :surplus_left => {
        // What the heirs couldn't bear leaves some of them unable to pay toward the debts.
        from_holders = List.filled_by(people.size, i => {
          person = people[i]
          who = names.find(person.name) else panic("they're listed")
          never_comes =
            positive_cents(person.for_shares) + positive_cents(person.for_rapport) - lost[i]
          paid_last = positive_cents(-person.for_shares) + positive_cents(-person.for_rapport)
          cap = min(positive_cents(-person.for_debts), modeled.from_assets[who])
          (F64(person.uncollectible.units) + never_comes - paid_last).clamp(0.0, cap)
        })

        loss = min(to_heirs + missing, lost.sum() + from_holders.sum())
        for i, left in rapport_due { surplus_due[i] += left }
      }
      :creditors => loss = to_heirs + missing + to_creditors
      :refunds => loss += to_others
      else => {}
    }

    claims = List.filled_by(people.size, i => match turn {
      :rapport_due | :rapport_left => rapport_due[i]
      :surplus_due | :surplus_still_due => surplus_due[i]
      :protected_due => max(positive_cents(people[i].for_shares) - surpluses[i], 0.0)
      :surplus_left => max(surpluses[i] + positive_cents(people[i].for_rapport) - lost[i], 0.0)
      :protected_lots => in_lots[i]
      :creditors => repayments[i]
      :refunds => min(refunds[i], max(net[i] - lost[i], 0.0))
      :other_dues => other_dues[i]
    })

    to_receive = max(kept_where(outside, net).sum() - kept_where(outside, lost).sum(), 0.0)
    most = if turn.can_ask_for_cash { room } else { net }
    shares = share_sparing(
      loss - lost.sum(),
      claims,
      List.filled_by(people.size, i => max(most[i] - lost[i], 0.0)),
      outside,
      to_receive,
    )
    for i, share in shares {
      lost[i] += share
      match turn {
        :rapport_due | :rapport_left => rapport_due[i] -= share
        :surplus_due | :surplus_left => surplus_due[i] = max(surplus_due[i] - share, 0.0)
        :protected_due | :creditors => other_dues[i] -= share
        else => {}
      }
    }
  }

  lost
}

fn expect_model_shortfalls(case: Case, earlier: [(Who, Who, Cents)]) {
  settlement = reopen(with_payments(case, earlier))
  people = settlement.people
  for i, expected in model_shortfalls(case, earlier, settlement) {
    expect (F64(people[i].shortfall.units) - expected).abs() < 5.0  // The model doesn't round.
  }
}

type Little = Int where 0 <= it <= 300

test "shortfalls fall where a model puts them" (
  case: Case,
  earlier: List<(Who, Who, Cents)>,
  poor: [(Who, Little); 2],
) {
  var can_pay = case.can_pay
  for (who, cents) in poor { can_pay[who] = cents }
  expect_model_shortfalls(Case { ..case, can_pay }, earlier.first_items(each(0, 2, 99)))
}

// Every heir has a lot, and a debt falls on an asset whose holder has little to pay with.
test "what's missing from a surfaced asset falls where the model puts it" (
  case: Case,
  lots: [Worth; 3],
  asset: (Who, Worth, Little),
  debt: (Who, Cents),
  earlier: List<(Who, Who, Cents)>,
) {
  (holder, worth, means) = asset
  var items = copy case.items.first_items(each(0, 2, 99)), can_pay = case.can_pay
  for who in 0..3 { items.push(:lot(who, lots[who])) }
  items.push(:asset(holder, worth))
  items.push(:debt(debt.0, debt.1))
  can_pay[holder] = means
  expect_model_shortfalls(Case { ..case, items, can_pay }, earlier.first_items(each(0, 2)))
}

// An asset and a debt have surfaced too, and the asset's holder or the heir has little to pay with.
test "with rapport, shortfalls fall where the model puts them" (
  drawn: RapportCase,
  asset: (Who, Worth),
  debt: (Who, Cents),
  means: Little,
  earlier: List<(Who, Who, Cents)>,
) {
  var case = drawn.with_items(each(0, 3))
  case.items.push(:asset(asset.0, asset.1))
  case.items.push(:debt(debt.0, debt.1))
  case.can_pay[each(asset.0, Who(drawn.to))] = means
  expect_model_shortfalls(case, earlier.first_items(each(0, 2)))
}

// Anne's asset just covers the debt. She may be due a share or rapport from
// Bruno or Denis, who can pay as little as she can.
test "a creditor loses none of a surfaced asset while an heir can make it up from her lot" (
  lots: [Cents; 2],
  gifts: [Cents; 2],
  debt: Cents,
  means: [Little; 3],
  has_rapport: Bool,
) {
  settlement = reopen(dossier_of(Case {
    family: :three_children,
    has_rapport,
    rapport_delay: none,
    items: [
      :lot(0, worth_of(lots[0])),
      :lot(2, worth_of(lots[1])),
      :asset(0, worth_of(debt)),
      :debt(4, debt),
      :gift(Given {
        to: 1,
        worth: worth_of(gifts[0]),
        rank: 0,
        is_advance: none,
        has_surfaced: true,
      }),
      :gift(Given {
        to: 3,
        worth: worth_of(gifts[1]),
        rank: 0,
        is_advance: none,
        has_surfaced: true,
      }),
    ],
    can_pay: [means[0], means[1], none, means[2], none],
    people_places: [0; 5],
    heir_places: [0; 3],
  }))

  lot_left = amount(lots[1]) + min(statement_of(2, settlement).for_shares, 0)
  expect statement_of(4, settlement).shortfall <= max(amount(debt) - lot_left, 0)
}

fn worth_of(cents: Cents) -> Worth { Worth { cents, age: none, decoys: [], place: 0 } }

// A case in which each heir has a lot, one has little to pay with, and some debts have been paid.
// Denis and Émile are outside creditors, unless one of the case's own items is theirs.
data DebtCase {
  case: Case,
  lots: [Worth; 3],
  debts: [(Cents, Child?); 2],  // what each of those two is owed, and who has paid it
  family_loan: (Child, Cents)?,
  poor: (Child, Little),
  earlier: List<(Who, Who, Cents)>,
}

// Returns the case and its earlier payments, with up to `count` other items and other payments.
fn DebtCase.with_others(self, count: Size) -> (Case, List<(Who, Who, Cents)>) {
  var case = Case { ..@case, items: @case.items.first_items(count) }
  var earlier = copy @earlier.first_items(count)
  case.can_pay[@poor.0] = @poor.1
  for who in 0..3 { case.items.push(:lot(who, @lots[who])) }
  if @family_loan is some((lender, cents)) { case.items.push(:debt(lender, cents)) }
  for i, (cents, paid_by) in @debts {
    case.items.push(:debt(3 + i, cents))
    if paid_by is some(heir) { earlier.push((heir, 3 + i, cents)) }
  }

  (case, earlier)
}

fn is_outside_creditor(name: Str, case: Case) -> Bool {
  who = names.find(name) else panic("they're listed")
  if who < 3 and case.family.protected[who] + case.family.inherits[who] > 0 { return false }

  var owed = 0
  for item in case.items {
    match item {
      :lot(holder, _) | :asset(holder, _) if holder == who => return false
      :bequest(given) | :gift(given) if given.to == who => return false
      :settled_debt(creditor, cents) | :debt(creditor, cents) if creditor == who => owed += cents
      else => {}
    }
  }

  owed > 0
}

fn owed_cents(name: Str, case: Case) -> Int {
  case.items.sum(item => match item {
    :debt(who, cents) if names[who] == name => Int(cents)
    else => 0
  })
}

test "outside creditors together give back only what they were overpaid" (drawn: DebtCase) {
  (case, earlier) = drawn.with_others(each(0, 1, 3))
  outside =
    reopen(with_payments(case, earlier)).people.filter(each => is_outside_creditor(each.name, case))
  overpaid = outside.sum(creditor => creditor.paid_already - creditor.for_debts)
  expect outside.sum(creditor => creditor.pays - creditor.receives) <= max(overpaid, 0)
}

// Only one heir has a limit, and nothing has been paid or set off. What the estate should repay
// each creditor is read from the debts, and not from a balance.
test "creditors lose the same fraction of their debts, whatever else they hold or bear" (
  drawn: DebtCase,
  asset: (Who, Worth)?,
) {
  var case = drawn.with_others(each(0, 1, 3)).0
  case.items.retain(item => item is not :settled_debt(_, _))
  if asset is some((holder, worth)) { case.items.push(:asset(holder, worth)) }
  case.family = :nothing_protected
  case.has_rapport = false
  case.can_pay = [0, none, none, none, none]

  settlement = reopen(dossier_of(case))
  others = [1, 2, 3, 4].map(who => statement_of(who, settlement))

  // An unpaid share or a missing asset would add losses that aren't a creditor's.
  if others.any(person => person.for_shares != 0) or model(case).from_assets[0] > 0.0 { return }

  owed = others.map(person => F64(owed_cents(person.name, case) - person.unfunded_debt.units))
  fraction = covered(F64(settlement.uncollectible.units), owed.sum())
  for i, person in others {
    expect (F64(person.shortfall.units) - owed[i] * fraction).abs() < 2.0  // Losses are rounded.
  }
}

test "with debts that have been paid, shortfalls fall where the model puts them" (drawn: DebtCase) {
  (case, earlier) = drawn.with_others(each(0, 1, 3))
  expect_model_shortfalls(case, earlier)
}

fn expect_settled_at_once(case: Case, earlier: [(Who, Who, Cents)], can_spend_receipts: Bool) {
  var dossier = with_payments(case, earlier)
  first = reopen(dossier)
  for payment in first.payments {
    dossier.payments_made.push(dossiers.Payment {
      from: payment.from,
      to: payment.to,
      amount: payment.amount,
    })
  }

  for at, person in first.people {
    means = dossier.people[at].can_pay else continue
    dossier.people[at].can_pay = means
      - person.pays
      + if can_spend_receipts { person.receives } else { 0 }
  }

  second = reopen(dossier)
  expect second.payments.is_empty()
  expect second.uncollectible == first.uncollectible and second.gifts == first.gifts
  expect second.people.map(each => each.shortfall) == first.people.map(each => each.shortfall)
}

test "once the payments are recorded, reopening proposes no more" (
  case: Case,
  earlier: List<(Who, Who, Cents)>,
  can_spend_receipts: Bool,
) {
  expect_settled_at_once(case, earlier, can_spend_receipts)
}

test "nor does it once the creditors have shared a loss" (drawn: DebtCase) {
  (case, earlier) = drawn.with_others(each(0, 1, 3))
  expect_settled_at_once(case, earlier, each(true, false))
}

type Quarters = Int where 0 <= it <= 4

// Each proposed payment is made in full, in part or not at all.
fn expect_same_shortfalls_midway(case: Case, earlier: [(Who, Who, Cents)], made: [Quarters; 4]) {
  var dossier = with_payments(case, earlier)
  first = reopen(dossier)

  // A dossier doesn't say which payments were refunds. See the limits in README.md.
  if first.people.any(person => person.paid_already < 0 and person.receives > 0) { return }

  // Nor does it say that someone paid one outside creditor in another's place.
  crossing = first.payments.filter(payment => {
    is_outside_creditor(payment.from, case) != is_outside_creditor(payment.to, case)
  })

  if crossing.any(payment => is_outside_creditor(payment.from, case))
      and crossing.any(payment => is_outside_creditor(payment.to, case)) {
    return
  }

  for at, payment in first.payments {
    paid = amount(payment.amount.units * made[at] / 4)
    dossier.payments_made.push(dossiers.Payment {
      from: payment.from,
      to: payment.to,
      amount: paid,
    })

    for edit party in dossier.people {
      if party.name == payment.from { party.can_pay = party.can_pay.map(most => most - paid) }
    }
  }

  second = reopen(dossier)
  expect second.people.map(each => each.shortfall) == first.people.map(each => each.shortfall)
}

test "who goes short doesn't depend on which of the payments have been made" (
  case: Case,
  earlier: (Who, Who, Cents),
  poor: [(Who, Little); 2],
  made: [Quarters; 4],
) {
  var can_pay = case.can_pay
  for (who, cents) in poor { can_pay[who] = cents }
  expect_same_shortfalls_midway(Case { ..case, can_pay }, [earlier].first_items(each(0, 1)), made)
}

test "nor does which of the creditors goes short" (drawn: DebtCase, made: [Quarters; 4]) {
  (case, earlier) = drawn.with_others(each(0, 1, 3))
  expect_same_shortfalls_midway(case, earlier, made)
}

test "nothing overflows when the amounts add up to nearly the most that's allowed" (
  case: Case,
  payments: List<(Who, Who, Cents)>,
) {
  earlier = payments.first_items(each(0, 99))
  total = earlier.sum(payment => Int(payment.2)) + case.items.sum(item => match item {
    :lot(_, worth) | :asset(_, worth) => Int(worth.cents)
    :settled_debt(_, cents) | :debt(_, cents) => Int(cents)
    :bequest(given) | :gift(given) if is_brought_back(given, item is :bequest(_), case) =>
      max(given.worth.cents, valued_for_rapport(given.worth, case).1)
    :bequest(given) | :gift(given) => Int(given.worth.cents)
  })

  // Limits on what people can pay are scaled too, and have to fit in an amount.
  settlement = reopen(with_payments(case, earlier, max_total.units / max(total, 2000)))
  expect settlement.mass == max(settlement.net_estate, 0) + settlement.lifetime_gifts
}

// The words in each row of the report's table with this title, without its header or its commas.
fn rows_under(title: Str, printed: Str) -> List<Text> {
  found = printed.split_text("\n\n").first_where(text => text.starts_with(title)) else return []
  found.replace(",", "").lines()[2..].map(row => row.words().list().join(" "))
}

test "the report has every payment and every loss" (case: Case, earlier: List<(Who, Who, Cents)>) {
  settlement = reopen(with_payments(case, earlier))
  printed = report.render(settlement)

  var payments = settlement.payments.map(payment => "{payment.from} {payment.to} {payment.amount}")
  expect printed.contains("No payments to propose.") == payments.is_empty()
  if not payments.is_empty() {
    payments.push("Total {settlement.people.sum(person => person.pays)}")
  }

  expect rows_under("Payments", printed) == payments

  losses = settlement.people
    .filter(person => person.uncollectible + person.shortfall > 0)
    .map(person => "{person.name} {person.uncollectible} {person.shortfall}")
  expect printed.contains("Nothing is uncollectible.") == losses.is_empty()
  expect rows_under("Uncollectible", printed) == losses
}
