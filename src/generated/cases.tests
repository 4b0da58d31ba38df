// The estates that the tests in this folder draw, how each becomes a dossier, and how to read its
// settlement.
import time { Date }
import ../dossier {
  Asset, Dossier, Fraction, Heir, Liberality, Party, Payment, Rules, SettledDebt, SurfacedBequest,
  SurfacedDebt, Valuation,
}
import ../money { Amount, Euros }
import ../reopening { Settlement, Statement }

// There are few people and ranks, so that items often share one.
pub type Who = Int where 0 <= it <= 4
pub type Rank = Int where 0 <= it <= 2
pub type Cents = Int where 0 <= it <= 100_000
pub type Little = Int where 0 <= it <= 300
pub type Child = Int where 0 <= it <= 2

pub type Days = Int where 1 <= it <= 400
pub type Delay = Int where 0 <= it <= 400
pub type Place = Int where 0 <= it <= 9

// A valuation that mustn't change an item's value at the valuation date.
pub type Decoy =
  | superseded(Days)  // this long before the one that counts
  | too_late(Days)    // this long after the valuation date
  | repeated

pub type Decoys = List<Decoy> where it.size <= 3

// An item's value, how long before the valuation date it was set, and its place among the decoys.
pub data Worth { cents: Cents, age: Days?, decoys: Decoys, place: Place }

pub fn worth_of(cents: Cents) -> Worth { Worth { cents, age: none, decoys: [], place: 0 } }

pub data Given { to: Who, worth: Worth, rank: Rank, is_advance: Bool?, has_surfaced: Bool }

pub type Item =
  | lot(Who, Worth)
  | settled_debt(Who, Cents)
  | asset(Who, Worth)
  | debt(Who, Cents)
  | bequest(Given)
  | gift(Given)

// The shares of Anne, Bruno and Claire, in twelfths. One who has neither isn't listed as an heir.
pub table Family      | protected: [Int; 3] | inherits: [Int; 3] {
  one_child           | [6, 0, 0]           | [12, 0, 0]
  children_and_spouse | [4, 4, 0]           | [4, 5, 3]
  three_children      | [3, 3, 3]           | [4, 4, 4]
  nothing_protected   | [0, 0, 0]           | [6, 6, 0]
  all_protected       | [6, 3, 3]           | [0, 0, 12]
  one_child_left_out  | [3, 3, 3]           | [8, 4, 0]
}

// The places say where each person is listed, among the people and among the heirs.
pub data Case {
  family: Family,
  has_rapport: Bool,
  rapport_delay: Delay?,  // the days from the valuation date to the rapport date, if rapport is on
  items: List<Item>,
  can_pay: [Cents?; 5],
  people_places: [Place; 5],
  heir_places: [Place; 3],
}

pub const names: List<Text> = ["Anne", "Bruno", "Claire", "Denis", "Émile"]

pub fn amount(cents: Int) -> Amount { Euros.units(cents) }

// The date that's this many days after the valuation date.
fn day(offset: Int) -> Date {
  Date.of(2024, 3, 15)?.plus_days(offset) else panic("that's a date")
}

fn in_order_of(places: [Place]) -> List<Int> {
  List.filled_by(places.size, who => Int(who)).sorted_by(who => places[who])
}

// Shares are given in their lowest terms, so that their denominators differ.
fn twelfths(count: Int) -> Fraction {
  Fraction { numerator: count / count.gcd(12), denominator: 12 / count.gcd(12) }
}

fn valuations_of(worth: Worth, scale: Int) -> List<Valuation> {
  age: Int = worth.age else 0
  right = Valuation { date: day(-age), value: amount(worth.cents * scale) }
  var valuations = worth.decoys.map(decoy => match decoy {
    :superseded(days) => Valuation { date: day(-age - days), value: amount(250 * days) }
    :too_late(days) => Valuation { date: day(days), value: amount(250 * days * scale) }
    :repeated => right
  })

  valuations.insert(worth.place % (valuations.size + 1), right)
  valuations
}

pub fn dossier_of(case: Case, scale: Int = 1) -> Dossier {
  heirs = in_order_of(case.heir_places).filter(who => case.is_heir(who))
  var dossier = Dossier {
    people: in_order_of(case.people_places).map(who => Party {
      name: names[who],
      can_pay: case.can_pay[who].map(cents => amount(cents * scale)),
    }),
    rules: Rules {
      valuation_date: day(0),
      heirs: heirs.map(who => Heir {
        name: names[who],
        protected: twelfths(case.family.protected[who]),
        inherits: twelfths(case.family.inherits[who]),
      }),
      reduction_order: [[], [], []],
      rapport: case.has_rapport,
      rapport_date: if case.has_rapport { case.rapport_delay.map(days => day(days)) } else { none },
    },
  }

  for at, item in case.items {
    id = "{at}"
    match item {
      :lot(who, worth) | :asset(who, worth) => {
        asset = Asset { id, held_by: names[who], valuations: valuations_of(worth, scale) }
        if item is :lot(_, _) {
          dossier.division.lots.push(asset)
        } else {
          dossier.surfaced.assets.push(asset)
        }
      }
      :settled_debt(who, cents) => dossier.division.debts.push(SettledDebt {
        id,
        amount: amount(cents * scale),
        borne_by: names[who],
      })
      :debt(who, cents) => dossier.surfaced.debts.push(SurfacedDebt {
        id,
        amount: amount(cents * scale),
        owed_to: names[who],
      })
      :bequest(given) | :gift(given) => {
        dossier.rules.reduction_order[given.rank].push(id)
        to = names[given.to]
        valuations = valuations_of(given.worth, scale)
        gift = Liberality { id, to, valuations, is_advance: given.is_advance }
        match item {
          :gift(_) if given.has_surfaced => dossier.surfaced.gifts.push(gift)
          :gift(_) => dossier.division.gifts.push(gift)
          :bequest(_) if given.has_surfaced => dossier.surfaced.bequests.push(SurfacedBequest {
            id,
            to,
            valuations,
            is_advance: given.is_advance,
            delivered: true,
          })
          else => dossier.division.bequests.push(gift)
        }
      }
    }
  }

  dossier
}

pub fn with_payments(case: Case, earlier: [(Who, Who, Cents)], scale: Int = 1) -> Dossier {
  Dossier {
    ..dossier_of(case, scale),
    payments_made: earlier.map(((from, to, cents)) => {
      Payment { from: names[from], to: names[to], amount: amount(cents * scale) }
    }),
  }
}

// A case in which some rapport is usually owed.
pub data RapportCase {
  case: Case,
  lots: [Worth?; 3],
  to: Child,
  advance: Given,
  revalued_after: Days,  // when the advance is valued again, if it has room for another decoy
}

pub fn RapportCase.with_items(self, count: Size) -> Case {
  var items = copy @case.items.first_items(count)
  for who in 0..3 {
    if @lots[who] is some(worth) { items.push(:lot(who, worth)) }
  }

  var decoys: List<Decoy> = copy @advance.worth.decoys
  if decoys.size < 3 { decoys.push(:too_late(@revalued_after)) }
  worth = Worth { ..@advance.worth, decoys }
  items.push(:gift(Given { ..@advance, to: @to, worth, is_advance: true, has_surfaced: true }))
  Case { ..@case, items, has_rapport: true }
}

// A case in which each heir has a lot, one has little to pay with, and some debts have been paid.
// Denis and Émile are outside creditors, unless one of the case's own items is theirs.
pub data DebtCase {
  case: Case,
  lots: [Worth; 3],
  debts: [(Cents, Child?); 2],  // what each of those two is owed, and who has paid it
  family_loan: (Child, Cents)?,
  poor: (Child, Little),
  earlier: List<(Who, Who, Cents)>,
}

// Returns the case and its earlier payments, with up to `count` other items and other payments.
pub fn DebtCase.with_others(self, count: Size) -> (Case, List<(Who, Who, Cents)>) {
  var case = Case { ..@case, items: @case.items.first_items(count) }
  var earlier = copy @earlier.first_items(count)
  case.can_pay[@poor.0] = @poor.1
  for who in 0..3 { case.items.push(:lot(who, @lots[who])) }
  if @family_loan is some((lender, cents)) { case.items.push(:debt(lender, cents)) }
  for i, (cents, paid_by) in @debts {
    case.items.push(:debt(3 + i, cents))
    if paid_by is some(heir) { earlier.push((heir, 3 + i, cents)) }
  }

  (case, earlier)
}

fn Case.is_heir(self, who: Int) -> Bool {
  who < 3 and @family.protected[who] + @family.inherits[who] > 0
}

pub fn Case.is_sharing_heir(self, who: Int) -> Bool {
  @has_rapport and who < 3 and @family.inherits[who] > 0
}

pub fn is_advance(given: Given, is_bequest: Bool) -> Bool { given.is_advance else (not is_bequest) }

pub fn is_brought_back(given: Given, is_bequest: Bool, case: Case) -> Bool {
  case.is_sharing_heir(given.to) and given.has_surfaced and is_advance(given, is_bequest)
}

// The date and the cents of an item's latest valuation by the rapport date.
pub fn valued_for_rapport(worth: Worth, case: Case) -> (Date, Int) {
  for days in reverse 1..=(case.rapport_delay else 0) {
    if worth.decoys.has(:too_late(days)) { return (day(days), 250 * days) }
  }

  age: Int = worth.age else 0
  (day(-age), worth.cents)
}

pub fn is_outside_creditor(name: Str, case: Case) -> Bool {
  who = names.find(name) else panic("they're listed")
  if case.is_heir(who) { return false }

  var owed = 0
  for item in case.items {
    match item {
      :lot(holder, _) | :asset(holder, _) if holder == who => return false
      :bequest(given) | :gift(given) if given.to == who => return false
      :settled_debt(creditor, cents) | :debt(creditor, cents) if creditor == who => owed += cents
      else => {}
    }
  }

  owed > 0
}

pub fn statement_of(who: Int, settlement: Settlement) -> Statement {
  settlement.people.first_where(person => person.name == names[who]) else panic("they're listed")
}

// The words in each row of the report's table with this title, without its header or its commas.
pub fn rows_under(title: Str, printed: Str) -> List<Text> {
  found = printed.split_text("\n\n").first_where(text => text.starts_with(title)) else return []
  found.replace(",", "").lines()[2..].map(row => row.words().list().join(" "))
}
