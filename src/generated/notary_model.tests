// A model of what each person is due, by a notary's method. It shares no code with the library.
import ./cases { Case, Given, is_advance, valued_for_rapport }

pub data ModelGift { id: Text, given: Given, is_bequest: Bool, kept: F64 }

fn ModelGift.is_advance(self) -> Bool { is_advance(@given, @is_bequest) }

// What's left of each gift, and amounts for each person, in cents that aren't rounded.
pub data Model {
  gifts: List<ModelGift>,
  due: [F64; 5],          // what they're due in all, before any rapport
  for_debts: [F64; 5],    // what the debts alone give them or cost them
  owed: [F64; 5],         // what the estate owes them
  set_off: [F64; 5],      // the part of that which they keep back from what they hold
  from_assets: [F64; 5],  // what the debts take from the surfaced assets that they hold
  lots_left: [F64; 5],    // what the debts leave of their lots
  rapport: List<ModelRapport>,
}

pub data ModelRapport { brought_back: F64 = 0.0, gain: F64 = 0.0, part: F64 = 0.0, due: F64 = 0.0 }

// The library takes what the heirs lack from the first gift onward. This works from the other end,
// as a notary does: it charges the gifts to the disposable portion from the last one back, and what
// no longer fits is cut.
pub fn model(case: Case) -> Model {
  var net = [0.0; 5], owed = [0.0; 5], found = [0.0; 5], gifts = List<ModelGift>()
  for at, item in case.items {
    match item {
      :lot(who, worth) => net[who] += F64(worth.cents)
      :settled_debt(who, cents) => net[who] -= F64(cents)
      :asset(who, worth) => found[who] += F64(worth.cents)
      :debt(who, cents) => owed[who] += F64(cents)
      :bequest(given) | :gift(given) => gifts.push(ModelGift {
        id: "{at}",
        given,
        is_bequest: item is :bequest(_),
        kept: F64(given.worth.cents),
      })
    }
  }

  var held = copy found
  for gift in gifts.filter(each => each.is_bequest) { held[gift.given.to] += gift.kept }
  var set_off = [0.0; 5]
  for who in 0..5 {
    set_off[who] = (-net[who]).clamp(0.0, held[who])
    owed[who] += max(-net[who], 0.0)
    net[who] = max(net[who], 0.0)
  }

  // What the debts leave goes to the bequests from the last one back, and then to the heirs.
  assets = net.sum() + found.sum() + gifts.filter(gift => gift.is_bequest).sum(gift => gift.kept)
  rate = covered(assets - set_off.sum(), owed.sum() - set_off.sum())
  repaid = List.filled_by(5, who => (owed[who] - set_off[who]) * rate)
  var left = assets - owed.sum()
  for rank in reverse 0..3 {
    asked = gifts.filter(gift => gift.is_bequest and gift.given.rank == rank).sum(gift => gift.kept)
    for edit gift in gifts {
      if gift.is_bequest and gift.given.rank == rank { gift.kept *= covered(left, asked) }
    }

    left -= asked
  }

  lots = net.sum()
  var for_debts = [0.0; 5], from_assets = [0.0; 5], lots_left = [0.0; 5]
  for who in 0..5 {
    lots_left[who] = net[who] * covered(left, lots)
    from_assets[who] = found[who] * (1.0 - covered(left - lots, found.sum()))
    kept = lots_left[who]
      + (found[who] - from_assets[who])
      + gifts.filter(gift => gift.is_bequest and gift.given.to == who).sum(gift => gift.kept)
    for_debts[who] = set_off[who] + repaid[who] + kept - net[who] - held[who]
  }

  for who in 0..5 { net[who] *= covered(left, lots) }
  for who in 0..3 {
    net[who] += max(left - lots, 0.0) * F64(case.family.inherits[who]) / 12.0
  }

  mass = net.sum() + gifts.sum(gift => gift.kept)
  var reserve = [0.0; 5]
  for who in 0..3 { reserve[who] = mass * F64(case.family.protected[who]) / 12.0 }
  var disposable = mass - reserve.sum()
  for rank in reverse 0..3 {
    var charged = List.filled(gifts.size, 0.0)
    for i, gift in reverse gifts {
      if gift.given.rank != rank { continue }
      on_reserve = if gift.is_advance() { min(gift.kept, reserve[gift.given.to]) } else { 0.0 }
      reserve[gift.given.to] -= on_reserve
      charged[i] = gift.kept - on_reserve
    }

    for i in 0..gifts.size {
      gifts[i].kept -= charged[i] * (1.0 - covered(disposable, charged.sum()))
    }

    disposable -= charged.sum()
  }

  spare = List.filled_by(5, who => max(net[who] - reserve[who], 0.0))
  inherited = List.filled_by(5, who => reserve[who] + spare[who] * covered(disposable, spare.sum()))
  var due = [0.0; 5]
  for who in 0..5 {
    due[who] = inherited[who]
      + repaid[who]
      + gifts.filter(gift => gift.given.to == who).sum(gift => gift.kept)
  }

  rapport = model_rapport(case, gifts, mass, net, inherited)
  Model { gifts, due, for_debts, owed, set_off, from_assets, lots_left, rapport }
}

// `before` and `after` are what each person inherits, before and after the reduction.
fn model_rapport(
  case: Case,
  gifts: [ModelGift],
  mass: F64,
  before: [F64],
  after: [F64],
) -> List<ModelRapport> {
  var people = List.filled(5, ModelRapport {})
  sharing = [0, 1, 2].filter(who => case.is_sharing_heir(who))
  advances = gifts.filter(gift => gift.is_advance())
  for who in sharing {
    surfaced = advances.filter(gift => gift.given.to == who and gift.given.has_surfaced)
    people[who].brought_back = surfaced.sum(gift => {
      cuts = F64(gift.given.worth.cents) - gift.kept
      max(F64(valued_for_rapport(gift.given.worth, case).1) - cuts, 0.0)
    })

    people[who].gain = people[who].brought_back + after[who] - before[who]
  }

  pool = max(people.sum(person => person.gain), 0.0)
  for who in sharing {
    edit heir = people[who]
    heir.part = pool * F64(case.family.inherits[who]) / 12.0
    held = after[who] + advances.filter(gift => gift.given.to == who).sum(gift => gift.kept)
    unprotected = held - mass * F64(case.family.protected[who]) / 12.0
    heir.due = -max(min(heir.gain - heir.part, min(heir.brought_back, unprotected)), 0.0)
  }

  gaps = people.map(person => max(person.part - person.gain, 0.0))
  rate = covered(-people.sum(person => person.due), gaps.sum())
  for who in sharing { people[who].due += gaps[who] * rate }
  people
}

// The fraction of `asked` that `available` covers.
pub fn covered(available: F64, asked: F64) -> F64 {
  if asked <= available or asked <= 0.0 { 1.0 } else { max(available, 0.0) / asked }
}
