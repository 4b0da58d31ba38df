// What a dossier says, in the terms that the claims use. These read it by name, and share no code
// with the program that they judge.
import time { Date }
import ./dossier { Asset, Dossier, Valuation }
import ./money { Euros }

pub spec fn is_latest_by(date: Date, valuation: Valuation, valuations: [Valuation]) -> Bool {
  valuation.date <= date
    and every other in valuations { other.date <= valuation.date or other.date > date }
}

// An item's value, by its latest valuation that's dated `date` or earlier.
pub spec fn worth(date: Date, valuations: [Valuation]) -> Euros {
  opaque

  latest = valuations.first_where(each => is_latest_by(date, each, valuations)) else return 0
  latest.value
}

pub spec fn worth_held(name: Text, date: Date, assets: [Asset]) -> Euros {
  assets.sum(asset => if asset.held_by == name { worth(date, asset.valuations) } else { 0 })
}

// A person's lots in the original division, less the debts that they bore. It may be negative.
pub spec fn net_lots(name: Text, dossier: Dossier) -> Euros {
  worth_held(name, dossier.rules.valuation_date, dossier.division.lots)
    - dossier.division.debts.sum(debt => if debt.borne_by == name { debt.amount } else { 0 })
}

pub spec fn found_by(name: Text, dossier: Dossier) -> Euros {
  worth_held(name, dossier.rules.valuation_date, dossier.surfaced.assets)
}

pub spec fn owed_to(name: Text, dossier: Dossier) -> Euros {
  max(-net_lots(name, dossier), 0)
    + dossier.surfaced.debts.sum(debt => if debt.owed_to == name { debt.amount } else { 0 })
}

// The earlier payments to a person, less those from them.
pub spec fn paid_already(name: Text, dossier: Dossier) -> Euros {
  dossier.payments_made.sum(payment => if payment.to == name { payment.amount } else { 0 })
    - dossier.payments_made.sum(payment => if payment.from == name { payment.amount } else { 0 })
}
