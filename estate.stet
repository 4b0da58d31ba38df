// The library, as other projects see it. Give `reopen` a dossier, and it returns the settlement to
// propose. src/dossier.stet and src/reopening.stet describe the two.
pub module

import json
import ./src/dossier
import ./src/estate
import ./src/intake
import ./src/money
import ./src/reopening

pub type Euros = money.Euros
pub type Amount = money.Amount

// What the notary supplies.
pub type Dossier = dossier.Dossier
pub type Name = dossier.Name
pub type Party = dossier.Party
pub type Rules = dossier.Rules
pub type Heir = dossier.Heir
pub type Fraction = dossier.Fraction
pub type Division = dossier.Division
pub type Surfaced = dossier.Surfaced
pub type Asset = dossier.Asset
pub type Liberality = dossier.Liberality
pub type SurfacedBequest = dossier.SurfacedBequest
pub type Valuation = dossier.Valuation
pub type SettledDebt = dossier.SettledDebt
pub type SurfacedDebt = dossier.SurfacedDebt
pub type PaymentMade = dossier.Payment

// What comes back.
pub type Settlement = reopening.Settlement
pub type GiftLine = reopening.GiftLine
pub type Kind = estate.Kind
pub type RapportLine = reopening.RapportLine
pub type Statement = reopening.Statement
pub type Payment = reopening.Payment
pub type UsedValuation = intake.UsedValuation
pub type Problem = intake.Problem

// Reads a dossier from JSON.
pub fn read(source: [u8]) -> Dossier fails json.Error { dossier.read(source) }

pub fn reopen(supplied: Dossier) -> Settlement fails Problem { reopening.reopen(supplied) }
