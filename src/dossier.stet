// What the notary supplies. Build it in Stet, or read it from JSON.
import json { Json }
import time { Date }
import ./money { Amount }

pub data Dossier is Json {
  people: List<Party>,
  rules: Rules,
  division: Division = Division {},
  surfaced: Surfaced = Surfaced {},
  payments_made: List<Payment> = [],  // at the first settlement, or at an earlier reopening
}

pub type Name = Text where not it.is_blank(), "can't be blank"

// An heir, a legatee, a donee, a creditor or anyone else who pays or is paid.
pub data Party {
  name: Name,
  can_pay: Amount? = none,  // the most that they can raise now, if there's a limit
}

pub data Rules {
  valuation_date: Date,  // under French law, the date of death
  heirs: List<Heir>,

  // The ids of all the bequests and gifts, with the first to be reduced first. Those in the same
  // inner list are reduced together, pro rata.
  reduction_order: List<List<Name>> = [],

  rapport: Bool = false,       // whether the heirs share the advances that have surfaced
  rapport_date: Date? = none,  // the date to value those at for rapport, if not `valuation_date`
}

pub data Heir {
  name: Name,
  protected: Fraction,  // of the net estate with the lifetime gifts added back
  inherits: Fraction,   // of an asset that the will doesn't dispose of
}

// The estate as it was settled.
pub data Division {
  lots: List<Asset> = [],
  bequests: List<Liberality> = [],
  gifts: List<Liberality> = [],
  debts: List<SettledDebt> = [],
}

// All that has come to light since then.
pub data Surfaced {
  assets: List<Asset> = [],
  bequests: List<SurfacedBequest> = [],
  gifts: List<Liberality> = [],
  debts: List<SurfacedDebt> = [],
}

pub data Valuation { date: Date, value: Amount }
pub data Asset { id: Name, held_by: Name, valuations: List<Valuation> }

// A bequest or a lifetime gift.
pub data Liberality {
  id: Name,
  to: Name,
  valuations: List<Valuation>,

  // Whether it counts toward the holder's protected share. French law presumes that a lifetime gift
  // does, and that a bequest doesn't.
  is_advance: Bool? = none,
}

// A bequest that has come to light. Its other fields are those of a Liberality.
pub data SurfacedBequest {
  id: Name,
  to: Name,
  valuations: List<Valuation>,
  is_advance: Bool? = none,
  delivered: Bool = false,  // whether the legatee already holds it. If not, the dossier is refused
}

pub fn SurfacedBequest.liberality(self) -> Liberality {
  Liberality { id: @id, to: @to, valuations: @valuations, is_advance: @is_advance }
}

pub data SettledDebt { id: Name, amount: Amount, borne_by: Name }

// If someone has already paid the creditor, it's still listed, and that's one of `payments_made`.
pub data SurfacedDebt { id: Name, amount: Amount, owed_to: Name }

pub data Payment is Json { from: Name, to: Name, amount: Amount }

pub data Fraction { numerator: Int, denominator: Int }
  where 0 <= numerator <= denominator, denominator >= 1

pub Fraction is Shown {
  fn text(self) -> Text {
    if @denominator == 1 { "{@numerator}" } else { "{@numerator}/{@denominator}" }
  }
}

pub Fraction is FromText {
  is_number = true
  misfit = `must be a fraction from 0 to 1, such as "1/3"`

  fn read(text: Str) -> Fraction? {
    (above, below) = text.cut('/')
    numerator = try above.to_int()
    denominator = try (below else "1").to_int()
    if not (0 <= numerator <= denominator and denominator >= 1) { return none }
    Fraction { numerator, denominator }
  }
}

// An unknown field is refused, since a misspelled "debts" would otherwise be a forgotten debt.
pub fn read(source: [u8]) -> Dossier { json.decode_strict<Dossier>(source) }
