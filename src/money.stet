// Amounts of money, and the two ways to take one from several holders without losing a cent.
import format
import json { Json }

pub type Euros = Decimal(2)
pub type Amount = Euros where it >= 0, "can't be negative"

// The standard reader takes 180.000 for 180, though a notary may mean 180,000. So this one also
// looks at how the amount is written.
pub Euros is Json {
  fn put_to(self, edit out: json.Out, _: format.Levels) { out.put_units(@units, 2) }

  fn get_from<I: format.Reader of json.In>(edit input: I, _: format.Levels) -> Euros? {
    written = try input.own(here => {
      var ahead = copy here
      json.get<json.RawJson>(edit ahead)
    })

    amount = Euros.units(try input.units(2))
    input.read_or_unfit(
      if has_extra_places(written.text()) { none } else { amount },
      "must have at most 2 digits after the point",
    )
  }
}

// Whether a JSON number or string has more than two digits after its point, and no exponent.
fn has_extra_places(source: Str) -> Bool {
  number = json.unquote(source) else source
  places = number.cut('.').1 else return false
  places.size > 2 and places.bytes.all(byte => byte.is_digit())
}

// Takes `wanted`, or all that there is, in proportion to what each holder has available. Odd cents
// come from those with the largest remainders, and from the earlier of two that tie.
pub fn take_pro_rata(wanted: Euros, available: [Euros]) -> List<Euros> {
  require wanted >= 0, every limit in available { limit >= 0 }

  claim result.size == available.size
  claim result.sum() == min(wanted, available.sum())
  claim every i in 0..result.size { 0 <= result[i] <= available[i] }
  claim if wanted < available.sum() {
    every i in 0..result.size {
      is_within_a_cent(result[i].units, wanted.units, available[i].units, available.sum().units)
    }
  }

  if wanted >= available.sum() { return copy available }
  wanted.split_by_weights(available.map(limit => limit.units))
    else panic("more is available than is wanted, so some weight is positive")
}

// Whether `cents` is less than a cent away from `amount * part / whole`.
pub spec fn is_within_a_cent(cents: Int, amount: Int, part: Int, whole: Int) -> Bool {
  (cents - 1) * whole < amount * part < (cents + 1) * whole
}

// Something to take from. Lower ranks are taken first.
pub data Source { rank: Size, available: Euros }

// Takes `wanted`, or all that there is, emptying each rank before it touches the next. Sources of
// the same rank give pro rata.
pub fn take_in_order(wanted: Euros, sources: [Source]) -> List<Euros> {
  require wanted >= 0, every source in sources { source.available >= 0 }

  claim result.size == sources.size
  claim result.sum() == min(wanted, sources.sum(source => source.available))
  claim every i in 0..result.size { 0 <= result[i] <= sources[i].available }
  claim every i in 0..result.size {
    every j in 0..result.size {
      if sources[i].rank < sources[j].rank and result[j] > 0 { result[i] == sources[i].available }
    }
  }

  if wanted >= sources.sum(source => source.available) {
    return sources.map(source => source.available)
  }

  last = last_rank_needed(wanted, sources)
  in_last = sources.map(source => if source.rank == last { source.available } else { 0 })
  prove in_last.sum() == total_below(last + 1, sources) - total_below(last, sources)
  from_last = take_pro_rata(wanted - available_below(last, sources), in_last)
  var taken = List<Euros>()
  for i, source in sources {
    invariant taken.sum() == total_below(last, sources[..i]) + from_last[..i].sum()

    taken.push(if source.rank < last { source.available } else { from_last[i] })
  }

  taken
}

spec fn total_below(rank: Int, sources: [Source]) -> Euros {
  sources.sum(source => if source.rank < rank { source.available } else { 0 })
}

fn available_below(rank: Int, sources: [Source]) -> Euros {
  claim result == total_below(rank, sources)

  sources.sum(source => if source.rank < rank { source.available } else { 0 })
}

// Finds the first rank that doesn't have to be emptied, by bisection.
fn last_rank_needed(wanted: Euros, sources: [Source]) -> Int {
  proved require 0 <= wanted < sources.sum(source => source.available)
  claim total_below(result, sources) <= wanted < total_below(result + 1, sources)

  var low = 0, high = 1 + (sources.map(source => source.rank).max() else panic("there's a source"))
  while high - low > 1 {
    // The ranks below `low` have to be emptied, and those below `high` hold more than is wanted.
    invariant total_below(low, sources) <= wanted < total_below(high, sources)

    middle = low + (high - low) / 2
    if available_below(middle, sources) <= wanted { low = middle } else { high = middle }
  }

  low
}
