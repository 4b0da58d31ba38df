// Spreads a loss over claims, in a way that a second reopening will repeat to the cent.
part groups

import ./money { Euros, take_pro_rata }

// The cents that are lost when `level / top` of a claim is, to the nearest cent.
spec fn cents_lost(cents: Int, level: Int, top: Int) -> Int {
  opaque

  if top <= 0 { 0 } else { (2 * cents * level + top) / (2 * top) }
}

// How far the losses have risen. The first `ahead` people are one level further on than the rest.
spec data Stage { level: Int, ahead: Int }

spec fn level_of(person: Int, stage: Stage) -> Int {
  if person < stage.ahead { stage.level + 1 } else { stage.level }
}

// Whether everyone has lost their level's fraction of their claim, or has reached their cap.
spec fn is_at(stage: Stage, losses: [Euros], claims: [Euros], caps: [Euros]) -> Bool {
  top = max(claims.sum().units, 1)
  losses.size == claims.size and caps.size == claims.size and every i in 0..claims.size {
    losses[i].units == min(caps[i].units, cents_lost(claims[i].units, level_of(i, stage), top))
  }
}

// Whether `losses` spreads a loss by one common level, as far as the claims and the caps go.
pub spec fn is_spread(losses: [Euros], loss: Euros, claims: [Euros], caps: [Euros]) -> Bool {
  opaque

  losses.size == claims.size
    and caps.size == claims.size
    and losses.sum() <= loss
    and (losses.sum() == loss or every i in 0..claims.size { losses[i] == min(claims[i], caps[i]) })
    and (every i in 0..claims.size { losses[i] <= claims[i] })
    and any stage: Stage { is_at(stage, losses, claims, caps) }
}

// What's left of each claim or cap after a loss.
pub spec fn less(room: [Euros], lost: [Euros]) -> [Euros] {
  range_list(0, room.size).map(i => room[i] - (lost.get(i) else 0))
}

// Spreads as much of a loss as it can in proportion to the claims. Nobody loses more than their
// claim or their cap.
//
// Everyone's loss rises with one common level, so a cap that isn't exceeded has no effect. Sharing
// by largest remainders would let it move a cent, and a second reopening would then propose a
// payment of that cent.
pub fn spread_loss(loss: Euros, claims: [Euros], caps: [Euros]) -> List<Euros> {
  require loss >= 0, claims.size == caps.size
  require every amount in claims { amount >= 0 }, every cap in caps { cap >= 0 }

  claim result.size == claims.size and result.sum() <= loss
  claim every i in 0..result.size { 0 <= result[i] <= min(claims[i], caps[i]) }
  claim is_spread(result, loss, claims, caps)

  top = max(claims.sum().units, 1)
  prove every amount in claims {
    cents_lost(amount.units, 0, top) == 0 and cents_lost(amount.units, top, top) == amount.units
  }

  var above = losses_at(top, top, claims, caps)
  if above.sum() <= loss {
    prove is_at(Stage { level: top, ahead: 0 }, above, claims, caps)
    return above
  }

  var low = 0, high = top, losses = List.filled(claims.size, Euros(0))
  if loss == 0 {
    prove is_at(Stage { level: 0, ahead: 0 }, losses, claims, caps)
    return losses
  }

  while high - low > 1 {
    invariant 0 <= low < high <= top and losses.sum() <= loss < above.sum()
    invariant is_at(Stage { level: low, ahead: 0 }, losses, claims, caps)
      and is_at(Stage { level: high, ahead: 0 }, above, claims, caps)
    invariant every i in 0..claims.size {
      0 <= losses[i] <= min(claims[i], caps[i]) and above[i] <= min(claims[i], caps[i])
    }

    middle = low + (high - low) / 2
    tried = losses_at(middle, top, claims, caps)
    if tried.sum() <= loss {
      low = middle
      losses = tried
    } else {
      high = middle
      above = tried
    }
  }

  prove every i in 0..claims.size { losses[i] <= above[i] <= losses[i] + 0.01 } by {
    a_level_adds_a_cent_at_most(claims[i].units, low, top)
  }

  // One level more would add a cent to too many, so only the first of them get it.
  spec below = losses
  var left = loss - losses.sum(), ahead = 0
  while left > 0 and ahead < claims.size {
    invariant losses.size == claims.size and left >= 0 and losses.sum() + left == loss

    // The first `ahead` people have reached the higher level.
    invariant every i in 0..claims.size {
      losses[i] == if i < ahead { above[i] } else { below[i] }
    }

    left -= above[ahead] - losses[ahead]
    losses[ahead] = above[ahead]
    ahead += 1
  }

  prove is_at(Stage { level: low, ahead }, losses, claims, caps)
  losses
}

// What each person loses if `level / top` of every claim is lost.
fn losses_at(level: Int, top: Int, claims: [Euros], caps: [Euros]) -> List<Euros> {
  proved require 0 <= level <= top, top > 0, claims.size == caps.size
  proved require every amount in claims { amount >= 0 }, every cap in caps { cap >= 0 }

  claim result.size == claims.size
  claim every i in 0..result.size { 0 <= result[i] <= min(claims[i], caps[i]) }
  claim every i in 0..result.size {
    result[i].units == min(caps[i].units, cents_lost(claims[i].units, level, top))
  }

  List.filled_by(claims.size, i => {
    min(caps[i], claims[i].mul_div(level, top, :half_up) else panic("the level is at most the top"))
  })
}

// Lowering the caps changes nothing, if nobody's loss is above their new cap.
pub proof fn slack_is_ignored(
  first: [Euros],
  second: [Euros],
  loss: Euros,
  claims: [Euros],
  caps: [Euros],
  lower: [Euros],
) {
  require first.size == claims.size,
    second.size == claims.size,
    caps.size == claims.size,
    lower.size == claims.size
  require every amount in claims { amount >= 0 }
  require is_spread(first, loss, claims, caps), is_spread(second, loss, claims, lower)
  require every i in 0..claims.size { first[i] <= lower[i] <= caps[i] }

  claim second == first

  prove every stage: Stage {
    every other: Stage {
      if is_at(stage, first, claims, caps) and is_at(other, second, claims, lower) {
        second == first
      }
    }
  } by {
    // Both are stages under the lower caps. One is then nowhere above the other, and their sums
    // agree.
    prove is_at(stage, first, claims, lower)
    if is_no_later(stage, other) {
      losses_rise(stage, other, first, second, claims, lower)
    } else {
      losses_rise(other, stage, second, first, claims, lower)
    }
  }
}

spec fn is_no_later(stage: Stage, other: Stage) -> Bool {
  stage.level < other.level or (stage.level == other.level and stage.ahead <= other.ahead)
}

proof fn losses_rise(
  stage: Stage,
  later: Stage,
  less: [Euros],
  more: [Euros],
  claims: [Euros],
  caps: [Euros],
) {
  require every amount in claims { amount >= 0 }
  require is_no_later(stage, later),
    is_at(stage, less, claims, caps),
    is_at(later, more, claims, caps)

  claim every i in 0..claims.size { less[i] <= more[i] }
}

proof fn a_level_adds_a_cent_at_most(cents: Int, level: Int, top: Int) {
  require 0 <= cents <= top, level >= 0
  claim 0 <= cents_lost(cents, level + 1, top) - cents_lost(cents, level, top) <= 1
}
