// Spreads a loss over claims, in a way that a second reopening will repeat to the cent. A person's
// *room* is the most that they can be made to lose, and what a loss doesn't use of it is *spare*.
part groups

import ./money { Euros, take_pro_rata }

// The cents that are lost when `level / top` of a claim is, to the nearest cent.
spec fn cents_lost(cents: Int, level: Int, top: Int) -> Int {
  opaque

  if top <= 0 { 0 } else { (2 * cents * level + top) / (2 * top) }
}

// How far the losses have risen. The first `ahead` people are one level further on than the rest.
spec data Height { level: Int, ahead: Int }

spec fn level_of(person: Int, height: Height) -> Int {
  if person < height.ahead { height.level + 1 } else { height.level }
}

// Whether everyone has lost their level's fraction of their claim, or has no room left.
spec fn is_at(height: Height, losses: [Euros], claims: [Euros], room: [Euros]) -> Bool {
  top = max(claims.sum().units, 1)
  losses.size == claims.size and room.size == claims.size and every i in 0..claims.size {
    losses[i].units == min(room[i].units, cents_lost(claims[i].units, level_of(i, height), top))
  }
}

// Whether `losses` spreads a loss by one common level, as far as the claims and the room go.
pub spec fn is_spread(losses: [Euros], loss: Euros, claims: [Euros], room: [Euros]) -> Bool {
  opaque

  losses.size == claims.size
    and room.size == claims.size
    and losses.sum() <= loss
    and (losses.sum() == loss or every i in 0..claims.size { losses[i] == min(claims[i], room[i]) })
    and (every i in 0..claims.size { losses[i] <= claims[i] })
    and any height: Height { is_at(height, losses, claims, room) }
}

// What's left of each person's claim or room after a loss.
pub spec fn less(amounts: [Euros], lost: [Euros]) -> [Euros] {
  range_list(0, amounts.size).map(i => amounts[i] - (lost.get(i) else 0))
}

// Spreads as much of a loss as it can in proportion to the claims. Nobody loses more than their
// claim or their room.
//
// Everyone's loss rises with one common level, so spare room has no effect. Sharing by largest
// remainders would let it move a cent, and a second reopening would then propose a payment of that
// cent.
pub fn spread_loss(loss: Euros, claims: [Euros], room: [Euros]) -> List<Euros> {
  require loss >= 0, claims.size == room.size
  require every amount in claims { amount >= 0 }, every amount in room { amount >= 0 }

  claim result.size == claims.size and result.sum() <= loss
  claim every i in 0..result.size { 0 <= result[i] <= min(claims[i], room[i]) }
  claim is_spread(result, loss, claims, room)

  top = max(claims.sum().units, 1)
  prove every amount in claims {
    cents_lost(amount.units, 0, top) == 0 and cents_lost(amount.units, top, top) == amount.units
  }

  var losses = List.filled(claims.size, Euros(0))
  if loss == 0 {
    prove is_at(Height { level: 0, ahead: 0 }, losses, claims, room)
    return losses
  }

  var above = losses_at(top, top, claims, room)
  if above.sum() <= loss {
    prove is_at(Height { level: top, ahead: 0 }, above, claims, room)
    return above
  }

  var low = 0, high = top
  while high - low > 1 {
    invariant 0 <= low < high <= top and losses.sum() <= loss < above.sum()
    invariant is_at(Height { level: low, ahead: 0 }, losses, claims, room)
      and is_at(Height { level: high, ahead: 0 }, above, claims, room)
    invariant every i in 0..claims.size {
      0 <= losses[i] <= min(claims[i], room[i]) and above[i] <= min(claims[i], room[i])
    }

    middle = low + (high - low) / 2
    tried = losses_at(middle, top, claims, room)
    if tried.sum() <= loss {
      low = middle
      losses = tried
    } else {
      high = middle
      above = tried
    }
  }

  prove every i in 0..claims.size { losses[i] <= above[i] <= losses[i] + 0.01 } by {
    a_level_adds_a_cent_at_most(claims[i].units, low, top)
  }

  // One level more would add a cent to too many, so only the first of them get it.
  spec below = losses
  var left = loss - losses.sum(), ahead = 0
  while left > 0 and ahead < claims.size {
    invariant losses.size == claims.size and left >= 0 and losses.sum() + left == loss

    // The first `ahead` people have reached the higher level.
    invariant every i in 0..claims.size {
      losses[i] == if i < ahead { above[i] } else { below[i] }
    }

    left -= above[ahead] - losses[ahead]
    losses[ahead] = above[ahead]
    ahead += 1
  }

  prove is_at(Height { level: low, ahead }, losses, claims, room)
  losses
}

// What each person loses if `level / top` of every claim is lost.
fn losses_at(level: Int, top: Int, claims: [Euros], room: [Euros]) -> List<Euros> {
  proved require 0 <= level <= top, top > 0, claims.size == room.size
  proved require every amount in claims { amount >= 0 }, every amount in room { amount >= 0 }

  claim result.size == claims.size
  claim every i in 0..result.size { 0 <= result[i] <= min(claims[i], room[i]) }
  claim every i in 0..result.size {
    result[i].units == min(room[i].units, cents_lost(claims[i].units, level, top))
  }

  List.filled_by(claims.size, i => {
    min(room[i], claims[i].mul_div(level, top, :half_up) else panic("the level is at most the top"))
  })
}

// Less room changes nothing, if everyone's loss still fits in theirs.
pub proof fn spread_ignores_spare_room(
  first: [Euros],
  second: [Euros],
  loss: Euros,
  claims: [Euros],
  room: [Euros],
  lower: [Euros],
) {
  require first.size == claims.size,
    second.size == claims.size,
    room.size == claims.size,
    lower.size == claims.size
  require every amount in claims { amount >= 0 }
  require is_spread(first, loss, claims, room), is_spread(second, loss, claims, lower)
  require every i in 0..claims.size { first[i] <= lower[i] <= room[i] }

  claim second == first

  prove every height: Height {
    every other: Height {
      if is_at(height, first, claims, room) and is_at(other, second, claims, lower) {
        second == first
      }
    }
  } by {
    // Both are heights with the lower room. One is then nowhere above the other, and their sums
    // agree.
    prove is_at(height, first, claims, lower)
    if is_no_later(height, other) {
      losses_rise(height, other, first, second, claims, lower)
    } else {
      losses_rise(other, height, second, first, claims, lower)
    }
  }
}

spec fn is_no_later(height: Height, other: Height) -> Bool {
  height.level < other.level or (height.level == other.level and height.ahead <= other.ahead)
}

proof fn losses_rise(
  height: Height,
  later: Height,
  less: [Euros],
  more: [Euros],
  claims: [Euros],
  room: [Euros],
) {
  require every amount in claims { amount >= 0 }
  require is_no_later(height, later),
    is_at(height, less, claims, room),
    is_at(later, more, claims, room)

  claim every i in 0..claims.size { less[i] <= more[i] }
}

proof fn a_level_adds_a_cent_at_most(cents: Int, level: Int, top: Int) {
  require 0 <= cents <= top, level >= 0
  claim 0 <= cents_lost(cents, level + 1, top) - cents_lost(cents, level, top) <= 1
}
