// Spreads what's unpaid to the heirs over what they're due beyond their protected shares.
import ./money { Euros }
import ./spreading { is_spread, less, spread_ignores_spare_room, spread_loss }

// Each list has what each person loses.
pub data SurplusLosses {
  on_rapport: List<Euros>,       // of the rapport that they're due, for the rapport that's unpaid
  on_surplus: List<Euros>,       // of the surplus that they're due
  on_rapport_left: List<Euros>,  // of the rest of that rapport
  in_all: List<Euros>,
}

// Whether the part of a loss that's `unpaid_rapport` falls pro rata on the rapport that's due, and
// all the rest on the surpluses and then on what's left of that rapport, as far as there's room.
pub spec fn is_spread_over_surpluses(
  lost: SurplusLosses,
  loss: Euros,
  unpaid_rapport: Euros,
  rapport: [Euros],
  surpluses: [Euros],
  room: [Euros],
) -> Bool {
  opaque

  rest = loss - lost.on_rapport.sum()
  room_left = less(room, lost.on_rapport)
  is_spread(lost.on_rapport, unpaid_rapport, rapport, room)
    and is_spread(lost.on_surplus, rest, surpluses, room_left)
    and is_spread(
      lost.on_rapport_left,
      rest - lost.on_surplus.sum(),
      less(rapport, lost.on_rapport),
      less(room_left, lost.on_surplus),
    )
    and adds_up(lost, room.size)
}

spec fn adds_up(lost: SurplusLosses, count: Int) -> Bool {
  lost.on_rapport.size == count
    and lost.on_surplus.size == count
    and lost.on_rapport_left.size == count
    and lost.in_all.size == count
    and every i in 0..count {
      lost.on_rapport[i] >= 0
        and lost.on_surplus[i] >= 0
        and lost.on_rapport_left[i] >= 0
        and lost.in_all[i] == lost.on_rapport[i] + lost.on_surplus[i] + lost.on_rapport_left[i]
    }
}

pub fn spread_over_surpluses(
  loss: Euros,
  unpaid_rapport: Euros,
  rapport: [Euros],
  surpluses: [Euros],
  room: [Euros],
) -> SurplusLosses {
  require 0 <= unpaid_rapport <= loss, rapport.size == room.size, surpluses.size == room.size
  require every i in 0..room.size { rapport[i] >= 0 and surpluses[i] >= 0 and room[i] >= 0 }

  claim is_spread_over_surpluses(result, loss, unpaid_rapport, rapport, surpluses, room)
  claim result.in_all.size == room.size and result.in_all.sum() <= loss
  claim every i, lost in result.in_all { 0 <= lost <= min(rapport[i] + surpluses[i], room[i]) }
  claim result.in_all.sum() == loss
    or every i, lost in result.in_all { lost == min(rapport[i] + surpluses[i], room[i]) }

  count = room.size
  on_rapport = spread_loss(unpaid_rapport, rapport, room)
  rest = loss - on_rapport.sum()
  room_left = List.filled_by(count, i => room[i] - on_rapport[i])
  on_surplus = spread_loss(rest, surpluses, room_left)
  rapport_left = List.filled_by(count, i => rapport[i] - on_rapport[i])
  last_room = List.filled_by(count, i => room_left[i] - on_surplus[i])
  on_rapport_left = spread_loss(rest - on_surplus.sum(), rapport_left, last_room)
  in_all = List.filled_by(count, i => on_rapport[i] + on_surplus[i] + on_rapport_left[i])

  prove room_left == less(room, on_rapport) and last_room == less(room_left, on_surplus)
  prove rapport_left == less(rapport, on_rapport)
  prove in_all.sum() == on_rapport.sum() + on_surplus.sum() + on_rapport_left.sum()
  SurplusLosses { on_rapport, on_surplus, on_rapport_left, in_all }
}

// Less room changes nothing, if everyone's loss still fits in theirs.
pub proof fn surpluses_ignore_spare_room(
  first: SurplusLosses,
  second: SurplusLosses,
  loss: Euros,
  unpaid_rapport: Euros,
  rapport: [Euros],
  surpluses: [Euros],
  room: [Euros],
  lower: [Euros],
) {
  require rapport.size == room.size, surpluses.size == room.size
  require lower.size == room.size, first.in_all.size == room.size
  require every i in 0..room.size { rapport[i] >= 0 and surpluses[i] >= 0 }
  require is_spread_over_surpluses(first, loss, unpaid_rapport, rapport, surpluses, room)
  require is_spread_over_surpluses(second, loss, unpaid_rapport, rapport, surpluses, lower)
  require every i in 0..room.size { first.in_all[i] <= lower[i] <= room[i] }

  claim second.in_all == first.in_all

  spec rest = loss - first.on_rapport.sum()
  spec room_left = less(room, first.on_rapport)
  spec lower_left = less(lower, first.on_rapport)
  prove adds_up(first, room.size) and adds_up(second, room.size)
  spread_ignores_spare_room(
    first.on_rapport, second.on_rapport, unpaid_rapport, rapport, room, lower,
  )
  spread_ignores_spare_room(
    first.on_surplus, second.on_surplus, rest, surpluses, room_left, lower_left,
  )
  spread_ignores_spare_room(
    first.on_rapport_left,
    second.on_rapport_left,
    rest - first.on_surplus.sum(),
    less(rapport, first.on_rapport),
    less(room_left, first.on_surplus),
    less(lower_left, first.on_surplus),
  )
}
