// Limits what a group of people lose together, where `spread_loss` limits only what each one loses.
// In each function, `group` says whether each person is a member.
part of spreading

// The members' amounts, with 0 for everyone else.
pub spec fn only(group: [Bool], amounts: [Euros]) -> [Euros] {
  range_list(0, amounts.size).map(i => if group.get(i) == true { amounts[i] } else { 0 })
}

pub fn members_total(group: [Bool], amounts: [Euros]) -> Euros {
  require group.size == amounts.size
  claim result == only(group, amounts).sum()

  members_amounts(group, amounts).sum()
}

fn members_amounts(group: [Bool], amounts: [Euros]) -> List<Euros> {
  require group.size == amounts.size
  claim result == only(group, amounts)

  List.filled_by(amounts.size, i => if group[i] { amounts[i] } else { 0 })
}

pub proof fn members_total_rises(group: [Bool], lower: [Euros], higher: [Euros]) {
  require lower.size == higher.size, every i in 0..lower.size { lower[i] <= higher[i] }
  claim only(group, lower).sum() <= only(group, higher).sum()
}

pub proof fn members_totals_add(group: [Bool], first: [Euros], second: [Euros], both: [Euros]) {
  require first.size == group.size, second.size == group.size, both.size == group.size
  require every i in 0..group.size { not group[i] or both[i] == first[i] + second[i] }

  claim only(group, both).sum() == only(group, first).sum() + only(group, second).sum()
}

// Whether `cut_room` spreads `most` over the members, and leaves everyone else their room.
pub spec fn is_room_within(
  cut_room: [Euros],
  most: Euros,
  group: [Bool],
  claims: [Euros],
  room: [Euros],
) -> Bool {
  opaque

  cut_room.size == room.size
    and group.size == room.size
    and is_spread(only(group, cut_room), most, claims, only(group, room))
    and every i, amount in cut_room { 0 <= amount <= room[i] and (group[i] or amount == room[i]) }
}

// Cuts each member's room down to their part of `most`. However large a loss is then spread over
// the same claims, the members share it pro rata, and lose no more than `most` together.
pub fn room_within(most: Euros, group: [Bool], claims: [Euros], room: [Euros]) -> List<Euros> {
  require most >= 0, group.size == room.size, claims.size == room.size
  require every amount in claims { amount >= 0 }, every amount in room { amount >= 0 }

  claim result.size == room.size and only(group, result).sum() <= most
  claim every i, amount in result { 0 <= amount <= room[i] and (group[i] or amount == room[i]) }
  claim every i, amount in result {
    if group[i] { amount <= claims[i] }
  }

  claim only(group, result).sum() == most
    or every i, amount in result { amount >= min(claims[i], room[i]) }
  claim is_room_within(result, most, group, claims, room)

  parts = spread_loss(most, claims, members_amounts(group, room))
  cut_room = List.filled_by(room.size, i => if group[i] { parts[i] } else { room[i] })
  prove only(group, cut_room) == parts
  cut_room
}

// As `take_pro_rata`, but the members give no more than `most` together, and the others the rest.
pub fn take_within(most: Euros, group: [Bool], wanted: Euros, available: [Euros]) -> List<Euros> {
  require most >= 0, group.size == available.size
  require wanted >= 0, every amount in available { amount >= 0 }

  claim result.size == available.size and result.sum() <= wanted
  claim every i, taken in result { 0 <= taken <= available[i] }
  claim only(group, result).sum() <= most
  claim result.sum() == wanted or every i, taken in result {
    taken == available[i] or (group[i] and only(group, result).sum() == most)
  }

  shared = take_pro_rata(wanted, available)
  if members_total(group, shared) <= most { return shared }

  members = members_amounts(group, available)
  others = List.filled_by(available.size, i => available[i] - members[i])
  proof members_total_rises(group, shared, available)
  prove only(group, shared).sum() <= shared.sum()
  from_members = take_pro_rata(most, members)
  from_others = take_pro_rata(wanted - most, others)
  taken = List.filled_by(available.size, i => from_members[i] + from_others[i])
  prove only(group, taken) == from_members
  prove taken.sum() == from_members.sum() + from_others.sum()
  taken
}

// Less room changes nothing, for the group or for anyone, if the losses still fit in it.
pub proof fn group_ignores_spare_room(
  losses: ([Euros], [Euros]),
  cut_room: ([Euros], [Euros]),
  most: (Euros, Euros),
  room: ([Euros], [Euros]),
  loss: Euros,
  group: [Bool],
  claims: [Euros],
) {
  spec count = claims.size

  require losses.0.size == count, room.0.size == count, room.1.size == count
  require every amount in claims { amount >= 0 }
  require is_room_within(cut_room.0, most.0, group, claims, room.0)
  require is_room_within(cut_room.1, most.1, group, claims, room.1)
  require is_spread(losses.0, loss, claims, cut_room.0),
    is_spread(losses.1, loss, claims, cut_room.1)
  require every i in 0..count { 0 <= losses.0[i] <= room.1[i] <= room.0[i] }
  require only(group, losses.0).sum() <= most.1 <= most.0

  claim losses.1 == losses.0

  spec lost = only(group, losses.0)
  spec parts = only(group, cut_room.0)
  spec later_parts = only(group, cut_room.1)

  if lost == parts {
    // The members lost all that they could, so each has the same part again.
    prove is_spread(parts, most.1, claims, only(group, room.0))
    spread_ignores_spare_room(
      parts,
      later_parts,
      most.1,
      claims,
      only(group, room.0),
      only(group, room.1),
    )
    spread_ignores_spare_room(losses.0, losses.1, loss, claims, cut_room.0, cut_room.1)
  } else {
    // The group's limit had no effect, and each member's new part still covers their loss.
    unreached_limit_is_ignored(losses.0, cut_room.0, most.0, room.0, loss, group, claims)
    parts_cover_the_losses(losses.0, later_parts, most.1, room.0, room.1, loss, group, claims)
    spread_ignores_spare_room(losses.0, losses.1, loss, claims, room.0, cut_room.1)
  }
}

proof fn unreached_limit_is_ignored(
  losses: [Euros],
  cut_room: [Euros],
  most: Euros,
  room: [Euros],
  loss: Euros,
  group: [Bool],
  claims: [Euros],
) {
  spec count = claims.size
  spec parts = only(group, cut_room)

  require losses.size == count, cut_room.size == count, room.size == count, group.size == count
  require every amount in claims { amount >= 0 }
  require every i, amount in cut_room { 0 <= amount <= room[i] and (group[i] or amount == room[i]) }
  require is_spread(parts, most, claims, only(group, room)),
    is_spread(losses, loss, claims, cut_room)
  require only(group, losses) != parts

  claim is_spread(losses, loss, claims, room)

  prove every height: Height {
    every last: Height {
      if is_at(height, losses, claims, cut_room) and is_at(last, parts, claims, only(group, room)) {
        is_at(height, losses, claims, room)
      }
    }
  } by {
    if is_no_later(height, last) {
      levels_rise(height, last, claims)
    } else {
      levels_rise(last, height, claims)
    }
  }
}

proof fn parts_cover_the_losses(
  losses: [Euros],
  parts: [Euros],
  most: Euros,
  room: [Euros],
  lower: [Euros],
  loss: Euros,
  group: [Bool],
  claims: [Euros],
) {
  spec count = claims.size
  spec lost = only(group, losses)

  require losses.size == count, parts.size == count, room.size == count, lower.size == count
  require group.size == count, every amount in claims { amount >= 0 }
  require is_spread(losses, loss, claims, room), is_spread(parts, most, claims, only(group, lower))
  require every i in 0..count { 0 <= losses[i] <= lower[i] <= room[i] }, lost.sum() <= most

  claim every i in 0..count { lost[i] <= parts[i] }

  prove every height: Height {
    every last: Height {
      if is_at(height, losses, claims, room) and is_at(last, parts, claims, only(group, lower)) {
        every i in 0..count { lost[i] <= parts[i] }
      }
    }
  } by {
    if is_no_later(height, last) {
      losses_rise(height, last, lost, parts, claims, only(group, lower))
    } else {
      losses_rise(last, height, parts, lost, claims, only(group, lower))
      prove lost == parts
    }
  }
}

proof fn levels_rise(height: Height, later: Height, claims: [Euros]) {
  spec top = max(claims.sum().units, 1)

  require every amount in claims { amount >= 0 }, is_no_later(height, later)

  claim every i, amount in claims {
    cents_lost(amount.units, level_of(i, height), top)
      <= cents_lost(amount.units, level_of(i, later), top)
  }
}
