import ./apportionment { apportion }
import ./estate { Gift, Person }
import ./money { Amount }

fn advance(holder: Size, value: Amount, has_surfaced: Bool = true) -> Gift {
  Gift { id: "gift", kind: :lifetime_gift, holder, rank: 0, value, is_advance: true, has_surfaced }
}

// Three children, who each have a protected quarter. What they inherit is in twelfths.
fn shared(lots: [Amount; 3], gifts: [Gift], inherits: [Size; 3] = [4, 4, 4]) -> Rapport {
  people = List.filled_by(3, i => {
    Person { name: "{i}", protected_parts: 3, inherited_parts: inherits[i], inherited: lots[i] }
  })

  estate = Estate { people, gifts, parts: 12, has_rapport: true }
  share_advances(estate, apportion(estate))
}

test "the gains are divided by what each heir inherits" {
  expect shared([300, 300, 300], [advance(1, 150), advance(2, 30)]) == Rapport {
    brought_back: [0, 150, 30],
    gains: [0, 150, 30],
    parts: [60, 60, 60],
    for_rapport: [60, -90, 30],
  }
}

// The third child inherits nothing, and the other two give up 115 and 145 toward that share.
test "gains that add up to less than nothing leave no part for anyone" {
  expect shared([490, 350, 0], [advance(1, 200)], inherits: [6, 6, 0]) == Rapport {
    brought_back: [0, 200, 0],
    gains: [-115, 55, 0],
    parts: [0, 0, 0],
    for_rapport: [55, -55, 0],
  }
}

// The second child has a protected share of 300, and a gain that exceeds their part by 100.
test "an advance in the division counts toward the protected share, and no other gift does" {
  earlier = advance(1, 90, has_surfaced: false)
  expect shared([400, 160, 400], [advance(1, 150), earlier]).for_rapport == [50, -100, 50]

  on_top = Gift { ..earlier, is_advance: false }
  expect shared([400, 160, 400], [advance(1, 150), on_top]).for_rapport == [5, -10, 5]
}

test "odd cents go to the largest remainders, and then to whoever is first" {
  expect shared([300, 300, 300], [advance(2, 0.02)]).parts == [0.01, 0.01, 0]
  expect shared([300, 300, 300], [advance(2, 0.01)], inherits: [4, 5, 3]).parts == [0, 0.01, 0]
  expect even_out([0, 0, 3], [1, 1, 1], [0, 0, 0.01]) == [0.01, 0, -0.01]
  expect even_out([0, 0, 4], [1, 2, 1], [0, 0, 0.01]) == [0, 0.01, -0.01]
}
