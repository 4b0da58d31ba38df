expect take_pro_rata(30, [100, 50]) == [20, 10]
expect take_pro_rata(1, [5, 5, 5]) == [0.34, 0.33, 0.33]
expect take_pro_rata(0.01, [0, 1, 2]) == [0, 0, 0.01]
expect take_pro_rata(200, [100, 50]) == [100, 50]
expect take_pro_rata(0, [0, 0]) == [0, 0]
expect take_pro_rata(5, []).is_empty()

test "each rank is emptied before the next, whatever order they're listed in" {
  sources = [
    Source { rank: 7, available: 100 },
    Source { rank: 2, available: 30 },
    Source { rank: 0, available: 0 },
    Source { rank: 2, available: 10 },
  ]

  expect take_in_order(0, sources) == [0, 0, 0, 0]
  expect take_in_order(20, sources) == [0, 15, 0, 5]
  expect take_in_order(40, sources) == [0, 30, 0, 10]
  expect take_in_order(40.01, sources) == [0.01, 30, 0, 10]
  expect take_in_order(500, sources) == [100, 30, 0, 10]
}

type FewRanks = Int where 0 <= it <= 3

test "agrees with a walk through the ranks" (cents: u16, drawn: List<(FewRanks, u8)>) {
  sources = drawn.map(((rank, has)) => Source { rank, available: Euros.units(has) })
  taken = take_in_order(Euros.units(cents), sources)
  var left = Int(cents)
  for rank in 0..=3 {
    whole = sources.filter(source => source.rank == rank).sum(source => source.available.units)
    due = min(left, whole)
    left -= due
    var given = 0
    for i, source in sources {
      if source.rank != rank { continue }
      given += taken[i].units
      expect (taken[i].units * whole - due * source.available.units).abs() < max(whole, 1)
    }

    expect given == due
  }
}
