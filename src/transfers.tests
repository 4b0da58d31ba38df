expect pair_up([]).is_empty()
expect pair_up([0, 0]).is_empty()

expect pair_up([30, -50, 0, 20.01, -0.01]) == [
  Transfer { from: 1, to: 0, amount: 30 },
  Transfer { from: 1, to: 3, amount: 20 },
  Transfer { from: 4, to: 3, amount: 0.01 },
]

test "there are fewer transfers than people" (cents: List<i16>) {
  var net = cents.map(amount => Euros.units(amount))
  net.push(-net.sum())
  expect pair_up(net).size < net.size
}
