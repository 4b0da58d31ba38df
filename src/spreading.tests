test "a loss is spread in full, as far as the claims and the room go" (
  loss: u8,
  drawn: List<(u8, u8)>,
) {
  losses = spread_loss(
    Euros.units(loss),
    drawn.map(pair => Euros.units(pair.0)),
    drawn.map(pair => Euros.units(pair.1)),
  )
  expect losses.sum().units == min(Int(loss), drawn.sum(pair => Int(min(pair.0, pair.1))))
  for i, pair in drawn { expect losses[i].units <= pair.0 }
}
