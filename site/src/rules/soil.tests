test "even ground adds nothing" (number: u16) {
  expect Field(Ground { patches: 0 }, 1, number).soil.all(amount => amount == 0)
}

test "a streak only takes yield away, and leaves a field's luck alone" (number: u16) {
  dry = Field(Ground { patches: 10 }, 1, number)
  wet = Field(Ground { patches: 10, streak: 15 }, 1, number)
  expect wet.luck == dry.luck
  expect grid.cells.all(cell => wet.soil[cell] <= dry.soil[cell])

  losses = grid.cells.map(cell => dry.soil[cell] - wet.soil[cell])
  wettest = grid.cells.sorted_by(cell => -losses[cell])[..9].sorted()
  expect wettest == [8, 9, 10, 15, 18, 19, 20, 21, 22]
}

test "an orchard enriches one cell of every square of four" (number: u16) {
  soil = Field(Ground { patches: 0, orchard: 10 }, 1, number).soil
  rich = grid.cells.filter(cell => soil[cell] > 30)
  expect rich.map(cell => cell - rich[0]) == [0, 2, 4, 6, 16, 18, 20, 22]
}
