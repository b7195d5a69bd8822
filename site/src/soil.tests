test "even ground adds nothing" (number: u16) {
  expect Field(Ground { patches: 0 }, 1, number).soil.all(amount => amount == 0)
}

test "a streak only takes yield away, and leaves a field's luck alone" (number: u16) {
  dry = Field(Ground { patches: 10 }, 1, number)
  wet = Field(Ground { patches: 10, streak: 15 }, 1, number)
  expect wet.luck == dry.luck
  expect grid.cells.all(cell => wet.soil[cell] <= dry.soil[cell])

  soaked = grid.cells.filter(cell => dry.soil[cell] - wet.soil[cell] > 80)
  expect soaked == [8, 9, 10, 19, 20, 21, 22, 23]
}

test "furrows make rich and poor columns by turns" (number: u16) {
  soil = Field(Ground { patches: 0, furrows: 5 }, 1, number).soil
  expect grid.cells.all(cell => soil[cell] == (if cell % 2 == 0 { soil[0] } else { -soil[0] }))
}
