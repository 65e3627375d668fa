import ./grid

test "the machine takes 20,000 sheets between resets, and never half of a pair" {
  sheet = grid.parse("990") else panic("it's a grid")
  var machine = Machine {}
  for _ in 0..19_999 { _ = machine.load(sheet) }
  expect machine.load_stuck(sheet, sheet) fails :full
  expect machine.load(sheet) == 20_000
  expect machine.load(sheet) fails :full

  machine.reset()
  expect machine.load_stuck(sheet, sheet) == (20_001, 20_002)
}
