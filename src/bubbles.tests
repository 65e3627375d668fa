// Reads a row whose bubbles are one cell each.
fn answer(cells: [Darkness]) -> Answer { read_row(cells.map(cell => [cell])).answer }

test "one dark bubble is the answer, whatever was erased beside it" {
  expect answer([each(0, 1, 2, 3), each(6, 7, 8, 9), 0]) == :choice(1)
}

test "a row with nothing but erasures is blank" { expect answer([each(0, 1, 2, 3), 3]) == :blank }

test "two marks are ambiguous, even if one is darker" {
  expect answer([9, 0, each(6, 9)]) == :ambiguous
}

test "a bubble between faint and dark makes its row ambiguous, even beside a real mark" {
  expect answer([each(4, 5), each(0, 9)]) == :ambiguous
  expect answer([9, each(4, 5)]) == :ambiguous
}

test "erasures are reported, and the grain of the paper isn't" {
  expect read_row([[1], [2], [9], [0, 3]]) == Row { answer: :choice(2), erasures: [1, 3] }
}

test "a large bubble has to be dark on average, and a tick in one isn't missed" {
  expect read_row([[9, 9, 6, 0]]).answer == :choice(0)
  expect read_row([[9, 9, 5, 0]]).answer == :ambiguous
  expect read_row([[9, 0, 0, 0, 0, 0, 0, 0, 0, 0]]).answer == :ambiguous
}
