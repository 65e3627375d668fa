// Sheets that are printed and filled in properly, for generated tests. What they should read as is
// worked out from README.md's words, without calling the scanner's code.

pub type Letter = a | b | c
pub type Faint = Int where 0 <= it <= 3
pub type Dark = Int where 6 <= it <= 9
pub type Visible = Int where 4 <= it <= 9
pub type Few = Int where 0 <= it <= 2

// What a candidate did in one row, over whatever they had erased.
pub type Filling = nothing | one(Letter, Dark) | light(Letter) | first_and_last(Dark, Visible)

pub data Question { erased: [Faint; 3], filling: Filling }

pub data Paper {
  top_margin: Few,
  bottom_margin: Few,
  right_margin: Few,
  extra_thickness: Few,
  extra_gap: Few,
  timing_ink: Dark,
  is_upside_down: Bool,
}

pub fn Question.darkness(self) -> [Int; 3] {
  var cells: [Int; 3] = [@erased[0], @erased[1], @erased[2]]
  match @filling {
    :nothing => {}
    :one(letter, dark) => cells[Int(letter)] = dark
    :light(letter) => cells[Int(letter)] = 5
    :first_and_last(first, last) => {
      cells[0] = first
      cells[2] = last
    }
  }

  cells
}

pub fn Question.answer(self) -> Text {
  match @filling {
    :nothing => "-"
    :one(letter, _) => letter.name.upper_ascii()
    :light(_) | :first_and_last(_, _) => "?"
  }
}

pub fn is_only_erased(questions: [Question]) -> Bool {
  questions.all(question => question.filling is :nothing)
    and questions.any(question => question.erased.any(cell => cell >= 2))
}

// The bubbles are in columns 2, 4 to 5, and 6.
pub fn print_sheet(paper: Paper, questions: [Question]) -> Text {
  margin = "0".repeat(1 + paper.right_margin)
  empty = "0000000{margin}"
  var lines = List.filled(paper.top_margin, empty)
  for at, question in questions {
    [a, b, c] = question.darkness()
    if at > 0 { lines.grow_by(1 + paper.extra_gap, empty) }
    lines.grow_by(1 + paper.extra_thickness, "{paper.timing_ink}0{a}0{b}{b}{c}{margin}")
  }

  lines.grow_by(paper.bottom_margin, empty)
  text = lines.join("/")
  if paper.is_upside_down { text.bytes.reversed().utf8_lossy() } else { text }
}
