// A sheet that needs an operator. Its three rows are read as `?`, B and `?`.
import ./caller { feed_new }

pub const doubtful_form = "3:1,2,3"
pub const doubtful_sheet = "99530/00000/90920/00000/90990"

pub fn doubtful_report(id: Int, status: Str, answers: Str, settled: Str = "") -> Text {
  "OK sheet={id} status={status} orientation=upright answers={answers} erasures=1C,2C"
    + if settled.is_empty() { "" } else { " settled={settled}" }
}

// Loads one, which has to get this number, and feeds it.
pub fn feed_doubtful(id: Int) {
  expect feed_new(doubtful_form, doubtful_sheet) == doubtful_report(id, "ambiguous", "?,B,?")
}
