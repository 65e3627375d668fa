// What an operator writes after `ROW=` in a SETTLE.
pub table WrittenDecision | text: Str {
  a                       | "A"
  b                       | "B"
  c                       | "C"
  d                       | "D"
  blank                   | "-"
  void                    | "*"
}
