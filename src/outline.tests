// Every row whose bubbles lie in these five columns.
fn rows_from(first: Size) -> List<List<Span>> {
  var rows: List<List<Span>> = [[]]
  for start in first..first + 5 {
    for row in rows.filter(row => row.all(columns => columns.end <= start)) {
      for end in start + 1..=first + 5 { rows.push(row + [Span { start, end }]) }
    }
  }

  rows.filter(row => not row.is_empty())
}

test "an outline matches its own bubbles, and no others" {
  rows = rows_from(1) + rows_from(30) + rows_from(58)
  expect rows.size == 3 * 88
  for row in rows {
    expect rows.filter(other => Outline(row).matches(other)) == [row]
  }
}
