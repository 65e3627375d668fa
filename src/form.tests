fn form_of(text: Str) -> Form? { parse(text.words().list()) }

fn with_bubbles(count: Size) -> Form? {
  form_of("1:{List.filled_by(count, at => "{at + 1}").join(",")}")
}

test "each block adds rows that are alike" {
  narrow: List<Span> = [Span { start: 2, end: 3 }, Span { start: 3, end: 4 }]
  wide: List<Span> = [Span { start: 1, end: 4 }]
  expect form_of("2:2,3 1:1-3") == Form { rows: [narrow, narrow, wide] }
}

test "a malformed block is refused" {
  expect form_of(each("", "3", "3:", ":2", "x:2", "3:2,", "3:2-", "3:-2", "3:2-3-4", "-1:2"))
    is none
}

test "bubbles go from left to right, and don't overlap or touch an edge" {
  expect form_of("1:1-62") is not none
  expect form_of(each("1:4,2", "1:2,2", "1:2-4,4", "1:3-2", "1:0", "1:63")) is none
}

test "a form has up to 128 rows of up to 26 bubbles" {
  expect form_of("100:1 28:2") is not none
  expect form_of(each("0:1", "129:1", "100:1 29:2", "1:1 9223372036854775807:1")) is none
  expect with_bubbles(26) is not none
  expect with_bubbles(27) is none
}

test "a sheet needs an edge beyond its last bubble" {
  form = form_of("1:2 1:2-4 1:3") else panic("it's a form")
  expect form.fits(6) and not form.fits(5)
}

type Rows = Int where 1 <= it <= 70
type Gap = Int where 0 <= it <= 20
type Width = Int where 1 <= it <= 20
type Few<T> = List<T> where 1 <= it.size <= 4

test "a form reads back as it was written, if it's within the limits" (
  blocks: Few<(Rows, Few<(Gap, Width)>)>,
) {
  var words = List<Text>(), rows = List<List<Span>>()
  for (count, bubbles) in blocks {
    var row = List<Span>()
    for (gap, width) in bubbles {
      start = (row.last()?.end else 1) + gap
      row.push(Span { start, end: start + width })
    }

    words.push("{count}:{row.map(columns => written(columns)).join(",")}")
    rows.grow_by(count, row)
  }

  parsed = form_of(words.join(" "))
  if rows.size <= 128 and rows.all(row => row.all(columns => columns.end <= 63)) {
    expect parsed?.rows == rows
  } else {
    expect parsed is none
  }
}

fn written(columns: Span) -> Text {
  last = columns.end - 1
  if last == columns.start { "{last}" } else { "{columns.start}-{last}" }
}
