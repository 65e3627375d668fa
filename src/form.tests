fn form_of(text: Str) -> Form? { parse(text.words().list()) }

fn with_bubbles(count: Size) -> Form? {
  form_of("1:{List.filled_by(count, at => "{at + 1}").join(",")}")
}

test "each block adds rows that are alike" {
  narrow: List<Span> = [Span { start: 2, end: 3 }, Span { start: 3, end: 4 }]
  wide: List<Span> = [Span { start: 1, end: 4 }]
  expect form_of("2:2,3 1:1-3") == Form { rows: [narrow, narrow, wide] }
}

test "a malformed block is refused" {
  expect form_of(each("", "3", "3:", ":2", "x:2", "3:2,", "3:2-", "3:-2", "3:2-3-4", "-1:2"))
    is none
}

test "bubbles go from left to right, and don't overlap or touch an edge" {
  expect form_of("1:1-62") is not none
  expect form_of(each("1:4,2", "1:2,2", "1:2-4,4", "1:3-2", "1:0", "1:63")) is none
}

test "a form has up to 128 rows of up to 26 bubbles" {
  expect form_of("100:1 28:2") is not none
  expect form_of(each("0:1", "129:1", "100:1 29:2", "1:1 9223372036854775807:1")) is none
  expect with_bubbles(26) is not none
  expect with_bubbles(27) is none
}

test "a sheet needs an edge beyond its last bubble" {
  form = form_of("1:2 1:2-4 1:3") else panic("it's a form")
  expect form.fits(6) and not form.fits(5)
}
