fn blank(width: Size, height: Size) -> Text { List.filled(height, "0".repeat(width)).join("/") }

expect parse("907/015") == Grid { width: 3, lines: [[9, 0, 7], [0, 1, 5]] }

test "a grid is a rectangle of digits" {
  expect parse(each("", "/", "900/", "/900", "900/9000", "9000/900", "9a0", "9:0", "9é0")) is none
}

test "a grid is from 3 by 1 to 64 by 256" {
  expect parse(blank(3, 1)) is not none
  expect parse(blank(64, 256)) is not none
  expect parse(each(blank(2, 1), blank(65, 1), blank(3, 257))) is none
}

test "half a turn reverses both the lines and the columns" {
  expect parse("123/456")?.turned() == parse("654/321")
}

test "a patch has each of its cells once, even where they repeat" {
  sheet = parse("11111/19991/10901/11111") else panic("it's a grid")
  expect sheet.patch(Span { start: 1, end: 3 }, Span { start: 1, end: 4 }) == [9, 9, 9, 0, 9, 0]
}

test "a grid is the same after it's packed" {
  sheet = parse(each("907", "907/015/333", "1234/5678", blank(64, 256))) else panic("it's a grid")
  expect sheet.packed().unpacked() == sheet
}
