// The wording of replies. README.md describes it.
import ./answer { Answer, Decision }
import ./bubbles { Row }
import ./machine { Counts }
import ./scan as scans { Scan, Status, View }
import ./sheet_id { SheetId }

pub fn counts(all: Counts) -> Text {
  "OK loaded={all.loaded} hopper={all.hopper} path={all.path}"
    + " accepted={all.accepted} aside={all.aside}"
}

pub fn tray(sheets: [(SheetId, Status)]) -> Text {
  var text = "OK"
  for (id, status) in sheets { text.add(" {id}={status_word(status)}") }
  text
}

pub fn scan(fed: Scan) -> Text {
  details = match fed.reading {
    :rows(aligned, rows) => " orientation={aligned.orientation.name}"
      + " answers={answers(fed.answers())} erasures={erasures(rows)}{settled_rows(fed.decisions)}"
    :unreadable(:timing_count(expected, found)) => " expected={expected} found={found}"
    :unreadable(:stray_ink(line)) => " line={line}"
    :unreadable(_) => ""
  }

  dragged = if fed.dragged is some(below) { " with={below}" } else { "" }
  "OK sheet={fed.id} status={status_word(fed.status())}{dragged}{details}"
}

pub fn view(id: SheetId, row: Int, shown: View) -> Text {
  var text = "OK sheet={id} row={row + 1}"
  for at, bubble in shown.bubbles {
    lines = bubble.chunks(shown.columns[at].size())
    text.add(" {letter(at)}={lines.map(line => line.map(cell => "{cell}").join("")).join("/")}")
  }

  text
}

table status_word(status: Status) -> Str {
  :clear                           => "clear"
  :ambiguous                       => "ambiguous"
  :settled                         => "settled"
  :unreadable(:double_feed)        => "double_feed"
  :unreadable(:both_edges)         => "both_edges"
  :unreadable(:smudged_timing)     => "smudged_timing"
  :unreadable(:timing_count(_, _)) => "timing_count"
  :unreadable(:uneven_timing)      => "uneven_timing"
  :unreadable(:too_narrow)         => "too_narrow"
  :unreadable(:stray_ink(_))       => "stray_ink"
  :unreadable(:blank_with_ink)     => "blank_with_ink"
}

fn answers(rows: [Answer]) -> Text { rows.map(row => answer_text(row)).join(",") }

fn settled_rows(decisions: Map<Int, Decision>) -> Text {
  if decisions.is_empty() { return "" }
  " settled={decisions.keys().sorted().map(row => "{row + 1}").join(",")}"
}

fn answer_text(shown: Answer) -> Text {
  match shown {
    :choice(bubble) => letter(bubble)
    :blank => "-"
    :void => "*"
    :ambiguous => "?"
  }
}

fn erasures(rows: [Row]) -> Text {
  var places = List<Text>()
  for at, row in rows {
    for bubble in row.erasures { places.push("{at + 1}{letter(bubble)}") }
  }

  if places.is_empty() { "none" } else { places.join(",") }
}

fn letter(bubble: Size) -> Text { "ABCDEFGHIJKLMNOPQRSTUVWXYZ"[bubble..bubble + 1] }
