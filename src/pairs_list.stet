// Reads the serial numbers in an earlier run's list of pairs.
import csv
import ./names { Name }
import ./sheet

// `file` and `line` say where the row stands.
pub data Row { file: Text, line: Int, first: Name, second: Name }

pub type BadList = wrong_heading | not_two_serials(line: Int)

pub BadList is Shown {
  fn text(self) -> Text {
    match self {
      :wrong_heading => "this isn't a list of pairs, whose first line begins first,second"
      :not_two_serials(line) => "line {line}: expected two serial numbers"
    }
  }
}

pub fn read(file: Str, contents: [u8]) -> List<Row> {
  var rows = List<Row>(), has_heading = false
  for index, bytes in contents.split('\n').list() {
    line = index + 1
    cells = cells_on(sheet.decode(bytes).trim(), line) else continue
    if not has_heading {
      if cells is not ["first", "second", ..] { fail BadList.wrong_heading }
      has_heading = true
      continue
    }

    [some(first), some(second)] =
      cells.first_items(2).map(serial_in) else fail BadList.not_two_serials(line)
    rows.push(Row { file, line, first, second })
  }

  if not has_heading { fail BadList.wrong_heading }
  rows
}

// The list may have been edited by hand, and a note such as `5" box` mustn't make it unreadable.
const leniency = csv.Leniency { quotes: :allow_stray, trim_around_quotes: true }

// Each line is read by itself, so that no quote can take in the next one. A blank one gives none.
fn cells_on(text: Str, line: Size) -> List<Text>? {
  // Between quotes, csv would let a CR pass, along with the row that follows it.
  if text.has('\r') { fail csv.ParseError { line, kind: :bare_cr } }
  rows = csv.rows(csv.repair(text, ',', leniency), ',') catch e {
    fail csv.ParseError { ..e, line }
  }

  rows.first()
}

fn serial_in(cell: Str) -> Name? { names.parse_serial(csv.unescape_formula(cell.trim())) }
