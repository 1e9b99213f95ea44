// Reads the serial numbers in an earlier run's list of pairs.
import csv
import ./header { Name }
import ./sheet

// `file` and `line` say where the row stands.
pub data Row { file: Text, line: Int, first: Name, second: Name }

pub type BadList = wrong_heading | not_two_serials(line: Int)

pub BadList is Shown {
  fn text(self) -> Text {
    match self {
      :wrong_heading => "this isn't a list of pairs, whose first line begins first,second"
      :not_two_serials(line) => "line {line}: expected two serial numbers"
    }
  }
}

pub fn read(file: Str, contents: [u8]) -> List<Row> {
  text = as_csv(contents)
  var reader = csv.reader(text, ',')
  if not (reader.next() and reader.row is ["first", "second", ..]) { fail BadList.wrong_heading }

  var rows = List<Row>()
  while reader.next() {
    line = reader.line
    [some(first), some(second)] =
      reader.row.first_items(2).map(serial_in) else fail BadList.not_two_serials(line)
    rows.push(Row { file, line, first, second })
  }

  rows
}

// The list may have been edited by hand, and a note such as `5" box` mustn't make it unreadable.
fn as_csv(contents: [u8]) -> Text {
  lines = contents.split('\n').map(line => Text(sheet.decode(line).trim()))
  csv.repair(lines.join("\n"), ',', csv.Leniency { quotes: :allow_stray, trim_around_quotes: true })
}

fn serial_in(cell: Str) -> Name? { header.parse_serial(csv.unescape_formula(cell.trim())) }
