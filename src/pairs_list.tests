import ./fixtures { batch_from, tolerance_catalog }
import ./pairing
import ./report

fn keys_in(contents: [u8]) -> List<Text> {
  read("list", contents).map(row => "{row.first.key} {row.second.key}")
}

test "a list of either kind gives its first two columns, and where each row stands" {
  heading = each(
    "first,second",
    "first,second,margin_db,margin_at_hz",
    "first,second,margin_db,margin_at_hz,model,sensitivity_db,phase_deg",
  )
  expect read("old.csv", "{heading}\nB2,A1,0.100,1000\n\n7,007") == [
    Row { file: "old.csv", line: 2, first: Name("B2"), second: Name("A1") },
    Row { file: "old.csv", line: 4, first: Name("7"), second: Name("007") },
  ]
  expect keys_in("{heading}{each("", "\n")}") == []
}

test "blank lines are skipped wherever they stand" {
  end = each("\n", "\r\n")
  blank = "{each("", " \t", "\u{200b}")}{end}"
  expect keys_in("{blank}first,second{end}{blank}1,2{end}{blank}3,4{end}{blank}") == ["1 2", "3 4"]
}

test "a list that a spreadsheet has saved is still read" {
  expect keys_in("\u{feff}\"first\",\"second\",,\r\n\"1\",\"2\",,\r\n") == ["1 2"]
  expect keys_in(concat(["first,second\n", [0xd8], "1,2\nØ3,4\n"])) == ["ø1 2", "ø3 4"]
}

test "serial numbers are compared as on a Serial line" {
  cell = each("æ7", "Æ7", " Æ7\t", " \"Æ7\" ", "\"Æ7,\"", "Æ7;", "Æ\u{200b}7", "\u{a0}Æ7")
  expect keys_in("first,second\n{cell},8\n9,{cell},0.1") == ["æ7 8", "9 æ7"]
}

test "a note in a later column is ignored" {
  note = each("5\" box", "\"Big\" box", "\"shelf 1, left\"", "=A1", ",,,")
  expect keys_in("first,second\n1,2,{note}\n3,4,{note}\n") == ["1 2", "3 4"]
}

test "any other first line is refused" {
  text = each(
    "",
    "\n",
    "1,2\n3,4\n",
    "serial,possible_partners\n1,0\n",
    "first\n",
    "second,first\n1,2\n",
    "first;second\n1;2\n",
    "f\0i\0r\0s\0t\0,\0s\0e\0c\0o\0n\0d\0",
  )
  expect keys_in(text) fails BadList.wrong_heading
}

test "a row without two serial numbers is refused" {
  row = each("3", "3,", ",4", "3, ,4", ",,,", "3;4;0,5;500", "3 redo,4", "3,\"4,5\"", "3,4\u{7}")
  expect keys_in("first,second\n1,2\n{row}\n") fails BadList.not_two_serials(3)
}

test "no row is lost to a quote that isn't closed, or to lines that end in CR alone" {
  expect keys_in("first,second\n1,2,\"box\n3,4\n") fails csv.ParseError {
    kind: :unclosed_quote,
    ..,
  }

  expect keys_in("first,second,margin_db\r1,2,0.1\r") fails csv.ParseError { kind: :bare_cr, .. }
}

test "a quote that's open at the end of its line is refused there, even if a later line closes it" {
  (note, next) = each(
    ("\"", "3,4,\""),
    (" \" ", "3,4, \""),
    ("\"big box", "3,4,case 5\""),
    ("\"box 1,", "5,6\""),
    ("\"Big\" box,\"a\"\"", "\""),
  )
  end = each("\n", "\r\n")
  expect keys_in("first,second{end}{end}1,2,{note}{end}{next}{end}") fails csv.ParseError {
    line: 3,
    kind: :unclosed_quote,
  }

  expect keys_in("first,second,{note}{end}{next}{end}") fails csv.ParseError {
    line: 1,
    kind: :unclosed_quote,
  }
}

test "quotes don't hide a line that ends in CR alone" {
  expect keys_in("first,second\n1,2,\"\r3,4,\"\n") fails csv.ParseError { line: 2, kind: :bare_cr }
}

table Stroke | text: Str {
  quote      | "\""
  comma      | ","
  space      | " "
  word       | "box"
}

table LineEnd | text: Str {
  lf          | "\n"
  crlf        | "\r\n"
  blank       | "\n\n"
  cr          | "\r"
}

type Note = List<Stroke> where it.size <= 4
type NotedLines = List<(Note, LineEnd)> where 1 <= it.size <= 5

test "whatever the notes are, each line gives its row or the list is refused" (lines: NotedLines) {
  var text = "", expected = List<Text>()
  for at, (note, end) in lines {
    if at > 0 { expected.push("a{at} b{at}") }
    start = if at == 0 { "first,second" } else { "a{at},b{at}" }
    text.add("{start},{note.map(stroke => stroke.text).join("")}{end.text}")
  }

  keys = keys_in(text) catch csv.ParseError(_) { return }
  expect keys == expected
}

// Any serial number that a run accepts has to be found again in the list that the run writes.
fn expect_read_back(serial: Str) {
  files = [serial, "partner"].map(name => "Serial: {name}\nCorrected\n500 0 0\n1000 0 0")
  collected = batch_from(tolerance_catalog("500 1000 1"), files)
  microphones = collected.microphones()
  groups = pairing.pick_by_model(microphones, collected.catalog, kept: [])
  written = report.files(collected, microphones, groups)[microphones.size]
  expect read(written.name, written.contents).map(row => (row.first, row.second))
    == groups[0].picks.pairs.map(pair => (pair.first.serial, pair.second.serial))
}

test "a serial number is read back as it was, however the list guards it" {
  signs = ["", "'", "\"", "+", "-", "@", "=", "＝", "#", "\u{a0}", "A", "5"]
  expect_read_back("{each(signs)}{each(signs)}{each(signs)}")
}

test "any serial number is read back as it was" (serial: Text) { expect_read_back(serial) }
