// The layout that all the input files share: lines of text, and then rows of numbers.
import unicode

// The text keeps the whitespace at its end, where a tab may stand for a colon.
pub data Line { number: Int, text: Text }

// `header` has the lines above the first row of numbers, any date above the first reading, and
// every comment, wherever it stands.
pub data Sheet { header: List<Line> = [], body: List<Line> = [] }

pub data Row { line: Int, numbers: List<F64> }

pub table Fault | message: Str {
  not_numbers   | "expected a row of numbers"
  mixed_marks   | "both points and commas are used as decimal marks"
}

pub data BadRow { line: Int, fault: Fault }

pub BadRow is Shown {
  fn text(self) -> Text { "line {@line}: {@fault.message}" }
}

const comment_marks = ascii_set("*#;")

// This can't fail, so that even a file with damaged rows says which microphone it's for.
pub fn Sheet.new(contents: [u8], allow_dates: Bool = true) -> Sheet {
  var sheet = Sheet {}, may_be_date = allow_dates
  for index, bytes in contents.split('\n').list() {
    line = Line { number: index + 1, text: decode(bytes).trim_suffix("\r").trim_start() }
    if line.text.is_empty() { continue }
    if sheet.is_comment(line)
        or (sheet.body.is_empty() and split_cells(line.text) is none)
        or (may_be_date and is_date(line.text)) {
      sheet.header.push(line)
    } else {
      sheet.body.push(line)

      // A row at 0 Hz is left out of the curve, so it isn't the first reading.
      may_be_date = may_be_date and split_cells(line.text)?.numbers[0] == 0.0
    }
  }

  sheet
}

// The day and the month may come in either order.
fn is_date(text: Str) -> Bool {
  parts = unicode
    .split_where(text, c => not (unicode.is_letter(c) or c.is_digit()))
    .filter(part => not part.is_empty())
  [some(day), some(month), some(year)] = parts.map(part => part.to_int()) else return false
  if not (1 <= day <= 31 and 1 <= month <= 31 and 2000 <= year <= 2099) { return false }

  // "20 -1 2027", "20 .5 2027" and "20 1.2027" have a date's digits, but as signs and decimals.
  cells = split_cells(text) else return true
  cells.numbers.all(number => number >= 1.0) and cells.numbers.last() == F64(year)
}

pub fn Sheet.is_comment(self, line: Line) -> Bool {
  line.text.get(0) is some(first) and comment_marks.has(first) and not @lacks_first_cell(line)
}

// Where semicolons separate the cells, a row whose first cell is blank begins as a comment does.
fn Sheet.lacks_first_cell(self, line: Line) -> Bool {
  first_row = @body.first() else return false
  line.text.starts_with(";")
    and first_row.text.has(';')
    and cell_count("0{line.text}") == cell_count(first_row.text)
}

fn cell_count(row: Str) -> Int? { (try split_cells(row)).numbers.size }

pub fn without_comment_marks(line: Str) -> Str { line[line.skip(0, comment_marks)..].trim_start() }

// A file has to keep to one decimal mark. Otherwise "1.000" among commas, which is a thousand in
// Danish, would be read as one.
pub fn Sheet.rows(self) -> List<Row> {
  var rows = List<Row>(), has_points = false, has_commas = false
  for line in @body {
    cells = split_cells(line.text) else fail BadRow { line: line.number, fault: :not_numbers }
    has_points = has_points or cells.has_points
    has_commas = has_commas or cells.has_commas
    if has_points and has_commas { fail BadRow { line: line.number, fault: :mixed_marks } }
    rows.push(Row { line: line.number, numbers: cells.numbers })
  }

  rows
}

const clear_punctuation = ascii_set(".; \t")

// Whether the rows are all like "500,1,9", where nothing shows if a comma is a decimal mark.
pub fn Sheet.has_only_commas(self) -> Bool {
  @body.all(line => line.text.trim().find_in(clear_punctuation) is none)
}

// Returns what a person would see of a line. Older rigs write Danish letters in Latin-1, and a line
// that's added later needn't have the same encoding as the rest.
pub fn decode(line: [u8]) -> Text {
  bytes = line.strip_prefix("\u{feff}") else line
  text = if bytes.utf8() is some(valid) { Text(valid) } else { Text.from_latin1(bytes) }
  if bytes.is_ascii() { return text }
  Text.from_chars(text.char_list().filter(c => not unicode.is_default_ignorable(c)))
}

// A row's numbers, and which decimal marks it shows that the file uses.
data Cells { numbers: List<F64>, has_points: Bool, has_commas: Bool }

// Commas only separate cells if the row makes no sense with them as decimal marks. Those that have
// a space beside them are tried first, so "500, 1,9" is two cells.
fn split_cells(row: Str) -> Cells? {
  text = row.trim()
  if text.has(';') { return parse_cells(text.trim_suffix(";").split(';').list()) }

  words = text.words().list()
  parse_cells(words)
    else parse_cells(words.join(" ").replace(" ,", ", ").split_text(", "))
    else Cells { ..try parse_cells(text.split(',').list()), has_points: true }
}

fn parse_cells(cells: [Str]) -> Cells? {
  if cells.size < 2 { return none }
  var numbers = List<F64>()
  for cell in cells { numbers.push(try parse_number(cell.trim())) }
  Cells {
    numbers,
    has_points: cells.any(cell => cell.has('.')),
    has_commas: cells.any(cell => cell.has(',')),
  }
}

pub fn parse_number(cell: Str) -> F64? {
  // A comma at either end is a separator, as in "20, 1, 5".
  if cell.starts_with(",") or cell.ends_with(",") { return none }
  number = try cell.replace(",", ".").to_float()
  if number.is_finite() { number } else { none }
}
