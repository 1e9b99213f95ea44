// Splits header lines into labels and values. The modules names, sensitivity and corrected_mark
// decide what those mean.
import unicode
import ./sheet { Line, without_comment_marks }

pub table Field | label: Str {
  serial        | "Serial"
  rig           | "Rig"
  corrected     | "Corrected"
  model         | "Model"
  sensitivity   | "Sensitivity"
}

pub table field_called(label: Str) -> Field? {
  "serial" or "serial number" or "serial no" or "s/n" => :serial
  "serienummer" or "serienr"         => :serial
  "rig" or "test rig" or "målestand" => :rig
  "model"                            => :model
  "sensitivity" or "følsomhed"       => :sensitivity
  else                               => none
}

pub type BadHeader =
  | missing(Field)
  | not_one_word(line: Int)
  | unprintable(line: Int)
  | contradiction(line: Int, field: Field)
  | unclear_mark(line: Int)
  | disputed_no(line: Int)
  | not_a_limit(line: Int)

pub BadHeader is Shown {
  fn text(self) -> Text {
    match self {
      :missing(field) => "there is no {field.label} line"
      :not_one_word(line) => "line {line}: a serial number is one word, with nothing after it"
      :unprintable(line) => "line {line}: the name has a tab or a control character in it"
      :contradiction(line, field) => "line {line}: this contradicts an earlier {field.label} line"
      :unclear_mark(line) => "line {line}: can't tell if the file is corrected; write 'Corrected: yes' or 'Corrected: no'"
      :disputed_no(line) =>
        "line {line}: this seems to say that the file is corrected, but its mark says no"
      :not_a_limit(line) => "line {line}: expected a sensitivity of 0 to 1000 dB"
    }
  }
}

const separators = ascii_set(":=;\t")

// What may stand around a label or a value. A spreadsheet adds quotes, and fills out short rows.
const padding = ascii_set(":=;\t \",")

pub fn unpadded(text: Str) -> Str { text.trim_chars(padding) }

// An entry keeps its commas, or the blank answer in `Corrected,,` would pass for a label by itself.
const padding_but_commas = padding.without(",")

// Likewise, a label that has only empty cells after it stands by itself, but `Calibrated:` doesn't.
const padding_but_colons = padding.without(":=")

// The value is none if the line has no separator, and empty if it was left blank.
pub data Entry { label: Text, value: Text? }

pub fn entry_on(line: Line) -> Entry { entry_in(line.text) }

// Reads the line as a spreadsheet's row, where a comma ends a cell as a semicolon does.
pub fn entry_across_commas(line: Line) -> Entry {
  entry_in(line.text.trim().trim_chars(padding_but_colons).replace(",", ";"))
}

fn entry_in(line: Str) -> Entry {
  whole = without_comment_marks(line)
  text = whole.trim().trim_chars(padding_but_commas)
  if whole.find_in(separators) is none { return Entry { label: as_label(text), value: none } }

  end = text.find_in(separators) else text.size
  Entry { label: as_label(text[..end]), value: Text(text[end..].trim_chars(padding_but_commas)) }
}

pub fn value_on(line: Line, field: Field) -> Text? {
  entry = entry_on(line)
  if field_called(entry.label) == field { entry.value } else { none }
}

pub fn as_label(text: Str) -> Text {
  unicode.name_key(text.trim_chars(padding_but_commas).trim_suffix("."))
}

// Two texts have the same key if they differ only in case, or in how wide their spaces are.
pub fn key_of(text: Str) -> Text { unicode.name_key(unicode.words(text).join(" ")) }
