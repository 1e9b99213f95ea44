// Reads which microphone, rig and model a file is for.
import unicode
import ./header { BadHeader, Field, entry_on, field_called, key_of, unpadded }
import ./sheet { Line, Sheet, parse_number }

// A serial number, or a rig's or a model's name. Compare names by their keys, which ignore case and
// how wide the spaces are.
pub type Name { pub readonly text: Text, pub readonly key: Text }
  claim @key == key_of(@text)

pub fn Name.new(text: Str) -> Name { Name { text, key: key_of(text) } }

// A word loses its own padding too, such as the closing quote in `"7" redo`.
fn Name.first_word(self) -> Name {
  words = unicode.split_where(@text, ends_word).map(word => unpadded(word))
  Name(words.first_where(word => not word.is_empty()) else "")
}

fn Name.is_printable(self) -> Bool {
  not @text.chars.any(c => c == '\t' or c.is_unsafe_to_print())
}

// Reads a serial number that stands by itself, by the same rules as on a Serial line.
pub fn parse_serial(text: Str) -> Name? {
  serial = Name(unpadded(text))
  is_one_word = not serial.key.is_empty() and serial.first_word().key == serial.key
  if is_one_word and serial.is_printable() { serial } else { none }
}

fn ends_word(c: Char) -> Bool {
  c is '\t' | ',' | ';' or (c.is_space() and not c.is_unsafe_to_print())
}

pub fn required_name(sheet: Sheet, field: Field) -> Name {
  optional_name(sheet, field) else fail BadHeader.missing(field)
}

pub fn optional_name(sheet: Sheet, field: Field) -> Name? {
  claim if succeeds and result is not none {
    any line in sheet.header { name_on(line, field) == result }
  }

  claim if succeeds and field == :serial and result is some(serial) {
    serial.key == serial.first_word().key
  }

  var found: Name? = none
  for line in sheet.header {
    name = name_on(line, field) else continue
    if runs_past_line_end(name, sheet) { fail BadHeader.unprintable(line.number) }
    if field == :serial and name.first_word().key != name.key {
      fail BadHeader.not_one_word(line.number)
    }

    if not name.is_printable() { fail BadHeader.unprintable(line.number) }
    if found is none { found = name }
    if found?.key != name.key { fail BadHeader.contradiction(line.number, field) }
  }

  found
}

// Every serial number that a file has, however damaged it is, and even below a row of numbers or
// with a note after it.
pub fn serial_keys(sheet: Sheet) -> List<Text> {
  claim every line in sheet.header + sheet.body {
    if name_on(line, :serial) is some(serial) {
      result.has(
        if runs_past_line_end(serial, sheet) { serial.key } else { serial.first_word().key }
      )
    }
  }

  claim if required_name(sheet, :serial) returns serial { result.has(serial.key) }

  sheet.header.filter_map(line => serial_key_on(line, sheet))
    + sheet.body.filter_map(line => serial_key_on(line, sheet))
}

// A serial number that can't be read isn't cut down to one that another file may have.
fn serial_key_on(line: Line, sheet: Sheet) -> Text? {
  serial = try name_on(line, :serial)
  if runs_past_line_end(serial, sheet) { serial.key } else { serial.first_word().key }
}

// A file whose lines end in CR alone is read as one line, so a name takes in the lines below it.
fn runs_past_line_end(name: Name, sheet: Sheet) -> Bool {
  sheet.header.size + sheet.body.size == 1 and name.text.has('\r')
}

fn name_on(line: Line, field: Field) -> Name? {
  entry = entry_on(line)
  if field_called(entry.label) != field { return none }
  name = Name(unpadded(try entry.value))

  // S/N also stands for signal to noise.
  if entry.label == "s/n" and starts_with_decibels(name.key) { return none }
  if name.key.is_empty() { none } else { name }
}

fn starts_with_decibels(key: Str) -> Bool {
  (number, some(_)) = key.cut_text("db") else return false
  parse_number(number.trim()) is not none
}
