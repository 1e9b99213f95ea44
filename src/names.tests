fn serial_in(text: Str) -> Text { required_name(Sheet(text), :serial).text }

test "a name is found however its line is written" {
  line = each(
    "Serial: Æ-17/b",
    "* SERIAL NUMBER = Æ-17/b",
    "#Serienr.\tÆ-17/b",
    "Serienummer;Æ-17/b;;",
    "\"S/N: Æ-17/b\"",
    "Serial\t: \"Æ-17/b\"",
  )
  expect serial_in("Date: 8 January\n{line}\n20 0 0") == "Æ-17/b"
  expect required_name(Sheet("MÅLESTAND: Øst"), :rig).key == "øst"
}

test "every label of a serial number or a rig is known" {
  serial = each("Serial", "Serial number", "Serial no.", "S/N", "Serienummer", "Serienr.")
  rig = each("Rig", "Test rig", "Målestand")
  text = "{serial}: 7\n{rig}: Vest"
  expect serial_in(text) == "7" and required_name(Sheet(text), :rig).text == "Vest"
}

fn name_in(contents: [u8], field: Field) -> Text { required_name(Sheet(contents), field).key }

test "a name is the same with an invisible character anywhere on its line" {
  (field, name, key) = each((Field.serial, "Æ-7", "æ-7"), (:rig, "Æ 7", "æ 7"))
  var line = "{field.label}: {name}".char_list()
  line.insert(each(0..=line.size), each('\u{ad}', '\u{200b}', '\u{200e}', '\u{2060}', '\u{feff}'))
  expect name_in("Date: 1\n{Text.from_chars(line)}", field) == key
}

test "a name is the same however it's spaced, and however its row is filled out" {
  field = each(Field.serial, :rig)
  space = each(" ", "  ", "\u{a0}", "\u{202f}")
  quote = each("", "\"")
  fill = each(",", ", ", ";", "\t", ",\"\"").repeat(each(0..3))
  (name, key) = if field == :rig { ("Æ{space}7", "æ 7") } else { ("{space}Æ7{space}", "æ7") }
  expect name_in("{quote}{field.label}: {name}{quote}{fill}", field) == key
}

test "a name is the same in either encoding, whatever bytes another line has" (note: List<u8>) {
  letter: List<u8> = if each(true, false) { copy "ø".bytes } else { [0xf8] }
  contents = concat(["Serial: ", letter, "7\n* Note: ", note.replace("\n", "\n* Note: ")])
  expect name_in(contents, :serial) == "ø7"
}

test "a name that's missing or in doubt is refused" {
  expect serial_in(each("", "Serial:", "Reference serial: 9")) fails BadHeader.missing(:serial)
  expect serial_in("Serial: 1\nSerial: 2") fails BadHeader.contradiction(2, :serial)
  expect serial_in("Serial: 1\t2") fails BadHeader.not_one_word(1)
  expect serial_in("Serial: 1\nSerial: 1 # redo") fails BadHeader.not_one_word(2)
  expect serial_in("Serial: 1\u{1b}[2J") fails BadHeader.unprintable(1)
  expect name_in("Rig: 1\t2", :rig) fails BadHeader.unprintable(1)
  expect serial_in("Serial: a1\nSerial: A1") == "a1"
}

test "signal to noise gives a file no serial number, and takes none away" (
  tenths: i16,
  rest: Text,
) {
  whole = Int(tenths) / 10
  number = each("{whole}", "{whole}.{Int(tenths).abs() % 10}", "{whole},{Int(tenths).abs() % 10}")
  for label in ["S/N: ", "* s/n=", "S/N;\"", "S/N\t"] {
    for space in ["", " ", "  ", "\u{a0}", "\t"] {
      for unit in ["dB", "DB", "db", "Db"] {
        line = "{label}{number}{space}{unit}{rest.replace("\n", " ")}"
        expect serial_in(line) fails BadHeader.missing(:serial)
        expect serial_in("{line}\nSerial: 7") == "7"
        expect serial_keys(Sheet("{line}\nSerial: 7\n20 0 0\n{line}")) == ["7"]
      }
    }
  }
}

test "only an S/N line that begins with a number and dB is signal to noise" {
  for serial in ["74", "dB74", "A74dB", "74-dB", "74d"] {
    expect serial_in("S/N: {serial}") == serial
  }

  expect serial_in("{each("Serial", "Serienr.")}: 74dB") == "74dB"
  expect serial_in(each("Serial: 74 dB", "S/N: 74 redo, 3 dB low")) fails BadHeader.not_one_word(1)
}
