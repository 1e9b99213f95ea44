fn mark_in(text: Str) -> Bool { is_corrected(Sheet(text)) }

test "the corrected mark is found in English and Danish, and after the readings" {
  expect mark_in(
    each(
      "Corrected: yes",
      "korrigeret = JA",
      "Corrected\t1",
      "* Already corrected.",
      "KORRIGERET",
      "20 0 0\n# Corrected: true",
    )
  )
  expect not mark_in(each("", "Serial: 1", "Corrected: no", "Korrigeret;nej", "# Not corrected"))
}

test "a mark that's in doubt is never taken for a no" {
  line = each(
    "Corrected:",
    "Corrected: 2027-01-08",
    "Corrected by Søren",
    "Correction: applied",
    "* Referencekorrektion er trukket fra",
  )
  expect mark_in(line) fails BadHeader.unclear_mark(1)
  expect mark_in("Corrected: yes\nCorrected: no") fails BadHeader.contradiction(2, :corrected)
  expect mark_in("Corrected: no\n* Corrected") fails BadHeader.contradiction(2, :corrected)
}

test "a clear mark settles what other lines say about corrections" {
  expect not mark_in("Correction file: east.txt\nCorrected: no")
  expect mark_in("Correction file: east.txt\nCorrected: yes")
}

test "a blank answer is no mark, whatever stands for the colon" {
  label = each("Corrected", "Korrigeret", "* Already corrected", "\"Korrigeret\"")
  blank = each(":", "=", ";", ";;", ",,", "\t", " \t ", "\t\"\"")
  expect mark_in("{label}{blank}{each("", "\r\n")}") fails BadHeader.unclear_mark(1)
}

test "spaces after a mark don't make it a blank answer" {
  expect mark_in(each("Corrected  ", "\tAlready corrected. \r\r\n", "*\tCorrected", "; Corrected"))
}

test "one word with a full stop is no mark, and only another line's yes settles it" {
  start = each("", "\t", "# ", "*", "; ")
  line = "{start}{each("Corrected", "korrigeret")}{each(".", " .", ". \r\r")}"
  expect mark_in(line) fails BadHeader.unclear_mark(1)
  expect mark_in("{line}\n{each_no()}") fails BadHeader.disputed_no(1)
  expect mark_in("{line}\nCorrected: yes") and mark_in("Korrigeret\n{line}")
}

test "without a full stop the word is a mark, whatever the line above it says" {
  expect mark_in("# These levels have not been\n# corrected")
}

test "every other mark may have a full stop" {
  expect mark_in(
    each("Already corrected.", "Allerede korrigeret.", "Corrected: yes.", "Korrigeret.: ja")
  )
  expect not mark_in("{each_no()}.")
}

// The words of README.md and NOTES.md, written out apart from the tables that they check.
fn each_corrected() -> Str {
  each("Corrected", "Already corrected", "Korrigeret", "Allerede korrigeret")
}

fn each_uncorrected() -> Str {
  each("Uncorrected", "Not corrected", "Ukorrigeret", "Ikke korrigeret")
}

test "every word for corrected means yes by itself" {
  expect mark_in("{each("", "* ", "#", "; ")}{each_corrected()}")
}

test "every word for uncorrected means no by itself" {
  expect not mark_in("{each("", "* ", "#", "; ")}{each_uncorrected()}")
}

test "every word for corrected takes every answer" {
  question = "{each_corrected()}{each(": ", "=", ";", "\t")}"
  for answer in ["yes", "Ja", "TRUE", "1"] { expect mark_in("{question}{answer}") }
  for answer in ["no", "Nej", "FALSE", "0"] { expect not mark_in("{question}{answer}") }
}

test "marks that disagree are refused, in whatever words and order" {
  yes = "{each_corrected()}{each("", ": ja")}"
  no = each_no()
  expect mark_in("{no}\n{yes}") fails BadHeader.contradiction(2, :corrected)
  expect mark_in("{yes}\n20 0 0\n# {no}") fails BadHeader.contradiction(3, :corrected)
}

test "marks that agree may be repeated" {
  expect mark_in("Corrected: yes\nAllerede korrigeret: ja\nKorrigeret")
  expect not mark_in("Corrected: no\nAllerede korrigeret: nej\nUkorrigeret")
}

test "a clear mark doesn't settle one that's unclear" {
  unclear = if each(true, false) {
    "{each_corrected()}{each(":", ";", ": måske")}"
  } else {
    "{each_uncorrected()}{each(":", ": ja", ": no")}"
  }

  expect mark_in("Corrected: {each("yes", "no")}\n{unclear}") fails BadHeader.unclear_mark(2)
}

test "each stem puts a header in doubt by itself" {
  line = each("Autocorrect on", "KORRIGERING: udført", "Korrigeret af Søren", "Med Korrektion")
  expect mark_in("Serial: 1\n{line}") fails BadHeader.unclear_mark(2)
  expect mark_in("20 0 0\n* {line}") fails BadHeader.unclear_mark(2)
}

fn each_no() -> Text {
  if each(true, false) { Text(each_uncorrected()) } else { "{each_corrected()}: no" }
}

fn expect_refused_beside(no: Str, note: Str) {
  for text in ["{no}\n{note}", "{note}\n{no}", "{no}\n20 0 0\n# {note}"] {
    expect mark_in(text) fails BadHeader(_)
  }
}

test "a no never wins over a word for corrected, whatever stands around that" {
  no = each_no()
  word = each_corrected()
  for start in ["", "*** ", "* * ", "// ", "[", "Is", "Status: ", "Date: 1; ", "Do not edit: "] {
    for end in ["", " ***", "]", "!", " yes", ",ja", " by Søren", ", do not correct again"] {
      expect_refused_beside(no, "{start}{word}{end}")
    }
  }
}

test "a no never wins over a line that says that the correction was made" {
  no = each_no()
  for subject in ["Correction", "Referencekorrektion", "KORRIGERING"] {
    for done in [
      "applied", "subtracted", "done", "anvendt", "UDFØRT", "trukket fra", "fratrukket", "yes",
      "ja",
    ] {
      expect_refused_beside(no, "{subject}: {done}")
    }
  }
}

test "a no stands beside a line that agrees with it, or that's about something else" {
  no = each_no()
  for note in [
    "Correction: east.txt",
    "Correction: none",
    "Correction needed: yes",
    "Correction applied: no",
    "Correction: not applied",
    "No correction applied",
    "Ingen korrektion anvendt",
    "This has not been corrected",
    "Not yet corrected",
    "To be corrected with east.txt",
    "Skal korrigeres",
    "Data er ikke korrigeret",
    "Hz;dB (uncorrected);degrees",
    "Hz;dB (ukorrigeret);grader",
    "Monteret korrekt: ja",
    "Smoothing applied",
  ] {
    expect not mark_in("{no}\n{note}")
  }
}

// Every way to break a sentence into lines, each of which begins with `start`.
fn wrappings(sentence: Str, start: Str) -> List<Text> {
  words = sentence.words().list()
  var texts: List<Text> = ["{start}{words[0]}"]
  for word in words[1..] {
    texts = texts.flat_map(text => ["{text} {word}", "{text}\n{start}{word}"])
  }

  texts
}

test "a sentence about a raw file never marks it as corrected, wherever its lines break" {
  sentence = each(
    "These levels have not been corrected.",
    "THIS HAS YET TO BE CORRECTED.",
    "It was never \"corrected.\"",
    "Niveauerne er endnu ikke korrigeret.",
    "Skal senere blive Korrigeret\u{a0}.",
  )
  for start in ["", "# ", "*", "; ", "\t"] {
    for text in wrappings(sentence, start) {
      for end in ["", " \r\n", "\nSerial: 1"] {
        expect not (mark_in("{text}{end}") catch BadHeader(_) { false })
        expect not (mark_in("20 0 0\n{text}{end}") catch BadHeader(_) { false })
      }
    }
  }
}

// The words of README.md that could be about the file or about its rig.
fn each_calibrated() -> Str {
  each(
    "Calibrated",
    "Kalibreret",
    "Compensated",
    "Kompenseret",
    "Reference subtracted",
    "Reference fratrukket",
  )
}

test "a word for calibrated, alone or with a yes, is in doubt however its line is written" {
  name = each_calibrated()
  answer = if each(true, false) {
    ""
  } else {
    "{each(": ", " = ", ";", "\t")}{each("yes", "Ja.", "TRUE", "1")}"
  }

  for label in [
    Text(name),
    name.upper_ascii(),
    "{name}.",
    "\"{name}\"",
    name.replace(" ", "\u{a0}"),
  ] {
    for fill in ["", " \r", ",,", ";;", "\t", ",\"\""] {
      for start in ["Serial: 1\n", "Serial: 1\n* ", "20 0 0\n#", "20 0 0\n; "] {
        expect mark_in("{start}{label}{answer}{fill}") fails BadHeader.unclear_mark(2)
      }
    }
  }
}

// The ways that a spreadsheet may save a label and its answer, among other cells.
fn saved_rows(label: Str, answer: Str) -> List<Text> {
  var rows = List<Text>()
  for separator in [",", ", ", ";", "\t"] {
    for quote in ["", "\""] {
      for layout in ["L|A", "L:|A|", "L=|A||", "L|:|A", "L:||A", "L|||A|", "|L|A", "#|L:|A"] {
        cells = layout.split('|').map(cell => match cell.strip_prefix("L") {
          some(colon) => "{label}{colon}"
          none => cell.replace("A", answer)
        })

        rows.push(cells.map(cell => "{quote}{cell}{quote}").join(separator))
      }
    }
  }

  rows
}

test "however a sheet is saved, a row that says that it's calibrated never goes unnoticed" {
  for row in saved_rows(each_calibrated(), each("yes", "Ja", "TRUE", "1")) {
    expect mark_in(row) fails BadHeader.unclear_mark(1)
    expect mark_in("{row}\nCorrected: yes") and not mark_in("{row}\nCorrected: no")
  }
}

test "however a sheet is saved, a row that says that it's corrected is never taken for a no" {
  for row in saved_rows(each_corrected(), each("yes", "Ja", "TRUE", "1")) {
    expect (mark_in(row) catch BadHeader(_) { true })
    expect_refused_beside("Corrected: no", row)
  }
}

test "however a sheet is saved, a word for calibrated is ordinary with another answer" {
  name = each_calibrated()
  for answer in ["no", "nej", "FALSE", "0", "2026-12-01", "1,5"] {
    for row in saved_rows(name, answer) { expect not mark_in(row) }
  }

  expect not mark_in("{name}:,,\n\"{name}:\",\"\",\n{name},:,\n{name}:;;")
}

test "a yes with another cell after it is another answer, and no mark is read across a comma" {
  expect not mark_in("Calibrated:,yes,JH\nCalibrated:;yes;JH")
  expect mark_in("Corrected:,{each("yes", "no")},") fails BadHeader.unclear_mark(1)
  expect mark_in("Corrected: yes\nCorrected,no")
}

test "a clear mark settles a word for calibrated, above it or below" {
  line = "{each_calibrated()}{each("", ": yes")}"
  (mark, says_yes) = if each(true, false) {
    (Text(each_corrected()), true)
  } else {
    (each_no(), false)
  }

  expect mark_in("{mark}\n{line}") == says_yes and mark_in("{line}\n{mark}") == says_yes
}

test "a word for calibrated is an ordinary line with another answer, or in a longer name" {
  name = each_calibrated()
  for answer in ["no", "nej", "false", "0", "2026-12-01", "1 December", ""] {
    expect not mark_in("{name}: {answer}")
  }

  expect not mark_in("Last {name}: 2026-12-01\nNot {name}\nRig {name}: yes\n{name} by Søren")
}
