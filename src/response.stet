// Reads the curve in a measurement or in a rig's correction.
import ./curve { Curve, Decibels, Degrees, Frequency, Hertz, Level, Reading }
import ./sheet { Row, Sheet }

pub table Columns | description: Str {
  with_phase      | "frequency, level and phase"
  without_phase   | "frequency and level"
}

pub type BadResponse =
  | no_readings
  | unclear_commas
  | wrong_columns(line: Int, expected: Columns)
  | out_of_range(line: Int, quantity: Quantity)
  | out_of_order(line: Int)

pub type Quantity = frequency | level | phase

pub BadResponse is Shown {
  fn text(self) -> Text {
    match self {
      :no_readings => "there are no readings"
      :unclear_commas =>
        "can't tell if a comma is a decimal mark; put semicolons between the numbers"
      :wrong_columns(line, expected) => "line {line}: expected {expected.description}"
      :out_of_range(line, quantity) => "line {line}: the {quantity.name} is out of range"
      :out_of_order(line) => "line {line}: the frequency is repeated or out of order"
    }
  }
}

pub fn read_measured(sheet: Sheet) -> Curve { curve_of(sheet.rows(), :with_phase) }

// A reference is often calibrated for level alone, and then leaves the phase as it was measured.
pub fn read_correction(sheet: Sheet) -> Curve {
  rows = sheet.rows()
  first = rows.first() else fail BadResponse.no_readings
  lacks_phase = first.numbers.size == 2

  // What looks like a phase could be the level's decimals.
  if not lacks_phase and sheet.has_only_commas() { fail BadResponse.unclear_commas }
  curve_of(rows, if lacks_phase { :without_phase } else { :with_phase })
}

fn curve_of(rows: [Row], columns: Columns) -> Curve {
  // An FFT begins at 0 Hz, which has no place on a logarithmic axis.
  var sweep = rows.filter(row => row.numbers[0] != 0.0)
  if sweep.is_empty() { fail BadResponse.no_readings }
  if is_downward(sweep) { sweep.reverse() }

  var response = Curve(reading_of(sweep[0], columns))
  for row in sweep[1..] {
    if not response.add(reading_of(row, columns)) { fail BadResponse.out_of_order(row.line) }
  }

  response
}

fn is_downward(sweep: [Row]) -> Bool {
  sweep.size > 1 and sweep[1].numbers[0] < sweep[0].numbers[0]
}

fn reading_of(row: Row, columns: Columns) -> Reading {
  (hertz, decibels, degrees) = match (columns, row.numbers[..]) {
    (:with_phase, [frequency, level, phase]) => (frequency, level, phase)
    (:without_phase, [frequency, level]) => (frequency, level, 0.0)
    else => fail BadResponse.wrong_columns(row.line, columns)
  }

  angle =
    Degrees.from_float(degrees, :half_even) else fail BadResponse.out_of_range(row.line, :phase)
  Reading {
    frequency: frequency_of(hertz) else fail BadResponse.out_of_range(row.line, :frequency),
    level: level_of(decibels) else fail BadResponse.out_of_range(row.line, :level),
    phase: curve.wrap_phase(angle),
  }
}

pub fn frequency_of(hertz: F64) -> Frequency? {
  Frequency.of(try Hertz.from_float(hertz, :half_even))
}

fn level_of(decibels: F64) -> Level? { Level.of(try Decibels.from_float(decibels, :half_even)) }
