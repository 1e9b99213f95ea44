fn measured(text: Str) -> List<Reading> { read_measured(Sheet(text)).readings }

const low = Reading { frequency: 20, level: -1.5, phase: 10 }
const high = Reading { frequency: 40.5, level: 0.25, phase: -20 }

test "a sweep may go up or down" {
  expect measured("20 -1.5 10\n40.5 0.25 -20") == [low, high]
  expect measured("40.5 0.25 -20\n20 -1.5 10") == [low, high]
}

test "a reading at 0 Hz is left out" { expect measured("0 -9999 0\n20 -1.5 10") == [low] }

test "extra digits are rounded, and phase is wrapped" {
  expect measured("19.999999999999996 -1.50004 -710") == [low]
}

test "a reading is rounded to the nearest, from either side" {
  expect measured(each("19.9999996 -1.5004 9.9996", "20.0000004 -1.4996 10.0004")) == [low]
}

test "only a correction may leave out the phase, and then on every line" {
  expect read_correction(Sheet("20 -1,5")).readings == [Reading { ..low, phase: 0 }]
  expect read_correction(Sheet("20 -1,5 10")).readings == [low]
  expect read_correction(Sheet("20 1\n30 1 0")) fails BadResponse.wrong_columns(2, :without_phase)
  expect read_correction(Sheet("20 1 0\n30 1")) fails BadResponse.wrong_columns(2, :with_phase)
  expect measured(each("20 1", "20 1 0 0")) fails BadResponse.wrong_columns(1, :with_phase)
}

test "readings that make no curve are refused" {
  expect measured(each("", "Serial: 1", "0 0 0")) fails BadResponse.no_readings
  expect measured("20 0 0\n20 1 0") fails BadResponse.out_of_order(2)
  expect measured("20 0 0\n40 0 0\n10 0 0") fails BadResponse.out_of_order(3)
  expect measured(
    each("-20 0 0", "1e-9 0 0", "1e8 0 0", "1e300 0 0")
  ) fails BadResponse.out_of_range(1, :frequency)
  expect measured("20 1000.001 0") fails BadResponse.out_of_range(1, :level)
  expect measured("20 0 1e300") fails BadResponse.out_of_range(1, :phase)
}

test "any reading is read back exactly, with either decimal mark" (reading: Reading) {
  row = "{reading.frequency} {reading.level} {reading.phase}"
  expect measured(row) == [reading]
  expect measured(row.replace(".", ",")) == [reading]
}

test "a correction is read as it was meant, or refused if its commas could mean two things" {
  frequency: Frequency = each(20, 31.5)
  level: Level = each(0, 2, -1.5, 0.05)
  phase: curve.Phase? = each(none, 9, -0.5)
  mark = each(".", ",")
  separator = each(" ", "\t", ";", "; ", ",", ", ", " ,", " , ", ",\t")

  var cells: List<Text> = ["{frequency}", "{level}"]
  if phase is some(angle) { cells.push("{angle}") }
  row = cells.map(cell => cell.without_trailing_zeros().replace(".", mark)).join(separator)
  if separator == "," and not row.has('.') and row.count(",") > 1 {
    expect read_correction(Sheet(row)) fails BadResponse(_)
  } else {
    expect read_correction(Sheet(row)).readings
      == [Reading { frequency, level, phase: phase else 0 }]
  }
}

type Day = Int where 1 <= it <= 31
type Year = Int where 2000 <= it <= 2099

test "a date above the readings changes no curve" (day: Day, month: Day, year: Year) {
  width = each(1, 2)
  (a, b) = (day.zero_pad(width), month.zero_pad(width))
  var dates: List<Text> = ["{a}.{b} {year}", "{a},{b} {year}", "{a} {b}\t{year}", "{a};{b};{year};"]
  for separator in [" ", "\u{a0}", "\t", ";", "; ", ",", ", ", " , ", ".", ". ", "-", " - ", "/"] {
    dates.push([a, b, "{year}"].join(separator))
  }

  for date in dates {
    for header in [date, "Rig: E\n{date}\nHz dB deg\n{date}", "0 0 0\n{date}"] {
      for rows in ["20 -1.5 10\n40.5 0.25 -20", "40,5;0,25;-20\n20;-1,5;10"] {
        expect measured("{header}\n{rows}") == [low, high]
        expect read_correction(Sheet("{header}\n{rows}")).readings == [low, high]
      }
    }

    expect read_correction(Sheet("{date}\n20 -1,5")).readings == [Reading { ..low, phase: 0 }]
    expect read_correction(Sheet("{date}\n500,1,9")) fails BadResponse.unclear_commas
  }
}

test "whole numbers are a reading if one is out of a date's range, or if a reading is above them" {
  (hertz, level, phase) = (each(1, 31, 32), each(-1, 0, 1, 31, 32), each(1999, 2000, 2099, 2100))
  row = ["{hertz}", "{level}", "{phase}"].join(each(" ", ";", ","))
  is_date = hertz != 32 and level is 1 | 31 and phase is 2000 | 2099
  expect measured("{row}\n40 0 0").size == if is_date { 1 } else { 2 }
  expect measured("40 0 0\n{row}").size == 2
}

test "a row with decimals, or with a fourth number, isn't a date" {
  row = each("20.5 1 2027", "20 1,5 2027", "20 .5 2027", "20 1 2027.5", "20.0 1.0 2027.0")
  expect measured(row).size == 1
  expect measured("20 1 2027 0\n40 0 0") fails BadResponse.wrong_columns(1, :with_phase)
  expect read_correction(Sheet(each("20 1.2030", "20;1,2030", "20, 1,2030"))).readings
    == [Reading { frequency: 20, level: 1.203, phase: 0 }]
}
