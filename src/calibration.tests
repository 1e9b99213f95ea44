import ./fixtures { model_file, model_from }
import ./header

const octaves: Grid = [
  grid.Point { frequency: 500, level_limit: 1 },
  grid.Point { frequency: 1000, level_limit: 1 },
  grid.Point { frequency: 2000, level_limit: 1 },
]

fn rigs() -> Corrections {
  Map.of_pairs([
    ("east", response.read_correction(Sheet("250 0 0\n4000 4 -40"))),
    ("west", response.read_correction(Sheet("500 -1\n2000 -1"))),
    ("short", response.read_correction(Sheet("500 0\n1999 0"))),
  ])
}

fn calibrated(text: Str, criteria: Criteria = :tolerance(octaves)) -> Text {
  calibrate(Measurement.read(Sheet(text)), rigs(), criteria).file_contents()
}

const sweep = "500 1 170\n2000 3 170"

test "a measurement has its own rig's correction subtracted" {
  expect calibrated("Serial: A1\nRig: East\n{sweep}") == """
    * Serial: A1
    * Rig: East
    * Corrected: yes
    * Frequency (Hz), level (dB), phase (degrees)
    500\t0.000\t180.000
    1000\t0.000\t-170.000
    2000\t0.000\t-160.000

    """
  expect calibrated("Serial: A1\nRig: West\n{sweep}")
    .ends_with("500\t2.000\t170.000\n1000\t3.000\t170.000\n2000\t4.000\t170.000\n")
}

test "a corrected measurement is only resampled, and needs no rig" {
  rig = each("Rig: East", "Rig: scrapped", "")
  expect calibrated("Serial: A1\n{rig}\nKorrigeret: ja\n{sweep}")
    .ends_with("500\t1.000\t170.000\n1000\t2.000\t170.000\n2000\t3.000\t170.000\n")
}

test "a measurement is refused if its correction can't be applied" {
  expect calibrated("Serial: A1\n{sweep}") fails Uncalibrated.no_rig
  expect calibrated("Serial: A1\nRig: North\n{sweep}") fails Uncalibrated.unknown_rig(_)
  expect calibrated("Serial: A1\nRig: short\n{sweep}") fails Uncalibrated.no_correction_at(2000)
  expect calibrated("Serial: A1\nRig: west\n500 1000 0\n2000 0 0") fails Uncalibrated.out_of_range(
    500
  )
}

test "a measurement that stops short of the grid is refused" {
  start = "Serial: A1\nRig: East\nCorrected: {each("yes", "no")}"
  expect calibrated("{start}\n500.001 0 0\n2000 0 0") fails Uncalibrated.not_measured(500)
  expect calibrated("{start}\n500 0 0\n1999.999 0 0") fails Uncalibrated.not_measured(2000)
}

type PlausibleLevel = curve.Decibels where -900 <= it <= 900

test "a calibration file comes through another run unchanged" (
  low: PlausibleLevel,
  high: PlausibleLevel,
  phase: curve.Phase,
) {
  first = calibrated("Serial: Æ-1\nRig: East\n400 {low} {phase}\n2500 {high} 0")
  expect calibrated(first) == first
}

// Pieces that mean something in a header, and so might be misread when a name is written back.
const name_pieces = [
  "A",
  "ø",
  " ",
  "\u{a0}",
  "\t",
  "\r",
  "\u{c}",
  "\"",
  ":",
  ";",
  ",",
  "\u{200b}",
  "*",
  ".",
  "Corrected",
  "no",
]

type Pieces = List<u8> where it.size <= 6

fn name_from(pieces: Pieces) -> Text {
  pieces.map(piece => name_pieces[Int(piece) % name_pieces.size]).join("")
}

test "no name makes a calibration file lose its mark, or its microphone" (
  serial: Pieces,
  rig: Pieces,
) {
  text = "Serial: {name_from(serial)}\nRig: {name_from(rig)}\nCorrected: yes\n{sweep}"
  first = calibrated(text) catch header.BadHeader(_) { return }
  expect calibrated(first) == first
}

fn model_called(name: Str) -> Criteria { :model(model_from(model_file(name, "1000 2000 1 10"))) }

test "a model's calibration file has its name and its grid, and the real levels" {
  expect calibrated("Serial: A1\nModel: K1\nRig: West\n{sweep}", model_called("k1")) == """
    * Serial: A1
    * Model: k1
    * Rig: West
    * Corrected: yes
    * Frequency (Hz), level (dB), phase (degrees)
    1000\t3.000\t170.000
    2000\t4.000\t170.000

    """
}

test "no model's name makes a calibration file lose its mark, or its model" (name: Pieces) {
  criteria = model_called(name_from(name)) catch header.BadHeader(_) { return }
  first = calibrated("Serial: A1\nRig: East\n{sweep}", criteria)
  expect calibrated(first, criteria) == first
  expect names.required_name(Sheet(first), :model) == criteria.model_name()
}
