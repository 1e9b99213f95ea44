import ./fixtures { limits_sheet }
import ./grid { BadBands }
import ./header { BadHeader }

fn model_in(text: Str, per_octave: PointsPerOctave = 1) -> Model {
  Model.read(limits_sheet(text), per_octave)
}

const band = "500 2000 0.5 10"

fn sensitivity_in(lines: Str) -> LevelLimit { model_in("Model: K1\n{lines}\n{band}").sensitivity }

test "a model has a name, a limit on sensitivity and a grid of its own" {
  model = model_in("Model: K1\nSensitivity: 1,0\n250 500 1 20\n500 2000 0,5 10")
  expect model.name.text == "K1" and model.sensitivity == 1 and model.reference == 2
  expect model.points.map(point => "{point.level_limit} {point.phase_limit}")
    == ["1.000 20.000", "0.500 10.000", "0.500 10.000", "0.500 10.000"]
}

test "a model's name is read as a rig's is" {
  line = each("Model: Big  Ø", "* MODEL = big ø", "#model\tBig\u{a0}Ø", "\"Model;Big Ø\",,")
  expect model_in("{line}\nModel: BIG Ø\nSensitivity: 1\n{band}").name.key == "big ø"
}

test "sensitivity is found however its line is written" {
  label = each("Sensitivity: ", "FØLSOMHED=", "* Følsomhed;", "sensitivity\t")
  unit = each("", "dB", " dB", "\u{a0}DB")
  expect sensitivity_in("{label}{each("1.5", "1,5")}{unit}{each("", ",,", ";;")}") == 1.5
}

test "any sensitivity is read exactly, and a fourth decimal never loosens it" (limit: LevelLimit) {
  expect sensitivity_in("Sensitivity: {limit}{each("", "9")}") == limit
}

test "sensitivity is one number, from 0 to 1000" {
  expect sensitivity_in("Sensitivity: 0") == 0 and sensitivity_in("Sensitivity: 1000") == 1000
  value = each("", "dB", "-0.0001", "1000.001", ",5", "1;5", "1 5", "1, 5", "±1", "12 mV/Pa", "nan")
  expect sensitivity_in("{each("", "# ")}Sensitivity: {value}") fails BadHeader.not_a_limit(2)
}

test "each header line is needed, and may be repeated but not contradicted" {
  expect model_in("{each("", "Model:")}\nSensitivity: 1\n{band}") fails BadHeader.missing(:model)
  expect sensitivity_in("") fails BadHeader.missing(:sensitivity)
  expect sensitivity_in("Sensitivity: 1\nFølsomhed: 1,0 dB") == 1
  expect sensitivity_in("Sensitivity: 1\n# Følsomhed: 2") fails BadHeader.contradiction(
    3,
    :sensitivity,
  )
  expect sensitivity_in("Sensitivity: 1\nModel: K2") fails BadHeader.contradiction(3, :model)
}

test "a mistyped first band doesn't pass for a header line, though comments may stand there" {
  expect sensitivity_in("# From the data sheet\nSensitivity: 1") == 1
  line = each("2O 500 1 10", "Rig: E", "20 500 1", "08 01 2027")
  expect sensitivity_in("Sensitivity: 1\n{line}") fails BadBands.not_a_band(3, :level_and_phase)
}

test "the bands have to include 1000 Hz, if only at an edge" {
  start = "Model: K1\nSensitivity: 1\n"
  per_octave = each(1, 7, 1000)
  model = model_in("{start}{each("1000 2000", "20 1000", "999.999 1000.001")} 1 1", per_octave)
  expect model.points[model.reference].frequency == 1000
  expect model_in(
    "{start}{each("1000.000001 2000", "20 999.999999")} 1 1",
    per_octave,
  ) fails NoReference {}
}
