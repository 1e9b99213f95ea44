// Turns one rig's measurement into a corrected curve on the grid where it will be compared.
import ./catalog { Criteria }
import ./corrected_mark
import ./curve { Curve, Frequency, Level, Reading }
import ./grid { Grid }
import ./names { Name }
import ./response
import ./sheet { Sheet }

pub data Measurement { serial: Name, rig: Name?, is_corrected: Bool, response: Curve }

// Each rig's correction, by the key of its name.
pub type Corrections = Map<Text, Curve>

// It has one reading for each point of its grid.
pub type Calibration {
  pub readonly serial: Name,
  pub readonly model: Name?,  // As the model's file spells it, and none under a tolerance.
  pub readonly rig: Name?,
  pub readonly readings: List<Reading>,
}

pub type Uncalibrated =
  | no_rig
  | unknown_rig(Name)
  | not_measured(Frequency)
  | no_correction_at(Frequency)
  | out_of_range(Frequency)

pub Uncalibrated is Shown {
  fn text(self) -> Text {
    match self {
      :no_rig => "there is no Rig line, and the file isn't marked as corrected"
      :unknown_rig(rig) => "there is no correction for rig {rig.text}"
      :not_measured(at) => "the readings don't reach {curve.hertz_text(at)} Hz"
      :no_correction_at(at) => "the rig's correction doesn't reach {curve.hertz_text(at)} Hz"
      :out_of_range(at) => "the corrected level at {curve.hertz_text(at)} Hz is out of range"
    }
  }
}

pub fn Measurement.read(sheet: Sheet) -> Measurement {
  // The mark that `calibrate` goes by is the one in this file's header, beside these readings.
  claim if succeeds {
    result.is_corrected == corrected_mark.is_corrected(sheet)
      and result.serial == names.required_name(sheet, :serial)
      and result.rig == names.optional_name(sheet, :rig)
      and result.response == response.read_measured(sheet)
  }

  Measurement {
    serial: names.required_name(sheet, :serial),
    rig: names.optional_name(sheet, :rig),
    is_corrected: corrected_mark.is_corrected(sheet),
    response: response.read_measured(sheet),
  }
}

pub fn calibrate(
  measurement: Measurement,
  corrections: Corrections,
  criteria: Criteria,
) -> Calibration {
  claim if succeeds {
    result.serial == measurement.serial
      and result.model == criteria.model_name()
      and result.readings.size == criteria.points().size
  }

  // Nothing is made up for a frequency outside the range that was measured.
  claim if succeeds {
    every point in criteria.points() { measurement.response.spans(point.frequency) }
  }

  // A measurement that's marked as corrected is only resampled, whatever corrections there are.
  claim if measurement.is_corrected {
    succeeds == every point in criteria.points() { measurement.response.spans(point.frequency) }
  }

  claim if measurement.is_corrected and succeeds {
    every i, point in criteria.points() {
      measurement.response.at(point.frequency) == result.readings[i]
    }
  }

  // Any other has its own rig's correction subtracted once, and that isn't extended either.
  claim if not measurement.is_corrected and succeeds {
    measurement.rig is some(rig)
      and corrections.get(rig.key) is some(correction)
      and every i, point in criteria.points() {
        correction.spans(point.frequency)
          and measurement.response.at(point.frequency) is some(measured)
          and correction.at(point.frequency) is some(offset)
          and is_difference(result.readings[i], measured, offset)
      }
  }

  var readings = resample(measurement.response, criteria.points())
  if not measurement.is_corrected {
    rig = measurement.rig else fail Uncalibrated.no_rig
    correction = corrections.get(rig.key) else fail Uncalibrated.unknown_rig(rig)
    readings = subtract(readings, correction)
  }

  Calibration {
    serial: measurement.serial,
    model: criteria.model_name(),
    rig: measurement.rig,
    readings,
  }
}

spec fn is_difference(difference: Reading, measured: Reading, offset: Reading) -> Bool {
  difference.frequency == measured.frequency
    and difference.level.units == measured.level.units - offset.level.units
    and (measured.phase.units - offset.phase.units - difference.phase.units) % 360_000 == 0
}

fn resample(measured: Curve, points: Grid) -> List<Reading> {
  claim succeeds == every point in points { measured.spans(point.frequency) }
  claim if succeeds {
    result.size == points.size and every i, point in points {
      measured.at(point.frequency) == result[i] and result[i].frequency == point.frequency
    }
  }

  var readings = List<Reading>()
  for point in points {
    readings.push(measured.at(point.frequency) else fail Uncalibrated.not_measured(point.frequency))
  }

  readings
}

fn subtract(readings: [Reading], correction: Curve) -> List<Reading> {
  claim if succeeds {
    result.size == readings.size and every i, reading in readings {
      correction.spans(reading.frequency)
        and correction.at(reading.frequency) is some(offset)
        and is_difference(result[i], reading, offset)
    }
  }

  var corrected = List<Reading>()
  for reading in readings {
    frequency = reading.frequency
    offset = correction.at(frequency) else fail Uncalibrated.no_correction_at(frequency)
    level = Level.of(reading.level - offset.level) else fail Uncalibrated.out_of_range(frequency)
    corrected.push(Reading {
      frequency,
      level,
      phase: curve.wrap_phase(reading.phase - offset.phase),
    })
  }

  corrected
}

// The file is marked as corrected, so it can be given to a later run as a measurement.
pub fn Calibration.file_contents(self) -> Text {
  var contents = "* Serial: {@serial.text}\n"
  if @model is some(model) { contents.add("* Model: {model.text}\n") }
  if @rig is some(rig) { contents.add("* Rig: {rig.text}\n") }
  contents.add("* Corrected: yes\n* Frequency (Hz), level (dB), phase (degrees)\n")
  for reading in @readings {
    contents.add("{curve.hertz_text(reading.frequency)}\t{reading.level}\t{reading.phase}\n")
  }

  contents
}

// A serial number may have a slash in it, or begin with a dot, which would hide the file.
pub fn Calibration.file_name(self) -> Text {
  name = @serial.text.percent_encode()
  if name.strip_prefix(".") is some(rest) { "%2E{rest}.txt" } else { "{name}.txt" }
}

pub spec fn have_distinct_serials(microphones: [Calibration]) -> Bool {
  every i in 0..microphones.size {
    every j in 0..i { microphones[i].serial.key != microphones[j].serial.key }
  }
}
