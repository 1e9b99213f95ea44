// Collects one run's files: the rigs' corrections, and a calibration for each microphone.
import ./calibration { Calibration, Corrections, Measurement }
import ./grid { Grid }
import ./header { Name }
import ./response
import ./sheet { Sheet }

pub data SetAside { file: Text, reason: Text }

pub type Batch {
  pub readonly points: Grid,
  corrections: Corrections = Map(),
  first_files: Map<Text, Text> = Map(),  // By serial key, including files that were set aside.
  accepted: Map<Text, Calibration> = Map(),
  pub readonly set_aside: List<SetAside> = [],
}
  claim every key, microphone in @accepted { microphone.serial.key == key }

pub type Refusal = second_correction(rig: Name) | same_serial(other_file: Text) | serial_too_long

pub Refusal is Shown {
  fn text(self) -> Text {
    match self {
      :second_correction(rig) => "rig {rig.text} already has a correction"
      :same_serial(other_file) => "{other_file} has the same serial number"
      :serial_too_long => "the serial number is too long for a file name"
    }
  }
}

const max_file_name_bytes = 255

pub fn Batch.new(take points: Grid) -> Batch { Batch { points } }

// Add all the corrections before any measurement.
pub fn Batch.add_correction(edit self, sheet: Sheet) {
  rig = header.required_name(sheet, :rig)
  if @corrections.has(rig.key) { fail Refusal.second_correction(rig) }
  @corrections[rig.key] = response.read_correction(sheet)
}

// A file that can't be used is set aside, so that it doesn't hold up the others.
pub fn Batch.add_measurement(edit self, file: Str, sheet: Sheet) {
  @accept(file, sheet) catch e { @set_aside.push(SetAside { file, reason: "{e}" }) }
}

fn Batch.accept(edit self, file: Str, sheet: Sheet) {
  serial = header.required_name(sheet, :serial)

  // Nothing says which of two files is right, so neither is used, even if one of them is damaged.
  if @first_files.get(serial.key) is some(first_file) {
    if @accepted.swap_remove(serial.key) is not none {
      @set_aside.push(SetAside { file: first_file, reason: "{Refusal.same_serial(file)}" })
    }

    fail Refusal.same_serial(first_file)
  }

  @first_files[serial.key] = file
  microphone = calibration.calibrate(Measurement.read(sheet), @corrections, @points)
  if microphone.file_name().size > max_file_name_bytes { fail Refusal.serial_too_long }
  @accepted[microphone.serial.key] = microphone
}

// They're in order of serial number, so that results don't depend on the order of the files.
pub fn Batch.microphones(self) -> List<Calibration> {
  claim calibration.have_distinct_serials(result)

  @accepted.values().sorted_by(microphone => microphone.serial.key[..])
}
