// Collects one run's files: the rigs' corrections, and a calibration for each microphone.
import ./calibration { Calibration, Corrections, Measurement }
import ./catalog { Catalog }
import ./names { Name }
import ./response
import ./sheet { Sheet }

pub data SetAside { file: Text, reason: Text }

pub type Batch {
  pub readonly catalog: Catalog,
  pub readonly corrections: Corrections = Map(),
  correction_sheets: List<Sheet> = [],
  first_files: Map<Text, Text> = Map(),  // By serial key, including files that were set aside.
  accepted: Map<Text, Calibration> = Map(),
  pub readonly set_aside: List<SetAside> = [],
  pub readonly sheets: ProofOnly<List<Sheet>> = proof_only([]),  // Every measurement so far.
}
  claim every key, microphone in @accepted {
    microphone.serial.key == key and @first_files.has(key)
  }

  // Each microphone is just what `calibrate` made of one of the files.
  claim every _, microphone in @accepted {
    any sheet in @sheets { is_made_from(microphone, sheet, @corrections, @catalog) }
  }

  // Its model is in the catalog, so pairing model by model leaves none out.
  claim every _, microphone in @accepted { @catalog.covers(microphone.model) }

  // No other file, even a damaged one, has its serial number.
  claim every i, sheet in @sheets {
    every key in names.serial_keys(sheet) {
      @first_files.has(key) and every j in 0..i {
        if names.serial_keys(@sheets[j]).has(key) { not @accepted.has(key) }
      }
    }
  }

  // A serial number only counts as taken if a file had it.
  claim every key, _ in @first_files {
    any sheet in @sheets { names.serial_keys(sheet).has(key) }
  }

spec fn is_made_from(
  microphone: Calibration,
  sheet: Sheet,
  corrections: Corrections,
  catalog: Catalog,
) -> Bool {
  Measurement.read(sheet) returns measurement
    and catalog.criteria_for(sheet) returns criteria
    and calibration.calibrate(measurement, corrections, criteria) returns made
    and made == microphone
}

pub type Refusal =
  | second_correction(rig: Name)
  | same_serial(other_file: Text)
  | is_correction
  | serial_too_long

pub Refusal is Shown {
  fn text(self) -> Text {
    match self {
      :second_correction(rig) => "rig {rig.text} already has a correction"
      :same_serial(other_file) => "{other_file} has the same serial number"
      :is_correction => "this is one of the rigs' corrections"
      :serial_too_long => "the serial number is too long for a file name"
    }
  }
}

const max_file_name_bytes = 255

pub fn Batch.new(take catalog: Catalog) -> Batch { Batch { catalog } }

// Add all the corrections before any measurement.
pub fn Batch.add_correction(edit self, sheet: Sheet) {
  require @accepted.is_empty()

  // A correction is kept under the name of its own rig, and replaces no other.
  claim if succeeds {
    @corrections.get(names.required_name(sheet, :rig).key) == response.read_correction(sheet)
  }

  claim every key, correction in old @corrections { @corrections.get(key) == correction }
  claim every key, _ in @corrections {
    (old @corrections).has(key) or key == names.required_name(sheet, :rig).key
  }

  rig = names.required_name(sheet, :rig)
  if @corrections.has(rig.key) { fail Refusal.second_correction(rig) }
  @corrections[rig.key] = response.read_correction(sheet)
  @correction_sheets.push(sheet)
}

// A file that can't be used is set aside, so that it doesn't hold up the others.
pub fn Batch.add_measurement(edit self, file: Str, sheet: Sheet) {
  claim @sheets == old @sheets + [sheet]
  claim @catalog == old @catalog and identical(@corrections, old @corrections)

  // No file goes missing: each is either used or set aside.
  claim @accepted.size + @set_aside.size == old @accepted.size + old @set_aside.size + 1

  // A good file with a new serial number is used, unless it's a correction.
  claim if Measurement.read(sheet) returns measurement
      and (old @catalog).criteria_for(sheet) returns criteria
      and calibration.calibrate(measurement, old @corrections, criteria) returns made
      and not (old @first_files).has(made.serial.key)
      and not (old @correction_sheets).has(sheet)
      and made.file_name().size <= max_file_name_bytes {
    @accepted.get(made.serial.key) == made
  }

  // It leaves the other serial numbers' microphones as they were.
  claim every key, microphone in old @accepted {
    names.serial_keys(sheet).has(key) or @accepted.get(key) == microphone
  }

  @accept(file, sheet) catch e { @set_aside.push(SetAside { file, reason: "{e}" }) }
}

fn Batch.accept(edit self, file: Str, sheet: Sheet) {
  @sheets = proof_only(@sheets + [sheet])

  // Nothing says which of two files is right, so neither is used, even if one of them is damaged.
  keys = names.serial_keys(sheet)
  repeated = keys.filter(key => @first_files.has(key))
  for at, key in keys {
    invariant every earlier, _ in old @first_files { @first_files.has(earlier) }
    invariant every i in 0..at { @first_files.has(keys[i]) and not @accepted.has(keys[i]) }

    if not @first_files.has(key) {
      @first_files[key] = file
    } else if @accepted.swap_remove(key) is not none {
      @set_aside.push(SetAside { file: @first_files[key], reason: "{Refusal.same_serial(file)}" })
    }
  }

  serial = names.required_name(sheet, :serial)
  if repeated.has(serial.key) { fail Refusal.same_serial(@first_files[serial.key]) }
  if @correction_sheets.has(sheet) { fail Refusal.is_correction }
  criteria = @catalog.criteria_for(sheet)
  microphone = calibration.calibrate(Measurement.read(sheet), @corrections, criteria)
  if microphone.file_name().size > max_file_name_bytes { fail Refusal.serial_too_long }
  @accepted[microphone.serial.key] = microphone
}

// Whether any measurement has this serial number, however damaged it is.
pub spec fn Batch.was_given(self, serial: Name) -> Bool {
  opaque  // Main's proof gets lost if it looks into every sheet's lines.

  any sheet in @sheets { names.serial_keys(sheet).has(serial.key) }
}

pub fn Batch.has_file_for(self, serial: Name) -> Bool {
  claim result == @was_given(serial)

  @first_files.has(serial.key)
}

// They're in order of serial number, so that results don't depend on the order of the files.
pub fn Batch.microphones(self) -> List<Calibration> {
  claim calibration.have_distinct_serials(result)
  claim is_permutation(result, @accepted.values())
  claim every microphone in result {
    any sheet in @sheets { is_made_from(microphone, sheet, @corrections, @catalog) }
  }

  claim every microphone in result { @catalog.covers(microphone.model) }
  claim every microphone in result { @was_given(microphone.serial) }

  @accepted.values().sorted_by(microphone => microphone.serial.key[..])
}

// Returns none if the microphone has no usable file.
pub fn Batch.microphone(self, serial: Name) -> read Calibration? {
  from self

  claim if result is some(found) { found.serial.key == serial.key and @microphones().has(found) }
  claim every microphone in @microphones() {
    if microphone.serial.key == serial.key { result == microphone }
  }

  @accepted.get(serial.key)
}
