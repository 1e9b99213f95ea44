// What a model's data sheet promises of a pair.
import ./curve { Frequency }
import ./grid { Grid, LevelLimit, PointsPerOctave }
import ./header
import ./names { Name }
import ./sensitivity
import ./sheet { Line, Sheet }

// Sensitivity is the level at this frequency, and responses are compared relative to it.
pub const reference_frequency: Frequency = 1000

pub type Model {
  pub readonly name: Name,
  pub readonly sensitivity: LevelLimit,
  pub readonly points: Grid,
  pub readonly reference: Size,  // Which of the points is at the reference frequency.
}
  claim @reference < @points.size and @points[@reference].frequency == 1000

pub type NoReference {}

pub NoReference is Shown {
  fn text(self) -> Text {
    "the bands have to include 1000 Hz, where sensitivity is compared"
  }
}

pub fn Model.read(sheet: Sheet, points_per_octave: PointsPerOctave) -> Model {
  // The name and all the limits are this file's.
  claim if succeeds {
    result.name == names.required_name(sheet, :model)
      and result.sensitivity == sensitivity.read(sheet)
      and result.points == grid.from_bands(bands_in(sheet), points_per_octave, :level_and_phase)
  }

  name = names.required_name(sheet, :model)
  sensitivity_limit = sensitivity.read(sheet)
  points = grid.from_bands(bands_in(sheet), points_per_octave, :level_and_phase)
  reference = points.find_where(point => point.frequency == reference_frequency)
    else fail NoReference {}
  Model { name, sensitivity: sensitivity_limit, points, reference }
}

// Any other header line stays, and is refused as it is in a tolerance.
fn bands_in(sheet: Sheet) -> Sheet {
  claim result.body == sheet.body

  Sheet { ..sheet, header: sheet.header.filter(line => not is_model_header(line)) }
}

fn is_model_header(line: Line) -> Bool {
  header.value_on(line, :model) is not none or header.value_on(line, :sensitivity) is not none
}
