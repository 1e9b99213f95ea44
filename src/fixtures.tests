// Builds the catalogs and batches that tests need from their files' text, as main does. Their grids
// have one point per octave.
import ./batch { Batch }
import ./catalog { Catalog }
import ./grid
import ./model { Model }
import ./sheet { Sheet }

// A tolerance or a model's file has no dates.
pub fn limits_sheet(text: Str) -> Sheet { Sheet(text, allow_dates: false) }

pub fn model_file(name: Str, bands: Str = "500 2000 0.5 10", sensitivity: Str = "1") -> Text {
  "Model: {name}\nSensitivity: {sensitivity}\n{bands}\n"
}

pub fn model_from(file: Str) -> Model { Model.read(limits_sheet(file), 1) }

pub fn tolerance_catalog(bands: Str) -> Catalog {
  Catalog.of_tolerance(grid.from_bands(limits_sheet(bands), 1))
}

pub fn models_catalog(files: [Text]) -> Catalog {
  var models = Catalog()
  for file in files { models.add(model_from(file)) }
  models
}

// The measurements are named file0, file1 and so on.
pub fn batch_from(limits: Catalog, measurements: [Text], corrections: [Text] = []) -> Batch {
  var collected = Batch(limits)
  for text in corrections { collected.add_correction(Sheet(text)) }
  for index, text in measurements { collected.add_measurement("file{index}", Sheet(text)) }
  collected
}
