import ./fixtures { limits_sheet, model_file, models_catalog }

fn catalog_of(names: [Str]) -> Catalog {
  models_catalog(names.map(name => model_file(name, "500 2000 1 10")))
}

fn model_for(lines: Str) -> Text? {
  catalog_of(["K1", "Big one"]).criteria_for(Sheet(lines)).model_name()?.text
}

fn reason_for(lines: Str) -> Text {
  _ = model_for(lines) catch e { return "{e}" }
  "accepted"
}

test "models are kept in text order, ignoring case" {
  catalog = catalog_of(["K2", "Ø", "k1", "big", "K10", "Z"])
  expect catalog.entries.filter_map(entry => entry.model_name()?.text)
    == ["big", "k1", "K10", "K2", "Z", "Ø"]
}

test "a model has one file, however its name is spelled" {
  expect catalog_of(["Big one", "K1", each("Big one", "BIG  ONE")]) fails BadModel.second_file(_)
}

test "a measurement gets the model that it names, as that model's file spells it" {
  expect model_for("Model: k1\n* MODEL=K1") == "K1"
  expect model_for("Model;BIG\u{a0}one;;") == "Big one"
}

test "a measurement has to name just one model, which has a file" {
  unnamed = "can't tell which model this is"
  expect reason_for(each("Serial: 7", "Model:")) == "{unnamed}: there is no Model line"
  expect reason_for("Model: K1\n500 0 0\n# Model: Big one")
    == "{unnamed}: line 3: this contradicts an earlier Model line"
  expect reason_for("Model: K\t1")
    == "{unnamed}: line 1: the name has a tab or a control character in it"
  expect reason_for("Model: K9") == "there is no file for model K9"
}

test "a tolerance ignores Model lines" {
  points = grid.from_bands(limits_sheet("500 2000 1"), 1)
  lines = each("", "Model: K9", "Model: K1\nModel: K2", "Model: K\t1")
  expect Catalog.of_tolerance(points).criteria_for(Sheet(lines)) == :tolerance(points)
}
