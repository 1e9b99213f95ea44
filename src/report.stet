// What a run writes.
import csv
import ./batch { Batch }
import ./calibration { Calibration }
import ./comparison
import ./curve
import ./pairing { Group }

pub const calibration_folder = "calibration"

// The name is relative to the folder of results.
pub data OutputFile { name: Text, contents: Text }

pub fn files(collected: Batch, microphones: [Calibration], groups: [Group]) -> List<OutputFile> {
  // Each microphone's curve goes into the file that's named after it, and then come the lists.
  claim result.size == microphones.size + 3
  claim every i, microphone in microphones {
    result[i].name == "{calibration_folder}/{microphone.file_name()}"
      and result[i].contents == microphone.file_contents()
  }

  // No cell of the lists would run as a formula.
  claim every i in microphones.size..result.size { csv.is_formula_free(result[i].contents) }

  var output = microphones.map(microphone => OutputFile {
    name: "{calibration_folder}/{microphone.file_name()}",
    contents: microphone.file_contents(),
  })

  output.push(OutputFile { name: "pairs.csv", contents: pairs_table(groups) })
  output.push(OutputFile { name: "unpaired.csv", contents: unpaired_table(groups) })
  output.push(OutputFile { name: "set-aside.csv", contents: set_aside_table(collected) })
  output
}

// A line for each model, if there are any, and then one for the whole run.
pub fn summary(collected: Batch, groups: [Group]) -> Text {
  var lines = ""
  for group in groups {
    if group.criteria is :model(model) { lines.add("{model.name.text}: {counts([group])}\n") }
  }

  set_aside = collected.set_aside.size.with_noun("file", "files")
  "{lines}{counts(groups)}, {set_aside} set aside"
}

fn counts(groups: [Group]) -> Text {
  pairs = groups.sum(group => group.picks.pairs.size)
  unpaired = groups.sum(group => group.picks.unpaired.size)
  "{pairs.with_noun("pair", "pairs")}, {unpaired.with_noun("microphone", "microphones")} unpaired"
}

fn has_models(groups: [Group]) -> Bool { groups.any(group => group.criteria is :model(_)) }

fn pairs_table(groups: [Group]) -> Text {
  var columns: List<Text> = ["first", "second", "margin_db", "margin_at_hz"]
  if has_models(groups) { columns += ["model", "sensitivity_db", "phase_deg"] }
  var writer = table_with(columns)
  for group in groups {
    for pair in group.picks.pairs {
      first = pair.first
      second = pair.second
      writer.write_cell(first.serial.text)
      writer.write_cell(second.serial.text)
      writer.write_cell("{pair.margin.spare}")
      writer.write_cell(curve.hertz_text(pair.margin.frequency))
      if group.criteria is :model(model) {
        writer.write_cell(model.name.text)
        writer.write_cell("{comparison.sensitivity_difference(first, second, model)}")
        writer.write_cell("{comparison.largest_phase_difference(first, second, model.points)}")
      }

      writer.end_row()
    }
  }

  writer.take_text()
}

fn unpaired_table(groups: [Group]) -> Text {
  var columns: List<Text> = ["serial", "possible_partners"]
  if has_models(groups) { columns.push("model") }
  var writer = table_with(columns)
  for group in groups {
    for unit in group.picks.unpaired {
      writer.write_cell(unit.microphone.serial.text)
      writer.write_cell("{unit.match_count}")
      if group.criteria is :model(model) { writer.write_cell(model.name.text) }
      writer.end_row()
    }
  }

  writer.take_text()
}

fn set_aside_table(collected: Batch) -> Text {
  var writer = table_with(["file", "reason"])
  for entry in collected.set_aside { writer.write_row([entry.file, entry.reason]) }
  writer.take_text()
}

fn table_with(columns: [Text]) -> csv.Writer {
  var writer = csv.Writer.for_people(',', line_ending: :lf)
  writer.write_row(columns)
  writer
}
