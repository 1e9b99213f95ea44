// What a run writes.
import csv
import ./batch { Batch }
import ./calibration { Calibration }
import ./curve
import ./pairing { Picks }

pub const calibration_folder = "calibration"

// The name is relative to the folder of results.
pub data OutputFile { name: Text, contents: Text }

pub fn files(collected: Batch, microphones: [Calibration], picks: Picks) -> List<OutputFile> {
  // Each microphone's curve goes into the file that's named after it, and then come the lists.
  claim result.size == microphones.size + 3
  claim every i, microphone in microphones {
    result[i].name == "{calibration_folder}/{microphone.file_name()}"
      and result[i].contents == microphone.file_contents()
  }

  // No cell of the lists would run as a formula.
  claim every i in microphones.size..result.size { csv.is_formula_free(result[i].contents) }

  var output = microphones.map(microphone => OutputFile {
    name: "{calibration_folder}/{microphone.file_name()}",
    contents: microphone.file_contents(),
  })

  output.push(OutputFile { name: "pairs.csv", contents: pairs_table(picks) })
  output.push(OutputFile { name: "unpaired.csv", contents: unpaired_table(picks) })
  output.push(OutputFile { name: "set-aside.csv", contents: set_aside_table(collected) })
  output
}

pub fn summary(collected: Batch, picks: Picks) -> Text {
  pairs = picks.pairs.size.with_noun("pair", "pairs")
  unpaired = picks.unpaired.size.with_noun("microphone", "microphones")
  set_aside = collected.set_aside.size.with_noun("file", "files")
  "{pairs}, {unpaired} unpaired, {set_aside} set aside"
}

fn pairs_table(picks: Picks) -> Text {
  var writer = table_with(["first", "second", "margin_db", "margin_at_hz"])
  for pair in picks.pairs {
    writer.write_cell(pair.first.microphone.serial.text)
    writer.write_cell(pair.second.microphone.serial.text)
    writer.write_cell("{pair.margin.spare}")
    writer.write_cell(curve.hertz_text(pair.margin.frequency))
    writer.end_row()
  }

  writer.take_text()
}

fn unpaired_table(picks: Picks) -> Text {
  var writer = table_with(["serial", "possible_partners"])
  for unit in picks.unpaired {
    writer.write_row([unit.microphone.serial.text, "{unit.match_count}"])
  }

  writer.take_text()
}

fn set_aside_table(collected: Batch) -> Text {
  var writer = table_with(["file", "reason"])
  for entry in collected.set_aside { writer.write_row([entry.file, entry.reason]) }
  writer.take_text()
}

fn table_with(columns: [Text]) -> csv.Writer {
  var writer = csv.Writer.for_people(',', line_ending: :lf)
  writer.write_row(columns)
  writer
}
