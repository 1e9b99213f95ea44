// What a run writes.
import csv
import ./batch { Batch }
import ./calibration { Calibration }

pub const calibration_folder = "calibration"

// The name is relative to the folder of results.
pub data OutputFile { name: Text, contents: Text }

pub fn files(collected: Batch, microphones: [Calibration]) -> List<OutputFile> {
  var output = microphones.map(microphone => OutputFile {
    name: "{calibration_folder}/{microphone.file_name()}",
    contents: microphone.file_contents(),
  })

  output.push(OutputFile { name: "set-aside.csv", contents: set_aside_table(collected) })
  output
}

pub fn summary(collected: Batch, microphones: [Calibration]) -> Text {
  calibrated = microphones.size.with_noun("microphone", "microphones")
  "{calibrated} calibrated, {collected.set_aside.size.with_noun("file", "files")} set aside"
}

fn set_aside_table(collected: Batch) -> Text {
  var writer = table_with(["file", "reason"])
  for entry in collected.set_aside { writer.write_row([entry.file, entry.reason]) }
  writer.take_text()
}

fn table_with(columns: [Text]) -> csv.Writer {
  var writer = csv.Writer.for_people(',', line_ending: :lf)
  writer.write_row(columns)
  writer
}
