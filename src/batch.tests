import ./curve
import ./fixtures { batch_from, model_file, models_catalog, tolerance_catalog }
import ./header

fn batch_of(files: [Text]) -> Batch {
  batch_from(tolerance_catalog("500 1000 1"), files, ["Rig: East\n500 1\n1000 1"])
}

fn good(serial: Str) -> Text { "Serial: {serial}\nRig: East\n500 0 0\n1000 0 0" }
fn Batch.file_names(self) -> List<Text> { @microphones().map(each => each.file_name()) }

test "a bad file is set aside, and the others are kept in order of serial number" {
  batch = batch_of([good("B"), "Rig: East", good("a")])
  expect batch.file_names() == ["a.txt", "B.txt"]
  expect batch.set_aside == [SetAside { file: "file1", reason: "there is no Serial line" }]
}

test "every file is set aside that shares a serial number, in either case" {
  batch = batch_of([good("æ1"), good("Æ1"), good("B"), good("æ1")])
  expect batch.file_names() == ["B.txt"]
  expect batch.set_aside == [
    SetAside { file: "file0", reason: "file1 has the same serial number" },
    SetAside { file: "file1", reason: "file0 has the same serial number" },
    SetAside { file: "file3", reason: "file0 has the same serial number" },
  ]
}

test "a damaged file still puts its serial number in doubt" {
  damaged = "{good("A")}\n2000 ?"
  batch = if each(true, false) {
    batch_of([good("A"), damaged])
  } else {
    batch_of([damaged, good("A")])
  }

  expect batch.file_names() == [] and batch.set_aside.size == 2
}

test "a new measurement with a contradictory header still puts the old one in doubt" {
  expect batch_of([good("A"), "S/N: 74\n{good("A")}"]).file_names() == []
}

const stray_lines = [
  "Serial: A", "Serial: Z", "Serial: 1\t2", "Serial:", "Rig: East", "500 0 0", "?",
]

type Strays = List<u8> where it.size <= 4

fn lines_from(strays: Strays) -> Text {
  strays.map(stray => stray_lines[Int(stray) % stray_lines.size]).join("\n")
}

test "whatever else a file has, its Serial line puts just that microphone in doubt" (
  above: Strays,
  below: Strays,
) {
  var texts: List<Text> = [good("A"), good("B")]
  texts.insert(each(0..=2), "{lines_from(above)}\nSerial: A\n{lines_from(below)}")
  batch = batch_of(texts)
  expect batch.file_names() == ["B.txt"] and batch.set_aside.size == 2
}

test "two measurements that are joined in one file put both microphones in doubt" {
  var texts: List<Text> = [good("A"), good("B")]
  texts.insert(each(0..=2), "{good("A")}\n{good("B")}")
  batch = batch_of(texts)
  expect batch.file_names() == [] and batch.set_aside.size == 3
}

test "any serial number becomes one visible file name, if it fits" {
  expect batch_of([good("../x"), good("12/7Ø")]).file_names()
    == ["%2E.%2Fx.txt", "12%2F7%C3%98.txt"]
  expect batch_of([good("9".repeat(251))]).set_aside == []
  expect batch_of([good("9".repeat(252))]).set_aside.size == 1
}

test "a correction names a rig that has no other" {
  var batch = batch_of([])
  expect batch.add_correction(Sheet("Rig: EAST\n500 1")) fails Refusal.second_correction(_)
  expect batch.add_correction(Sheet("500 1")) fails header.BadHeader.missing(:rig)
}

test "no correction becomes a microphone, though one with the same curve does" {
  mark = each("", "Corrected: yes", "Corrected: no")
  references = ["North", "West"].map(rig => "Serial: {rig}\nRig: {rig}\n{mark}\n500 1 5\n1000 2 5")
  var batch = batch_of([])
  for text in references { batch.add_correction(Sheet(text)) }

  reference = references[each(0, 1)]
  batch.add_measurement("reference", Sheet(reference))
  batch.add_measurement("microphone", Sheet(reference.replace("Serial: ", "Serial: A\nLike: ")))
  expect batch.file_names() == ["A.txt"] and batch.set_aside.size == 1
}

test "a damaged file is either used or set aside" (position: u16, new_byte: u8?) {
  var contents = copy "* Serial: Ø1\nRig=East\nCorrected: no\n400,5;-1,5;1e2\n1000 0 0\n".bytes
  index = Int(position) % contents.size
  if new_byte is some(byte) { contents[index] = byte } else { contents.truncate(index) }
  var batch = batch_of([])
  batch.add_measurement("file", Sheet(contents))
  expect batch.microphones().size + batch.set_aside.size == 1
}

type Serial = a | b | c
type State = raw | corrected | damaged
type Files = List<(Serial, State)> where it.size <= 6

test "a batch has the good files whose serial number no other has, each with its own curve" (
  files: Files,
) {
  var texts = List<Text>(), expected = List<(Text, curve.Decibels)>()
  for index, (serial, state) in files {
    (mark, level) = match state {
      :raw => ("no", index - 1)
      :corrected => ("yes", index)
      :damaged => ("?", 0)
    }

    texts.push("Serial: {serial.name}\nRig: East\nCorrected: {mark}\n500 {index} 0\n1000 0 0")
    if state != :damaged and files.count(file => file.0 == serial) == 1 {
      expected.push((serial.name, curve.Decibels.units(1000 * level)))
    }
  }

  batch = batch_of(texts)
  expect batch.microphones().map(each => (each.serial.text, curve.Decibels(each.readings[0].level)))
    == expected.sorted_by(each => each.0[..])
  expect Set.of(batch.set_aside.map(entry => entry.file)).size == files.size - expected.size
}

// Spaces of every width, and the other characters that end a serial number.
fn each_word_end() -> Str {
  each(" ", "\u{a0}", "\u{2003}", "\u{200a}", "\u{202f}", "\u{3000}", "\t", ",", ";")
}

test "whatever follows a serial number, both of that microphone's files are set aside" (
  note: Text,
) {
  serial = each("Serial: A", "S/N=\"a\"", "* Serienr.;A:")
  noted = "{serial}{each_word_end()}2{note.replace("\n", " ")}\nCorrected: yes\n500 0 0\n1000 0 0"
  var texts: List<Text> = [good("A"), good("B")]
  at = each(0, 2)
  texts.insert(at, noted)
  batch = batch_of(texts)
  expect batch.file_names() == ["B.txt"] and batch.set_aside.size == 2
  expect batch.set_aside.any(
    entry => entry.file == "file{at}" and entry.reason.contains("one word")
  )
}

test "a serial number may have padding around it, and any other punctuation in it" {
  padding = each_word_end().repeat(each(1, 2))
  batch = batch_of([good("{padding}A{padding}"), good("A{each("-", "#", "/", ".", ":", "(")}2")])
  expect batch.microphones().size == 2 and batch.microphones()[0].serial.key == "a"
}

test "a file in UTF-16 or with CR alone is set aside, and puts no serial number in doubt" {
  text = good("A{each("", " ", ";;", " # redo")}")
  var batch = batch_of([good("A"), text.replace("\n", "\r")])
  batch.add_measurement("wide", Sheet(text.bytes.flat_map(byte => [byte, 0])))
  expect batch.file_names() == ["A.txt"]
  expect batch.set_aside.map(entry => entry.reason)
    == ["line 1: the name has a tab or a control character in it", "there is no Serial line"]
}

test "a control character doesn't end a serial number as a space does" {
  batch = batch_of([good("A"), good("A{each("\u{b}", "\u{c}", "\u{85}", "\u{2028}")}2")])
  expect batch.file_names() == ["A.txt"] and batch.set_aside.size == 1
}

test "a stray CR in a note doesn't hide the serial number before it" {
  expect batch_of([good("A"), good("A 2\ra")]).file_names() == []
}

// K1's grid ends at 1 kHz, as rig East's correction does, and K2's goes on to 2 kHz.
fn batch_of_models(files: [Text]) -> Batch {
  models = models_catalog([model_file("K1", "500 1000 1 10"), model_file("K2", "500 2000 1 10")])
  batch_from(models, files, ["Rig: East\nModel: 4191\n500 1\n1000 1"])
}

test "a curve and its rig's correction need only reach their own model's grid" {
  batch = batch_of_models([
    "Model: K1\nSensitivity: 12 mV/Pa\n{good("A")}",
    "Model: K2\n{good("B")}",
    "Model: K2\n{good("C")}\n2000 0 0",
    "Model: K2\nCorrected: yes\n{good("D")}\n2000 0 0",
  ])
  expect batch.microphones().map(each => (each.serial.text, each.readings.size))
    == [("A", 2), ("D", 3)]
  expect batch.set_aside.map(entry => entry.reason)
    == ["the readings don't reach 2000 Hz", "the rig's correction doesn't reach 2000 Hz"]
}

test "a serial number is in doubt whichever model its other file names" {
  other = each("Model: K1", "Model: K2", "Model: K9", "Model: K1\nModel: K2", "")
  var texts: List<Text> = ["Model: K1\n{good("A")}", "Model: K1\n{good("B")}"]
  texts.insert(each(0, 2), "{other}\nCorrected: yes\n{good("A")}\n2000 0 0")
  batch = batch_of_models(texts)
  expect batch.file_names() == ["B.txt"] and batch.set_aside.size == 2
}
