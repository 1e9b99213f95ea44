import ./comparison { Margin }
import ./fixtures { batch_from, model_file, models_catalog }

// Each microphone has its serial number, its model, and its level and phase at 1000 and 2000 Hz.
const stock = [
  ("A1", "A", "0 0", "0 0"),
  ("A2", "A", "1 10", "1.5 -10"),  // Exactly at each of its limits from A1.
  ("A3", "A", "0.25 0", "0.25 0"),
  ("A4", "A", "0.25 0", "0.65 0"),
  ("Loud", "A", "1.001 0", "1.001 0"),
  ("Bright", "A", "0 0", "0.501 0"),
  ("Late", "A", "0 0", "0 -10.001"),
  ("B1", "B", "0 0", "0 0"),
  ("B2", "B", "2 0", "2 0"),
]

fn kept_of(rows: Str, other_files: [Text] = []) -> List<Pair> {
  band = "1000 2000 0.5 10"
  models = models_catalog([model_file("A", band), model_file("B", band, sensitivity: "2")])
  files = stock.map(((serial, model, low, high)) => {
    "Serial: {serial}\nModel: {model}\nCorrected\n1000 {low}\n2000 {high}"
  })

  collected = batch_from(models, files + other_files)
  kept_pairs(pairs_list.read("old.csv", "first,second\n{rows}"), collected)
}

fn serials_of(rows: Str) -> List<Text> {
  kept_of(rows).map(pair => "{pair.first.serial.text} {pair.second.serial.text}")
}

fn refusal_of(rows: Str, other_files: [Text] = []) -> Text {
  _ = kept_of(rows, other_files) catch e { return "{e}" }
  "nothing was refused"
}

test "pairs are kept as they're given, with this run's spelling and margins" {
  rows = "b2,B1,9,9\na4,a3,9,9\nA1,A2,9,9"
  expect serials_of(rows) == ["B2 B1", "A4 A3", "A1 A2"]
  expect kept_of(rows)[1].margin == Margin { spare: 0.1, frequency: 2000 }
}

test "a sold pair is skipped, whatever else is wrong with it" {
  expect serials_of("90,91\nA1,A2\n90,92\n93,93") == ["A1 A2"]
}

test "a row isn't sold if either serial number is in a file, whyever that's set aside" {
  rest = "Model: A\nCorrected\n1000 0 0\n2000 0 0"
  files = each<List<Text>>(
    ["Serial: x9"],
    ["Serial: X9 redo\n{rest}"],
    ["Serial: X9\n{rest}", "Serial: X9\n{rest}"],
    ["Serial: X7\nSerial: X9\n{rest}"],
    ["{rest}\nSerial: X9"],
    ["Serial: X9\n{rest}\n3000 ?"],
    ["Serial: X9\n{rest.replace("Model: A", "Model: Z")}"],
  )
  (first, second) = each(("X9", "X8"), ("X8", "X9"), ("X9", "X9"))
  expect refusal_of("90,91\n{first},{second}", files)
    == "old.csv: line 3: can't keep {first} and {second} as a pair: "
      + "there is no usable file for either, but at least one has a file that's set aside"
}

test "a row is still sold beside a file with another serial number, or one that can't be read" {
  other: Text =
    each("Serial: X7", "Serial: X9-2", "X9", "Serial: X9\rModel: A\r", "S\0/\0N\0:\0X\09")
  expect kept_of("X8,X9", [other]) == []
}

test "a pair that's given again is kept once, as it was first given" {
  expect serials_of("A2,A1\nA3,A4\n{each("A2,A1", "a1,a2")}\nB1,B2") == ["A2 A1", "A3 A4", "B1 B2"]
}

test "half a pair is refused, by the serial number that's missing" {
  expect refusal_of("A1,X9")
    == "old.csv: line 2: can't keep A1 and X9 as a pair: there is no usable file for X9"
  expect refusal_of("A1,A2\nX9,A1")
    == "old.csv: line 3: can't keep X9 and A1 as a pair: there is no usable file for X9"
}

test "no microphone is kept with itself, or with two others" {
  expect refusal_of("A1,a1")
    == "old.csv: line 2: can't keep A1 and a1 as a pair: they're the same microphone"
  (first, second) = each(("A1", "A3"), ("A3", "A1"))
  expect refusal_of("{each("A1,A2", "A2,A1")}\n{first},{second}")
    == "old.csv: line 3: can't keep {first} and {second} as a pair: A1 is already kept with A2"
}

test "no pair is kept that mixes models, or breaks one of its model's limits" {
  expect refusal_of("A1,B1")
    == "old.csv: line 2: can't keep A1 and B1 as a pair: they aren't the same model"
  other = each("Loud", "Bright", "Late")
  expect refusal_of("A1,{other}")
    == "old.csv: line 2: can't keep A1 and {other} as a pair: they don't match within this run's limits"
}
