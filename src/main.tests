// These tests run the real main on a simulated machine.
import server/scenarios {
  CommandResult, check_all_or_nothing, check_concurrent, read_file, run_command, write_file,
}

// Rig E reads 1 dB too high.
const rig_e = "Rig: E\n100 1\n9000 1\n"

// What a run's files hold.
data Inputs {
  tolerance: Text = "500 2000 0.5\n",
  rigs: List<Text> = [rig_e],
  models: List<Text> = [],
  measurements: List<Text> = [],
}

// The machine starts with tolerance.txt and the folders rigs, models and in, whose files are named
// 0.txt, 1.txt and so on.
fn with_inputs(inputs: Inputs, scene: fn()) {
  scenarios.run(main, autostart: false, () => {
    write_file("tolerance.txt", inputs.tolerance)
    write_folder("rigs", inputs.rigs)
    write_folder("models", inputs.models)
    write_folder("in", inputs.measurements)
    scene()
  })
}

fn write_folder(folder: Str, files: [Text]) {
  for index, text in files { write_file("{folder}/{index}.txt", text) }
}

const by_tolerance = "-t tolerance.txt -c rigs"
const by_octaves = "{by_tolerance} --points-per-octave 1"
const by_model = "--models models -c rigs"

// This is for a test of one run, that only looks at what's printed.
fn run_on(inputs: Inputs) -> CommandResult {
  var printed = CommandResult {}
  with_inputs(inputs, () => { printed = run_command("{by_tolerance} -o out in") })
  printed
}

// Once they're corrected, A1 is flat at 0 dB, and B2 rises from 0.2 to 0.6 dB.
const two_rigs = Inputs {
  tolerance: "500 1000 0,5\n1000 2000 1\n",
  rigs: ["Rig: East\n250 0 0\n4000 4 0\n", "Målestand: Vest\n100;-2,5\n10000;-2,5\n"],
  measurements: [
    "Serial: A1\nRig: East\n500, 1.0, 5\n1000, 2.0, 5\n2000, 3.0, 5\n",
    "Serienr.: B2\r\nMålestand: Vest\r\n250\t-2,5\t0\r\n4000\t-1,7\t0\r\n",
  ],
}

fn failure(exit_code: Int, message: Str) -> CommandResult {
  CommandResult { exit_code, stderr: "micpair: {message}\n" }
}

test "files from different rigs become uniform calibration files" with scenarios {
  with_inputs(two_rigs, () => {
    write_file("in/.DS_Store", "hidden")
    write_file("in/old/a.txt", "in a subfolder")
    expect run_command("{by_octaves} -o out in")
      == CommandResult { stdout: "1 pair, 0 microphones unpaired, 0 files set aside\n" }
    expect (try read_file("out/calibration/A1.txt")).ends_with(
      "(degrees)\n500\t0.000\t5.000\n1000\t0.000\t5.000\n2000\t0.000\t5.000\n"
    )
    expect (try read_file("out/calibration/B2.txt")).ends_with(
      "(degrees)\n500\t0.200\t0.000\n1000\t0.400\t0.000\n2000\t0.600\t0.000\n"
    )
    expect read_file("out/set-aside.csv") == "file,reason\n"
  })
}

test "the lists say who is paired and who isn't, in whatever order the files come" with scenarios {
  with_inputs(two_rigs, () => {
    write_file("c.txt", "Serial: C3\nCorrected: yes\n500 -0.4 0\n2000 -0.4 0\n")
    write_file("d.txt", "Serial: D4\nCorrected: yes\n500 9 0\n2000 9 0\n")
    for out, files in ["in c.txt d.txt", "d.txt c.txt in/1.txt in/0.txt"] {
      expect run_command("{by_octaves} -o out{out} {files}")
        == CommandResult { stdout: "1 pair, 2 microphones unpaired, 0 files set aside\n" }
      expect read_file("out{out}/pairs.csv")
        == "first,second,margin_db,margin_at_hz\nB2,A1,0.100,1000\n"
      expect read_file("out{out}/unpaired.csv") == "serial,possible_partners\nD4,0\nC3,1\n"
    }
  })
}

test "a run on its own results corrects nothing again" with scenarios {
  with_inputs(two_rigs, () => {
    expect run_command("{by_octaves} -o first in").exit_code == 0
    expect run_command("{by_octaves} -o second first/calibration").exit_code == 0
    for name in ["calibration/A1.txt", "calibration/B2.txt", "pairs.csv"] {
      expect read_file("second/{name}") == try read_file("first/{name}")
    }
  })
}

test "a file that's set aside is reported, and gets no calibration file" with scenarios {
  with_inputs(two_rigs, () => {
    write_file("c.txt", "Serial: C3\nRig: East\n500 0 0\n1900 0 0\n")
    expect run_command("{by_octaves} -o out in c.txt") == CommandResult {
      exit_code: 1,
      stdout: "1 pair, 0 microphones unpaired, 1 file set aside\n",
      stderr: "micpair: set aside c.txt: the readings don't reach 2000 Hz\n",
    }

    expect read_file("out/set-aside.csv") == "file,reason\nc.txt,the readings don't reach 2000 Hz\n"
    expect read_file("out/calibration/C3.txt") is none
  })
}

test "a file whose corrected mark was left blank isn't calibrated or paired" with scenarios {
  with_inputs(two_rigs, () => {
    write_file("c.txt", "Serial: C3\nRig: East\nKorrigeret{each(";", "\t")}\n500 0 0\n2000 0 0\n")
    reason = unclear_mark(3)
    expect run_command("{by_octaves} -o out in/0.txt c.txt") == CommandResult {
      exit_code: 1,
      stdout: "0 pairs, 1 microphone unpaired, 1 file set aside\n",
      stderr: "micpair: set aside c.txt: {reason}\n",
    }

    expect read_file("out/calibration/C3.txt") is none
  })
}

test "a note that a file was corrected isn't overruled by its rig's no" with scenarios {
  with_inputs(two_rigs, () => {
    raw = "Serial: C3\nRig: East\nCorrected: no\n500 0 0\n2000 0 0\n"
    write_file("c.txt", "{raw}*** ALREADY CORRECTED ***\n")
    run = run_command("{by_octaves} -o out in c.txt")
    expect read_file("out/calibration/C3.txt") == none
    expect run.exit_code == 1 and run.stderr.starts_with("micpair: set aside c.txt: line 6: ")
  })
}

test "a correction's decimals aren't taken for its phase" with scenarios {
  with_inputs(two_rigs, () => {
    write_file("rigs/north.txt", "Rig: North\n500, 1,9\n2000, 1,9\n")
    write_file("c.txt", "Serial: C3\nRig: North\n500 1 0\n2000 1 0\n")
    expect run_command("{by_octaves} -o out in/0.txt c.txt")
      == CommandResult { stdout: "0 pairs, 2 microphones unpaired, 0 files set aside\n" }
    expect (try read_file("out/calibration/C3.txt")).ends_with("\n2000\t-0.900\t0.000\n")

    write_file("rigs/north.txt", "Rig: North\n500,1,9\n2000,1,9\n")
    expect run_command("{by_octaves} -o again in/0.txt c.txt") == failure(
      2,
      "rigs/north.txt: can't tell if a comma is a decimal mark; put semicolons between the numbers",
    )
  })
}

test "a band whose start was left blank isn't skipped" with scenarios {
  with_inputs(two_rigs, () => {
    write_file("tolerance.txt", "500;1000;0,5\n;2000;0,5\n")
    expect run_command("{by_octaves} -o out in")
      == failure(2, "tolerance.txt: line 2: expected a row of numbers")
  })
}

test "no line of the tolerance is taken for a date" with scenarios {
  with_inputs(two_rigs, () => {
    write_file("tolerance.txt", "20 30 2027\n30 100 1\n")
    expect run_command("{by_octaves} -o out in") == failure(
      2,
      "tolerance.txt: line 1: expected two frequencies and a tolerance of 0 to 1000 dB",
    )

    write_file("tolerance.txt", "20 30 2027\nfrom to dB\n")
    expect run_command("{by_octaves} -o out in")
      == failure(2, "tolerance.txt: line 2: expected a row of numbers")
  })
}

test "a microphone that was measured twice isn't paired with itself" with scenarios {
  with_inputs(Inputs {}, () => {
    rest = "\nRig: E\n500 0 0\n2000 0 0\n"
    write_file("c.txt", "Serial: ø3{rest}")
    copies = [
      concat(["Serial: ø3,,", rest]),                      // A spreadsheet fills out the row.
      concat(["Serial: ø3\u{200b}", rest]),                // It was pasted with a zero-width space.
      concat(["Serial: ø3", rest, "* 21 ", [0xb0], "C"]),  // A note was added in Latin-1.
    ]
    for out, contents in copies {
      write_file("d.txt", contents)
      expect run_command("{by_octaves} -o out{out} c.txt d.txt").stdout
        == "0 pairs, 0 microphones unpaired, 2 files set aside\n"
    }
  })
}

test "a correction that lies among the measurements isn't sold as a microphone" with scenarios {
  with_inputs(two_rigs, () => {
    write_file("in/north.txt", "Rig: North\nSerial: 4191\n500 3 0\n2000 4 0\n")
    expect run_command("{by_octaves} -c in/north.txt -o out in") == CommandResult {
      exit_code: 1,
      stdout: "1 pair, 0 microphones unpaired, 1 file set aside\n",
      stderr: "micpair: set aside in/north.txt: this is one of the rigs' corrections\n",
    }
  })
}

test "no serial number or file name runs as a formula in the lists" with scenarios {
  with_inputs(Inputs {}, () => {
    for index, (serial, level) in [("+A1", 0), ("@SUM(A1)", 0), ("-A1", 5), ("7", 9)] {
      write_file("odd/{index}.txt", "Serial: {serial}\nCorrected\n500 {level} 0\n2000 {level} 0\n")
    }

    write_file("=A1", "Serial: 8")
    write_file("@A2", "Serial: 8")
    write_file("7;=A1", "")
    expect run_command("{by_octaves} -o out odd =A1 @A2 7;=A1").exit_code == 1
    expect read_file("out/pairs.csv")
      == "first,second,margin_db,margin_at_hz\n\"'+A1\",\"'@SUM(A1)\",\"0.500\",\"500\"\n"
    expect read_file("out/unpaired.csv") == "serial,possible_partners\n\"'-A1\",\"0\"\n7,0\n"
    expect read_file("out/set-aside.csv")
      == "file,reason\n\"'=A1\",\"there are no readings\"\n\"'@A2\",\"'=A1 has the same serial number\"\n"
        + "\"7;'=A1\",\"there is no Serial line\"\n"
  })
}

test "a mistake in the setup stops the run before it writes" with scenarios {
  with_inputs(two_rigs, () => {
    write_file("empty/.keep", "")
    expect run_command("{by_octaves} -o out in lost.txt")
      == failure(2, "lost.txt: no such file or folder")
    expect run_command("{by_octaves} -o out empty") == failure(2, "there are no measurement files")
    expect run_command("{by_octaves} -c in/0.txt -o out in")
      == failure(2, "in/0.txt: rig East already has a correction")
    expect run_command("-t in/0.txt -o out in")
      == failure(2, "in/0.txt: line 1: expected two frequencies and a tolerance of 0 to 1000 dB")
    expect run_command("{by_octaves} -o out").exit_code == 2
    expect read_file("out/set-aside.csv") is none
  })
}

test "results never go into a folder that has something in it" with scenarios {
  with_inputs(two_rigs, () => {
    expect run_command("{by_octaves} -o in in")
      == failure(3, "in already exists; name a new folder")
    expect read_file("in/0.txt") is not none and read_file("in/set-aside.csv") is none
  })
}

test "a folder that can't be made is reported" with scenarios {
  with_inputs(two_rigs, () => {
    expect run_command("{by_octaves} -o lost/out in")
      == failure(3, "couldn't save the results: lost/out: no such file or folder")
  })
}

test "whatever fails, the results are all there or not there at all" with scenarios {
  with_inputs(two_rigs, () => check_all_or_nothing("{by_octaves} -o out in"))
}

test "two runs into one folder don't mix their results" with scenarios {
  with_inputs(two_rigs, () => {
    check_concurrent("{by_octaves} -o out in", "{by_octaves} -o out in/1.txt", busy: ["busy"])
  })
}

fn flat_under(header: Str, level: Str = "5") -> Text {
  "{header}\nRig: E\n500 {level} 0\n1000 {level} 0\n2000 {level} 0\n"
}

fn setting_aside(summary: Str, reasons: [(Int, Str)]) -> CommandResult {
  lines = reasons.map(((index, reason)) => "micpair: set aside in/{index}.txt: {reason}\n")
  CommandResult { exit_code: 1, stdout: "{summary}\n", stderr: lines.join("") }
}

const not_one_word = "line 1: a serial number is one word, with nothing after it"

test "a note after a serial number doesn't make a second microphone" with scenarios {
  measurements = ["7", "7 # redo", "8", "9"].map(serial => flat_under("Serial: {serial}"))
  expect run_on(Inputs { measurements })
    == setting_aside("1 pair, 0 microphones unpaired, 2 files set aside", [
      (0, "in/1.txt has the same serial number"),
      (1, not_one_word),
    ])
}

test "a serial number ends at a space, a comma or a semicolon, but not at - or #" with scenarios {
  serials = ["7 2027-01-05", "7 2027-01-08", "8;redo", "8", "9, redo", "70,,", "7-2", "7#redo"]
  measurements = serials.map(serial => flat_under("Serial: {serial}"))
  expect run_on(Inputs { measurements })
    == setting_aside("1 pair, 1 microphone unpaired, 5 files set aside", [
      (0, not_one_word),
      (1, not_one_word),
      (2, not_one_word),
      (3, "in/2.txt has the same serial number"),
      (4, not_one_word),
    ])
}

test "a date above the rows doesn't make a short sweep reach the grid" with scenarios {
  short = "1000 5 0\n2000 5 0\n"
  measurements = [
    "Serial: 7\nRig: E\n08 01 2027\n{short}",
    "Serial: 8\nRig: E\n12;31;2026\n{short}",
    flat_under("Serial: 9"),
  ]
  reason = "the readings don't reach 500 Hz"
  expect run_on(Inputs { measurements })
    == setting_aside("0 pairs, 1 microphone unpaired, 2 files set aside", [
      (0, reason),
      (1, reason),
    ])
}

test "dates are told from the readings that look like them" with scenarios {
  measurements: List<Text> = [
    "Serial: 7\nRig: E\n08 01 2027\n20 1 12\n2000 1 0\n",
    "Serial: 8\nRig: E\n31,12,2026\n2000;1,25;0\n20;1,25;12\n",
    "Serial: 9\nRig: E\n20 1 1999\n2000 1 0\n",
    "Serial: 10\nRig: E\n10 5 0\n20 1 2027\n2000 1 0\n",
  ]
  rig = "Rig: E\n05 01 2027\n10 1\n9000 1\n"
  expect run_on(Inputs { tolerance: "20 2000 0.5\n", rigs: [rig], measurements })
    == CommandResult { stdout: "2 pairs, 0 microphones unpaired, 0 files set aside\n" }
}

test "a file that may say it's corrected isn't corrected on a guess" with scenarios {
  lines = [
    "Calibrated: yes",
    "Reference subtracted",
    "* KOMPENSERET=ja",
    "Calibrated: no",
    "Last calibrated: 2026-12-01",
    "Calibrated: 2026-12-01",
  ]
  measurements = List.filled_by(lines.size, at => flat_under("Serial: {at + 1}\n{lines[at]}"))
  reason = unclear_mark(2)
  expect run_on(Inputs { measurements })
    == setting_aside("1 pair, 1 microphone unpaired, 3 files set aside", [
      (0, reason),
      (1, reason),
      (2, reason),
    ])
}

test "a clear mark says whether a calibrated file gets its correction" with scenarios {
  measurements = [
    flat_under("Serial: 1\nCalibrated: yes\nCorrected: yes", "4"),
    flat_under("Serial: 2\nReference subtracted\nCorrected: no"),
  ]
  expect run_on(Inputs { measurements })
    == CommandResult { stdout: "1 pair, 0 microphones unpaired, 0 files set aside\n" }
}

test "signal to noise isn't taken for a serial number" with scenarios {
  headers = ["Serial: 7\nS/N: 74 dB", "S/N: 74\nS/N: 73,5dB(A)", "S/N: 74 DB"]
  measurements = headers.map(header => flat_under(header))
  expect run_on(Inputs { measurements })
    == setting_aside("1 pair, 0 microphones unpaired, 1 file set aside", [
      (2, "there is no Serial line"),
    ])
}

fn model_file(name: Str, bands: Str = "500 2000 0.5 10", sensitivity: Str = "1") -> Text {
  "Model: {name}\nSensitivity: {sensitivity}\n{bands}\n"
}

test "each model is paired by itself, unless the run has a tolerance" with scenarios {
  k1 = "Model: k1\nFølsomhed: 1,0 dB\n500;2000;0,5;10\n"
  names = ["K1", "K2", "k1", "k2", "K1", "K2"]
  models = [model_file("K2"), k1, model_file("Big one")]
  measurements =
    List.filled_by(names.size, at => flat_under("Serial: {at + 1}\nModel: {names[at]}"))
  with_inputs(Inputs { models, measurements }, () => {
    expect run_command("{by_model} -o out in") == CommandResult {
      stdout: """
        Big one: 0 pairs, 0 microphones unpaired
        k1: 1 pair, 1 microphone unpaired
        K2: 1 pair, 1 microphone unpaired
        2 pairs, 2 microphones unpaired, 0 files set aside

        """,
    }

    expect read_file("out/unpaired.csv") == "serial,possible_partners,model\n5,2,k1\n6,2,K2\n"
    expect (try read_file("out/calibration/1.txt")).starts_with("* Serial: 1\n* Model: k1\n")

    expect run_command("{by_tolerance} -o out2 in")
      == CommandResult { stdout: "3 pairs, 0 microphones unpaired, 0 files set aside\n" }
    expect (try read_file("out2/calibration/1.txt")).starts_with("* Serial: 1\n* Rig: E\n")
  })
}

test "a run takes either a tolerance or models" with scenarios {
  measurements = [flat_under("Serial: 1\nModel: K1")]
  with_inputs(Inputs { models: [model_file("K1")], measurements }, () => {
    run = run_command("{each("-t tolerance.txt --models models ", "")}-c rigs -o out in")
    expect run.exit_code == 2 and run.stdout == ""
    expect run.stderr.contains("give either --tolerance or --models")
    expect read_file("out/pairs.csv") is none
  })
}

test "a mistake in the models stops the run before it writes" with scenarios {
  (second, reason) = each(
    (
      model_file("K2", "1200 2000 0.5 10"),
      "the bands have to include 1000 Hz, where sensitivity is compared",
    ),
    (model_file("k1"), "model k1 already has a file"),
    (model_file(""), "there is no Model line"),
    (model_file("K2", sensitivity: "high"), "line 2: expected a sensitivity of 0 to 1000 dB"),
    (
      model_file("K2", "500 2000 0.5"),
      "line 3: expected two frequencies, a tolerance of 0 to 1000 dB, and 0 to 180 degrees",
    ),
    (
      model_file("K2", "500 1000 0.5 10\n1001 2000 0.5 10"),
      "line 4: the band has to start where the one before it ends",
    ),
  )
  measurements = ["1", "2"].map(serial => flat_under("Serial: {serial}\nModel: K1"))
  with_inputs(Inputs { models: [model_file("K1"), second], measurements }, () => {
    expect run_command("{by_model} -o out in") == failure(2, "models/1.txt: {reason}")
    expect read_file("out/pairs.csv") is none
  })
}

test "a folder of models can't be empty" with scenarios {
  measurements = [flat_under("Serial: 1\nModel: K1")]
  with_inputs(Inputs { measurements }, () => {
    write_file("models/.hidden", model_file("K1"))
    expect run_command("{by_model} -o out in") == failure(2, "there are no models")
  })
}

test "a file is set aside if its model is in doubt, or its serial number is another model's too"
    with scenarios {
  wide = "Rig: E\n500 5 0\n1000 5 0\n8000 5 0\n"
  models = [model_file("K1"), model_file("K2", "500 8000 0.5 10")]
  measurements = [
    flat_under("Serial: 1\nModel: K1"),
    flat_under("Serial: 2\nModel: K1"),
    "Serial: 3\nModel: K2\n{wide}",
    flat_under("Serial: 4\nModel: K2"),
    flat_under("Serial: 5"),
    flat_under("Serial: 6\nModel: K9"),
    flat_under("Serial: 7\nModel: K1"),
    "Serial: 7\nModel: K2\n{wide}",
    "Serial: 8\nModel: K1\nModel: K2\n{wide}",
  ]
  with_inputs(Inputs { models, measurements }, () => {
    summary = """
      K1: 1 pair, 0 microphones unpaired
      K2: 0 pairs, 1 microphone unpaired
      1 pair, 1 microphone unpaired, 6 files set aside
      """
    expect run_command("--models models/0.txt --models models/1.txt -c rigs -o out in")
      == setting_aside(summary, [
        (3, "the readings don't reach 2118.93 Hz"),
        (4, "can't tell which model this is: there is no Model line"),
        (5, "there is no file for model K9"),
        (6, "in/7.txt has the same serial number"),
        (7, "in/6.txt has the same serial number"),
        (8, "can't tell which model this is: line 3: this contradicts an earlier Model line"),
      ])
  })
}

// Each microphone is given as its model, its rig, and its levels and phases at 500, 1000 and
// 2000 Hz. Serial numbers count from 1.
fn measured(microphones: [(Str, Str, [Str; 3], [Str; 3])]) -> List<Text> {
  List.filled_by(microphones.size, at => {
    (model, rig, levels, phases) = microphones[at]
    rows = List.filled_by(3, row => "{[500, 1000, 2000][row]} {levels[row]} {phases[row]}\n")
    "Serial: {at + 1}\nModel: {model}\nRig: {rig}\n{rows.join("")}"
  })
}

test "sensitivity and response each have their own limit" with scenarios {
  levels: List<(Str, [Str; 3])> = [
    ("A", ["5", "5", "5"]),
    ("A", ["6", "6", "6.5"]),
    ("B", ["5", "5", "5"]),
    ("B", ["6.001", "6.001", "6.001"]),
    ("C", ["5", "5", "5"]),
    ("C", ["5.4", "5.4", "4.8"]),
    ("D", ["5", "5", "5"]),
    ("D", ["6", "6", "6.501"]),
    ("E", ["5.9", "5.9", "5.9"]),
    ("E", ["6", "6", "6"]),
    ("E", ["5", "5", "5"]),
    ("E", ["6.9", "6.9", "6.9"]),
    ("F", ["5", "5", "5"]),
    ("F", ["5.201", "5.201", "5.201"]),
  ]
  models = ["A", "B", "C", "D", "E"].map(name => model_file(name))
    + [model_file("F", sensitivity: "0.2009")]
  measurements = measured(levels.map(((model, curve)) => (model, "E", curve, ["0", "0", "0"])))
  with_inputs(Inputs { models, measurements }, () => {
    expect run_command("{by_model} -o out in") == CommandResult {
      stdout: """
        A: 1 pair, 0 microphones unpaired
        B: 0 pairs, 2 microphones unpaired
        C: 0 pairs, 2 microphones unpaired
        D: 0 pairs, 2 microphones unpaired
        E: 2 pairs, 0 microphones unpaired
        F: 0 pairs, 2 microphones unpaired
        3 pairs, 8 microphones unpaired, 0 files set aside

        """,
    }

    expect read_file("out/pairs.csv") == """
      first,second,margin_db,margin_at_hz,model,sensitivity_db,phase_deg
      1,2,0.000,1000,A,1.000,0.000
      11,9,0.100,1000,E,0.900,0.000
      12,10,0.100,1000,E,0.900,0.000

      """
    expect (try read_file("out/calibration/2.txt")).ends_with("\n2000\t5.500\t0.000\n")
  })
}

test "phase is compared once it's corrected, and again alike from the calibration files"
    with scenarios {
  two_bands = "500 1000 0.5 20\n1000 2000 1 5"
  (flat, in_phase) = (["5", "5", "5"], ["0", "0", "0"])
  rig_v = "Rig: V\n100 4 40\n9000 4 40\n"
  models = [
    model_file("A"),
    model_file("B"),
    model_file("C", two_bands),
    model_file("D", two_bands),
    model_file("E"),
    model_file("F", "500 2000 0.5 180"),
  ]
  measurements = measured([
    ("A", "E", flat, ["175", "175", "175"]),
    ("A", "E", flat, ["-175", "-175", "-175"]),
    ("B", "E", flat, in_phase),
    ("B", "E", flat, ["180", "180", "180"]),
    ("C", "E", flat, in_phase),
    ("C", "E", flat, ["0", "5.001", "0"]),
    ("D", "E", flat, in_phase),
    ("D", "E", ["5", "5", "6"], ["20", "5", "-5"]),
    ("E", "E", flat, in_phase),
    ("E", "V", ["8", "8", "8"], ["40", "40", "40"]),
    ("F", "E", flat, in_phase),
    ("F", "E", flat, ["180", "180", "180"]),
  ])
  with_inputs(Inputs { rigs: [rig_e, rig_v], models, measurements }, () => {
    stdout = """
      A: 1 pair, 0 microphones unpaired
      B: 0 pairs, 2 microphones unpaired
      C: 0 pairs, 2 microphones unpaired
      D: 1 pair, 0 microphones unpaired
      E: 1 pair, 0 microphones unpaired
      F: 1 pair, 0 microphones unpaired
      4 pairs, 4 microphones unpaired, 0 files set aside

      """
    expect run_command("{by_model} -o out in") == CommandResult { stdout }
    expect run_command("{by_model} -o out2 out/calibration") == CommandResult { stdout }
    for name in ["calibration/8.txt", "calibration/10.txt", "pairs.csv", "unpaired.csv"] {
      expect read_file("out2/{name}") == try read_file("out/{name}")
    }
  })
}

// Each microphone is given as its serial number and its level.
fn flat_at(microphones: [(Str, Str)], more_header: Str = "") -> List<Text> {
  microphones.map(((serial, level)) => flat_under("Serial: {serial}{more_header}", level))
}

fn stock_of(microphones: [(Str, Str)]) -> Inputs {
  Inputs { tolerance: "500 2000 1\n", measurements: flat_at(microphones) }
}

// Each of these only matches its neighbors.
const chain = [("101", "5"), ("102", "5.8"), ("103", "6.6"), ("104", "7.4")]
const heading = "first,second,margin_db,margin_at_hz\n"

test "new microphones don't split a boxed pair, or change a calibration file" with scenarios {
  with_inputs(stock_of(chain[1..3]), () => {
    expect run_command("{by_tolerance} -o monday in")
      == CommandResult { stdout: "1 pair, 0 microphones unpaired, 0 files set aside\n" }

    write_folder("in", flat_at(chain + [("105", "20"), ("106", "20.5")]))
    friday = CommandResult { stdout: "2 pairs, 2 microphones unpaired, 0 files set aside\n" }
    expect run_command("{by_tolerance} -o friday --keep monday/pairs.csv in") == friday
    expect read_file("friday/pairs.csv") == "{heading}102,103,0.200,500\n105,106,0.500,500\n"
    expect read_file("friday/unpaired.csv") == "serial,possible_partners\n101,0\n104,0\n"

    // Friday's list has Monday's pair too.
    both = "--keep monday/pairs.csv --keep friday/pairs.csv"
    expect run_command("{by_tolerance} -o again {both} in") == friday
    expect read_file("again/pairs.csv") == try read_file("friday/pairs.csv")

    expect run_command("{by_tolerance} -o anew in")
      == CommandResult { stdout: "3 pairs, 0 microphones unpaired, 0 files set aside\n" }
    for serial in 101..=106 {
      name = "calibration/{serial}.txt"
      expect read_file("friday/{name}") == try read_file("anew/{name}")
    }
  })
}

test "lists of either kind keep pairs under their own models" with scenarios {
  models = [model_file("K1"), model_file("K2", sensitivity: "2")]
  k1 = flat_at([("A1", "5"), ("A2", "5.8"), ("A3", "6.6"), ("A4", "7.4")], "\nModel: K1")
  k2 = flat_at(
    [("B1", "5"), ("B2", "6.5"), ("B3", "8"), ("B4", "9.5"), ("B5", "20"), ("B6", "21")],
    "\nModel: K2",
  )
  with_inputs(Inputs { models, measurements: k1 + k2 }, () => {
    long_heading = "first,second,margin_db,margin_at_hz,model,sensitivity_db,phase_deg\n"
    write_file("one.csv", "{long_heading}B2,B3,0.500,500,K2,1.500,0.000\n")
    write_file("two.csv", "first,second,margin_db,margin_at_hz\r\n\r\na3,a2,0.200,500\r\n")
    expect run_command("{by_model} -o out --keep one.csv --keep two.csv in") == CommandResult {
      stdout: """
        K1: 1 pair, 2 microphones unpaired
        K2: 2 pairs, 2 microphones unpaired
        3 pairs, 4 microphones unpaired, 0 files set aside

        """,
    }

    expect read_file("out/pairs.csv") == long_heading + """
      A3,A2,0.200,1000,K1,0.800,0.000
      B2,B3,0.500,500,K2,1.500,0.000
      B5,B6,0.500,500,K2,1.000,0.000

      """
  })
}

test "pairs come in the order of the lists, and then of their rows" with scenarios {
  with_inputs(stock_of(chain + [("105", "20"), ("106", "20.5")]), () => {
    write_file("z.csv", "{heading}106,105\n101,102\n")
    write_file("a.csv", "{heading}103,104\n")
    expect run_command("{by_tolerance} -o out --keep z.csv --keep a.csv in").exit_code == 0
    expect read_file("out/pairs.csv")
      == "{heading}106,105,0.500,500\n101,102,0.200,500\n103,104,0.200,500\n"
  })
}

test "a sold pair, or a list with no rows, changes nothing" with scenarios {
  with_inputs(stock_of(chain), () => {
    write_file("sold.csv", "{heading}90,91,0.400,500\n")
    write_file("none.csv", heading)
    expect run_command("{by_tolerance} -o out --keep sold.csv --keep none.csv in")
      == CommandResult { stdout: "2 pairs, 0 microphones unpaired, 0 files set aside\n" }
    expect read_file("out/pairs.csv") == "{heading}101,102,0.200,500\n104,103,0.200,500\n"
  })
}

test "a pair that was measured again, with its old files left in, stops the run" with scenarios {
  with_inputs(two_rigs, () => {
    write_file("boxed.csv", "{heading}A1,B2\n")
    reason = "there is no usable file for either, but at least one has a file that's set aside"
    expect run_command("{by_octaves} -o out --keep boxed.csv in in")
      == failure(2, "boxed.csv: line 2: can't keep A1 and B2 as a pair: {reason}")
    expect read_file("out/pairs.csv") is none
  })
}

test "a pair that can't be kept stops the run before it writes" with scenarios {
  (first, second, reason) = each(
    ("102", "4711", "there is no usable file for 4711"),
    ("4712", "101", "there is no usable file for 4712"),
    ("101", "101", "they're the same microphone"),
    ("102", "103", "103 is already kept with 104"),
    ("101", "105", "they don't match within this run's limits"),
  )
  with_inputs(stock_of(chain + [("105", "6.001")]), () => {
    write_file("in/short", "Serial: 4712\nRig: E\n500 5 0\n1000 5 0\n1500 5 0\n")
    write_file("good.csv", "{heading}103,104,0.200,500\n")
    write_file("boxed.csv", "{heading}{first},{second},0.400,500\n")
    expect run_command("{by_tolerance} -o out --keep good.csv --keep boxed.csv in")
      == failure(2, "boxed.csv: line 2: can't keep {first} and {second} as a pair: {reason}")
    expect read_file("out/pairs.csv") is none
  })
}

test "a list that can't be used stops the run before it writes" with scenarios {
  (list, reason) = each(
    ("unpaired.csv", "this isn't a list of pairs, whose first line begins first,second"),
    ("boxed.csv", "line 2: expected two serial numbers"),
    ("lost.csv", "no such file or folder"),
  )
  with_inputs(stock_of(chain), () => {
    write_file("unpaired.csv", "serial,possible_partners\n101,0\n")
    write_file("boxed.csv", "{heading}102\n")
    expect run_command("{by_tolerance} -o out --keep {list} in") == failure(2, "{list}: {reason}")
    expect read_file("out/pairs.csv") is none
  })
}

test "a comma doesn't hide that a file may be corrected" with scenarios {
  lines = [
    "Calibrated:,yes,",
    "\"Reference subtracted:\",\"TRUE\",",
    "Kalibreret,ja",
    "Calibrated:,no,",
    "Calibrated:,2026-12-01,",
    "Calibrated:,,",
    "Calibrated:,yes,\nCorrected: no",
    "Compensated:,1,\nCorrected: yes",
    "Operator:,JH,",
  ]
  measurements = List.filled_by(lines.size, at => {
    level = if lines[at].ends_with("Corrected: yes") { 4 } else { 5 }
    "Serial:,{at + 1},\nRig:,E,\n{lines[at]}\n500,{level},0\n2000,{level},0\n"
  })

  reason = unclear_mark(3)
  expect run_on(Inputs { measurements })
    == setting_aside("3 pairs, 0 microphones unpaired, 3 files set aside", [
      (0, reason),
      (1, reason),
      (2, reason),
    ])
}

test "an option that has one value can't be given twice, however it's spelled" with scenarios {
  inputs = Inputs {
    rigs: ["Rig: E\n10 1\n30000 1\n"],
    measurements: [
      "Serial: 1\nRig: E\n20 14 0\n1000 5 0\n20000 5 0\n",
      "Serial: 2\nRig: E\n20 5 0\n1000 5 0\n20000 5 0\n",
    ],
  }

  with_inputs(inputs, () => {
    write_file("bass", "20 1000 1\n")
    write_file("treble", "1000 20000 1\n")
    (name, letter, values, rest) = each(
      ("--tolerance", "-t", ["bass", "treble"], "-o out"),
      ("--out", "-o", ["out", "other"], "-t bass"),
      ("--points-per-octave", "", ["12", "3"], "-t bass -o out"),
    )
    var spellings: List<Text> = ["{name} ", "{name}="]
    if not letter.is_empty() { spellings += ["{letter} ", Text(letter)] }
    for first in spellings {
      for second in spellings {
        for value in values {
          run = run_command("{first}{values[0]} -c rigs {rest} in {second}{value}")
          expect run.exit_code == 2 and run.stdout == ""
          expect run.stderr.contains("{name} was given twice")
          expect read_file("out/pairs.csv") is none and read_file("other/pairs.csv") is none
        }
      }
    }
  })
}

test "the end of a sentence doesn't pass for the corrected mark" with scenarios {
  measurements = [
    flat_under("Serial: 1\n# These levels have not been\n# corrected."),
    flat_under("Serial: 2\nNote: niveauerne er endnu ikke\nKorrigeret."),
    flat_under("Serial: 3\n# These levels have been\n# corrected.\nCorrected: yes", "4"),
    flat_under("Serial: 4\n# Corrected", "4"),
    flat_under("Serial: 5\n* Already corrected.", "4"),
    flat_under("Serial: 6\nCorrected: yes.", "4"),
    flat_under("Serial: 7\nUncorrected."),
    flat_under("Serial: 8"),
  ]
  reason = unclear_mark(3)
  expect run_on(Inputs { measurements })
    == setting_aside("3 pairs, 0 microphones unpaired, 2 files set aside", [
      (0, reason),
      (1, reason),
    ])
}

test "a boxed pair isn't dropped when its rig's correction is forgotten" with scenarios {
  with_inputs(stock_of([chain[0], chain[3]]), () => {
    write_file("in/102", "Serial: 102\nRig: W\n500 6.8 0\n1000 6.8 0\n2000 6.8 0\n")
    write_file("in/103", "Serial: 103\nRig: W\n500 7.6 0\n1000 7.6 0\n2000 7.6 0\n")
    write_file("boxed.csv", "first,second\n90,91\n102,103\n")
    run = run_command("{by_tolerance} -o out --keep boxed.csv in")
    expect run.exit_code == 2 and run.stdout == ""
    expect run.stderr.starts_with("micpair: boxed.csv: line 3: can't keep 102 and 103 as a pair: ")
    expect read_file("out/pairs.csv") is none

    write_file("w", "Rig: W\n100 2\n9000 2\n")
    expect run_command("{by_tolerance} -c w -o out --keep boxed.csv in")
      == CommandResult { stdout: "1 pair, 2 microphones unpaired, 0 files set aside\n" }
    expect read_file("out/pairs.csv") == "{heading}102,103,0.200,500\n"
  })
}

test "a pair isn't sold while a file has one of its numbers, even with a note" with scenarios {
  with_inputs(stock_of([chain[0], chain[3], ("102 redo", "5.8")]), () => {
    write_file("boxed.csv", "first,second\n102,103\n")
    run = run_command("{by_tolerance} -o out --keep boxed.csv in")
    expect run.exit_code == 2 and run.stdout == ""
    expect run.stderr.starts_with("micpair: boxed.csv: line 2: can't keep 102 and 103 as a pair: ")
    expect read_file("out/pairs.csv") is none
  })
}

fn eight_in_stock() -> Inputs {
  stock_of(chain + [("201", "20"), ("202", "20"), ("301", "30"), ("302", "30")])
}

test "ditto marks don't hide a row of a list" with scenarios {
  with_inputs(eight_in_stock(), () => {
    write_file("boxed.csv", "first,second,note\n201,202,boxed Monday\n301,302,\"\n102,103,\"\n")
    expect run_command("{by_tolerance} -o out --keep boxed.csv in")
      == failure(2, "boxed.csv: a quote isn't closed, on line 3")
    expect read_file("out/pairs.csv") is none
  })
}

test "a note with quotes in it is skipped, if it leaves no cell open" with scenarios {
  with_inputs(eight_in_stock(), () => {
    write_file("in/900", "Serial: 900\nRig: W\n500 5 0\n1000 5 0\n2000 5 0\n")
    rows = "301,302,case 5\"\n102,103,case 6\"\n201,202,\"shelf 1, left\"\n90,91,\"Big\" box\n"
    write_file("boxed.csv", "first,second,note\n{rows}")
    run = run_command("{by_tolerance} -o out --keep boxed.csv in")
    expect run.exit_code == 1
    expect run.stdout == "3 pairs, 2 microphones unpaired, 1 file set aside\n"
    expect read_file("out/pairs.csv")
      == "{heading}301,302,1.000,500\n102,103,0.200,500\n201,202,1.000,500\n"
  })
}

test "the hardest to match comes first, and later runs that stop leave its results alone"
    with scenarios {
  with_inputs(
    stock_of([("1", "5"), ("2", "5.1"), ("3", "5.9"), ("4", "5.2"), ("5", "6.9")]),
    () => {
      expect run_command("{by_tolerance} -o out in")
        == CommandResult { stdout: "2 pairs, 1 microphone unpaired, 0 files set aside\n" }
      expect read_file("out/pairs.csv") == "{heading}5,3,0.000,500\n1,2,0.900,500\n"
      names = ["pairs", "unpaired", "set-aside"].map(list => "out/{list}.csv")
        + List.filled_by(5, at => "out/calibration/{at + 1}.txt")
      results = names.map(name => read_file(name))

      expect run_command("{by_tolerance} -o next --keep out/pairs.csv in/4.txt") == failure(
        2,
        "out/pairs.csv: line 2: can't keep 5 and 3 as a pair: there is no usable file for 3",
      )
      expect run_command("{by_tolerance} -o out in/0.txt in/1.txt")
        == failure(3, "out already exists; name a new folder")
      for at, name in names { expect read_file(name) == try results[at] }
    },
  )
}

test "a peak is only seen if the grid is fine enough" with scenarios {
  inputs = Inputs {
    tolerance: "500 2000 0\n",
    rigs: [rig_e, "Målestand: Vest\r\n100;-2,5\r\n9000;-2,5\r\n"],
    measurements: [
      "Serial: 1\nRig: E\n0 -99 0\n250 1 0\n4000 5 0\n",
      "Serienummer: 2\r\nMålestand: Vest\r\n2000;0,5;0\r\n1414;6,5;0\r\n1000;-0,5;0\r\n500;-1,5;0\r\n",
    ],
  }

  with_inputs(inputs, () => {
    expect run_command("{by_tolerance} --points-per-octave 1 -o out in")
      == CommandResult { stdout: "1 pair, 0 microphones unpaired, 0 files set aside\n" }
    expect run_command("{by_tolerance} -o fine in")
      == CommandResult { stdout: "0 pairs, 2 microphones unpaired, 0 files set aside\n" }
  })
}

fn unclear_mark(line: Int) -> Text {
  "line {line}: can't tell if the file is corrected; write 'Corrected: yes' or 'Corrected: no'"
}

test "each file's own header says whether it's corrected, raw or set aside" with scenarios {
  measurements = [
    flat_under("Serial: 1\nCalibrated:,yes,JH"),
    flat_under("Serial: 2\nCorrected: yes\nCorrected,no", "4"),
    flat_under("Serial: 3\nCorrected: no\nNo correction applied", "15"),
    "Serial: 4\nKorrigeret\n500 14 0\n1000 14 0\n2000 14 0\n",
    flat_under("Serial: 5\nCorrected:,yes,", "25"),
    flat_under("Serial: 6\nCorrected: no\nCorrection applied", "25"),
    flat_under("Serial: 4 redo", "15").replace("\n", "\r"),
  ]
  with_inputs(Inputs { measurements }, () => {
    expect run_command("{by_tolerance} -o out in")
      == setting_aside("2 pairs, 0 microphones unpaired, 3 files set aside", [
        (4, unclear_mark(2)),
        (5, "line 3: this seems to say that the file is corrected, but its mark says no"),
        (6, "line 1: the name has a tab or a control character in it"),
      ])
    expect read_file("out/pairs.csv") == "{heading}1,2,0.500,500\n3,4,0.500,500\n"
  })
}

test "a short correction and a copy of one are reported, but a subfolder isn't" with scenarios {
  reference = "Rig: N\nSerial: 4191\n100 5 0\n9000 5 0\n"
  inputs = Inputs {
    rigs: [rig_e, reference, "Rig: S\n100 1\n1900 1\n"],
    measurements: [
      flat_under("Serial: 1"),
      flat_under("Serial: 2"),
      "Serial: 3\nRig: S\n500 5 0\n1000 5 0\n2000 5 0\n",
      reference,
    ],
  }

  with_inputs(inputs, () => {
    write_file("in/redo/1.txt", flat_under("Serial: 2", "9"))
    expect run_command("{by_tolerance} -o out in")
      == setting_aside("1 pair, 0 microphones unpaired, 2 files set aside", [
        (2, "the rig's correction doesn't reach 2000 Hz"),
        (3, "this is one of the rigs' corrections"),
      ])
  })
}
